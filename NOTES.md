# Notes

## Open questions
- SPEC.md gives the full road train three hinged trailers. This is read as three hitches, one for each trailer, with no dollies between them.
- SPEC.md says that parking is judged from the whole rig. This is read as: the truck has to be in the bay too, so each bay is as long as its rig.
- Should tracks show along the bay's edge? A cell can show an edge or dots, and the edge wins, since parking is judged by it. At 80 by 24, a trailer that's a little off center in The Last Job's bay loses one of its tracks. The replay could show the dots instead, and blur the edge.
- Should the close-up keep the whole rig in view? It's twice as close, so it can cut off the truck, or the tail of a trailer that points up or down the screen. While the spotter is talking, no close call brings that end back into view. It could zoom in less instead.
- Should a close call interrupt the spotter? They share one line, and the spotter has it, so a player who ignores the calls gets no warning of a scrape.

## Rules that must always hold
1. Each trailer follows its hitch as a real one does. It stays coupled, and its tires never slide sideways.
2. I crash exactly when a hitch folds too far or some part of my rig touches something, and I'm shown which hitch or corner did it.
3. I've parked only when my whole rig has backed into the bay and stopped there unharmed.
4. What I see is what's judged. Nothing solid is hidden, and nothing is drawn where it isn't.
5. Every depot can be finished with its own rig, by the keys that I have.
6. A replay shows what really happened, and taking over puts me exactly where I was at that moment.

## Other rules
- The rig backs at 1 m/s and pulls forward at 2.5 m/s, in steps of 10 cm. It starts and stops at once, and the wheel turns in notches of 5°, up to 40°.
- A crash is judged after each step, so a jackknifed hitch may read a few degrees past 75°.
- The fence is solid. The bay's edge is only paint.
- A jackknife began at the last moment when its hitch was within 5° of straight or wasn't folding further. If the hitch in front was already folding then, it's traced back through that one in the same way.
- The moment of a crash can't be taken over. Taking over forgets the tracks after that moment.
- The replay can be opened at any time. Coming back from it, or from the menu, leaves the rig stopped, which parks it if it's in the bay.
- The narrowest gap under 1 m gets a warning, unless the line is taken by the spotter, the score or the start of a jackknife. If the rig has stopped with a corner outside the bay, and the gap is at a place on the gray, the corner is named instead.
- The close-up follows the last hitch. It centers on a crash, and pans as far as it must to show a `!`, or the `◆` at its moment.
- The spotter knows one way into each depot, and gives up on a rig that can neither safely back in by it nor pull forward. Once a rig is going forward, it's kept going for at least 4 m if there's room. The spotter's route is dotted on the map, except in the replay, where it would cover the tracks.
- Every depot is open from the start. Stars last until the program ends, and nothing is saved.
