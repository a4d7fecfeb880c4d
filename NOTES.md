# Notes

## Rules that must always hold
1. Each trailer follows its hitch as a real one does. It stays coupled, and its tires never slide sideways.
2. I crash exactly when a hitch folds too far or some part of my rig touches something, and I'm shown which hitch or corner did it.
3. I've parked only when my whole rig has backed into the bay and stopped there unharmed.
4. What I see is what's judged. Nothing solid is hidden, and nothing is drawn where it isn't.
5. Every depot can be finished with its own rig, by the keys that I have.
6. A replay, of my attempt or of a best run, shows step for step what really happened. Taking over puts me exactly where I was at that moment.
7. Every best run is a drive that really parks in its depot, with the stars that it earned.
8. A saved best run is lost only to a better one, even if the game is killed while saving, or two games share the logbook.
9. Quitting and coming back never changes what happened, and never wins back a star. If I did nothing in a game, quitting it never changes the waiting drive.
10. A second of doing what the spotter calls never crashes me, at that gear's real speed.
11. A logbook that an earlier version saved still opens, with the same runs and stars.

## Other rules

### Driving
- Every depot is open from the start. Its fence is solid, and its bay's edge is only paint.
- The rig backs at 1 m/s and pulls forward at 2.5 m/s, in steps of 10 cm. It starts and stops at once, and the wheel turns in notches of 5°, up to 40°.
- A crash is judged after each step, so a jackknifed hitch may read a few degrees past 75°.
- Coming back from the replay, the menu or a quit leaves the rig stopped. That parks a rig which was still rolling in the bay, and which hadn't parked until then.
- The narrowest gap under 1 m gets a warning, unless the line is taken by the spotter, the score or the start of a jackknife. If the rig has stopped with a corner outside the bay, and the gap is at a place on the gray, the corner is named instead.

### The replay
- It can be opened at any time. The moment of a crash or a park can't be taken over, and taking over forgets the tracks after the chosen moment.
- Tracks show only on open ground, in cells that have no edge in them.
- A jackknife began at the last moment when its hitch was within 5° of straight or wasn't folding further. If the hitch in front was already folding then, it's traced back through that one in the same way.

### The spotter
- He knows one way into each depot. It's dotted on the map, except in the replay, where it would cover the tracks.
- He calls a pull forward only if the wheel can be held for 3 m, and eases a turn that would fold hitch 1 beyond 60°. Once a rig is going forward, he keeps it going for at least 4 m if there's room. If the way is blocked, he calls another wheel only if a second of it leaves the rig fit to back in.
- He gives up on a rig that can neither safely back in by his way nor pull forward, which may be after a long pull.

### The map
- A rare gap at a hitch that no character fits to within a third gets the nearest character. The map doesn't shift for it.
- With no colors, only what's solid has blocks. A cell that's at least half bay has a `.`, and one with less has a single dot where the bay is. A cell that shows something solid, or is over a quarter solid, has no dot.
- The close-up follows the last hitch. It centers on a crash, and pans as far as it must to show a `!`, or the `◆` at its moment.
- Z and G work wherever the map is shown. The zoom and the angles are off when the game opens, stay as I set them, and aren't saved.
- A hitch's label is 5 m out from the hitch, on the left of the unit that pulls it. It never covers the rig, the outline of anything solid, a mark, a name or another label, but it may cover tracks, the spotter's route and a sliver of the bay's edge.
- A label that doesn't fit there moves to the nearest place that has room. It goes up to 2 m further for open ground, and up to 5 m further to stay on the left and nearest to its own hitch. On scenery it's a dark blue sign, which still shows as solid. It's left out only if both its hitch and its usual place are out of view, or the map has no room at all.

### The logbook
- A park is judged and saved once. Coming back to a parked rig isn't another park, but taking over in the bay is.
- A tie keeps the old run, and between two games that's the one that was saved first. A game sees another game's runs when it starts, and each time that it saves.
- A quit goes by my own attempt, even while I'm watching a best run. Only a quit changes the waiting drive.
- Another game has changed the waiting drive if its depot, its steps, its wheel or its lost stars differ from what my game found.
- My attempt has rolled in this game once it has gone a step here, even if I then take over from before that. Starting again, or taking over a best run, makes a new attempt that hasn't rolled.
- A best run that's playing pauses when Enter asks about the waiting drive, so a second Enter takes over at the moment of the first. A key that does nothing on that screen leaves the question up.
- A logbook that can't be read, isn't whole or holds a drive that the rules don't allow is never written to. A game that finds it so when it opens, or has no HOME and no `--logbook`, saves nothing, even if the file is then mended or removed. A logbook that goes bad during a game is tried again at each save.
- A save fails if another game keeps it waiting for 3 s. One that fails at a quit doesn't change the exit code.
