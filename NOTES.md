# Notes

## Open questions
- May a rare cell at a hitch be just over a third wrong? Some gaps there have a shape that no block, Braille or line character comes within a third of. For now the nearest is drawn, which has been 11 or 12 of the cell's 32 parts wrong, after about one random drive in 16,000 at 80 by 24. In Opal Mine, pull forward 2 m at 35° right, and back 3 m at 15° left and 1 m centered: it's row 5, column 29. The cure would be to shift the whole map by part of a cell for that frame, which would be more noticeable than the fault.

## Rules that must always hold
1. Each trailer follows its hitch as a real one does. It stays coupled, and its tires never slide sideways.
2. I crash exactly when a hitch folds too far or some part of my rig touches something, and I'm shown which hitch or corner did it.
3. I've parked only when my whole rig has backed into the bay and stopped there unharmed.
4. What I see is what's judged. Nothing solid is hidden, and nothing is drawn where it isn't.
5. Every depot can be finished with its own rig, by the keys that I have.
6. A replay shows what really happened, and taking over puts me exactly where I was at that moment.
7. Every best run is a drive that really parks in its depot. It plays back step for step as I drove it, with the stars that it earned.
8. A saved best run is lost only to a better one, even if the game is killed while saving, or two games share the logbook.
9. Quitting and coming back never changes what happened, and never wins back a star.
10. Quitting a game in which I did nothing never changes the waiting drive.
11. A second of doing what the spotter calls never crashes me, at that gear's real speed.
12. A logbook that an earlier version saved still opens, with the same runs and stars.

## Other rules
- The rig backs at 1 m/s and pulls forward at 2.5 m/s, in steps of 10 cm. It starts and stops at once, and the wheel turns in notches of 5°, up to 40°.
- A crash is judged after each step, so a jackknifed hitch may read a few degrees past 75°.
- The fence is solid. The bay's edge is only paint.
- A jackknife began at the last moment when its hitch was within 5° of straight or wasn't folding further. If the hitch in front was already folding then, it's traced back through that one in the same way.
- The moment of a crash can't be taken over. Taking over forgets the tracks after that moment.
- The replay can be opened at any time. Coming back from it, or from the menu, leaves the rig stopped, which parks it if it's in the bay.
- The narrowest gap under 1 m gets a warning, unless the line is taken by the spotter, the score or the start of a jackknife. If the rig has stopped with a corner outside the bay, and the gap is at a place on the gray, the corner is named instead.
- The close-up follows the last hitch. It centers on a crash, and pans as far as it must to show a `!`, or the `◆` at its moment.
- The spotter knows one way into each depot, and gives up on a rig that can neither safely back in by it nor pull forward, which may be after a long pull. Once a rig is going forward, it's kept going for at least 4 m if there's room. The spotter's route is dotted on the map, except in the replay, where it would cover the tracks.
- The spotter calls a pull forward only if the wheel can be held for 3 m, and eases a turn that would fold hitch 1 beyond 60°. If the way is blocked, he calls another wheel only if a second of it leaves the rig fit to back in.
- With no colors, a cell that's at least half bay has a `.`, and one with less has a single dot where the bay is. A cell that shows something solid, or is over a quarter solid, has no dot.
- G turns the angles on or off wherever the map is shown, and changes nothing else. They're off when the game opens, then stay as I set them, and aren't saved.
- With the angles on, each hitch has a label that says what its gauge says, in its trailer's color. It's 5 m out from the hitch, on the left of the unit that pulls it.
- By rules 2 and 4, a label never covers the rig, the outline of anything solid, a mark, a name or another label. It moves to the nearest place that has room. It goes up to 2 m further for open ground, and up to 5 m further to stay on the left and nearest to its own hitch. On scenery it's a dark blue sign, which still shows as solid. It may cover tracks, the spotter's route and a sliver of the bay's edge.
- A label is left out only if both its hitch and its usual place are out of view, or the terminal is so small that the map has no room.
- Every depot is open from the start.
- Each depot keeps its best parked run, saved as I park: more stars, then fewer shunts, then less distance. A tie keeps the old run, and between two games the old one is the one that was saved first.
- A park is judged and saved once. Coming back to a parked rig from the menu or the replay isn't another park, but taking over in the bay is.
- Taking over from a best run replaces my attempt. It always costs the takeover's star, and costs the spotter's exactly if that run had a spotter.
- A quit goes by my own attempt, even while I'm watching a best run. Parking or being killed leaves the waiting drive as it was.
- The waiting drive is as a game found it only if its depot, its steps, its wheel and its lost stars are all the same.
- My attempt has rolled in this game once it has gone a step here, even if I then take over from before that. Starting again, or taking over a best run, makes a new attempt that hasn't rolled.
- A best run that's playing pauses when Enter asks about the waiting drive, so a second Enter takes over at the moment of the first. A key that does nothing on that screen leaves the question up.
- A rig that's still rolling in the bay when I quit hasn't parked. It waits, and parks when Esc returns to it.
- A logbook that can't be read, isn't whole or holds a drive that the rules don't allow is never written to. A game that finds it so when it opens saves nothing, even if the file is then mended or removed. One that goes bad during a game is tried again at each save. With no HOME and no `--logbook`, the game plays as it does with such a logbook.
- A game sees another game's runs when it starts, and each time that it saves. A save fails if another game keeps it waiting for 3 s.
- A save that fails at a quit doesn't change the exit code.
