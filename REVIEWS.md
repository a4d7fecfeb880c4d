# Reviews

## 2027-01-06, of c81b51b
One cosmetic bug. I found no wrong crash or park, no lost best run, no panic and nothing slow.

### What I tried
- The built game on a terminal: each end of Roadhouse's bay, a tie, parking twice, taking over from crashes and best runs, held keys, sizes from 0 by 0 to 500 by 150, and an hour's drive with the spotter and the angles on.
- Leaving by Q, Ctrl-C, four signals, a kill, and closing the terminal, also after Ctrl-Z.
- Logbooks that were empty, cut short, doubled, nested, some other JSON, against the rules, behind links, oddly named, or removed or replaced during a game. Four games parked at once on one logbook.
- In tests that aren't committed, across all seven depots: the map and the labels after 8,400 random drives in the overview and as many in the close-up (skipping those with a `!`), the labels along each way in at four sizes, and about 6,000 rescues by the spotter.

### Bugs
1. **Cosmetic: a cell at a hitch can be more than a third wrong.** README.md says that the rig's outline is right to within a third of the cell, which is 10 of its 32 samples. These are at 80 by 24 with the angles off, and rows and columns count from 1.
   - In The Bore, back 16 m centered, 6 m at 20° left and 1 m at 40° right, stop, and press Z. Row 12, column 40 is drawn as all rig, though 12 of its samples are the open ground between the truck and the trailer.
   - In Long Paddock, back 10 m centered, and then at 35° right until the jackknife at 14.8 m. Row 11, column 46 has 11 samples wrong.

   A player would hardly notice. But the project's own `sight.misdrawn` rejected about 1 of my random drives in 1,200, each for one such cell, so the generated tests that use it could fail on an unlucky draw.

### For the owner to decide
Each of these follows NOTES.md or a ticket, and I saw each in the built game.
1. **Should a game that drove nothing replace another game's waiting drive?** Open two games on an empty logbook. Back 1 m in the first and quit, and then quit the second from its menu: the drive is gone, with no warning. If both had opened on a waiting drive, the second puts the old one back. That undid my later driving, and won back the star that the spotter had cost, which is at odds with rule 9. Killing a game wins that star back too.
2. **Should Enter drop a waiting drive without asking?** The menu opens with that drive's depot selected. Enter starts it afresh, and the next quit clears the saved drive. Enter in a best run's replay drops it too.
3. **Should the close-up put a label on the right?** The open question in NOTES.md, and README.md, speak only of the fence, but the close-up's edge does it in open ground. In Long Paddock, back 17 m centered, 2 m at 5° left, 8 m at 10° right and 2 m at 10° left. Pull forward at 35° right until the jackknife, and press G and Z. Hitch 3's `12°R` is on the driver's right, while the other two are on the left.
4. **Should a takeover set a new best with no driving?** Have a ★★☆ best of 32.0 m at Roadhouse that used a takeover. B, End, ← and Enter parks at once, and replaces it with a "New best" of 31.0 m.
