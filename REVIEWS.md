# Reviews

## 2027-01-06, of c81b51b
One cosmetic bug. I found no wrong crash or park, no lost best run, no panic and nothing slow.

### What I tried
- The built game on a terminal: each end of Roadhouse's bay, a tie, parking twice, taking over from crashes and best runs, held keys, sizes from 0 by 0 to 500 by 150, and an hour's drive with the spotter and the angles on.
- Leaving by Q, Ctrl-C, four signals, a kill, and closing the terminal, also after Ctrl-Z.
- Logbooks that were empty, cut short, doubled, nested, some other JSON, against the rules, behind links, oddly named, or removed or replaced during a game. Four games parked at once on one logbook.
- In tests that aren't committed, across all seven depots: the map and the labels after 8,400 random drives in the overview and as many in the close-up (skipping those with a `!`), the labels along each way in at four sizes, and about 6,000 rescues by the spotter.

### Bugs
1. **Cosmetic: a cell at a hitch can be more than a third wrong.** README.md says that the rig's outline is right to within a third of the cell, which is 10 of its 32 samples. These are at 80 by 24 with the angles off, and rows and columns count from 1.
   - In The Bore, back 16 m centered, 6 m at 20° left and 1 m at 40° right, stop, and press Z. Row 12, column 40 is drawn as all rig, though 12 of its samples are the open ground between the truck and the trailer.
   - In Long Paddock, back 10 m centered, and then at 35° right until the jackknife at 14.8 m. Row 11, column 46 has 11 samples wrong.

   A player would hardly notice. But the project's own `sight.misdrawn` rejected about 1 of my random drives in 1,200, each for one such cell, so the generated tests that use it could fail on an unlucky draw.

### For the owner to decide
Each of these follows NOTES.md or a ticket, and I saw each in the built game.
1. **Should a game that drove nothing replace another game's waiting drive?** Open two games on an empty logbook. Back 1 m in the first and quit, and then quit the second from its menu: the drive is gone, with no warning. If both had opened on a waiting drive, the second puts the old one back. That undid my later driving, and won back the star that the spotter had cost, which is at odds with rule 9. Killing a game wins that star back too.
2. **Should Enter drop a waiting drive without asking?** The menu opens with that drive's depot selected. Enter starts it afresh, and the next quit clears the saved drive. Enter in a best run's replay drops it too.
3. **Should the close-up put a label on the right?** The open question in NOTES.md, and README.md, speak only of the fence, but the close-up's edge does it in open ground. In Long Paddock, back 17 m centered, 2 m at 5° left, 8 m at 10° right and 2 m at 10° left. Pull forward at 35° right until the jackknife, and press G and Z. Hitch 3's `12°R` is on the driver's right, while the other two are on the left.
4. **Should a takeover set a new best with no driving?** Have a ★★☆ best of 32.0 m at Roadhouse that used a takeover. B, End, ← and Enter parks at once, and replaces it with a "New best" of 31.0 m.

## 2027-01-07, of eb2d2c8
This looked where the review above didn't, and found one minor bug. I found no wrong crash or park, no lost best run and no panic.

### What I tried
- The spotter at the game's real speeds, where a second is 1 m in reverse but 2.5 m going forward. In tests that aren't committed: about 3,700 rescues across all seven depots, some after several wrong moves in both gears, and drivers who act up to a second late. Then the failures below, by keys and in real time, in the built game.
- Terminals that are slow, frozen, narrow or huge, or have 16 or 256 colors or an odd `TERM` or `LANG`. Function keys, Alt, other codes for the arrows and Home, a paste, bad bytes, and 1,200 keys at once.
- Odd values of `--logbook` and `HOME`, a save that runs out of room, a pipe swapped in during a game, and a game that's suspended and then killed in mid-save. The other game said "Not saved" after 3 s, and saved its run when it quit.
- J, T and taking over at the `◆`, and the hollow needles against really backing 2 m.

### Bugs
1. **Minor: the spotter can call a forward jackknife on a driver who obeys once a second.** In each case, stop and press H. Then, once a second, press the arrows that the spotter shows.
   - In Roadhouse, back 1 m centered, 4 m at 40° right and 10 m at 30° left. The hitch reads 51°L. The calls are "Pull forward, and steer ←←", and then, at 65°L, "Pull forward, and hold the wheel there". It jackknifes at 19.3 m, before the next second is up. Pulling forward with the wheel centered instead brings the hitch down to 29°L in 4 m.
   - In Opal Mine, pull forward 5 m at 20° left and 9 m at 25° left. The spotter calls for full right lock, and then says "hold the wheel there" for 11 m, as hitch 1 goes from 45°L to 69°R. It jackknifes at 26.2 m, under half a second after the call first changes. A driver who watches all the time and reacts in 0.4 s jackknifes too.

   The driver should get in, or be told to give up. README.md says so of "a driver who obeys at a steady pace", and counts once a second as good enough for the spotter. Its proved rule still holds, since that covers only a meter, which is 0.4 s going forward. This happened in 9 of my 2,866 rescues after one to three random moves, and in none of those when the driver obeyed every half meter.

### For the owner to decide
I saw each of these in the built game.
1. **Should the rig stop while the terminal is frozen?** If the terminal stops taking output, the rig rolls on unseen, and Space and Q wait until it takes output again. In Roadhouse, start backing, stop reading the game's output after 1 s, press Space at about 6 m, and read again 20 s later: the rig has jackknifed at 20.7 m. In a frozen game, SIGTERM or SIGHUP also ends it without keeping the drive, though closing the terminal does keep it. A link that's only slow just slows the rig.
2. **Should the spotter call a long pull forward that ends in giving up?** In the Opal Mine case above, a driver who obeys at once is led forward for 13 m, and then told "I can't get you in from here", with hitch 1 at 63°. README.md allows that. It happened in 116 of the 2,866 rescues, nearly all in the last three depots, against 35 in which the spotter gave up at once.
3. **Should README.md say that "Pulling forward straightens them all"?** Near full lock it folds hitch 1 instead, as in both cases above, and neither README.md nor the menu warns of that.
