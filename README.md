# Reverse the Road Train

Back a truck and up to three hinged trailers into seven cramped outback depots. After a jackknife or a scrape, wind through the tire tracks to see where it began, and take over from any moment.

    stet build
    tmp/main

The depot is scaled to fill the terminal. It looks best in color, at 80 by 24 or larger.

## How to play
Get the whole rig into the gray bay, facing out, and stop. You crash if any part of it touches anything, or if a hitch folds to 75°. An `X` marks the guilty hitch or corner, and a `!` marks a close call or a corner that's still outside the bay.

| Key | Driving | In the replay |
|-|-|-|
| ← → or A D | Turn the wheel a notch. It stays where you leave it | Wind by a meter |
| ↓ or S, ↑ or W | Creep backward, or pull forward, until you stop | Inch by 10 cm |
| Space | Stop | Play or pause |
| R | Open the replay | Close it, as Esc does |
| Enter | Go to the next job, once you've parked | Take over from this moment |
| C | Center the wheel | |
| H | Call or dismiss the spotter, who tells you how to steer | |
| N | Start again | |
| M or Esc | Open the menu | |
| J | | Jump to the `◆` where the jackknife began |
| T | | Show one trailer's tracks at a time |
| Home, End | | Jump to either end |
| G | Show or hide each hitch's angle on the map | The same |
| Z, Q | Zoom, quit | The same |

Left and right are the driver's. Each hitch's gauge leans the way its trailer has swung, and a hollow needle shows where it will be after you back 2 m more. Steer toward the first needle to straighten the first trailer. Each trailer steers the next in the same way, so with three you have to act early. Pulling forward with the wheel near the center straightens them all. But near full lock it folds the first hitch, and can jackknife it.

G puts each gauge's reading on the map, such as `24°L`, in its trailer's color. The label is about 5 m out from the hitch, on the left of the truck or trailer that pulls it. It steps aside for the rig, a mark or the outline of anything solid, so at the fence or the close-up's edge it may have to go on the right. The angles are off when the game opens, and cost no star.

The rig rolls on while the terminal is frozen, and your keys wait until it takes output again, so you can crash unseen. SIGTERM or SIGHUP then ends the game without keeping the drive, though closing the terminal does.

You win a star for parking, one for doing without the spotter, and one for doing without a takeover.

## The logbook
Each depot keeps its best run, which is saved as you park. More stars is better, then fewer shunts, and then less distance. When you park, the heading says "New best", or else gives the run to beat. The menu has each depot's figures.

B in the menu opens the selected depot's best run in the replay. Enter there replaces your attempt with that run, up to the moment on the screen. That counts as a takeover, and as using the spotter if the run did.

Quitting by Q, Ctrl-C or closing the terminal keeps a drive that has begun and hasn't parked. In the next game, Esc returns to it. Until you have, an Enter that would replace it only asks, in the menu or in a best run. A second Enter goes ahead, and any other key that works there ends the question.

Quitting at 0.0 m, or after parking, clears the waiting drive. Killing a game keeps nothing of an attempt that hasn't parked.

If another game has changed the waiting drive since yours opened, your quit leaves that alone, unless you've rolled your present attempt in this game, and it's past 0.0 m and hasn't parked. Then yours replaces it, so the later of two such quits wins.

The logbook is `~/.road-train-logbook`, or the file given by `--logbook FILE`, and several games may share it. If a save fails you're told "Not saved", and the next park or quit tries again. If the menu says that the logbook can't be used, that game saves nothing and leaves the file alone. Move the file away, and open the game again, to start a new one.

## What's proved
The proofs take the geometry as given: how a step moves a rig, the angle at a hitch, where a body or a hitch is, whether shapes touch or hold a point, and which point of one is nearest to another. That's only tested, and so is which key does what. The proofs don't rule out a bug that stops the program.

The rules of the game:
- A crash is called exactly when a hitch reaches 75°, or a body or a drawbar touches an obstacle, at the end of a 10 cm step. The hitch or part that's blamed really did so.
- You've parked exactly when you're stopped, every corner of the truck and each trailer is in the bay, the truck faces out, and no moment of the attempt had a crash. An attempt earns stars exactly then.
- A rig never drives on from a crash.
- Your attempt's history is one unbroken drive from the depot's start, however often you take over. Each step adds one moment, with the wheel and the gear that you used, and changes no earlier one.
- Nothing in the replay changes that history, except taking over. No key winds a replay past its end.
- Taking over keeps the history up to the chosen moment, and leaves the rig stopped there with the wheel as it was. It's refused only at the moment of a crash or a park, though it asks first if a drive is waiting.
- You can keep to any move that the spotter calls for a full second, which is 1 m in reverse or 2.5 m going forward, without a crash. The spotter checks that before each call. It's only tested that the call on the screen is that one, that the calls get you in, and that he doesn't give up too soon.

The logbook. These proofs stop short of the file. It's only tested that every park and quit is saved, that the file is read and written correctly, that an unusable one is noticed, that a save is all or nothing, and that games take turns.
- Every best run has parked, in the depot that it's kept for. A run that's offered becomes the best exactly when it has parked, and is its depot's first or is better by stars, then shunts, then distance. Counting those is only tested.
- A drive is kept as a list of its steps. Driving those again, in the same depot, gives back every moment, the wheel, and whether you took over or used the spotter.
- A save keeps each best run that it has read, or a better one. It writes nothing if the file was found unusable when the game opened.
- Logging a park leaves the waiting drive alone. If it's as your game found it, logging a quit replaces it with your attempt, or clears it if the attempt has parked or is at 0.0 m. Otherwise it's replaced exactly when your attempt has rolled in this game, is past 0.0 m and hasn't parked. Keeping track of whether it has rolled is only tested. A new game's attempt is the waiting drive.
- Quitting a game that has only been opened leaves the waiting drive as it is, whatever another game has made it. This takes it that a drive which is read from the file has moved and is still in gear, which is only tested.
- While a drive that you haven't returned to is waiting, starting a depot or taking over only raises the question, unless it's up already. Showing the question, and ending it, are only tested.
- Opening or closing a best run's replay doesn't change your attempt. Taking over from an earlier moment of one counts as a takeover, and as using the spotter exactly if that run did. The takeover itself changes no best run. But in the bay it parks you at once, and that park may be a new best.

What the screen is told to draw. These proofs stop at the calls that paint a shape, a gauge or a mark. That the characters which come out are right, and reach the screen, is only tested.
- The map is given the depot of the best run that you're watching, or else of your attempt, and then the rig at the moment that's chosen in the replay, or else the latest. The gauges are given that same rig. The wheel gauge is given that moment's wheel in the replay, and the live one otherwise.
- Every obstacle, body and drawbar is painted from the shape that the judge tests. The bay's gray is painted from the rectangle that parking is judged by, before any obstacle.
- Labels are asked for exactly when the angles are on, for the rig on the map. Each has a trailer's color, and is made from the angle of that trailer's hitch. It's only tested that each hitch gets one, in the right place, and that its number and its `L` or `R` are right and match the gauge.
- An `X` is asked for exactly when the rig on the screen has crashed. Its place is a hitch that has folded, or the point of a part that's nearest to an obstacle which it touches.

## What's only tested
- The trailers swing as the textbook equations say, stay coupled and never slide sideways. A rig can't run into itself before a hitch jackknifes, so the judge doesn't look for that.
- Every depot is fenced and can be parked: by a fixed list of moves, by a driver who listens to the spotter only once a second, and through the real keys and screen. After a generated mistake, a driver who obeys at a steady pace parks within two pulls forward, or is told to give up. After three generated mistakes in either gear, so does a driver who obeys once a second at the real speeds, though the pulls aren't counted.
- The map agrees with the judge. Each character of the real screen is read back, while driving, in the close-up and in the replay. The outline of the rig, the scenery or the bay is right to within a third of the cell, and each trailer has its own color. The one exception is a rare gap at a hitch that no character fits so well, which gets the nearest. Where the rig and scenery share a cell, the rig is drawn and the scenery only tints the rest. A mark covers its cell. The overview has the whole yard in it. The close-up may cut off either end of the rig, but shows the mark that the words are about.
- The rig, the scenery, the bay and the tracks stand out from the ground with 256 colors or 16. With none, the bay is dotted, edges included, and only what's solid has blocks. Scenery or bay then can't be seen in a cell that it shares with the rig.
- The `X` and its words, for each hitch, corner and drawbar, and the `!` for a close call or a corner outside the bay.
- The hitches' labels agree with the gauges, and hide no mark, no name, none of the rig and no solid outline. Along each depot's way in, at 80 by 24, each is on the left and nearest to its own hitch. G changes nothing else on the screen, in a drive or in the logbook.
- The replay's dots on open dirt are just where the tires rolled, unless a label covers them. There are none in a cell that has an edge in it, such as the bay's. The timeline, and finding where a jackknife began.
- The keys, the speeds, the gauges and how many stars you win. Generated keys are played on the game and on a plain model, and the screen is compared with the model after each move. On generated keys, a waiting drive is replaced only by Enter while the question is on the screen.
- The logbook, through the real keys and screen: what you're told, each way of quitting, and files that are damaged, missing or can't be written. On a simulated machine a game is killed, loses power and meets a failing disk as it saves, and three games save at once. Two games take generated turns to drive and quit, and the waiting drive is compared with a plain model.
