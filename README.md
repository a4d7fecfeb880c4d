# Reverse the Road Train

This is a terminal game about backing a truck and up to three hinged trailers into seven cramped outback depots. The trailers swing the way real ones do, so practice pays off. After a jackknife or a scrape, you can wind through the tire tracks to see where it began, and take over from any moment.

Build it with the Stet toolchain, and then run it:

    stet build
    tmp/main

The depot is scaled to fill the terminal. It looks best in color, at 80 by 24 or larger.

## Your first park
The game opens on the menu, with Roadhouse selected. Press Enter, and you'll see the yard from above, with your rig on the right and a gray bay on the left. The top line counts the meters that you've driven, and the gauges under the map show your wheel and your hitch.

↓ starts the rig creeping backward at 1 m/s, and Space stops it. Make these four moves:

| Press | Press Space at | The gauges then read | What it does |
|-|-|-|-|
| ↓ | `9.0 m` | `Wheel 0°`, `Hitch 1 14°R` | You back up with the wheel centered. |
| → four times, then ↓ | `15.0 m` | `Wheel 20°R`, `Hitch 1 24°L` | The trailer swings toward the bay. |
| ← eight times, then ↓ | `21.0 m` | `Wheel 20°L`, `Hitch 1 0°` | The truck follows it, and the rig straightens. |
| C, then ↓ | `31.0 m` | `Wheel 0°`, `Hitch 1 0°` | You back straight in. |

At the third stop the screen says `Trailer 1's front left corner is outside the bay.` At the last, the top line says `New best!`, and under the gauges you're told:

    PARKED! ★★★  You beauty!

A trailer in reverse magnifies every slip, so even 10 cm can matter. If you overshoot a stop, press R, then ↓ once for each 10 cm too many, and then Enter. That's a takeover, which costs a star. You can also press H to have the spotter talk you in, or N to start again. Once you've parked, Enter goes to the next job, and Q quits.

## How to play
Get the whole rig into the gray bay, facing out, and stop. You crash if any part of it touches anything, or if a hitch folds to 75°. An `X` marks the guilty hitch or corner, and a `!` marks a close call or a corner that's still outside the bay. You win a star for parking, one for doing without the spotter, and one for doing without a takeover.

| Key | Driving | In the replay |
|-|-|-|
| ← → or A D | Turn the wheel a notch. It stays where you leave it | Wind by a meter |
| ↓ or S, ↑ or W | Creep backward, or pull forward, until you stop | Inch by 10 cm |
| Space | Stop | Play or pause |
| R | Open the replay | Close it, as Esc does |
| Enter | Go to the next job, once you've parked | Take over from this moment |
| C | Center the wheel | |
| H | Call or dismiss the spotter, who tells you how to steer | |
| N | Start again | |
| M or Esc | Open the menu | |
| J | | Jump to the `◆` where the jackknife began |
| T | | Show one trailer's tracks at a time |
| Home, End | | Jump to either end |
| G | Show or hide each hitch's angle on the map | The same |
| Z, Q | Zoom, quit | The same |

Left and right are the driver's. Each hitch's gauge leans the way its trailer has swung, and a hollow needle shows where it will be after you back 2 m more. Steer toward the first needle to straighten the first trailer. Each trailer steers the next in the same way, so with three you have to act early. Pulling forward with the wheel near the center straightens them all. But near full lock it folds the first hitch, and can jackknife it.

G labels each hitch on the map with its gauge's reading, such as `24°L`, in its trailer's color. It changes nothing else, and costs no star.

## The logbook
Each depot keeps its best run, which is saved as you park. More stars is better, then fewer shunts, and then less distance. A shunt is one pull forward. When you park, the top line says "New best", or else gives the run to beat.

The menu has each depot's figures, and B there opens the selected depot's best run in the replay. Enter then replaces your attempt with that run, up to the moment on the screen. That counts as a takeover, and as using the spotter if the run did.

Quitting by Q, Ctrl-C or closing the terminal keeps a drive that has begun and hasn't parked. In the next game, Esc returns to it. Until you have, an Enter that would replace it only asks. A second Enter goes ahead, and any other key that works on that screen ends the question. Quitting at 0.0 m, or after parking, clears the waiting drive.

The logbook is `~/.road-train-logbook`, or the file given by `--logbook FILE`, and several games may share it. If another game has changed the waiting drive since yours opened, your quit leaves that alone, unless you've rolled your present attempt in this game, and it's past 0.0 m and hasn't parked. So the later of two such quits wins.

If a save fails you're told "Not saved", and the next park or quit tries again. If the menu says that the logbook can't be used, that game saves nothing and leaves the file alone. To start a new logbook, move the file away and open the game again.

## Limits
- The rig rolls on while the terminal is frozen, and your keys wait until it takes output again, so you can crash unseen. SIGTERM or SIGHUP then ends the game without keeping the drive, though closing the terminal does keep it.
- Killing a game keeps nothing of an attempt that hasn't parked.
- An outline is right to within a third of a character's cell, apart from a rare gap at a hitch that no character fits so well. Where the rig shares a cell with scenery or the bay, the rig is drawn and the rest is only a tint, which a terminal with no colors can't show.
- The close-up may cut off either end of the rig. At its edge, or at the fence, a hitch's label may be on the driver's right and not on the left.
- The spotter knows only one way into each depot, so he may give up on a rig that you could still park.

## What's proved, and what's only tested
`stet prove` checks these rules for every input. The proofs take the geometry as given, and don't rule out a bug that stops the program.
- You crash exactly when a 10 cm step ends with a hitch at 75° or more, or with the rig touching an obstacle. What's blamed really did it, and the rig never drives on.
- You've parked exactly when you've stopped with the whole rig in the bay, facing out, and haven't crashed. Only then do you earn stars.
- Your attempt is one unbroken drive from the depot's start. A replay changes none of it unless you take over, which puts you exactly where you were at that moment.
- You can keep to any move that the spotter calls for a full second without a crash. He checks that before each call.
- Every best run has parked in its own depot, and a save gives up a run that it has read only for a better one.
- Driving the recorded steps of a drive again gives back every moment, and regains no star.
- A quit chooses the waiting drive by the rules above, and starting a depot or taking over asks before it replaces a drive that you haven't returned to.
- The map is told to paint the very shapes that are judged, for the moment that the gauges show, and to draw an `X` exactly when that rig has crashed.

Everything else is only tested, by `stet test --scripts`. That includes:
- The geometry, such as how the trailers swing and whether two shapes touch.
- Which key does what, and the characters and words that reach the screen. Tests play by the keys, and read the map back to compare it with the judge.
- That every depot can be parked, and that a driver who obeys the spotter once a second either parks or is told to give up.
- Counting stars and shunts, knowing whether your attempt has rolled, and finding where a jackknife began.
- Reading and writing the logbook's file, even through a kill, a power cut, a failing disk or several games at once.

`stet prove --list-claims` gives the exact claims. [NOTES.md](NOTES.md) has the finer rules, and [AGENTS.md](AGENTS.md) is a guide to the code.
