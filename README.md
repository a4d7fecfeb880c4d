# Reverse the Road Train

Back a truck and up to three hinged trailers into seven cramped outback depots. After a jackknife or a scrape, wind through the tire tracks to see where it began, and take over from any moment.

    stet build
    tmp/main

The depot is scaled to fill the terminal. It looks best in color, at 80 by 24 or larger.

## How to play
Get the whole rig into the gray bay, facing out, and stop. You crash if any part of it touches anything, or if a hitch folds to 75°. An `X` marks the guilty hitch or corner, and a `!` marks a close call or a corner that's still outside the bay.

| Key | Driving | In the replay |
|-|-|-|
| ← → or A D | Turn the wheel a notch. It stays where you leave it | Wind by a meter |
| ↓ or S, ↑ or W | Creep backward, or pull forward, until you stop | Inch by 10 cm |
| Space | Stop | Play or pause |
| R | Open the replay | Close it, as Esc does |
| Enter | Go to the next job, once you've parked | Take over from this moment |
| C | Center the wheel | |
| H | Call or dismiss the spotter, who tells you how to steer | |
| N | Start again | |
| M or Esc | Open the menu | |
| J | | Jump to the `◆` where the jackknife began |
| T | | Show one trailer's tracks at a time |
| Home, End | | Jump to either end |
| Z, Q | Zoom, quit | The same |

Left and right are the driver's. Each hitch's gauge leans the way its trailer has swung, and a hollow needle shows where it will be after you back 2 m more. Steer toward the first needle to straighten the first trailer. Each trailer steers the next in the same way, so with three you have to act early. Pulling forward straightens them all.

You win a star for parking, one for doing without the spotter, and one for doing without a takeover.

## What's proved
These take the geometry as given: the angle at a hitch, where a body is, and whether shapes touch or hold a point. That's only tested.
- A crash is called exactly when a hitch reaches 75°, or a body or a drawbar touches an obstacle. The hitch or part that's blamed really did so.
- You've parked exactly when you're stopped, every corner of the truck and each trailer is in the bay, the truck faces out, and no moment of the attempt had a crash. An attempt earns stars exactly then.
- A rig never drives on from a crash.
- Each step adds one moment to the history, and changes no earlier one. Taking over keeps the history up to the chosen moment, and leaves the rig stopped there with the wheel as it was.

## What's only tested
- The trailers swing as the textbook equations say, stay coupled and never slide sideways.
- Every depot can be parked: by a fixed list of moves, by a driver who follows the spotter up to a second late, and through the real keys and screen.
- The map agrees with the judge. Each character is read back, and the outline of the rig or the scenery is right to within a third of the cell. Where both share a cell, the rig is drawn and the scenery only tints the rest.
- The keys, the gauges, the marks, the replay, and finding where a jackknife began.
