# Downhill Pays for Uphill

A slate mountain with no engines, drawn in the browser by WebGPU. On each incline one rope joins the wagons going down to those going up, so the slate that flows to the harbor is what lifts the empties, the timber and the bread. Fed villages grow and cut more slate, and the ship pays for it.

    stet run     # serves it at http://127.0.0.1:8080
    stet test    # the page's tests draw in software, and take a few minutes

- **Drag from a ledge** to another, or to open ground, to lay a line. It's an incline if it climbs, and a pony tramway if it's level. A gentle incline has more friction, and a long one a weaker rope.
- **Tap a line** to see the weights on its rope, to open or shut its sluice, or to dismantle it. Tap a place to hear how it's doing.
- **Send water** to an incline that has stalled. Its tank fills from the tarn until it tips the balance. The tarn refills slowly, so a good layout needs little of it.
- Buy wagons, pause or hurry the clock, pan and zoom. Seven goals lead from the first incline to the whole mountain. `?` lists the keys. A reload starts a new game.

## The rules
These are **proved**, of the code in site/src/rules and of the game's step:

- Whatever is moving on an incline, the descending weight, with its water, exceeds the rising weight plus friction, and is within the rope's limit. Ponies only work lines that are level.
- Every wagon ever built is in exactly one yard, queue or run. Every load that was quarried or landed is on a wagon or in a stack, or has been booked as shipped or used. All the water that the tarn has caught is still there, in a tank, on a run, or booked as let go.
- No step of the game ends with an incline idle if the wagons and the water at its head could lift the wagon that has waited longest at its foot. When a run starts while wagons are waiting there, one that has waited longest is on it.
- A brakeman chooses only as much water as the run couldn't be made without. Carrying out that choice is only tested.

These are **only tested**:

- What each wagon weighs, and the friction, rope, time and price of a line.
- That wagons come out at the right end of a run, and that nothing the player does moves one up or down. The brakeman is also compared with a search through every set of wagons.
- When a sluice draws water, where the wagons are sent, and all of the villages, the ship, the money and the goals. The first lines keep working if they're left alone, and one layout meets every goal within half an hour. Other layouts can starve or stall, which is the game.
- The picture and the page. Tests open it with a GPU, work its controls, read its figures, and look for the wagons, loads, ropes, ballast, buildings and scenery where they belong. Nothing checks the smoke, the blasting, the crane, the splash of ballast or the marks round what's picked, and it hasn't been run on a real GPU.

## Where the brief was silent
- The rope's limit applies to the descending side, which is the heavier. Even the weakest rope can bear enough to lift any one wagon, so the limit shortens a run and never strands a wagon.
- "Longest-waiting" is among the wagons at that incline's foot. While the first can't be lifted, the brakeman saves his weight and lifts nobody. Once it can, he adds each later wagon that fits.
- With nothing to lift, he holds his wagons for 22 seconds in case something comes.
- The "available weight" counts the water that's already in the tank, and not what's in the tarn. An open sluice starts to fill the tank once a wagon has waited 12 seconds at the foot, or 44 at the head with nothing to lift.
- A dismantled line gives back its whole price, and its wagons return to where they set out.

## The code
It's in site/src. rules/ has the railway in whole numbers, starting from brakeman.stet. game/ has the company that's built on it, scene/ draws it, and page/ has the controls. There are no images or meshes.

The page uses Stet's look, icons, dialog, toasts, tooltips, shortcuts and gestures, and extra/zoomable's rules and buttons. It leaves out that package's frame, which would enlarge the canvas's pixels where this draws them again. It has no table, so it doesn't use extra/data_table.
