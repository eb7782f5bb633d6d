# Downhill Pays for Uphill

A slate mountain with no engines, drawn in the browser by WebGPU. On each incline one rope joins the wagons going down to those going up, so the slate that flows to the harbor is what lifts the empties, the timber and the bread. Fed villages grow and cut more slate, and the ship pays for it.

    stet run     # serves it at http://127.0.0.1:8080
    stet test    # the page's tests draw in software, and take a few minutes

- **Drag from a ledge** to another, or to open ground, to lay a line. It's an incline if it climbs, and a pony tramway if it's level. A gentle incline has more friction, and a long one a weaker rope.
- **Tap a line** to see the weights on its rope, to open or shut its sluice, or to dismantle it. Its panel says if it's blocked. Tap a place to hear how it's doing.
- **Without a mouse,** Tab to a place or a landing and press Enter. Its panel leads to its lines, and draws new ones with the arrow keys.
- **Send water** to an incline that has stalled. That opens its sluice, and whenever it stalls its tank fills from the tarn until it tips the balance. The tarn refills slowly, so a good layout needs little of it.
- Buy wagons, pause or hurry the clock, pan and zoom. Seven goals lead from the first incline to the whole mountain. `?` lists the keys. The game isn't saved, so once you've changed anything the browser asks before you leave or reload.

## Questions for the owner
- **Should the game be saved?** It isn't. The browser asks before it's left, but a crash, or a phone that closes the tab, still loses it. Saving would also need a button for a new game.
- **Should wagons be sold back?** They aren't, since the brief says that none is ever lost. So the company keeps back £62 for lines, or it could be ruined for good.
- **Is the tarn "available weight"?** Only what's in the tank is, and a new incline's sluice is shut. So its first wagon waits beside a full tarn until the player sends water.
- **Should every quarry get a share of the wagons?** Supplies and the nearest quarries come first, so with few wagons a far one may get none.

## The rules
These are **proved**, of the code in site/src/rules and site/src/game. The figures are those under "Where the brief was silent", and the claims have their own copy of them.

- **The rope.** Whatever is moving on an incline, the descending weight, with its water, exceeds the rising weight plus friction, and is within the rope's limit. Ponies only work lines that are level, and never draw more than their load.
- **Only the rope lifts.** A wagon or a load gets from one ledge to another only on a run, and comes out at its far end when the run's time is up. Nothing that the player does moves one, and a bought wagon starts at the harbor. So no stone pays twice: the weight above any level grows by no more than the slate that's cut and the water that's let go.
- **Nothing is lost.** Every wagon ever built is in exactly one yard, queue or run. Every load is on a wagon or in a stack until it leaves. Slate leaves only from the quay, into the hold of the moored ship, and bread and timber only in a village, to fill its larder or be sawn once the last load is used up. Slate only appears at a quarry, and bread and timber at the harbor. All the water that the tarn has caught is still there, in a tank, on a run, or booked as let go.
- **The longest-waiting wagon is lifted.** No step ends with an incline idle if the wagons and the water at its head could lift the wagon that has waited longest at its foot. That wagon leads the next run, and none that would fit is left behind. A wagon's wait is timed from when it joins the queue, and is never rewritten. It leaves the queue only on a run, or when its own line is dismantled.
- **Water.** The tarn gains no more than the weather brings, and nothing that the player does changes its level. Water only leaves it for a tank. A sluice is only opened or shut by the player, and does as it's told. A run takes only as much water as it couldn't be made without. A tank fills only while its sluice is open and its idle incline lacks the weight for a wagon that has waited the stated time. Such a tank does fill, unless the tarn is down to its last hundredweight, and that only goes to the one whose next wagon has waited longest.
- **Waiting.** With nothing to lift, a brakeman holds his wagons for the stated time, and no longer if they're heavy enough to roll. No step ends with a pony idle while a wagon waits for it.
- **Blocked inclines.** An incline is blocked when it's stalled, its sluice is shut, and the first wagon at its foot has waited 60 seconds or more. No wagon is sent up one while it has a way to its goal that climbs none. Those that are already queueing keep their loads and their turns.
- **Money.** It comes only from shipped slate and from the goals, none of which pays twice, and goes only on lines and wagons. A dismantled line gives back its whole price. The funds and the lines together are always worth £62 or more. A wagon can be bought just when there's the money and the room for it, and that much would be left.

**Where the proofs stop.** They start from the opening position, whose stock and wagons are simply put in place. They count in ticks, and that ten of those make a second is only tested. They say nothing of a step that panics. The compiler checks that the page can only pass time, or add or use up wagons and loads, through the game's own methods.

Besides the usual guards on indexes and sums, two things are **checked as the game runs**, and would panic if they were wrong: that a new line's friction is within the range that the brakeman's proof needs, and that a wagon is only sent to a line that ends where it stands. Tests try the first for every pair of spots, and the second for every layout of lines between five chosen ledges. They also compare the brakeman with a search through every set of wagons.

These are **only tested**:

- The friction, rope, time and price of a line, and where one may be built.
- That anything gets delivered. The proofs would let a wagon stand in a yard for ever, or put its load down at a landing. Tests check where wagons are sent, that they take the quickest way, that one which is cut off keeps its load and isn't waited for, and that random play leaves no wagon in a yard while there's work for it, and no load where nobody would take it.
- The rest of what happens at a blocked incline. A wagon takes the quickest way round, and may go down a blocked incline, since its weight may free it. One that's queueing there keeps its goal, but doesn't count as on its way if that goal can be reached from the harbor without climbing a blocked incline. So another is sent, and if both arrive, both loads are kept. With no way round, wagons queue and are waited for as usual.
- How much the weather brings, how fast a tank fills, villages eat and grow, quarries cut and the ship loads, and when each goal is met and what it pays. The first lines keep working if they're left alone, and one layout meets every goal within half an hour. Other layouts can starve or stall, which is the game. A few figures only set the pace, and could drift a little unnoticed: the time for shunting and sailing, when showers begin, and how far empties are spread among the quarries.
- The picture and the page. Tests open it with a GPU, work its controls by pointer and by keyboard, read its figures, and look for the wagons, loads, ropes, ballast, buildings and scenery where they belong. Nothing checks the smoke, the blasting, the crane, the splash of ballast or the marks round what's picked, and it hasn't been run on a real GPU.

## Where the brief was silent
- An empty wagon weighs 8 hundredweight (cwt), and a load of slate 16, of timber 10 and of bread 4. A pony draws up to 96 cwt, and the tarn holds 300.
- The ship pays £3 for a load of slate. A wagon costs £8, and there's room for 60.
- Wagons can't be sold, so the company keeps back £62, in cash or in lines. That buys an incline from the harbor to Matilda, and a fresh start.
- The rope's limit applies to the descending side, which is the heavier. Even the weakest rope can bear enough to lift any one wagon, so the limit shortens a run and never strands a wagon.
- "Longest-waiting" is among the wagons at that incline's foot. While the first can't be lifted, the brakeman saves his weight and lifts nobody. Once it can, he adds each later wagon that fits.
- With nothing to lift, he holds his wagons for 22 seconds in case something comes.
- The "available weight" counts the water that's already in the tank, and not what's in the tarn. An open sluice starts to fill the tank once a wagon has waited 12 seconds at the foot, or 44 at the head with nothing to lift.
- A dismantled line gives back its whole price, and its wagons return to where they set out.

## The code
It's in site/src. rules/ has the railway in whole numbers, starting from brakeman.stet. game/ has the company that's built on it, scene/ draws it, and page/ has the controls. There are no images or meshes. rules/whereabouts.stet and game/trade.stet never run, and only define the claims' terms.

The page uses Stet's look, icons, dialog, toasts, tooltips, shortcuts and gestures, and extra/zoomable's rules and buttons. It leaves out that package's frame, which would enlarge the canvas's pixels where this draws them again. It has no table, so it doesn't use extra/data_table.
