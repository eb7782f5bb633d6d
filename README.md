# Downhill Pays for Uphill

A slate mountain with no engines, drawn in the browser by WebGPU. On each incline one rope joins the wagons going down to those going up, so the slate that flows to the harbor is what lifts the empties, the timber and the bread. Fed villages grow and cut more slate, and the ship pays for it.

    stet run     # serves it at http://127.0.0.1:8080
    stet test    # the page's tests draw in software, and take a few minutes

- **Drag from a ledge** to another, or to open ground, to lay a line. It's an incline if it climbs, and a pony tramway if it's level. A gentle incline has more friction, and a long one a weaker rope.
- **Tap a line** to see the weights on its rope, to open or shut its sluice, to have it make up sets of three, or to dismantle it. Its panel says if it's blocked. Tap a place to hear how it's doing.
- **Give a quarry an order** in its panel: Favor, Usual or Rest. **Returns** shows what has been shipped, cut and carried lately.
- **Without a mouse,** Tab to a place or a landing and press Enter. Its panel leads to its lines, and draws new ones with the arrow keys.
- **Send water** to an incline that has stalled. That opens its sluice, and whenever it stalls its tank fills from the tarn until it tips the balance. The tarn refills slowly, so a good layout needs little of it.
- Buy wagons, pause or hurry the clock, pan and zoom. Seven goals lead from the first incline to the whole mountain. `?` lists the keys.
- **The game is saved** in the browser, and comes back paused. New game asks first, and then replaces the save.

On a phone, play it upright. A phone held sideways can hide the harbor behind the toolbar, and squeeze the panels.

## The rules
These are **proved**, of the code in site/src/rules and site/src/game. The claims have their own copy of the figures that are given here. Weights are in hundredweight (cwt), and an incline's head is its top and its foot its bottom.

- **The rope.** Whatever is moving on an incline, the descending weight, with its water, exceeds the rising weight plus friction, and is within the rope's limit. Ponies only work lines that are level, and never draw more than 96 cwt each way.
- **Only the rope lifts.** A wagon or a load gets from one ledge to another only on a run, and comes out at its far end when the run's time is up. Nothing that the player does moves one, and a bought wagon starts at the harbor. So no stone pays twice: the weight above any level grows by no more than the slate that's cut and the water that's let go.
- **Nothing is lost.** Every wagon ever built is in exactly one yard, queue or run. Every load is on a wagon or in a stack until it leaves. Slate only appears at a quarry, and only leaves from the quay, into the moored ship. Bread and timber only appear at the harbor, and only leave in a village, when it has used up its last load and takes another. All the water that the tarn has caught is still there, in a tank, on a run, or counted as let go.
- **The longest-waiting wagon is lifted.** An incline never stands idle if the wagons and the water at its head could lift the wagon that has waited longest at its foot. That wagon leads the next run, and the brakeman leaves behind none that the weight he sends down would lift as well. That he sends down every wagon that the rope has room for is only tested. A wagon's wait is timed from when it joins the queue, and is never rewritten. It leaves the queue only on a run, or when its own line is dismantled.
- **The tarn.** It gains no more than the weather brings, and only loses water to an incline's tank. Nothing that the player does changes its level. A line that the player builds has its sluice shut, and only the player opens or shuts one.
- **Ballast.** An incline is stalled when it's idle and lacks the weight for a wagon that has waited 12 seconds at its foot, or 44 at its head with none at the foot. Its tank fills just when it's stalled and its sluice is open, unless the tarn is down to its last hundredweight. That goes to the incline whose next wagon has waited longest. A run takes only the water that it couldn't be made without, so none is spent to lift a second wagon.
- **Waiting.** With no wagon at the foot, a brakeman holds those at the head until the first has waited 22 seconds. Then he begins a run if they're heavy enough to roll, unless he's making up a set. A pony never stands idle while a wagon waits for it.
- **Sets.** With his switch on and no wagon at the foot, a brakeman holds one or two wagons until the first has waited 60 seconds. At any other time he begins just the run that he would with it off. So an incline never stands idle if it has the weight for a run and a wagon has waited 60 seconds at its head. A new line's switch is off, and a tramway's is never on. Only the player changes a switch, and that changes nothing else in the game.
- **Blocked inclines.** An incline is blocked when it's stalled, its sluice is shut, and the first wagon at its foot has waited 60 seconds or more. A wagon that's stuck at the head doesn't block it. No wagon is sent up a blocked incline while it has a way to its goal that climbs none. Those that are already queueing keep their loads and their turns.
- **Jammed inclines.** An incline is jammed when it's stalled, its sluice is shut, nothing is at its foot, and the first wagon at its head has waited 60 seconds or more. A jammed incline isn't blocked, and what's at its head can't roll. What's done about a jam is only tested.
- **No circles.** Each line that a wagon is sent to brings it nearer its goal, by the quickest time without queues (see "Traffic"), and there is such a line whenever it has a way there. So it never comes back to a ledge while its goal, the lines and the blocks stay the same.
- **Orders.** No empty is newly promised to a resting quarry. Only the player changes a quarry's order, and that changes no other's, except that favoring one puts the last favorite back to Usual. An order costs nothing, and touches no wagon, queue or errand. When a goal is chosen for a free empty, it's the favored quarry if that's in reach and wants more, unless the wagon is given supplies at the harbor. Which empties count as free, what's in reach, how many have been promised, and that the wagon takes up the chosen goal are only tested.
- **The returns.** They count each load that's shipped or cut, and each run that ends, with its wagons and water. Each is counted once, in the minute that it happens in, and nothing else is counted. Only whole minutes are kept: the figures cover the last five, and the chart the last 30. Nothing that the player does changes them, except that dismantling a line clears that line's.
- **Money.** It comes only from shipped slate, at £3 a load, and from the goals, none of which pays twice. It goes only on lines and wagons, and a dismantled line gives back its whole price. Wagons aren't sold, and the funds and the lines together are always worth £62 or more. A wagon can be bought just when there's £8 to hand, there are fewer than 60 wagons, and the £62 would be left.
- **A game that's brought back.** If a save is accepted, whatever its text, then its runs keep the rule of the rope, its queues are in order of waiting, each wagon is in just one place, its loads and water add up, no goal is listed twice, and the £62 is there. Every rule above then holds as it's played. If it's a save that the game wrote, it has the very same wagons, loads, runs, waiting times, errands, water, villages, quarries, ship, money, goals, orders, switches, returns and clock as were saved.

**Where the proofs stop.** They start from the opening position, whose stock and wagons are simply put in place, or from a save, however that came about. They count in ticks, and an idle line has until the end of the tick to set off. That ten ticks make a second is only tested. They say nothing of a tick that panics or never ends.

In the proofs, "the player" is whatever the page asks the game to do. That it asks for just what the player meant, and shows the game's figures rightly, is only tested. The compiler does check that the page can only pass time, or add or use up wagons and loads, through the game's own methods, and that a tick calls none of the functions that read the returns. The page has one way to save, which is proved to look for another tab's save first. That it finds one is only tested.

Besides the usual guards on indexes and sums, one thing is **checked as the game runs**, and would panic if it were wrong: that a new line's friction is within the range that the brakeman's proof needs. Tests try that for every pair of spots. They also check, by a search through every set of wagons, that he lifts the first whenever any set would.

These are **only tested**:

- The friction, rope, time and price of a line, and where one may be built.
- That anything gets delivered. The proofs would let a wagon stand in a yard for ever, or put its load down at a landing. Supplies and the nearest quarries come first, so with few wagons a far quarry may get none unless it's favored. Tests check where wagons are sent, that one which is cut off keeps its load and isn't waited for, and that random play leaves no wagon in a yard while there's work for it, and no load where nobody would take it.
- That a wagon's way is the quickest, counting queues, and how ties fall. Tests compare it with a search through every way between five ledges, for every layout of lines and blocks, and for random queues.
- That a resting quarry loads the empties that it was promised, and that supplies come before the favored one.
- That a game with every switch off plays as it did before there were sets. Tests compare it with a save that the old game wrote, and with the old game's figures.
- That the returns make no difference to play, for which tests play a game twice, once with its returns wiped at every tick. The order of their rows is only tested too.
- The rest of what happens at a blocked incline. A wagon may go down a blocked incline, since its weight may free it. One that's queueing there keeps its goal, but doesn't count as on its way if that goal can be reached from the harbor without climbing a blocked incline. So another is sent, and if both arrive, both loads are kept. With no way round, wagons queue and are waited for as usual.
- What happens at a jammed incline. A wagon at its head keeps its load, goal and turn, but doesn't count as on its way if that goal can be reached from the harbor without using a jammed incline, up or down, or climbing a blocked one. So another is sent, and if both arrive, both loads are kept. Ways are chosen as usual, so the second may go down the jammed incline and free it. With no other way in, the first is waited for. Tests compare which wagons are waited for with a model, on random layouts.
- How much the weather brings, how fast a tank fills, villages eat and grow, quarries cut and the ship loads, and when each goal is met and what it pays. The first lines keep working if they're left alone, and one layout meets every goal within half an hour. Other layouts can starve or stall, which is the game. A few figures only set the pace, and could drift a little unnoticed: the time for shunting and sailing, when showers begin, and how far empties are spread among the quarries.
- That a good save is never refused, and that the game then plays on exactly as it would have. Its table of quickest ways isn't saved, but worked out again. Tests bring a game back after each move of random play, and audit every tick of one that meets every goal.
- That a save which breaks the other rules is refused: one whose money or slate doesn't add up, whose lines aren't as they'd be surveyed, whose errands don't suit their wagons, whose returns count more than has happened, or whose figures are out of range. Tests change each number in a save in turn. A save that's forged with care, so that it all adds up, is played.
- All that the page does under "Fingers and keys" and "Saving", below. Touch has only been tried in Chromium, with an emulated screen.
- The picture and the page. Tests open it with a GPU, work its controls by pointer and by keyboard, read its figures, and look for the wagons, loads, ropes, ballast, buildings and scenery where they belong. Nothing checks the smoke, the blasting, the crane, the splash of ballast, the marks round what's picked or the look of the names in the returns, and it hasn't been run on a real GPU.

## Traffic
- **Wagons share the ways.** At each ledge a wagon takes the quickest way to its goal. Each line on it costs its running time, four seconds for the change, and a second for each wagon that's now queueing at the end where it would join. On a tie it takes the line that was built first, and once in a queue it stays there.
- It only considers ways on which every line brings it strictly nearer its goal, by the quickest time without queues. If it has a way that climbs no blocked incline, only such ways count, both for what's nearer and for what's quickest.
- **Queueing at a blocked incline** includes its head, since what's there can't move either.
- **A way round may use an incline whose sluice is shut,** until that one is blocked too. So a player who builds many ways and opens none can have the whole fleet standing at them, until he sends water.
- **Orders** are free, and every quarry starts as Usual. An order changes no errand that a wagon already has.
- A free empty that can reach the **favored** quarry is sent there, however far it is, while that quarry wants more. Bread and timber still come first. Favoring another puts the first back to Usual.
- A **resting** quarry is promised no more empties. Those that it has been promised carry on, and are loaded. Its men cut until the stack is full, its village is supplied, and wagons pass through it.
- **The returns** cover the last five whole minutes of game time, or as many as have been recorded, and their chart covers 30. They change as each minute ends, and give no figures until there's one. The chart's first and last minutes are labeled, counting from the start of the game.
- A run counts when it ends, so one that's cut short by dismantling never does. The thirstiest line comes first, and ties are in order of building. A dismantled line's row goes, and a rebuilt one starts from nothing.
- The names in the rows look like links. Choosing a row picks that line or quarry, and pans to it if it's outside the window. Its panel takes the place of the returns, which come back when it's closed.

## Sets of three
- Each incline has a switch, "Make up sets of three". It's free, and it's off on a new or rebuilt line. A tramway has none.
- While it's on and there's nothing to lift, the brakeman holds one or two wagons of any kind at the head until there are three, or until the first has waited 60 seconds. Then he works as usual, so a set still waits until its first wagon has been there for 22 seconds.
- A set may be more than three, or fewer if the rope can't bear three. Wagons that are left behind keep their waiting times.
- **A wagon at the foot never waits for a set.** It's lifted as soon as the weight allows, even by one wagon or by water alone.
- While he's holding them, the panel says "Making up a set: 1 of 3 wagons", or 2 of 3, and also says if they're too light to roll. While a wagon is at the foot, it tells of that wagon instead, since it's only weight that he's waiting for.
- The switch makes no difference to when the tank fills. A change counts from the next tick, and doesn't affect a run that's under way.

## Fingers and keys
- **A tap on the mountain only picks what's there,** as a click does. A finger never presses a control that appeared after it landed. The next tap, however soon, works as usual.
- **A second finger drops any line that's being drawn,** wherever on the page it lands and whichever lands first. Until all of them have lifted, nothing is built, pressed or picked. If both are on the mountain, or on something pinned to it, the view zooms. If only one is, it pans.
- So a touch changes the game only by a one-finger drag from a ledge, or by pressing a control that was showing when the finger landed.
- **A tap or a click on any part of a name that shows picks that place,** even where a line runs behind it. A landing's name only shows while it has the focus. A drag or a pinch goes by what's behind the name.
- **The view follows the keyboard.** When that reaches a place or a landing, opens its panel, or begins, moves or zooms a line's end, the view pans to show the spot with its name or price. It takes the shortest pan that keeps them clear of the panels, the toolbar, the zoom buttons and any notice, as far as it can move. It never zooms, and doesn't pan if they already show.
- Where the view can move no further, a place or a line's end may be left under a panel. A line's price is drawn over the panels, and slides sideways to stay in the window, however the line is being drawn.

## Saving
- The game is saved after each change that the player makes, pausing included, when the tab is hidden, and every five seconds while the clock runs. No game time passes while the player is away. The view and the open panel aren't saved.
- Orders and returns are saved too, with the unfinished minute. A save from before they existed opens with every quarry Usual, and its returns begin with the first minute that's played whole.
- The switches for sets are saved. A save from before they existed opens with all of them off.
- A save that can't be read, or that breaks a rule, is never played. The player is told and gets a new game, whose first save replaces it. A new game starts with its clock running.
- If saving fails, play goes on. The page says so, and the browser asks before it's left, until a save succeeds.
- A tab that finds that another has saved pauses, and neither plays nor saves until the player carries on from that save. A tab doesn't save just because it's opened. Browsers have no lock on their storage, so if two tabs save within a few milliseconds, the later save stands and the other tab gives way.

## Where the brief was silent
- An empty wagon weighs 8 hundredweight (cwt), and a load of slate 16, of timber 10 and of bread 4. A pony draws up to 96 cwt, and the tarn holds 300.
- The ship pays £3 for a load of slate. A wagon costs £8, and there's room for 60.
- Wagons can't be sold, so the company keeps back £62, in cash or in lines. That buys an incline from the harbor to Matilda, and a fresh start.
- The rope's limit applies to the descending side, which is the heavier. Even the weakest rope can bear enough to lift any one wagon, so the limit shortens a run and never strands a wagon.
- "Longest-waiting" is among the wagons at that incline's foot. While the first can't be lifted, the brakeman saves his weight and lifts nobody. Once it can, he adds each later wagon that fits.
- With nothing to lift, he holds his wagons for 22 seconds in case something comes.
- The "available weight" counts the water that's already in the tank, and not what's in the tarn. An open sluice starts to fill the tank once a wagon has waited 12 seconds at the foot, or 44 at the head with nothing to lift.
- Which quarry is nearest goes by the usual way, whatever is queueing, and even while part of that is blocked.
- What's nearer is judged afresh at each ledge. So a wagon may turn back if a line is built, dismantled, blocked or freed while it's on its way.
- An empty that's standing at a resting quarry without having been promised to it isn't loaded there. It's free, and goes elsewhere.
- The loads a minute are rounded to the nearest tenth, and a half rounds up.
- A dismantled line gives back its whole price, and its wagons return to where they set out.

## The code
It's in site/src. rules/ has the railway in whole numbers, starting from brakeman.stet. game/ has the company that's built on it, scene/ draws it, and page/ has the controls. There are no images or meshes. rules/whereabouts.stet, and game's trade.stet, nearness.stet and reckoning.stet, never run, and only define the claims' terms. game/save.stet turns a game into text and back, with rules/stocktake.stet and game/audit.stet to check it. After changing a type that's saved, run `stet accept` and commit what it writes.

The page uses Stet's look, icons, dialog, toasts, tooltips, shortcuts, gestures and data tables, and extra/zoomable's rules and buttons. It leaves out that package's frame, which would enlarge the canvas's pixels where this draws them again. Stet has no part for charts, so the returns' bars are drawn here. It saves through `Storage` and not a `storage.slot`, which would take on another tab's game without asking.
