# Downhill Pays for Uphill

This is a game for people who like industrial history. You lay out the railway of a slate mountain that has no engines. On each incline one rope joins the wagons going down to those going up, so the slate that flows to the harbor is what lifts the empties, the timber and the bread. Fed villages grow and cut more slate, and the ship pays for it. Seven goals lead from your first incline to the whole mountain.

## Starting it
Run this in the project's folder, and open http://127.0.0.1:8080 in a browser that has WebGPU. On a phone, play it upright.

    stet run

## Your first few minutes
A new game opens with its clock running, £100, 16 wagons and four lines at work. Weights are in hundredweight (cwt). An incline's top is its *head*, and its bottom is its *foot*.

1. **Drag from Matilda's ledge up to California's.** Each is just above its name. The label says "Incline, £37 · friction 4 · rope 98 cwt". Let go, and the line is built, its panel opens, and the directors send £20 for the first goal.
2. **Wait, for a minute at most.** An empty wagon comes to the foot, but there's nothing at the head to outweigh it, so a "Send water" button appears. The panel says that the wagon "needs 13 cwt more at the head", which would beat its own 8 and the friction's 4.
3. **Press "Send water".** That opens the incline's sluice, and its tank fills from the tarn. Soon the panel says "Lowering water, lifting 1 empty." The wagon reaches California about ten seconds after you pressed, and the directors send £30.
4. **Watch it come back with slate.** This time the slate lifts an empty or two, with no water at all. The tarn refills slowly, so a good layout needs little of it. Your next goal is "Get bread to Fachwen".

From there, these are all that you need:

- Drag from a ledge to another, or to open ground, to lay a line. It's an incline if it climbs, and a pony tramway if it's level. Drag anywhere else to pan, and scroll or pinch to zoom.
- Tap a line to see its weights and whether it's blocked, to work its sluice, to have it make up sets of three, or to dismantle it. Tap a place to hear how it's doing, and a quarry to give it an order.
- The toolbar buys wagons, and pauses or hurries the clock. "Returns" shows what has been shipped, cut and carried lately.
- Without a mouse, Tab to a place or a landing and press Enter. Its panel leads to its lines, and draws new ones with the arrow keys. Press `?` for the other keys.

## The rules
Each rule is marked. What's **proved** holds for every game, within the bounds that "How far the checks go" gives. What's **only tested** has been tried on examples, and often on random play too.

### Lines and ropes
**Proved.** Whatever is moving on an incline, the descending weight, with its water, exceeds the rising weight plus friction, and is within the rope's limit. An empty wagon weighs 8 cwt, and a load of slate 16, of timber 10 and of bread 4. Ponies only work lines that are level, never draw more than 96 cwt each way, and never stand idle while a wagon waits for them.

**Only tested.** A survey decides where a line may be built, and its friction, rope, time and price. A gentle incline has more friction, and a long one has a weaker rope.

### Nothing is lost, and only the rope lifts
**Proved.** Every wagon ever built is in exactly one yard, queue or run. Every load is on a wagon or in a stack until it leaves. Slate only appears at a quarry, and only leaves from the quay, into the moored ship. Bread and timber only appear at the harbor, and only leave in a village, when it has used up its last load and takes another. All the water that the tarn has caught is still there, in a tank, on a run, or counted as let go.

A wagon or a load gets from one ledge to another only on a run, and comes out at its far end when the run's time is up. Nothing that the player does moves one, so a dismantled line's wagons return to where they set out. A bought wagon starts at the harbor. So no stone pays twice: the weight above any level grows by no more than the slate that's cut and the water that's let go.

### The brakeman
**Proved.** An incline never stands idle if the wagons at its head and the water in its tank could lift the wagon that has waited longest at its foot. That wagon leads the next run, and no other is lifted until it can be. The brakeman then leaves behind none that the weight he sends down would lift as well. Even the weakest rope can bear enough to lift any one wagon, so its limit may shorten a run, but never strands a wagon.

With no wagon at the foot, he holds those at the head until the first has waited 22 seconds, in case something comes. Then he begins a run if they're heavy enough to roll, unless he's making up a set.

A wagon's wait is timed from when it joins a queue, and is never rewritten, even if a run leaves it behind. It leaves the queue only on a run, or when its own line is dismantled.

**Only tested.** He sends down every wagon that the rope has room for.

### Sets of three
**Proved.** Each incline has a switch, "Make up sets of three". While it's on and no wagon is at the foot, the brakeman holds one or two wagons of any kind until there are three, or the first has waited 60 seconds. At any other time he begins just the run that he would with it off. So a full set still waits its 22 seconds, and a wagon at the foot never waits for a set. An incline never stands idle if it has the weight for a run and a wagon has waited 60 seconds at its head.

The switch is off on a new or rebuilt line, and a tramway has none. Only the player changes it. That's free, and changes nothing else in the game, not even a run that's under way.

**Only tested.** A change counts from the next tick, and makes no difference to when the tank fills. A set may be more than three, or fewer if the rope can't bear three. While wagons are held, the panel says "Making up a set: 1 of 3 wagons", or 2 of 3, and also says if they're too light to roll. While a wagon is at the foot, it tells of that wagon instead.

### Water
**Proved.** The tarn holds up to 300 cwt. It gains no more than the weather brings, and only loses water to an incline's tank. Nothing that the player does changes its level. A line that the player builds has its sluice shut, and only the player opens or shuts one.

An incline is *stalled* when it's idle and lacks the weight for a wagon that has waited 12 seconds at its foot, or 44 at its head with none at the foot. Its tank fills just when it's stalled and its sluice is open, unless the tarn is down to its last hundredweight. That goes to the incline whose next wagon has waited longest. A run takes only the water that it couldn't be made without, so none is spent to lift a second wagon.

**Only tested.** The proofs don't say how much the weather brings, or how fast a tank fills.

### Which way a wagon goes
**Proved.** Each line that a wagon is sent to brings it strictly nearer its goal, by the quickest time without queues, and there is such a line whenever it has a way there. So it never comes back to a ledge while its goal, the lines and the blocks stay the same.

**Only tested.** Of the ways on which every line brings it nearer, it takes the quickest. Each line costs its running time, four seconds for the change, and a second for each wagon that's now queueing at the end where it would join. On a tie it takes the line that was built first. It chooses afresh at each ledge, so it may turn back if a line is built, dismantled, blocked or freed.

### Blocked and jammed inclines
**Proved.** An incline that's stalled with its sluice shut is *blocked* when the first wagon at its foot has waited 60 seconds or more. It's *jammed* when nothing is at its foot, and the first wagon at its head has waited that long, too light to roll. It's never both. No wagon is sent up a blocked incline while it has a way to its goal that climbs none. Wagons that are already queueing keep their loads and their turns.

**Only tested.** If a wagon has a way that climbs no blocked incline, only such ways count, both for what's nearer and for what's quickest. With no way round, it joins the queue. A wagon may go down a blocked incline, and a jam turns none away, since the extra weight may free them.

A wagon that's queueing at either end of a blocked or a jammed incline keeps its goal, but doesn't count as on its way if another could get there from the harbor. For a block, that means without climbing a blocked incline. For a jam, it also means without using a jammed one, up or down. Another wagon is then sent, and if both arrive, both loads are kept. With no other way in, the first is waited for.

### Errands and orders
**Proved.** A quarry's order is Favor, Usual or Rest. Only the player changes it, and that changes no other quarry's, except that favoring one puts the last favorite back to Usual. An order costs nothing, and touches no wagon, queue or errand. No empty is newly promised to a resting quarry. When a goal is chosen for a free empty, it's the favored quarry, however far, if that's in reach and wants more, unless the wagon is given supplies at the harbor.

**Only tested.** The proofs don't say which empties count as free, what's in reach, how many have been promised, or that a wagon takes up the goal that's chosen. Every quarry starts as Usual. Bread and timber come first, then the favored quarry, and then the nearest. Which is nearest goes by the usual way, whatever is queueing or blocked. So with few wagons, a far quarry may get none unless it's favored. A wagon that's cut off from its goal keeps its load, and isn't waited for.

A resting quarry still loads the empties that it was promised, but any other empty that's standing there is free, and goes elsewhere. Its men cut until the stack is full, its village is supplied, and wagons pass through it.

### Money and goals
**Proved.** Money comes only from shipped slate, at £3 a load, and from the goals, none of which pays twice. It goes only on lines and wagons, and a dismantled line gives back its whole price. Wagons aren't sold, so the funds and the lines together are always kept at £62 or more. A wagon can be bought just when there's £8 to hand, there are fewer than 60 wagons, and the £62 would be left.

**Only tested.** The £62 buys an incline from the harbor to Matilda, and so a fresh start. The proofs don't say how fast villages eat and grow, quarries cut and the ship loads, or when each goal is met and what it pays. The first lines keep working if they're left alone, and one layout meets every goal within half an hour. Other layouts can starve or stall, which is the game.

### The returns
**Proved.** They count each load that's shipped or cut, and each run that ends, with its wagons and water. Each is counted once, in the minute that it happens in, and nothing else is counted, not even a run that's cut short by dismantling. Only whole minutes are kept: the figures cover the last five, or as many as have been recorded, and the chart the last 30. The loads a minute are rounded to the nearest tenth, and a half rounds up. Nothing that the player does changes the returns, except that dismantling a line clears that line's.

**Only tested.** They make no difference to play. The page shows no figures until a minute has ended, and changes them as each one ends. The chart's first and last minutes are labeled, counting from the start of the game. The thirstiest line comes first, and ties are in order of building. A dismantled line's row goes, and a rebuilt one starts from nothing.

The names in the rows look like links. Choosing a row picks that line or quarry, and pans to it if it's outside the window. Its panel takes the place of the returns, which come back when it's closed.

### Saving
**Proved.** If a save is accepted, whatever its text, then its runs keep the rule of the rope, its queues are in order of waiting, each wagon is in just one place, its loads and water add up, no goal is listed twice, and the £62 is there. Every proved rule then holds as it's played. If it's a save that the game wrote, it has the very same wagons, loads, runs, waiting times, errands, water, villages, quarries, ship, money, goals, orders, switches, clock and returns as were saved, with the unfinished minute. The page has one way to save, and that looks for another tab's save first.

**Only tested.**

- The game is saved in the browser after each change that the player makes, pausing included, when the tab is hidden, and every five seconds while the clock runs. The view and the open panel aren't saved.
- A good save is never refused. It comes back paused, with no game time gone, and plays on exactly as it would have. "New game" asks first, and then replaces the save.
- A save from before there were orders or sets opens with every quarry Usual and every switch off. If it has no returns, they begin with the first minute that's played whole.
- A save is also refused if its money or slate doesn't add up, its lines aren't as they'd be surveyed, its errands don't suit their wagons, its returns count more than has happened, or its figures are out of range. When a save is refused or can't be read, the player is told and gets a new game, whose first save replaces it.
- If saving fails, play goes on. The page says so, and the browser asks before it's left, until a save succeeds.
- A tab finds out when another has saved. It pauses, and neither plays nor saves until the player carries on from that save. A tab doesn't save just because it's opened.

### Fingers and keys
These are all **only tested**.

- A tap on the mountain only picks what's there, as a click does. A finger never presses a control that appeared after it landed, though the next tap works, however soon it comes. So a touch changes the game only by a one-finger drag from a ledge, or by pressing a control that was already showing.
- A second finger drops any line that's being drawn, wherever on the page it lands and whichever lands first. Until all of them have lifted, nothing is built, pressed or picked. If both are on the mountain, or on something pinned to it, the view zooms. If only one is, it pans.
- A tap or a click on any part of a name that shows picks that place, even where a line runs behind it. A landing's name only shows while it has the focus. A drag or a pinch goes by what's behind the name.
- The view follows the keyboard. When that reaches a place or a landing, opens its panel, or begins, moves or zooms a line's end, the view pans to show the spot with its name or price. It takes the shortest pan that keeps them clear of the panels, the toolbar, the zoom buttons and any notice. It never zooms, and doesn't pan if they already show.
- However a line is being drawn, its price is shown over the panels, and slides sideways to stay in the window.

## How far the checks go
**The proofs** are of the code in site/src/rules and site/src/game, apart from the one about the page's saving. Their claims have their own copy of the figures that are given here. They start from the opening position, whose stock and wagons are simply put in place, or from a save, however that came about. They count in ticks, and an idle line has until the end of the tick to set off. That ten ticks make a second is only tested. They say nothing of a tick that panics or never ends.

They don't say that anything gets delivered, and would let a wagon stand in a yard for ever, or put its load down at a landing. Tests check that random play leaves no wagon in a yard while there's work for it, and no load where nobody would take it.

In the proofs, "the player" is whatever the page asks the game to do. That it asks for just what the player meant, and shows the game's figures rightly, is only tested. The compiler does check that the page can only pass time, or add or use up wagons and loads, through the game's own methods, and that a tick calls none of the functions that read the returns.

Besides the usual guards on indexes and sums, one thing is **checked as the game runs**, and would panic if it were wrong: that a new line's friction is within the range that the brakeman's proof needs. Tests try that for every pair of spots.

**The tests** compare the brakeman's choice, a wagon's way, which wagons are waited for and the returns with slow models. They bring a game back after each move of random play, audit every tick of one that meets every goal, and change each number in a save in turn. They also open the page, with its picture drawn in software, work its controls, read its figures, and look in the picture for the wagons, loads, ropes, ballast, buildings and scenery.

Nothing checks the smoke, the blasting, the crane, the splash of ballast, the marks round what's picked or the look of the names in the returns. A few figures only set the pace, and could drift a little unnoticed: the time for shunting and sailing, when showers begin, and how far empties are spread among the quarries.

## Known limits
- The game hasn't been run on a real GPU or a real phone. Touch has only been tried in Chromium, with an emulated screen.
- A phone held sideways can hide the harbor behind the toolbar, and squeeze the panels.
- Where the view can move no further, a place or a line's end may be left under a panel.
- A way round a block may use an incline whose sluice is shut, until that one is blocked too. So a player who builds many ways and opens none can have the whole fleet standing at them, until he sends water.
- Browsers have no lock on their storage. If two tabs save within a few milliseconds, the later save stands and the other tab gives way.
- A save that's forged with care, so that it all adds up, is played.

## The code
    stet test    # the page's tests draw in software, and take several minutes
    stet prove   # about a minute and a half

It's all in site/src, where app.stet puts the page together.

- **rules/** has the railway, in whole numbers. Start from brakeman.stet, and then read line.stet and railway.stet.
- **game/** has the company that's built on it, starting from game.stet. save.stet turns a game into text and back, and audit.stet and rules/stocktake.stet check what comes back. The table of quickest ways isn't saved, but worked out again. After changing a type that's saved, run `stet accept` and commit what it writes.
- **scene/** draws the game, starting from scene.stet. There are no images or meshes.
- **page/** has the controls. session.stet holds the game, clock.stet its speed, desk.stet the open panel and viewport.stet the view. pointer.stet, touch.stet and keyboard.stet take the player's input. Add a new move to moves.stet, where it's saved for you. Add anything new that lies over the mountain to landmarks.stet, so that the view pans clear of it.
- **testing/** has the helpers that tests share: spots, whole games, browser tabs and the picture's colors. The tests themselves lie beside the code, in files that are named for a module or a subject.

rules/whereabouts.stet, and game's trade.stet, nearness.stet and reckoning.stet, never run, and only define the claims' terms. Those terms, the claims' figures and the tests' models repeat the code on purpose, so don't merge them with it.

The page uses Stet's look, icons, dialog, toasts, tooltips, shortcuts, gestures and data tables, and extra/zoomable's rules and buttons. It leaves out that package's frame, which would enlarge the canvas's pixels where this draws them again. Stet has no part for charts, so the returns' bars are drawn here. It saves through `Storage` and not a `storage.slot`, which would take on another tab's game without asking.
