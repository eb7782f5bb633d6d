# Reviews

## 2027-01-09, of 3fe9704
One bug was found, in the page. None was found in the rules or the saves.

### Bug: one tap on a touch screen also presses the panel that it opens
A tap on a line or a place should only open its panel, as README.md says and as a mouse's click does. But if one of the panel's controls appears where the finger was, that control is pressed too. The change is saved at once, and nothing asks first. These were seen in the built site, in Chromium with an emulated touch screen, and each is a single tap.

| Window | Game and tap | What it did |
|-|-|-|
| 390×664 | Ten minutes in, untouched. Pinch to zoom in, pan until the middle of the Pentre tramway is at (90, 555), and tap it. | **Dismantled the tramway,** which cuts off Pentre and Wellington. No panel was left open, and the funds went from £490 to £512. |
| 390×664 | The same, with Harbor's label at (90, 575). | **Built Pentre to Harbor, for £64.** |
| 390×664 | The same, with Matilda's label at (310, 545). | Set Matilda to Rest. |
| 1024×640 | A new game, in the opening view. Tap the middle of the harbor's incline, at (290, 479). | Shut its sluice. |
| 1024×690 | The same, at (290, 504). | Turned on "Make up sets of three". |

A mouse's click in the first two cases only opened the panel. A page test shows the last: call `add_gpu()`, `add_touch_screen()` and `resize(1024, 690)` before the visit, and then `finger_down(css("canvas"), 290.0, 504.0)` and `finger_up()`.

### For the owner to decide
1. **One shut sluice can still starve a village that has a good way in.** In a new game, build Pentre to Nant Isaf and leave it shut. At three minutes build Wellington to Nant Isaf, and open it. Half an hour later Nant Isaf has had no bread, and the open incline has never run. One wagon of bread stands at the *head* of the shut one, 3 cwt too light to roll, and "Send water" shows there. Only a wagon at the foot makes an incline blocked, so this follows the rule, but it's the fault that the rule was meant to cure.
2. **On the opening lines, "Make up sets of three" does nothing.** Turn on all three switches in a new game, and after 30 minutes it's the very same game as with them off. Of its 537 runs with wagons going down, 481 took one or two that hadn't waited a minute, because there was a wagon to lift. On the whole mountain with 60 wagons, such runs only fall from 909 to 833. That's the effect of the answer that was chosen to README.md's open question.
3. **Water in the tank is only spent on the first wagon at the foot.** In an untouched game at 94.4 s, Wellington's incline lowers 24 cwt against a friction of 8, lifts one empty and leaves another. It has 2 cwt in its tank, and 1 would have lifted both. It saves water, but README.md counts the tank as available weight and says that he adds each wagon that fits.
4. **A save that's refused is gone five seconds later.** With its last character cut off, a ten-minute game was replaced by the new game's first save, though the player pressed nothing, and no copy was kept. README.md says so. But that a good save is accepted is only tested, so a slip in a later release would destroy players' games for good.
5. **On a phone held sideways, the toolbar hides the harbor's quay and label** in the opening view, at 844×390 and 740×360.

### What was tried
- 60 random games of 120 moves each, with a save brought back after every move. None was refused or differed. Once every sluice was open and every order Usual, every game with a quarry joined up shipped slate, every village that was joined up was fed, and no wagon circled. With many sluices left shut the whole fleet can stand still, as the owner has accepted.
- The page against the rules run outside it, on three layouts, for ten minutes of game time with a reload. They ended the same.
- A game of 379 lines and 60 wagons, which ran on Fast at about 50 frames a second with the GPU's drawing left out.
- Two tabs, Back, a save cut short, double clicks, keys behind dialogs, a drag let go over a panel, dark mode, 150 random steps, and windows from 320 pixels wide.
- Not tried: a real phone or GPU, or any browser but Chromium.

## 2027-01-09, of 39e8fb0
This looked where the review above didn't. The code is the same, so that one's bug is still open. One more was found, again on a touch screen, and none in the rules or the saves.

### Bug: a pinch builds a line if one finger lands on "Send water" or a panel
The help says "pinch to zoom", and a pinch should never build anything. But if one finger is on a ledge and the other is on the "Send water" button, the view doesn't zoom, and a line is built to wherever the first finger lifts. It's paid for and saved, and has to be dismantled to get the money back. That button stands in the middle of a phone's screen during the second goal.

1. In a 390×664 window with a touch screen, start a new game, and join Matilda to California as the first goal asks. Close the panel, wait for "Send water", and pause. The funds are £107.
2. Put one finger on Pentre's ledge, at (278, 422), and another on the button, at (285, 326).
3. Spread them to (228, 492) and (315, 256), and lift both.

**It built Pentre to Landing 0/28, and left £75.** It makes no difference which finger lands first, and the same happens with the second finger on the company's panel. With both on the mountain, a pinch from Pentre only zooms.

This was seen in the built site, in Chromium with emulated touch. A page test shows it too, after `add_gpu()`, `add_touch_screen()` and `resize(390, 664)`. Steps 2 and 3 are then `finger_down(css("canvas"), 278.0, 422.0)`, `finger_down("Send water", 57.0, 18.0, finger: 2)`, a `finger_move` for each, and a `finger_up` for each.

### For the owner to decide
1. **On a phone, a tap on a place's name often misses the place.** In the opening view at 390×664, a tap low on Matilda's name, at (229, 373), opens nothing, and one on its left end, at (210, 366), opens the incline's panel. Of 15 points spread over that name, 8 pick Matilda, where 14 do at 1280×800. The bottom of Pentre's and California's names is dead too.
2. **The view doesn't follow the keyboard.** At 1280×800, press Zoom in once, Tab to Harbor, press Enter, choose "Draw a line with the arrow keys", and press Right ten times. The harbor, the line and its price are all outside the window, and Enter builds it unseen, for £20.
3. **On a phone held sideways, a line's panel can shrink to a slit.** At 844×290, while the notice "Your saved game is back" shows, the panel is 35 pixels high and even its title is cut off. Without the notice it's 91.

### What was tried
- 50 saves from random games that two earlier versions wrote, 6fdbeb4 and 276dd2b. All opened, played on for six minutes, and were saved and brought back every 13 seconds.
- 24 hours of game time on the whole mountain, with 60 wagons. It passed the audit each minute, went on shipping nearly 2,000 loads an hour, and was still drawn properly. Its save stayed near 22 KB.
- 150 random layouts with every sluice open, and random orders and switches, for half an hour each. Every village that was joined up was fed some of the time. The longest wait in a queue was seven minutes.
- The gap that a far quarry may get few wagons. With 16 on the whole mountain, California cut 5 loads in half an hour to Wellington's 99. Favoring Australia took it from 36 to 90. That's as README.md says.
- In the built site: storage turned off in the browser, Escape and an open "New game" question when another tab saves, a double click on each line button in six places' panels, Tab's order, a drag cut short by the help or by a lost release, the returns' pages with 60 lines while the clock runs, 17 sizes of window, and memory over a minute on Fast.
- Not tried: a real phone or GPU, a screen reader, or any browser but Chromium.
