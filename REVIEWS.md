# Reviews

## 2027-01-08, at 7be9401, after swapping was added

One small bug was found, and it isn't in swapping.

### What was tried

All of it was on the built page in Chromium, with a mouse, simulated touch and keys.

- About 2,900 random moves, 822 of them swaps, in the village and 24 fresh houses, with Undo, Redo and reloads. A separate model in exact arithmetic agreed on the icing, the bag, the count, the red braces, the rings, the gold marks, the loose gumdrops and the stars. Hints then led to three stars in each house.
- Calling a swap off by Escape, by Undo and by leaving the board. Aiming with the mouse and the keys at once, while the house sags, and while another tab changes the icing.
- Full and blocked storage, a save with crossed and impossible braces, and Back to a page that had missed a change.
- The links of all 1,098 fresh houses, which all open.
- Double clicks and taps on the village and on the dialogs' buttons, at several window sizes.

### Bug: a double tap on a village house, or a double click on the oven's Close, can nibble a brace

- **Input, by touch at 800 by 390** (a phone on its side). In Toffee Bridge, pipe DH HP LO. Open Sugar Mill, and scroll to the foot of the page. Double tap the middle of Toffee Bridge's picture, with about 0.15 s between the taps.
- **Input, by mouse at 1920 by 1000.** In Candle Chapel, pipe AE GK IK. Open the oven, and double click the middle of Close.
- **Right answer.** The house keeps its three braces, as it does after one tap or click. README.md says "A double click or tap does what one does", and nobody who chooses a house or closes a dialog means to eat icing. Its list under "A double click counts once" doesn't name these two buttons, and ends "Every other click counts", so README.md is at odds with itself here.
- **What it did.** Toffee Bridge lost DH, and Candle Chapel lost GK. Each went from no free motion to one, and the line said "Yum", with the centimeters. The loss is saved. Undo brings the brace back, but not after a reload. It takes a brace that lies under the pointer, so most houses and window sizes were unharmed.

### For the owner to decide

README.md names each of these, and each was tried.

1. **Swaps are often refused for raising the count.** This is README.md's open question, and it isn't a rare case: in the random games, it refused 292 swaps that the bag and the windows allowed, about one in four. It can stop a player from swapping straight back. In the ticket's case 3, after CH has taken FG's place in Baker's Cottage, FG gets "That swap would leave more free motions. Nibble CH first."
2. **A house can pass though it's barely firm.** Marzipan Keep with DG IN KQ NQ OR RT stands, for two stars. In a separate simulation, a gumdrop of that frame moved 4 cm while no bar changed its length by 0.1 mm. The verdict is right for perfectly stiff sticks, but a player can't tell it by eye from a house that sags.
3. **A sag can be almost too small to see.** The Tall Fir with BC AE AI EI FJ CM moves 4 mm, or about two pixels on a phone. The arrows and the line do say that it sags.
4. **Two tabs that save at the same instant lose a move, even in different houses.** With a script pressing Enter in both, one tab's new brace was lost in nine tries of ten, and that tab said "This house's icing was changed in another tab." One person is unlikely to be so quick.
5. **A slow double tap on a village house can press Start over.** By touch at 390 by 800, with the page scrolled to its foot, two taps 0.48 s apart on Toffee Bridge left it bare. Undo is offered. At that size, quicker taps did no harm.

## 2027-01-08, at 74d65fd, a second look

One bug was found. The code hasn't changed since the review above, so its bug and its five points are still open, and weren't tried again.

### What was tried

All of it was on the built page in Chromium 156, in places that the review above left out. Only the bug and the point below came of it.

- The gumdrops, the braces and the card's buttons, pressed as a screen reader presses them.
- The sticks' tints, against a separate exact model of rigid groups, in 288 random bracings of the village and 48 fresh houses. Pointing at about 2,600 spots on their braces and tags never picked a different brace.
- Hard tugs past the board's edges, in 18 bare houses. No stick was seen to stretch by more than 0.1 mm, and each house went home on "Keep piping".
- Shortcuts while a dialog is open, Enter held down on buttons and braces, and the focus after a nibble.
- Odd numbers in the oven, "Today" in eleven time zone settings, four other locales, odd links and "Copy link".
- A save with stars in all 1,098 fresh houses, 1,101 swaps and then 1,000 Undos, stars earned in two tabs, and Undo of Start over after a reload.
- Dark mode, high contrast, and a phone that's 320 pixels wide.

### Bug: a screen reader's press on a gumdrop or a brace does nothing

- **Input.** In The Sliding Roof, press the button "Gumdrop C" and then "Gumdrop F" by their default action in Chromium's accessibility tree. That's how a screen reader asks the browser to press a button. Then pipe CF and AD by keyboard, and press "Nibble brace CF" in the same way.
- **Right answer.** The first two presses pipe CF, for 1 free motion and 49 cm left, and the last one nibbles it. The page offers these to a screen reader as buttons, README.md tells of playing with one, and board.stet says that their clicks are there "for a screen reader".
- **What it did.** The focus moved, and nothing else happened. No gumdrop was chosen, the house stayed bare with 2 free motions, and the line gave no reason. Later, CF wasn't nibbled. Hint, Undo, Redo, "Let go" and "Next house" all worked by the same action, and so did a plain SVG button on a page of its own. A real Enter key still works, so this stops the players whose screen reader doesn't send one: they can't pipe a single brace that way.
- **To see it.** No screen reader was run: the action was sent by Chromium's `chrome.automation`. Make an extension with a service worker and `"automation": {"desktop": true}` in its manifest. Start Chromium with `--force-renderer-accessibility --load-extension=DIR --allowlisted-extension-id=ID`. In the worker, call `chrome.automation.getDesktop`, find the node by its name, and call `doDefault()` on it. The page gets a pointerdown, a pointerup and a click, all at (0, 0), and the click's `detail` is 1. A click that a script dispatches does work, so it won't show the bug.

### For the owner to decide

1. **High contrast hides the stars and the color key.** With `forced-colors: active`, The Sliding Roof's three earned stars can't be seen in the village while another house is open, and the card's goals have no stars. The bag's gauge looks empty with 22 cm left, and the key's four colors are the same blank shape. The board and all the numbers can still be read. README.md promises nothing for this mode.
