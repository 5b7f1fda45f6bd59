# Reviews

## 2027-01-09, at 4c66512

One small bug, and none in the money, the stars or trying a toy again.

### The bug

**With a large minimum font size in a small window, a click on one column puts back a coin from the next.**

- **Input.** Set Chromium's minimum font size to 20, and the window to 390 by 664. Pink's ball costs 16¢, and a penny, two nickels and a dime are on the counter. Click the middle of the nickels.
- **Right answer.** A nickel goes back, and the 16¢ that's left buys the ball. README.md says that a tap on a column puts back just that coin.
- **What it did.** The dime went back and counted against the stars, and the child said "That's 11¢. Just 5¢ more!" The columns' labels also run together, and can't be read.

The wrong column's button is also over the coins with a minimum of 16 at 480 by 320, and of 12 at 320 by 280. With no minimum, every column and toy was right in twelve windows from 320 by 280 to 1920 by 1080.

### For the owner to decide

README.md names each of these gaps. I tried them, and they could hurt a player.

1. **An old tab can wipe out every star, without a move being made in it.** Open the game and leave it unplayed. Get 30 stars in a second tab, and close that. Press Help in the first: the save is now a new game, with no warning. A tab that was left in the cheer does the like just by being shown again, and took 30 stars down to 2. The owner allowed the last save to win, but may not have meant these.
2. **Trying a toy again can lose the sum that the child wanted.** Blue has all its coins, and last paid 75¢ for the rocket and 50¢ for the sailboat. Buy the rocket twice and the sailboat once, all in quarters, and tap the rocket. It costs 80¢. Once that's paid, 80¢ is on record, and 75¢ doesn't come back with the quarters. The ticket asks for the same sum again.
3. **A damaged save gives a new game, and the page doesn't say why.** I cut five characters off a save with a full shelf. The old text is still in the browser's storage, but a player can't get at it.

### What I tried

- **In Chromium, by mouse, touch and keys:** a finger or button held as the news opens, a second finger, keys in dialogs and after the focused button goes, the news on top of Pigs and Start over, a tap that ends a show, Tab and Enter on the shelf, a tap that brings pocket money, and reloads in mid sale. Saves that I wrote set up each position.
- **The proved rules, against a model of my own:** ten hours of the grown-up's play on all four pigs, at 15 to 360 frames a second, with random taps on the shelf and reloads. In over 1,000 sales and 1,500 retries, the total, the prices on record and "Oh no!" were always right, no retry was rounded up, and no coin entered the china.
- **Putting back spare coins just after a real shake,** about 700 times. None came out again.
- **Not tried:** another browser, a real phone or GPU, a screen reader, or the sound.

## 2027-01-09, a second look, at b46b88c

Three bugs. The first two cost stars, and none touches the money or a save. The findings above are still open.

### The bugs

**1. For someone who plays by the keys, an upright pig throws a coin that was put back straight out again.**

- **Input.** Pink's ball costs 16¢, and a quarter is on the counter. Tap ↑ once, so that the pig is held upright and still. Press B, and touch nothing more. It depends on how the heap lies, so try it a dozen times.
- **Right answer.** The quarter stays in, for one put-back. The player isn't tipping or shaking the pig, and its slot faces up. README.md says that the spare-coins button never leaves the sum spoiled.
- **What it did.** The child said "I need exactly 16¢ for the ball." A second and a half later a quarter was out again, and she said "Oh no! That's 9¢ too much." In Chromium the sum was spoiled again in 2 of 25 tries with the knife out, and 5 of 25 with it in. Three of those five happened twice running, so one mistake cost three put-backs. With ↓ pressed before B, it was 0 of 20.

A tap on a column does it too. In a simulation with each kind of coin, one came out after 38 of 200 put-backs with the pig held upright, and after none of 200 with it let go. It didn't happen when the put-back left the exact price.

**2. In a tall window, a click on the knife's handle puts back a coin.**

- **Input.** The window is 960 by 1040, which is half of a common screen. Pink's bear costs 86¢, and a quarter and a half dollar are on the counter. Press K and tap ↑, which lifts the handle in front of the tray. Click the handle at (484, 470).
- **Right answer.** The knife comes out, as it does for the same spot on the handle at 1366 by 768. The handle is what's drawn there.
- **What it did.** The knife stayed in, and the quarter went back, so the sale could no longer earn three stars. Eight pixels to the right, the half dollar went back.

**3. On a phone, zooming in on a dialog leaves the game zoomed in, and a pinch on the picture doesn't undo it.** I saw this in Chromium's touch emulation, and not on a real phone.

- **Input.** At 390 by 664, with an empty counter, press Pigs. Spread two fingers over Pink's small print to read it, and tap Pink. Then pinch to zoom out.
- **Right answer.** The whole game comes back into view, since the same gesture zoomed it in.
- **What it did.** It stayed at about three times its size, with the pig, the price tag and the bar all off the screen. Ten pinches, from the top of the screen to the bottom, did nothing. In another run, 19 pinches got it down to twice its size, and a reload kept that. Help does the same. With coins on the counter, a pinch down by the columns did undo it.

### What I tried

- **The physics, in simulation:** five ways of shaking, with the knife in and out. All 656 coins that spoiled a sum had a warning first, and letting go a sixth of a second into one saved the sum 570 times in 572. No coin entered the china, even with the knife sawn in and out of a tipped pig 600 times, or in any of the million heaps that Pink can start with.
- **The browser:** a killed GPU process, leaving and coming Back, Start over with storage blocked, windows of 1 by 1 and 10,000 pixels across, dark mode and forced colors. All were fine.
- **The controls:** a drag that ends over a button or outside the window, two mouse buttons, Caps Lock, a German "?", and a double tap on a pig's tile that's over a column. All were fine. "Yes, start over" was never under "Start over" in 23 windows. K does nothing with Shift or on a Russian layout, which I don't count as a bug.
- **The sound's level,** while I shook $4.89 out by the mouse and then bought the bear by B. It never clipped, and Mute was silent.
- **Not tried:** another browser, a real phone or GPU, a screen reader, or listening to the sound.
