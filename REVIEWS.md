# Reviews

## 2027-01-09, at 4c66512

One small bug, and none in the money, the stars or trying a toy again.

### The bug

**With a large minimum font size in a small window, a click on one column puts back a coin from the next.**

- **Input.** Set Chromium's minimum font size to 20, and the window to 390 by 664. Pink's ball costs 16¢, and a penny, two nickels and a dime are on the counter. Click the middle of the nickels.
- **Right answer.** A nickel goes back, and the 16¢ that's left buys the ball. README.md says that a tap on a column puts back just that coin.
- **What it did.** The dime went back and counted against the stars, and the child said "That's 11¢. Just 5¢ more!" The columns' labels also run together, and can't be read.

The wrong column's button is also over the coins with a minimum of 16 at 480 by 320, and of 12 at 320 by 280. With no minimum, every column and toy was right in twelve windows from 320 by 280 to 1920 by 1080.

### For the owner to decide

README.md names each of these gaps. I tried them, and they could hurt a player.

1. **An old tab can wipe out every star, without a move being made in it.** Open the game and leave it unplayed. Get 30 stars in a second tab, and close that. Press Help in the first: the save is now a new game, with no warning. A tab that was left in the cheer does the like just by being shown again, and took 30 stars down to 2. The owner allowed the last save to win, but may not have meant these.
2. **Trying a toy again can lose the sum that the child wanted.** Blue has all its coins, and last paid 75¢ for the rocket and 50¢ for the sailboat. Buy the rocket twice and the sailboat once, all in quarters, and tap the rocket. It costs 80¢. Once that's paid, 80¢ is on record, and 75¢ doesn't come back with the quarters. The ticket asks for the same sum again.
3. **A damaged save gives a new game, and the page doesn't say why.** I cut five characters off a save with a full shelf. The old text is still in the browser's storage, but a player can't get at it.

### What I tried

- **In Chromium, by mouse, touch and keys:** a finger or button held as the news opens, a second finger, keys in dialogs and after the focused button goes, the news on top of Pigs and Start over, a tap that ends a show, Tab and Enter on the shelf, a tap that brings pocket money, and reloads in mid sale. Saves that I wrote set up each position.
- **The proved rules, against a model of my own:** ten hours of the grown-up's play on all four pigs, at 15 to 360 frames a second, with random taps on the shelf and reloads. In over 1,000 sales and 1,500 retries, the total, the prices on record and "Oh no!" were always right, no retry was rounded up, and no coin entered the china.
- **Putting back spare coins just after a real shake,** about 700 times. None came out again.
- **Not tried:** another browser, a real phone or GPU, a screen reader, or the sound.
