# Reviews

## 2027-01-08, of commit 400dff9

**No bug found.**

### What was tried

All of it was on the built page, in Chromium. Phones were emulated.

- **32 whole games,** eight against each rival, including valleys 1, 3460, 23292 and 99999 and one tie. Each was compared with a separate model of the rules: the words played, owners, tax, which fields were replanted, gold dots, the rival's best word, hints, all 24 past turns with their arrows and sentences, misses, badges and trying again. Nothing differed.
- **18 window sizes,** from 320 by 568 to 1920 by 950, stepping from turn 20 back to turn 1. The valley, Earlier and Back to the game stayed in view in all of them. So did the shown row, wherever README.md says that it does.
- **Odd input:** twelve odd valley numbers, capitals, typing mixed with taps, keys while a dialog is up, a held Enter, double clicks, a right click, touch drags, a drag let go outside the picture, and one begun in the rival's turn.
- **Saved games:** one cut short, some edited by hand, full storage (the page warns), two tabs at the harvest, and a new game in one tab while the other asks about trying again.

### For the owner to decide

Each of these was seen. They're gaps that README.md names, or that an owner could fairly accept.

1. **A browser that's killed loses its latest turns, with no notice.** In the first game, pass eight times in about 45 seconds, kill the browser, and open the page again. The game was at turn 17, and came back at turn 3. Stet's guide says that up to a minute of saves can be lost this way. A reload loses none.
2. **Granny still plays sexual words,** some of them forms of words in offensive.txt. Pass on turn 1, and she claims SPERMS in valley 365, BONDAGE in 985, EROTICS in 4142, LABIA in 6978 and RECTUMS in 29303. She answers that pass with a word of this kind, or an insult, in about one valley in a thousand. Should those be ruled out too?
3. **On a small phone, a second tap on Start can pass turn 1 or spend a hint.** At 360 by 640, press Play again, scroll to Start, and tap its right end twice, about half a second apart. The second tap lands on Pass, and the ledger begins with "passed". At 390 by 664, the same taps spend a hint. A quick double tap or a double click does no harm.
4. **During a game, the last four turns get fewer further arrows than the ticket asks for.** With 12 turns of the won game played, turns 9 to 12 have 4, 3, 2 and 1. This is README.md's open question. I'd keep it, since five would show the player route that the rival can't see.
5. **A damaged save is dropped with no notice.** One that's cut short opens as turn 1 of valley 16, and one with an illegal move opens just before that move. I could only bring either about by editing the save.

## 2027-01-08, second review, of commit 65f9ca9

**One small bug,** in the ledger's scrolling. Nothing wrong was found in the rules, the scores or the saved game.

### The bug

**The shown turn's row can be out of sight in a wide window.** README.md says that the ledger keeps it in sight "in a wide window that's at least 576 pixels tall". Both of these are in the won game, and neither loses anything.

- **After a tablet is turned.** At 820 by 1180, choose turn 3, and turn the tablet to 1180 by 820. Turn 3's row should be in sight. The ledger shows turns 24 to 21, and catches up only at the next step, such as Later.
- **With very large text.** Set the browser's font size to 24, and at 1280 by 720 choose turn 13. Its row should be in sight. The whole ledger is below the foot of the panel. At size 20 the row shows.

### What was tried

All of it was on the site that `stet release` builds, in Chromium. Phones and tablets were emulated. No screen reader was used, and nobody listened to the sound.

- **Typing every word on the land,** on each of the player's turns in two whole games: 6,956 words, of which 2,579 were legal. A separate search agreed on which could be claimed, and that typing took the chain worth most.
- **A tab that wakes up late.** It was frozen, or left and returned to by Back, at four moments around the rival's turn, while another tab played on or began a new game. It caught up all 16 times, and overwrote nothing.
- **About 3,300 random clicks, keys and reloads** in two tabs on one game, through six harvests and five second tries. No move was lost, and there was no fourth hint or error.
- **Browser settings:** dark mode, forced colors, reduced motion, larger text, five locales, blocked storage (the page warns, and plays on), and the site in a subfolder.
- **Hands:** pinching, taps that slide, a second finger, tabbing through a past turn, and pressing eight buttons twice, at two speeds and four sizes.
- **A processor six times slower,** against Granny. The longest pause was 1.3 seconds.
- **The word list,** against common words and the plurals of short everyday ones. Little that a player would try is missing: TYRE, TSAR and RESIZE are.

### For the owner to decide

Each of these was seen, and an owner could fairly accept it. The first review's five are still open.

1. **A word's chain hides the forecast's arrows where it follows the route.** In valley 16, claim TEETH (28, 19, 20, 13, 14), and look back at turn 1. The arrows from 14 to 13 and from 13 to 20 are under the chain, so the route seems to begin at 20. They're hidden while it's being spelled too. In the won game, turns 7 and 10 each have one arrow under the chain. The green arrows are drawn over it, and the small maps still give the route.
2. **Two presses of Enter at the harvest replace the finished game.** The first is Play again, and the second is Start. Its misses and second tries can't be got back, and the warning about ending a game is shown only before the harvest. A held Enter is safe.
3. **New game puts the keyboard's focus on Pip, whoever is chosen.** After the won game, Silas is chosen, but the down arrow picks Maud and not Granny.
4. **A second finger on a field ends a drag.** In valley 16, drag along TEETH, and rest a thumb on plot 56 after the first E. The word stays at TE.
