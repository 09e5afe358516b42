# Reviews

## 2027-01-08, of commit 400dff9

**No bug found.**

### What was tried

All of it was on the built page, in Chromium. Phones were emulated.

- **32 whole games,** eight against each rival, including valleys 1, 3460, 23292 and 99999 and one tie. Each was compared with a separate model of the rules: the words played, owners, tax, which fields were replanted, gold dots, the rival's best word, hints, all 24 past turns with their arrows and sentences, misses, badges and trying again. Nothing differed.
- **18 window sizes,** from 320 by 568 to 1920 by 950, stepping from turn 20 back to turn 1. The valley, Earlier and Back to the game stayed in view in all of them. So did the shown row, wherever README.md says that it does.
- **Odd input:** twelve odd valley numbers, capitals, typing mixed with taps, keys while a dialog is up, a held Enter, double clicks, a right click, touch drags, a drag let go outside the picture, and one begun in the rival's turn.
- **Saved games:** one cut short, some edited by hand, full storage (the page warns), two tabs at the harvest, and a new game in one tab while the other asks about trying again.

### For the owner to decide

Each of these was seen. They're gaps that README.md names, or that an owner could fairly accept.

1. **A browser that's killed loses its latest turns, with no notice.** In the first game, pass eight times in about 45 seconds, kill the browser, and open the page again. The game was at turn 17, and came back at turn 3. Stet's guide says that up to a minute of saves can be lost this way. A reload loses none.
2. **Granny still plays sexual words,** some of them forms of words in offensive.txt. Pass on turn 1, and she claims SPERMS in valley 365, BONDAGE in 985, EROTICS in 4142, LABIA in 6978 and RECTUMS in 29303. She answers that pass with a word of this kind, or an insult, in about one valley in a thousand. Should those be ruled out too?
3. **On a small phone, a second tap on Start can pass turn 1 or spend a hint.** At 360 by 640, press Play again, scroll to Start, and tap its right end twice, about half a second apart. The second tap lands on Pass, and the ledger begins with "passed". At 390 by 664, the same taps spend a hint. A quick double tap or a double click does no harm.
4. **During a game, the last four turns get fewer further arrows than the ticket asks for.** With 12 turns of the won game played, turns 9 to 12 have 4, 3, 2 and 1. This is README.md's open question. I'd keep it, since five would show the player route that the rival can't see.
5. **A damaged save is dropped with no notice.** One that's cut short opens as turn 1 of valley 16, and one with an illegal move opens just before that move. I could only bring either about by editing the save.
