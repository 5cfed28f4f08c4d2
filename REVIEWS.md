# Reviews

Bugs 1 to 4 below have been fixed, and so has the album that one damaged entry emptied. The owner chose to leave the rest, which README.md gives as limits.

## January 9, 2027, of commit 54c2277

I played the released page in Chromium, by mouse, touch and keyboard, at widths of 320, 390 and 1280 pixels. I tried double taps, reloads, two tabs, full storage, damaged saves, midnight and the hints on the richest evening. I compared about 1,400 steps of random play with a separate model of the remarks, the tears and the check, including 153 presses of "Tear off", and they never differed. Outside the browser, every sheet of the 2,200 days from January 1, 2025 was made without a panic.

I found two bugs, both in the hints, and none in tearing, selling or the "Tear off" button. A corner is (across, down), in stamps from the untorn sheet's top left. Each case starts with nothing saved.

### Bugs

**1. A sale loses a clue that was paid for, and leaves a customer asking for the word that was just sold.**

- Input: open the evening of January 5, 2027, which is DFICRE / REINEP / FKILDM / IIMESR / EGBWOL.
  1. Tear by (1,0), (1,2), (2,2), (2,1), (6,1), and sell FIERCE. It goes to Mr. Haddad.
  2. Ask Mrs. Pemberly twice, who says SIMMER. Ask Dr. Okafor twice, who says FRIDGE.
  3. Tear by (1,2), (1,4), (2,4), (2,5), and press "Sell FRIDGE", which the page offers on Mrs. Pemberly's card.
- Right answer: Dr. Okafor's card shows SIMMER. The README says "If a customer's word is sold to someone else, they take over that buyer's word and its clues."
- What it did: his card still shows FRIDGE, after a reload too, though no F is left. SIMMER is on no card. Asking him again gives "S…" and then SIMMER, so the same word costs two more hints, for 6 in place of 4.

**2. A shown tear is lost by a look at another sheet or by a reload, and seeing it again costs another hint.**

- Input: on the morning of March 1, 2027, press "Show a tear". Open the noon, go back to the morning, and press "Show a tear". Reload, and press it again. Clear the sheet with no other hint.
- Right answer: the red line is still there each time, and the receipt has 1 hint. The README says "A shown tear stays until the pieces change, or a later hint follows a way that it would cut", and neither happened. It says only of the check's answer that a reload hides it, and that one is free to ask for again.
- What it did: the line was gone both times. The same tear was shown three times, and the receipt said "3 hints".

### For the owner to decide

- **One damaged entry empties the whole album, without a word.** With three stamps saved under "album", I changed one letter of one issue's name and reloaded. The album said "0 of 24 issues", and the next cleared sheet was saved as its only stamp. The old text was set aside under "album.unread", where the page never shows it. A damaged sheet, by contrast, takes no other with it. The README said that the album never loses a stamp, which is proved only of adding one.
- **A damaged sheet starts again without a word.** With the last three characters of its save cut off, the morning came back with no tear or mark. The README gives this as a limit, but the player isn't told.
- **Two tabs that save at the same instant lose a move.** I sold JAM in one tab and PEAR in another in the same millisecond, and one sale was gone after a reload, five times in five. The README gives this as a limit, and one player could hardly do it.
- **Some real words are refused.** On the evening of January 5, 2027, the stamps of LIMED get "That's no word I know." The spec allows a built-in list, and the README gives this as a limit. Its examples, CANS and LOWS, do no harm, since their anagrams are listed.

## January 9, 2027, a second review, of commit aee31b8

I looked at where a press lands, in the released page in Chromium, by mouse and by emulated touch, on screens from 320 to 1920 pixels wide. I made the 600 shown tears of 60 days' sheets by tapping their corners, pressed the gold dots beside pieces for sale, and tapped the last piece of a sheet in many places. I also tried double taps on the cards, a held Enter key, turning the phone during a drag, blocked storage, five languages and time zones, dark mode and forced colors. I didn't try a real phone or another browser, or listen to the sounds.

I found two more bugs, which are numbered on from those above. In both, a press does something that the player didn't ask for. Neither loses saved play or spoils a sheet. Each case starts with nothing saved.

### Bugs

**3. On a phone, the tap that sells the last piece also presses a button on the receipt, before that can be seen.**

- Input: by touch, on a screen of 390 by 844 pixels, open the evening of March 1, 2027.
  1. Make these five tears:
     - (0,3), (2,3), (2,1), (1,1), (1,0)
     - (5,5), (5,4), (1,4), (1,3)
     - (3,4), (3,0)
     - (3,2), (4,2), (4,1), (6,1)
     - (3,3), (5,3), (5,1)
  2. Sell every piece but TROWEL.
  3. Tap once in the middle of TROWEL's W.
- Right answer: TROWEL is sold, and the evening's receipt shows, as it does with a mouse. The page says "Tap it to sell it", and the player pressed nothing else.
- What it did: it sold TROWEL and went straight to the morning's sheet, so the receipt and its stamp never showed. They're there on going back to the evening. A tap on the R in place of the W pressed "Copy result", which wrote over the clipboard unasked.
- It also happened at 412 by 915 pixels, and at 375 by 667 with a tap a little lower on the stamp. It happened on that day's noon too, and at 412 by 915 on its morning, each time on a stamp of the bottom row.

**4. A "Sell" tag can cover another piece's gold dot, so pressing the dot sells a piece, and a drag from it tears nothing.**

- Input: open the noon of December 6, 2026, which is SIWHP / NKRIE / SOEVE / PONOC. Tear by (4,4), (4,2), (2,2), (2,4), which frees OVEN. The large piece has a gold dot at (2,3), of which only a sliver shows. Drag from the middle of that dot to (0,3), or tap it.
- Right answer: the drag tears off P and O, as it does from the other end, and the tap starts a tear. The README says "Tear by dragging from a gold dot along the perforations to another edge, or by tapping the dot and then each corner."
- What it did: the drag did nothing, and the tap sold OVEN, by mouse and by touch.
- It can cost a hint. By touch at 390 by 844 pixels, open the evening of December 10, 2026. Tear by (4,5), (4,4), (1,4), (1,5), then by (3,4), (3,3), (0,3), and then by (4,4), (5,4), (5,0). Press "Show a tear", and tap the dot at (5,3), where the red line starts. PARCEL was sold, and the red line went.
- I met such a dot on 5 of the 180 sheets from November 11, 2026 to January 9, 2027, just by following the shown tears.

### For the owner to decide

- **"Show a tear" and "Fresh sheet" drop the keyboard's focus.** After Enter on "Show a tear", or on "Fresh sheet" when it doesn't ask, the button is off and nothing has the focus. "Sell" and "Tear off" leave it on the card.
- **A sale makes the page wider than a phone for a few seconds.** After JAM was sold on the morning of March 1, 2027, the page was 443 pixels wide on a screen of 390. It came right by itself.
