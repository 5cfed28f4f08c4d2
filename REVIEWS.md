# Reviews

## January 9, 2027, of commit 54c2277

I played the released page in Chromium, by mouse, touch and keyboard, at widths of 320, 390 and 1280 pixels. I tried double taps, reloads, two tabs, full storage, damaged saves, midnight and the hints on the richest evening. I compared about 1,400 steps of random play with a separate model of the remarks, the tears and the check, including 153 presses of "Tear off", and they never differed. Outside the browser, every sheet of the 2,200 days from January 1, 2025 was made without a panic.

I found two bugs, both in the hints, and none in tearing, selling or the "Tear off" button. A corner is (across, down), in stamps from the untorn sheet's top left. Each case starts with nothing saved.

### Bugs

**1. A sale loses a clue that was paid for, and leaves a customer asking for the word that was just sold.**

- Input: open the evening of January 5, 2027, which is DFICRE / REINEP / FKILDM / IIMESR / EGBWOL.
  1. Tear by (1,0), (1,2), (2,2), (2,1), (6,1), and sell FIERCE. It goes to Mr. Haddad.
  2. Ask Mrs. Pemberly twice, who says SIMMER. Ask Dr. Okafor twice, who says FRIDGE.
  3. Tear by (1,2), (1,4), (2,4), (2,5), and press "Sell FRIDGE", which the page offers on Mrs. Pemberly's card.
- Right answer: Dr. Okafor's card shows SIMMER. The README says "If a customer's word is sold to someone else, they take over that buyer's word and its clues."
- What it did: his card still shows FRIDGE, after a reload too, though no F is left. SIMMER is on no card. Asking him again gives "S…" and then SIMMER, so the same word costs two more hints, for 6 in place of 4.

**2. A shown tear is lost by a look at another sheet or by a reload, and seeing it again costs another hint.**

- Input: on the morning of March 1, 2027, press "Show a tear". Open the noon, go back to the morning, and press "Show a tear". Reload, and press it again. Clear the sheet with no other hint.
- Right answer: the red line is still there each time, and the receipt has 1 hint. The README says "A shown tear stays until the pieces change, or a later hint follows a way that it would cut", and neither happened. It says only of the check's answer that a reload hides it, and that one is free to ask for again.
- What it did: the line was gone both times. The same tear was shown three times, and the receipt said "3 hints".

### For the owner to decide

- **One damaged entry empties the whole album, without a word.** With three stamps saved under "album", I changed one letter of one issue's name and reloaded. The album said "0 of 24 issues", and the next cleared sheet was saved as its only stamp. The old text was set aside under "album.unread", where the page never shows it. A damaged sheet, by contrast, takes no other with it. The README said that the album never loses a stamp, which is proved only of adding one.
- **A damaged sheet starts again without a word.** With the last three characters of its save cut off, the morning came back with no tear or mark. The README gives this as a limit, but the player isn't told.
- **Two tabs that save at the same instant lose a move.** I sold JAM in one tab and PEAR in another in the same millisecond, and one sale was gone after a reload, five times in five. The README gives this as a limit, and one player could hardly do it.
- **Some real words are refused.** On the evening of January 5, 2027, the stamps of LIMED get "That's no word I know." The spec allows a built-in list, and the README gives this as a limit. Its examples, CANS and LOWS, do no harm, since their anagrams are listed.
