# Reviews

## 2027-01-09, of 9edf7fa

I found one small bug, and none in the rules.

### What I tried

All of it was on the released page, in Chromium.

- 120 whole games of random letters and lids, at 1280 by 800. Every mark on the desk agreed with the
  bowl at the visit, every lid kept its width, and the wheel and the button stayed in view.
- Double clicks, the keyboard, a touch screen, dark mode, and widths from 320 to 1920 pixels.
- Two tabs posting at once, burning a game that's open in another tab, and going away and back.
- Storage that's full or blocked, and saves that are empty, cut short or too long.
- Anna's years in the lives from seeds 1 to 200, and a reading of every sentence.

### Bugs

1. **A double click on "Post the parcel" can change the width of your next lid.**
   - Input: seed 1, in a window of 1366 by 650. Ask about her clay and post, leaving the lid at
     15 cm. In 1961 ask again, scroll just far enough to show the button, and double-click its
     middle, with 140 ms between the clicks.
   - Right: one parcel goes, and the next lid is still 15 cm. The player never chose another width,
     and a lid can't be taken back once it's sent.
   - Seen: one parcel goes, and the next lid is 23 cm. The wheel shows that, but nothing says that it
     changed. Post again, and the shelf has "1962: a lid of 23 cm, far too big".
   - It happened in 14 of that game's 40 drafts in that window, and in 3 at 1920 by 950 (1986, 1988
     and 1990, to 22.5 cm). It didn't at 1280 by 800, 1920 by 1080, 900 by 1000 or 390 by 800.

### For the owner to decide

1. **The desk's count can be far below the lids that fit.** This is the question at the top of
   README.md. With seed 1, send three lids of 15 cm and ask about her clay. From 1963 to 1967 assume
   her heart and her looks, with lids of 16.5, 17, 20, 20 and 20 cm. The desk says "1 of 8 fit", and
   the visit gilds six of those eight. The count doesn't say that five are unknown, so a player may
   give up a width that's right. It was too low in 65 of my 120 games.
2. **Her denial can suggest a child that she never has.** With seed 5, ask about her clay until 1965
   and her glaze in 1966. In 1967 assume her glaze and her children: "How free you must be, with
   nobody underfoot." She answers "You're some way behind, as to children." Nobody is underfoot, and
   she's longing for a child.
3. **On a touch screen, short spells in "Her forty years" can't be read.** At seed 2's visit, 390
   pixels wide, one says "A bor…" and her clay of 1999 is blank. A mouse or a keyboard brings up the
   words, but neither a tap nor a long press does.
4. **Anna can be too young for her news.** With seed 24 she's born in 1967, is "taller than I am" at
   nine, and "has gone to Sydney and doesn't write" at thirteen. The visit shows those years. She
   leaves at fifteen or under in 12 of 200 lives. Saved games fix the years, but not the words.
5. **Once the notice of a failed save is dismissed, later failures are silent.** I filled the
   browser's storage after three parcels, sent a fourth, dismissed the notice and sent four more. The
   page said "8 of 40 sent" with no notice, and a reload went back to 3.

### What's called proved

Each of these slips, made alone in a scratch copy, passed `stet prove` with all 190 claims. The
committed code has none of them, and README.md now says that these parts are only tested.

- `Progress.offers` takes any untold page of your diary, whatever she asked.
- `Progress.offers` replays the game without postscripts, and so takes no page at all.
- `Exchange.tells` counts a year's bad news as told when only its good news was.
