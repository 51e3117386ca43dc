# Reviews

## 2027-01-09, of 9edf7fa

I found one small bug, and none in the rules.

### What I tried

All of it was on the released page, in Chromium.

- 120 whole games of random letters and lids, at 1280 by 800. Every mark on the desk agreed with the
  bowl at the visit, every lid kept its width, and the wheel and the button stayed in view.
- Double clicks, the keyboard, a touch screen, dark mode, and widths from 320 to 1920 pixels.
- Two tabs posting at once, burning a game that's open in another tab, and going away and back.
- Storage that's full or blocked, and saves that are empty, cut short or too long.
- Anna's years in the lives from seeds 1 to 200, and a reading of every sentence.

### Bugs

1. **A double click on "Post the parcel" can change the width of your next lid.**
   - Input: seed 1, in a window of 1366 by 650. Ask about her clay and post, leaving the lid at
     15 cm. In 1961 ask again, scroll just far enough to show the button, and double-click its
     middle, with 140 ms between the clicks.
   - Right: one parcel goes, and the next lid is still 15 cm. The player never chose another width,
     and a lid can't be taken back once it's sent.
   - Seen: one parcel goes, and the next lid is 23 cm. The wheel shows that, but nothing says that it
     changed. Post again, and the shelf has "1962: a lid of 23 cm, far too big".
   - It happened in 14 of that game's 40 drafts in that window, and in 3 at 1920 by 950 (1986, 1988
     and 1990, to 22.5 cm). It didn't at 1280 by 800, 1920 by 1080, 900 by 1000 or 390 by 800.

### For the owner to decide

1. **The desk's count can be far below the lids that fit.** This is the question at the top of
   README.md. With seed 1, send three lids of 15 cm and ask about her clay. From 1963 to 1967 assume
   her heart and her looks, with lids of 16.5, 17, 20, 20 and 20 cm. The desk says "1 of 8 fit", and
   the visit gilds six of those eight. The count doesn't say that five are unknown, so a player may
   give up a width that's right. It was too low in 65 of my 120 games.
2. **Her denial can suggest a child that she never has.** With seed 5, ask about her clay until 1965
   and her glaze in 1966. In 1967 assume her glaze and her children: "How free you must be, with
   nobody underfoot." She answers "You're some way behind, as to children." Nobody is underfoot, and
   she's longing for a child.
3. **On a touch screen, short spells in "Her forty years" can't be read.** At seed 2's visit, 390
   pixels wide, one says "A bor…" and her clay of 1999 is blank. A mouse or a keyboard brings up the
   words, but neither a tap nor a long press does.
4. **Anna can be too young for her news.** With seed 24 she's born in 1967, is "taller than I am" at
   nine, and "has gone to Sydney and doesn't write" at thirteen. The visit shows those years. She
   leaves at fifteen or under in 12 of 200 lives. Saved games fix the years, but not the words.
5. **Once the notice of a failed save is dismissed, later failures are silent.** I filled the
   browser's storage after three parcels, sent a fourth, dismissed the notice and sent four more. The
   page said "8 of 40 sent" with no notice, and a reload went back to 3.

### What's called proved

Each of these slips, made alone in a scratch copy, passed `stet prove` with all 190 claims. The
committed code has none of them, and README.md now says that these parts are only tested.

- `Progress.offers` takes any untold page of your diary, whatever she asked.
- `Progress.offers` replays the game without postscripts, and so takes no page at all.
- `Exchange.tells` counts a year's bad news as told when only its good news was.

## 2027-01-09, a second review, of b35f2cb

I found one small bug in her words, and none in the rules. The program hasn't changed since the
review above, so its findings still stand.

### What I tried

Except for the fingerprints, all of it was on the released page, in Chromium. Touch and high
contrast were emulated.

- 55 whole games, with seeds of the size that new games get, against a separate model of README.md's
  rules. Ten had no postscripts. The page agreed on the room in each letter, her mood, each fact and
  its years, her questions and the news on offer. At the visit it agreed on the counts, the slips and
  her picture of you, and every old letter read as it had when it came.
- The fingerprints in `rules/replay.tests`, run as JavaScript. They pass.
- Each line that assumes a fact, read against the facts that can follow it.
- Swipes, held keys, double clicks on other buttons, and sorting the visit's table. Going back to a
  tab after another had changed the lid, and clearing the storage in mid-game.
- High contrast, larger text, a phone on its side, and lids of 6 and 32 cm. Case 6 of the ticket
  holds on a touch screen and in a wider font. In 1999, with the processor slowed six times, a move
  of the slider takes under 70 ms.

### Bugs

1. **When Ruth gets well, or the marriage mends, she answers as if things had got worse.**
   - Input: seed 4. Ask about her clay until 1995, and about her bowls and glaze in 1996. In 1997
     assume those three. In 1998 assume her clay and ask about her heart, and she says that Ruth is
     very ill. In 1999 assume her heart: "I hope Ruth has more good days than bad."
   - Right: she doesn't deny that, since Ruth is well and the visit shows "An easy life with Ruth".
     README.md says that she never lies, and that each of your lines has to stop being true when its
     fact does.
   - Seen: "That is not how things are, and I wish you hadn't said it." "Nursing Ruth" is struck out,
     so it reads as if Ruth had died.
   - The same happens with Tom. With seed 12, ask about her clay until 1970, and send those next
     three letters in 1971 to 1973. Ask about her clay in 1974, and in 1975 assume her heart and her
     clay. "I hope things are no worse between you and Tom" gets the same denial, though she has been
     "Happy again with Tom" since 1974.

### For the owner to decide

1. **On a phone, scrolling down to "Post the parcel" can change the lid's width.** With seed 1, at
   390 by 664, ask about her clay. Then swipe straight up from the middle of the screen's width,
   starting on the slider. The page scrolls, and the lid goes from 15 to 24 cm. Post, and the shelf
   has "1960: a lid of 24 cm, far too big". The wheel shows the new width, and a bare slider does the
   same in Chromium. But this one lies on the way to the button every year, and a lid can't be taken
   back.
2. **A double click on a line's × strikes out two lines.** In a new game, ask about her home and her
   heart, and assume her glaze. Double-click the first ×, with 140 ms between the clicks, and only
   the glaze is left. The lines can be written again.
3. **High contrast loses what's shown by colour alone.** With forced colours, "Her forty years" has
   no shading, and its key has two empty boxes. Six of the seven glazes are empty circles, her moods
   vanish from the top of the page, and a gilded year is only bold.
4. **With very large text in a narrow window, the years are printed over the facts.** With the
   browser's font size at 24 and a window 360 pixels wide, "1959" covers the "children" of "No
   children, no hurry", and the desk scrolls sideways. At the usual size, I saw neither from 320
   pixels up.
