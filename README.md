# Lids for My Sister's Bowls

This is a game of about twenty minutes, on one web page, about keeping up with someone who keeps
changing. In 1959 your sister Hester sails for New Zealand. She'll make the bowls and you'll make
the lids. Each year for forty years you send her one lid and a short letter, while her clay, her
household and her opinions change out of your sight. Then you visit, and see your picture of her
beside the woman, above a shelf of all forty pots.

## Start it

You need Stet and Node 22.15 or later. Stet's pages are experimental, and this one has only been
tried in Chromium.

    stet run --watch    # serves it at http://127.0.0.1:8080
    stet test           # runs the tests, many of them in Chromium, which takes some minutes
    stet prove          # proves the claims
    stet release        # writes the site to site/dist

## Play a year

Each year you read her letter, choose the lines of yours, shape a lid and post the parcel. Every new
game gives her a new life, but this first year goes the same way in all of them.

1. Press "Open her first letter". It gives you your picture of her, which has a fact on each of ten
   subjects.
2. Press "Assume" beside her glaze, and leave the lid at 15 cm.
3. Press "Post the parcel".

She writes "The lid fits as if we’d been in the same room." and "Honey, yes. Why look further?" She
is warm. Her glaze is dated 1959, "still so in 1960", and the shelf says "1 of 1 fit".

Click any lid that you've sent to read that year's letters again. The browser keeps your place.

## The rules

### Your letter and its score

A line **asks** about a fact in your picture, **assumes** that one is still true, or **shares** the
good or the bad news of your own year. A letter has one to three lines, of which at most two are
questions and one is news. It asks or assumes just one thing about any subject, though your news may
be on that subject too. You can't tell her the same news twice, or before it has happened.

Your news *strikes a chord* if that part of her life is going the same way, in the year that you
send it.

| The line | Its score |
|-|-|
| A true assumption | 3, or 1 if it was in either of your two letters before |
| A stale assumption | −4 |
| News that strikes a chord | 2, or 3 if it answers her postscript |
| Good news where hers is bad, which hurts | −2, or 0 if it answers her postscript |
| A question, or any other news | 0 |

She adds up your last three letters, counting the one that she's answering. The parting counts 2 in
place of each that you haven't yet written. She is **confiding** from 10, **warm** from 3,
**guarded** from −2, and **closed** below that. A bad lid doesn't cool her.

### Her letter

- She never lies, about a fact, a bowl's size or how a lid sat.
- Each fact needs her to be open enough, and a *secret* is one that needs her warm or confiding. She
  states none that she isn't open enough for, unless you assumed it in that letter.
- She answers each question that she's open enough for, and evades the rest.
- If you assume something stale, she tells you what is so, when she's at least warm and open enough
  for it. Otherwise she denies it, and your picture has it struck out. While she's closed, she
  passes over stale lines and news.
- She says that a fact is unchanged only if it has held ever since she last stated it.
- A fact in your picture may end and come back, even one that's struck out. If you assume it, or ask
  while she's open enough, she says that it's so again, and it takes that letter's year. She says
  that of no other fact. If she brings it up unasked, she tells it as she would any news.
- She adds at most one fact unasked, which you don't know and she's open enough for. If your news
  strikes a chord and she isn't closed, it's the one on that subject. Failing that, if she's
  confiding, it's the one whose subject you've gone longest without hearing about.

### Your picture of her

Your picture changes only when her letter states, confirms or denies a fact, and it takes in all
that she states. No letter takes from you something that you have right. Each fact shows the year
that you learned it, and was true from then until any year in which it's "still so". The bowl's size
is the last that she gave, and has a year of its own.

### Her postscripts

She may end by asking about one subject of your life, which the page calls "Her question". The
subject is a hint. Of those on which your picture is wrong or struck out after that letter, it's the
one that changed last for her, secret or not, and a tie goes to the first in the picture. The bowl's
size isn't a subject. She asks whenever there is such a subject, except in 1959 or 1999, while she's
closed, or if her previous letter asked. A postscript never changes your picture.

Only your next letter can answer, and an answer is its one piece of news. You're offered your latest
good news and your latest bad news on the subject, of those that you haven't told her, up to and
including this year. An earlier year's goes as a page of your diary. News that she passes over has
still been told, and still counts as an answer. Leaving her unanswered costs nothing.

### Your lids

Every lid is kept as you sent it. She says how it sat unless she's closed. She gives the bowl's size
if you ask about her bowls, or if she names a kind that you didn't. The desk marks the lid's year,
and ends its name with the words below, as in "1963: a lid of 15 cm, a little small".

| The lid | Its year | On the desk | At the visit |
|-|-|-|-|
| Too small by more than 2 cm | −− | far too small | falls in |
| Too small by 1 to 2 cm | − | a little small | rattles |
| Within 5 mm | gilded | a good fit | fits |
| Too big by 1 to 2 cm | + | a little big | overhangs |
| Too big by more than 2 cm | ++ | far too big | swamps it |

The desk counts the gilded years, out of all the lids that you've sent. If she was closed and gave
no size, the year stays plain and isn't counted as a fit, and the name ends "she didn't say how it
sat". That lasts past the fortieth letter, so the visit may gild more years than the desk did.

### The visit

Her life follows from a random *seed*. Nothing that you send alters it, and it's revealed only after
the fortieth letter. You meet her as she was in that letter.

- The visit counts the facts that you had right, the changes that you heard of, the lids that fit,
  the letters with news of you, and the postscripts that you answered, if she wrote any.
- "Her picture of you" is made from your letters alone. On each subject it has the latest news that
  you told her, going by the year that it happened, and the year that she learned it. Beside that is
  your real last news.
- "Her forty years" has each *spell*, which is a run of years in which one fact held, with the first
  year in which she told you of it.
- "What she never posted" has each secret that she lived through and never told, once, with the year
  that it first came.

### Your saved game

Only "Start again" changes her seed or a parcel that you've sent, and it asks first. The parcel
that's posted is the one that the tab was showing, so a press in a tab that's out of date only
brings it up to date. Every new game has postscripts. One that was begun before she wrote them plays
to its end without them, though its visit has her picture of you.

### Her words

- A denial says that your line is out of date, and not that things are worse or better, nor what's
  so instead. Beside your line, it suggests nothing untrue and gives away nothing that she's keeping
  back.
- Your lines and your picture's summaries stop being true when their facts do.
- She never writes as if she knew news that you didn't share. She has read every line that you sent,
  even one that hurt or that she passed over, and five of her answers hark back to earlier news.
- Each page of your diary gets words of its own, which draw on that page alone.
- A postscript gives away nothing but its subject, since the year alone picks its wording.

### The page

- Two lives look the same from the desk, for as long as her letters are the same.
- Every lid is drawn at the size that you sent, with one scale to a shelf.
- Neither scrolling nor posting changes your lid, or adds a line to your next letter. A finger sets
  the width only as it lifts from a tap or a sideways drag on the slider.
- A double click does what one click does, on a button that posts, closes a dialog or leads to
  another screen. That spot takes no press for 0.6 seconds after the last.
- A tap on a spell shows its fact, its years and when you heard. That stays, wholly on the screen,
  until you tap elsewhere or scroll.
- In a window of 1280 by 800, your three lines, the lid's width and "Post the parcel" are in view
  together. To make room for her postscript in a short window, the wheel's drawing is smaller.
- From 320 pixels wide, no word of the visit's tables is split, and no year on the desk's shelf
  touches its neighbour. Each screen and dialog starts at its beginning.
- The keyboard can reach each tooltip whose words aren't elsewhere on the page.
- In a game without postscripts, "How it works" explains them and says that this game has none.

## What is proved, and what is only tested

**The rules from "Your letter and its score" to "Your saved game" are proved,** for every life and
every letter, with the numbers given here. So is that replaying a save never panics, and that
nothing you send later changes her words for your news. The proofs stop in these places:

- They cover what the rules work out, and not the words, drawings or storage. That her sentences and
  the page's marks, years and counts say the same, and that it saves and reloads, are only tested.
- Two steps in answering her are only tested. One is looking up which news your letters have told
  her, for what you're offered and for her picture of you. The other is that a page of your diary
  goes into a letter just when it's on offer and there's room.
- They take as given how open she has to be for each fact, which facts are sore, and the subject of
  each piece of your news. Those are only tested, as is how she drifts.
- That one function alone writes the save, and burns it only after you've said yes, rests on Stet's
  experimental model of pages.

**A save is checked whenever it's read.** It isn't used if a letter is too full, a lid's width is
out of range, or its news is out of turn.

**"Her words" and "The page" are only tested.** A reader in the tests knows each of her sentences by
a phrase, and has to find in it just what she meant. Six whole games are played through the page by
her words alone, and read back after every letter. Sizes are measured in Chromium, with Liberation's
fonts. Touch is only emulated, and no real phone has been tried.

**Some things are judged only by reading,** since the tests of her words go by hand-made lists of
phrases. They are what a denial suggests, whether a sentence says more than its phrase, whether she
keeps quiet about what came between a fact and its return, whether her words for a diary page or a
postscript suit whatever has happened since, and whether a drawing looks like its fact.

## Known limits

- Once the notice of a failed save is dismissed, later failures are silent.
- A double click on a line's × strikes out two lines.
- Anna can leave home as young as thirteen.
- With very large text in a narrow window, the years print over the facts.
- High contrast loses what's shown by colour alone.

The owner has accepted these three:

- She may say that life with Ruth hasn't been easy all along, however closed she is. She gives no
  reason, and that's better than a lie.
- A save that's been edited by hand is used if it passes the checks above. It can hold a line that
  the page wouldn't offer, and her words for that may not suit.
- A browser's crash may lose the last minute.

## The code

| In `site/src` | What it holds |
|-|-|
| `rules/` | The rules and their claims. Start at `game.stet`. `answer.stet` works out her letter, and `owed.stet` states what it has to be. |
| `words/` | Everything that either sister writes. If you reword her, see `reader.tests` and `knowledge.tests`. |
| `art/` | The SVG of pots, people and her room. |
| `views/` | The screens, each with its styles. `finger.stet` and `shield.stet` deal with swipes and double clicks. |
| `state.stet` | The save, which has the seed and your parcels. The rest is replayed from those. |
| `parcels.tests`, `helpers.tests` | What the tests share, for making parcels and for working the page. |

**A saved game has to open to the same life, the same picture and letters that mean the same,** in
every later version. Only the wording may be mended, and the save has no version number. That is
only tested, by the saves in `old_saves.tests` and by fingerprints of 2,000 lives and 300 games in
`rules/replay.tests`, so a change to some rarer life could get past. If a fingerprint fails, undo
the edit, and don't take it again. Run those tests on any new release of Stet too, since she drifts
by `choice` and `between`, whose draws Stet doesn't promise to keep.

Some things are copies on purpose, so keep them apart from what they check. They are the spec
functions, the numbers written out in claims, the reader's cues, the `Notebook` in
`playthrough.tests`, and the saves in `old_saves.tests`.

Of Stet's own parts the page uses the look, icons, dialogs, tooltips, widgets/floating and
extra/data_table. It leaves out widgets/tabs, since the visit is meant to be read from top to
bottom. The facts on the desk are a plain list and not a data table, since each is a note with two
buttons, in an order that never changes.
