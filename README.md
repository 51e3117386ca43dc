# Lids for My Sister's Bowls

A game of about twenty minutes, on one web page. In 1959 your sister Hester sails for New Zealand.
She'll make the bowls and you'll make the lids. Each year for forty years you send her one lid and a
letter of three lines, while her clay, her household and her opinions change out of your sight. Then
you visit, and see your picture of her beside the woman, above a shelf of all forty pots.

    stet run --watch    # serves it at http://127.0.0.1:8080
    stet test           # checks the code and runs its tests, many of them in Chromium
    stet prove          # proves its claims
    stet release        # writes the site to site/dist

It's written in Stet, whose pages are experimental. It needs Node 22.15 or later to build, and has
only been tried in Chromium.

## How to play

Read her letter, and then choose up to three lines for yours.

- **Ask** about a fact in your picture. There's room for two questions.
- **Assume** that a fact is still true. If it is, she warms. If it isn't, she cools.
- **Share** the good or the bad news of your own year. It strikes a chord if that part of her life
  is going the same way, and she may answer in kind. Good news hurts where hers is bad.

Set the lid's width, glaze and knob, and post the parcel. Click any lid that you've sent to read
that year's letters again. The browser keeps your place, and each new game gives her a new life.

### The mouse and the finger

- **Neither scrolling nor posting changes your lid, or adds a line to your next letter.**
- A swipe that scrolls the page leaves the width alone, even if it begins on the slider. A sideways
  drag or a tap sets it, once the finger lifts.
- A double click on "Post the parcel" does what one click does. So does one on a button that closes
  a dialog or leads to another screen. That spot takes no press for 0.6 seconds after the last.
- A tap on a spell in "Her forty years" shows the fact, its years and when you heard. That stays,
  wholly on the screen, until you tap elsewhere or scroll.

### Her denials

A denial says that your line is out of date, and no more: not that things are worse or better, nor
what's so instead. Read beside the line that it answers, it suggests nothing untrue of her, and gives
away nothing that she's keeping back.

### The lids that you've sent

Each lid on the desk is marked by how it sat on that year's bowl, in new games and old. The words
end its tooltip and its name, as in "1963: a lid of 15 cm, a little small".

| The lid | Its year | In words |
|-|-|-|
| Too small by more than 2 cm | −− after it | far too small |
| Too small by 1 to 2 cm | − after it | a little small |
| Within 5 mm | gilded | a good fit |
| Too big by 1 to 2 cm | + after it | a little big |
| Too big by more than 2 cm | ++ after it | far too big |
| She was closed, and gave no size | plain | she didn't say how it sat |

Once you've sent a lid, the gilded years are counted beside the heading, out of all that you've
sent, as in "2 of 5 fit".

A lid that she said nothing of stays unmarked and uncounted, unless that letter gave the bowl's size.
That's so after the fortieth letter too, so the visit may gild more years than the desk did.

### Her questions

- **She asks after you,** in a postscript on one subject of your life. There's none in 1959 or 1999,
  while she's closed, or if her previous letter had one.
- **The subject is a hint.** Of those on which your picture is wrong or struck out after that
  letter, it's the one that changed most recently in her own life, secret or not. A tie goes to the
  first in the picture, and with no such subject she doesn't ask. Her words state nothing of her
  life, and leave your picture alone.
- **Only your next letter can answer.** You're offered your latest good news and your latest bad
  news on the subject, of those that you haven't told her, up to and including this year. An earlier
  year's goes as a page of your diary, with its year. Sharing this year's is an answer too.
- **An answer is the letter's one piece of news.** It's worth 3 if it strikes a chord with her life
  in the year that you send it, and otherwise 0, so it never hurts. In all else it's news that you
  shared. Leaving her question unanswered costs nothing.
- **You can't tell her the same news twice, or before it has happened.**
- **Her picture of you changes only through your letters.** At the visit it gives the latest news
  that you told her on each subject, going by the year that it happened, with the year that she
  learned it. Beside that is your real last news. The visit also counts the questions that you
  answered, if she asked any.
- **A game that was begun before she asked questions** plays to its end with no postscripts, though
  its visit has her picture of you.

## The rules that it keeps

### Proved

These are proved of the code in `site/src/rules`, for every life and every letter, with the numbers
that this page gives. Where the proofs stop is at the end of the list.

Your letters and lids:

- **A letter has little room.** It has at most three lines, of which at most two are questions and
  one is news. It asks or assumes just one thing about any subject, though your news may be on that
  subject too. It's too full only for a fourth line or a third question.
- **You can't tell her the same news twice, or before it has happened.**
- **To answer her question, you're offered just your latest untold good and bad news** on its
  subject.
- **Every lid is kept as you sent it,** and fits just when it's within 5 mm of the rim.
- **No lid is marked as fitting, small or big unless it is,** on her real bowl of that year. A lid
  goes unmarked just when she was closed and gave no size. The desk counts those that are marked as
  fitting.

Your picture of her:

- **It changes only through her letters.** A fact changes only if her answer stated, confirmed or
  denied it. Whatever she does state goes in.
- **Each fact carries the year that you learned it,** from her letter of that year. It was true from
  then until any year that it's shown as still so. If it's struck out, she denied it in the year
  shown, and it was untrue then. The bowl's size is the last that she gave, and was true in the year
  that it shows.
- **She says that a fact is unchanged only if it is,** and has been in every year since she last
  stated or confirmed it.
- **A fact that has come back is news.** Say that one in your picture stopped being true, and is now
  true again. If you assume it, or ask while she's open enough, she says that it's so again, and it
  takes that letter's year. She says that of no other fact.

Her letters:

- **She goes by how well your last three letters fit her life,** as scored under "Choices that the
  brief left open". A better score never makes her less open. Three letters running that score below
  0 close her, and three that score above 0 make her at least warm. She's never closed unless one of
  the three scored below 0.
- **She confides by how open she is.** She states no fact that she isn't open enough for, unless you
  assumed it in that letter. She answers every question that she's open enough for, and evades the
  rest.
- **She puts you right, unless she's closed.** If you assume something that's no longer true, she
  tells you what is, when she's at least warm and open enough for it. Otherwise she denies it.
  Either way, your picture stops showing it as true.
- **She adds at most one fact unasked,** which you don't know and she's open enough for. If your news
  strikes a chord and she isn't closed, she adds the one on its subject, if there is one. Failing
  that, if she's confiding, she adds the one whose subject you've gone longest without hearing about.
- **She never lies,** about a fact, a bowl's size or how a lid sat. No letter of hers takes from you
  something that you have right.
- **Her postscripts come in just the years, and on just the subjects, that "Her questions" gives.**
  They never change your picture, or make a line of yours worth less.
- **Her life is her own.** It follows from the seed, which is a random number that each game starts
  with. Nothing that you send alters it, and it's revealed only after the fortieth letter.

The visit:

- **Its counts are right:** the facts that you had right, the changes that you heard of, the lids
  that fit, the letters with news of you, her questions and your answers.
- **Each change in her life is listed once,** with its years and the first in which she told you.
- **"What she never posted" has just the secrets that she lived through and never told,** each once,
  with the year that it first came.
- **Her picture of you is made from your letters alone.** On each subject it's the latest news that
  you told her, with the year of that letter, and it's empty only if you told her none. Beside it is
  your real last news.

Your saved game:

- **Only "Start again" changes her seed or a parcel that you've sent.** The parcel that's posted is
  the one that the tab was showing. If another tab has saved something that this one missed, a press
  here changes nothing.
- **Every new game has postscripts,** and no game gains or loses them. A game without them has none
  in any letter.
- **Replaying a seed and its parcels never panics.**

Where the proofs stop:

- **They cover what the rules work out, and not the words, drawings or storage.** That her sentences
  say what she means, that the page shows the right marks and years, and that it saves and reloads by
  these rules are only tested.
- Three things beyond the rules are proved. Nothing that you send later changes her words for a piece
  of your news. One function alone writes the save. And it's told to burn your letters only after
  you've said yes. The last two rest on Stet's experimental model of pages.
- Two steps in answering her are only tested. One is looking up which news your letters have told
  her, for what you're offered and for her picture of you. The other is that a page of your diary
  goes into a letter just when it's on offer and there's room.
- The proofs take as given how open she has to be for each fact, which facts are sore, and the
  subject of each piece of your news.

### Checked as it runs

A saved letter's room, a saved lid's width, and that no news is told twice or too soon are checked
when the save is read, and a save that fails isn't used. A save that's been edited by hand can still
hold a line that the page wouldn't offer, such as a guess at something that was never so, or a page
that she didn't ask for. The proofs cover that, but her words for it may not suit.

### Only tested

- **She never writes as if she knew news that you didn't share.** Her answer to your news draws on
  that line, on news in your earlier letters, and on what you both knew in 1959. She has read every
  line that you sent, even one that hurt, or that she passed over while closed. Five answers hark
  back to earlier news, just when an earlier letter had it, as that year's or from your diary. All
  eighty are tried alone, after each other piece of news, and in generated games. Each of the 78
  pages of your diary has words of its own, which draw on that page alone.
- **Her questions give nothing away but their subject.** Each subject has three wordings, and the
  year alone picks among them.
- **A saved game opens to the same life, the same picture and letters that mean the same,** in every
  later version. Only the wording may be mended, and the save has no version number. The tests keep
  fingerprints of 2,000 lives, and of every score, answer and picture in 200 games without
  postscripts and 100 with. They also open five saves as the browser kept them, and hold each piece
  of your news to its year. An edit that changed none of those, but only some rarer life, would get
  past them.
- **Every lid is drawn at the size that you sent.** Lids and bowls are drawn in millimetres, with
  one scale to a shelf. Tests measure all 53 widths in Chromium, on the wheel and on both shelves,
  and each of the forty lifted pots. Each of those places is tried in four windows, from 1400 pixels
  wide down to 320. The wheel's smaller drawing, under her question, is measured at three widths.
- **Her words mean what she does.** The tests have a reader that knows each of her sentences by a
  phrase, and it has to find in each just the meaning that she intended. Your own lines and your
  picture's summaries are checked in the same way. Each has to stop being true when its fact does,
  so that she doesn't deny being married to Tom while she's only quarrelling with him.
- **A denial only dates your line.** Each of the ten has a phrase such as "out of date", and besides
  that only its subject and words from a neutral list. No line of yours has a phrase that's listed as
  outlasting its fact. If she can deny a line about a trouble, her heart or the young, it's one
  sentence that begins with words such as "I suppose", and has no hope or wish in it.
- **The page shows what the rules work out.** Six whole games are played through the page, three
  with postscripts, going only by her words. Each fact, year, question, offer of news, mark on a lid
  and part of the portrait is read back after every letter, with the count of lids that fit. At the
  end, so are the old letters and the visit.
- **Neither scrolling nor posting changes the parcel.** Swipes begin on each kind of control on the
  draft, the wheel and your picture, in four directions. "Post the parcel" is clicked three times
  over in four windows, and the other buttons that give way in two. Touch is emulated, and no real
  phone has been tried. That a finger which stops a coasting page doesn't set the width was tried
  once in Chromium, and has no test.
- That a tap shows the words of every spell in one life, in two small windows.
- That two lives look the same from the desk, marks and all, while her letters are the same.
- That no year or mark on the desk's shelf touches its neighbour or is cut off, at six widths from
  320 pixels up.
- That the parcel is all in view at 1280 by 800, in every draft of three games with the longest
  lines. That's measured in Liberation's fonts. If a wider one leaves too little room, the button
  stays at the foot of the window, over the bottom of the wheel.
- That the bowl's size and its year have a row of their own, so that "still so" and "no longer so"
  are said only of the kind of bowl.
- How she drifts, which facts are secret, and which are sore.
- That each fact that can come back has words of its own for it, and that the page marks it as news.
- That listening to her does better than only asking questions, over ten simulated lives.
- That the keyboard can reach each tooltip whose words aren't elsewhere on the page, and that each
  screen and dialog starts at its beginning in a small window.
- That no word of the visit's tables is split from 320 pixels up, for any fact at seven widths and
  any of your news at five, and that no line on the desk begins or ends with the dot before "still
  so".
- Saving, reloading, a second tab, a tab that's out of date, a damaged save, and a phone's width.

### Only read over

**What a denial suggests is judged only by reading.** Each line that she can deny was read beside her
denial, against the facts that can follow it. The tests hold four of those pairs word for word. For
the rest they only go by hand-made lists of words, so a misleading sentence in allowed words would
pass. A denial does tell you that the fact is over, and you may guess from that what came next.

The reader's phrases were chosen by hand, so it wouldn't notice a sentence that kept its phrase and
went on to say something else. So was the list of what stays true from one fact to the next, and the
list of names, pronouns and allusions by which an answer can lean on your news. Nor does any test
know whether her words for a fact that has come back keep quiet about what came between, or whether
a drawing of her room looks like its fact. That her words for a page of your diary suit however late
it comes, and her questions whatever you've told her, was judged by reading. A test only looks in
the former for a hand-made list of phrases that wouldn't.

### Limits that the owner has accepted

- She may say that life with Ruth hasn't been easy all along, however closed she is. She gives no
  reason, and that's better than a lie.
- A save that's been edited by hand is accepted, if it passes the checks above.
- A browser's crash may lose the last minute.

### Known limits

- Once the notice of a failed save is dismissed, later failures are silent.
- A double click on a line's × strikes out two lines.
- Anna can leave home as young as thirteen.
- With very large text in a narrow window, the years print over the facts.
- High contrast loses what's shown by colour alone.

### Choices that the brief left open

- A line is worth 3 if it's a true assumption, or 1 if that was also in either of your two letters
  before, and −4 if it's stale. News is worth 2 if it strikes a chord, and −2 if it hurts. An
  answer is worth 3 or 0.
- She adds up the last three letters, counting the one that she's answering. She's guarded from −2,
  warm from 3 and confiding from 10, and closed below all those. The parting counts 2 in place of
  each letter that you haven't yet written.
- A bad lid doesn't cool her. But asking for the size takes a line that could have been about her.
- Her first letter, in 1959, gives the picture that you start with. She doesn't change between her
  last letter and the visit.
- A fact that she has denied is still in your picture, struck out, so it can come back like any
  other. If she brings it up unasked, she tells it as she would any news.
- A secret is a fact that she has to be warm or confiding to tell.
- A lid that's up to 20 mm out rattles or overhangs. Beyond that it falls in or swamps the bowl.
- A bowl's size isn't a subject, so a size that's out of date doesn't make her ask about bowls.
- An answer that she passes over while closed has been told, and counts as an answer.
- In a game without postscripts, "How it works" explains them and says that this game has none.
- In a window of 1280 by 800, your three lines, the lid's width and "Post the parcel" are in view
  together. To make room for her question in a short window, the wheel's drawing is smaller.
- A blank letter can't be posted.
- A press in a tab that's out of date only brings it up to date.

## The code

| In `site/src` | |
|-|-|
| `rules/` | Her life, your news and letters, her answers and questions, and both pictures, with their claims. Start at `game.stet`. |
| `words/` | Everything that either sister writes. If you reword her, see `reader.tests` and `knowledge.tests`. |
| `art/` | The SVG: pots, people and her room. |
| `views/` | The screens, each with its styles. |
| `state.stet` | What's saved, which is a seed, your parcels and whether the game has postscripts. The rest is replayed from those. |

A save is replayed, so her drift, the scores, the subjects of your news and how she chooses her
answers and questions mustn't change. If `rules/replay.tests` fails, undo the edit, and don't take
its fingerprints again. Run it on any new release of Stet too, since she drifts by `choice` and
`between`, whose draws Stet doesn't promise to keep.

Of Stet's own parts it uses the look, icons, dialogs, tooltips and extra/data_table. A tap
brings up no tooltip, so a tapped spell's words are in widgets/floating. It leaves out widgets/tabs,
since the visit is meant to be read from top to bottom. The facts on the desk are a plain list and
not a data table, since each is a note with two buttons, in an order that never changes.
