# Needles on a Hidden Thread

This is a game about measuring something that you can't see. A long thread lies tangled under a
patchwork cloth, and each needle that you drop on it glows with the number of times that the thread
crosses it. From those numbers alone, you work out the thread's length, its grain and its densest
knot. Then you cut a ribbon to your estimate, and watch the thread unwind beside it.

## Play a round

You need Stet, and Node 22.15 or later. Start the game from this folder:

    stet run --watch

1. Open <http://127.0.0.1:8080/?kind=skein&thread=2>, which is Loose skein No. 2.
2. Press "Scatter all over" five times. Each press drops a handful of 12 needles. The notebook,
   under "What the needles say", now reads "17.5 m ± 2.7 m", "About 136°" and "Perhaps in C2".
3. Press "Make your guess". Set the ribbon's length to 15.9 m and the chalk lines of the grain to
   144°. Click the middle of patch D2 to pin the knot.
4. Press "Cut the ribbon". The cloth rolls back, the thread unwinds, and you're "Master of the
   needle", with 90 of 100. The ribbon and the chalk were spot on, and the pin was 6 cm off.

To choose where a handful falls, click a patch or drag across several. Escape calls off a throw. The
needles fall at random, or all one way at an angle that you choose. With the focus on the cloth, the
arrows aim or move the pin, Shift widens the aim, and Enter or Space scatters.

"Ledger" shows each patch's working and counts. "Threads" lists six kinds of tangle, most with a
trap for a careless sample, and your best score at each. After a round, you can copy a link that
gives a friend the same thread.

## Play a day's work

In a day's work, one thread of each kind shares 30 handfuls, for a score out of 600. Choose it from
"Threads" to start a day at random, or open <http://127.0.0.1:8080/?day=3> for day No. 3. There's no
going back, so whatever you throw now you won't have later.

## The rules

What's **proved** holds for every input, and it's about the game's rules. That the page gives a rule
the right round or guess, and then shows and saves its answer, is **only tested** unless a line says
more.

| Rules about | Proved | Only tested |
|-|-|-|
| The needles | the counts, the estimate's formula, and which patches are unknown or thin | the estimate's accuracy, its ±, and the grain |
| A round | the hidden thread, fair throws, far-off ribbons, the scoring rule and best scores | measuring the true length, grain and knot |
| A day | its handfuls, its total, and when it counts | its links and screens |
| The browser | nothing | reloads, Back, double clicks and phones |

### The needles and the notebook

**Each needle reports an exact whole number of crossings.** Positions are whole tenths of a
millimeter, and the thread is a chain of straight pieces.

- Proved: a needle counts every piece that passes over it, and none that misses it. Its ends are
  3 cm from its middle along its angle, to the nearest tenth of a millimeter.
- Proved: where a joint or a whole piece lies exactly on a needle, thread that passes over is
  counted once, and thread that touches and turns back is counted twice or not at all. Splitting a
  straight piece in two never changes a count.
- Only tested: thread that runs along a needle for longer, or past its end, is counted rightly. The
  count is what's painted on the needle, and where two numbers overlap, the higher is on top.

**Every needle's count can be read in the ledger,** even if another covers it on the cloth.

- Proved: a patch's list has the count of each needle whose middle is in that patch, once, and
  nothing else. It runs from highest to lowest, and agrees with the row's needles and crossings.
- Only tested: each list shows in full in its own row at every stage, with no scrolling sideways in
  windows from 320 pixels wide, and a screen reader is given it.

**The estimate weights the 24 patches by their areas, so heavy sampling doesn't inflate it.** The
patches differ in size. You choose patches and never a spot inside one, or else you could heap
needles on a knot. Aimed needles go into the same formula as random ones, so combed thread does fool
them.

- Proved: the patches cover the cloth without overlapping, and a patch's area is the number of the
  cloth's points in it. The estimate is the sum, over the patches that have needles, of π/2 × area ×
  crossings per needle ÷ the needle's length.
- Proved: needles in one patch never change another's share. More needles in a known patch can't
  raise the total, unless they're crossed more often than the ones that were there.
- Only tested: needles land evenly within a patch, the ± is one standard error, and the estimate
  comes as near as "The limits" says.

**Patches without needles are shown as unknown.** They keep their "?", and the total says that it
leaves them out. Nothing is assumed about them, so allowing for them is your job.

- Proved: a patch has no estimate exactly when it has no needles. Just those patches are listed as
  unknown, each once.

**The notebook has just three cautions, since a careless sample is meant to be fooled.** It cautions
of unknown patches, of thin ones, and of patches whose needles mostly point one way. A patch is thin
when it has 1 to 3 needles, aimed or not, and another patch has at least 3 more than it.

- Proved: the patches that are listed as thin are exactly those. Scattering only all over never
  makes a patch thin.
- Only tested: the patches whose needles point one way are found rightly. Each caution gives its
  number of patches, and is set apart from the next.

**"Make your guess" is highlighted only once every patch has at least two needles.** It can be
pressed before that.

- Proved: the rule behind the highlight says yes exactly then.

### The round and its result

**The thread is hidden until the cut, and is then the one that the needles counted.** Until then,
every figure about it comes from the needles alone.

- Proved: a round gives out its thread only after the cut. It's the thread of that kind and number,
  and the one that every needle counted. All else that a round tells comes from its kind and number,
  its needles, its handfuls and the guess.
- Checked by the compiler: the rest of the page may call only six named functions of round.stet. No
  view, handler or task can lay a puzzle's thread except into a round. None can cut a round or throw
  at one except through game.stet's moves, or its replay of saved throws. The functions for the true
  length, grain, knot and a patch's length are called only to lay a thread, or for the result and
  the ledger after the cut.
- Only tested: the round's thread is still private. test/peeking.sh expects Stet to refuse 14 edits
  that would peek.

**A round is fair.**

- Proved: a handful has 12 needles, their middles land in the chosen patches, and aimed needles all
  have the chosen angle. You get no more handfuls than the puzzle allows, and after the cut a round
  takes no more needles or guesses. Every thread is an unbroken chain that stays at least half a
  needle from the cloth's edge.
- Only tested: every thread fits the tape and has a grain to find. The test in slow/ tries all
  599,994, and the usual ones try 42.

**The page asks before it cuts a ribbon that's far from what the needles say.** A ribbon looks too
short if it's under half of the notebook's length, as that's written. It looks too long if it's over
one and a half times that, and no patch is unknown. One that's exactly on a mark is cut at once, and
with no needles there's no question. The chalk, the pin and the hidden thread have no say.

- Proved: a ribbon is judged exactly so. The page never cuts until it has checked a ribbon and found
  it near enough, or been told yes.
- Only tested: the check is of the ribbon that's cut and the needles that are shown. The question
  has the right words, "Measure again" has the focus, and Escape does the same. Being asked changes
  nothing, each press is judged afresh, and "Cut anyway" is an ordinary cut.

**The result is true to the thread.** The grain is the thread's average direction. The densest knot
is the circle, 8 cm across, that holds the most thread, of those whose middles are on whole
centimeters. "Looking back" says what any unknown patches hid, and what any thin ones said and held.

- Proved: a guess's errors are the nearest whole percent, degree and centimeter to how far it is
  from the measured length, grain and knot. The scoring rule adds up their points, from 0 to 100,
  and gives 100 exactly when they're at most 2%, 5° and 2 cm. A guess that's no further off in any
  of the three never scores less.
- Proved: each needle has as many dots as it counted crossings. The figures for the unknown patches
  and for the thin ones add up just those patches. The plain average is the estimate's formula, with
  the whole cloth as one patch.
- Only tested: the thread's length, grain and knot, and how much of it each patch holds, agree with
  slow, plain versions. A round gets the scoring rule's score, alone or in a day, and each part is
  worth the right points. The dots are in the right places, and neither grain's line crosses the
  words of their labels.

**Only this browser's first cut of a thread counts toward a best score.** A thread is its kind and
number, however it was reached. The order of the cuts decides it, across tabs too. A seen thread is
played and scored like any other, with a warning before the cut and beside the result.

- Proved: recording a cut of a thread that's on the list of seen ones changes no best score. Any
  other cut leaves its kind with the higher of its score and the old best, and the other kinds as
  they were. A thread gets on the list only by being cut, and stays until 1,000 different ones have
  been cut since.
- Only tested: the list is shared among tabs, and the warning comes when it should.

### A day's handfuls and total

**A day's handfuls thrown and left always add up to 30.** No thread takes more than its kind allows,
and one that may take no more goes to the guess. Unspent handfuls earn nothing.

- Proved: the sum holds, counting earlier threads and the cloth. A throw takes exactly one handful,
  and is refused before the cut only if the day has none left or the thread has had its kind's
  limit. Cutting and moving on take none, and give none back.
- Only tested: each thread starts with the handfuls that the day allows.

**A day's total is the sum of its six scores, and each of its threads is cut once.**

- Proved: a day records its threads in order, each once and only after its cut, with that round's
  score and handfuls. It never changes what it has recorded. The total is the sum of those scores.
- Only tested: a score joins the points so far only once its thread has unwound.

**A day with a thread that had been seen never changes the best day.** Each of its cuts is an
ordinary cut. The page warns that the day doesn't count whenever one of its cuts was a repeat, or a
thread that's still to be cut has been seen. Once a cut has been made under that warning, it stays,
even if the thread drops off the list.

- Proved: a day counts only if it's finished, all six cuts were noted as firsts, and none was noted
  as made under the warning. The best day is then the higher of its total and the old best, and
  otherwise doesn't change. The warning is due exactly as above.
- Only tested: each cut is noted rightly, and the best day is saved at the sixth, shared among tabs
  and listed.

### Rules that are only tested

**The notebook estimates the grain.** It has a bar for every 30°, of the needles within 15° of it. A
needle that's halfway between two bars counts in both.

**Day No. N is thread No. N of each kind, in the list's order.** `?day=N` opens it even if the
address also names a thread, and a bad number is ignored. Each thread plays as it does alone, and
its result still offers its link. Loose skein's hint drops its second sentence, except in the list,
whose entry starts a single round. The only way on from a result is the next thread, and after the
sixth, the day's card. That takes the place of the cloth, so it has no ledger. A whole day can be
played by keys alone, or on a phone.

**A tab keeps your play through reloads, links, Back and Forward.** None of them undoes a day's cut,
and nothing that's done in a day's tab gives a handful back.

- The tab keeps one single round, from its first needle until you cut it, play another thread there
  or close the tab.
- It keeps each day from its start, with its handfuls, its scores and the round in hand, which after
  a cut is the next thread or the card. Another link only sets a day aside.
- A reload, its own link, Back or Forward shows what's kept as it was last left, with its thread,
  needles, aim and guess. An address with no link opens the single round, or else the latest day.
- Back or Forward to a round that has since been cut by another link, or replaced by another thread,
  shows what a reload would.
- A reload drops the question about a ribbon. So does Back, if the guess has since changed.
- Choosing from the list leaves a day, and the page asks first from the day's first throw or cut
  until its sixth cut. A day that's left records no total, and its cuts stand. Its link then starts
  a new day on the same threads.

**The stray half of a double click or tap is ignored.** If a press opens or closes a dialog, moves
the game on a stage, or leaves another control where it landed, a second within half a second in the
same place is ignored, whatever lies beneath it. It may still scroll the page. The second half of a
double click never presses "Cut the ribbon". Quick clicks on a patch, or on "Scatter all over", each
throw a handful.

**On a phone, upright or sideways, every control can be used.** This is tested in windows from 320
pixels wide and 300 high, with text of 16 and of 20 pixels.

- Every slider is at least 120 pixels long, and every button is inside its card.
- Every dialog opens at its heading. Keys alone scroll "How it works", and Escape closes it.
- From the cut to the result, the cloth, the tape, the ribbon and the laid-out thread are wholly in
  view, with no scrolling.
- The picture takes every touch, so it never fills the window, and there's always room to scroll.

## The limits

**The estimate of length is only as good as your throws.** If every patch has needles, all of them
fall at random, and no throw is chosen by the counts so far, it averages to within 3% of the true
length over many rounds. That holds even with most of the needles on a crowded corner, but a single
round is often further off. The true length is within the ± in about eight rounds of ten after ten
or more scatters all over, and in only about half after two or three.

Aimed needles, and throws that are chosen by the counts, get neither promise. Looking again only
where it's bright makes the total short, since it corrects just the counts that were high by luck.
Looking again only where it's dark makes it long. If you follow Loose skein's hint, the true length
is still within the ± in at least six rounds of ten. Tests play these on Nos. 1 to 300:

| Thread | Scatters all over | Then | Average error | Within the ± |
|-|-:|-|-:|-:|
| Loose skein | 12 | | 0% | 244 of 300 |
| A thimbleful | 3 | | 1% short | 160 of 300 |
| Loose skein, by its hint | 8 | Click the 4 brightest patches. | 4% short | 214 of 300 |
| Loose skein | 4 | Click the 8 brightest. | 13% short | 112 of 300 |
| Loose skein | 2 | Click the 10 brightest. | 26% short | 35 of 300 |
| Loose skein | 2 | Click the 10 darkest. | 22% long | 105 of 300 |
| Loose skein | 2 | Drag once across the brightest block of six. | 11% short | 173 of 300 |
| Combed | 6 | Scatter 6 more along the grain. | 24% short | 15 of 300 |

The caution of thin patches catches the plays with 8 or 10 clicks, but the last two plays get no
caution. On Combed, that's because only half of the needles point one way.

**The question about a ribbon can be wrong.** It goes by the needles, because a free question about
the true length would give that away. So it catches no slip when there are no needles, and no long
one while any patch is unknown. Needles that have been fooled can question a good ribbon, or pass a
bad one.

**A day can be cheated, or lost.**

- Needles that are thrown in another tab aren't charged to the day. Nor are those of a single round
  that's opened by its link in the day's own tab. So you can sample a day's thread for free, and the
  day still counts, so long as you don't cut it there.
- A day that's left before its first cut still counts when its link starts it again. It has 30
  handfuls again, though you know what the first thread's needles said.
- A day lasts only as long as its tab.
- A reload while a day's thread unwinds keeps its points, but skips its result.

**The browser's memory has gaps.**

- It remembers the last 1,000 threads that it uncovered, and an older one counts as new. Another
  browser knows nothing of them. Best scores from before it kept this list stay, but their threads
  aren't on it.
- If it can't save, a cut is forgotten along with its score. A day plays on, but a reload goes back
  to what was last saved.
- It has no lock on what it saves, so of two cuts in different tabs within a few milliseconds, one
  may be lost.

**Some things can be hard to see.**

- "densest knot" can cover a grain's label, as on Three knots No. 39 on a phone.
- In high contrast, the grain's bars and the pincushion's pins are blank.

**The proofs and tests don't reach everything.** The proofs don't rule out a panic. The tests read
the canvas's words and numbers as they're handed to the browser, but in the finished picture they
can only tell a 0 from a 1, and they don't hear the sound. Stet's pages are experimental, and this
one has only been tried in Chromium. No check sees these ways to peek at the thread:

- Code in round.stet could read the thread's pieces by hand, and pass on what it finds by a trait's
  method such as `Shown`, by an effect such as logging, or by where the needles land.
- Code in game.stet could replay throws that the player never made, to count more needles.
- Code could work the thread out afresh from the puzzle's number, or in a constant as the page is
  built. Nothing stops a player from working it out, either.
- An edit could add its own exception to the claims or to package.stet.

## Working on the code

    stet test --scripts   # needs Chromium, and Python 3 for the scripts
    stet prove
    slow/every_thread.sh  # lays every thread, in about 3 minutes
    stet release          # writes the site to site/dist

In site/src, rules/ has the rules and their claims. Start with round.stet, estimate.stet and
day.stet. game.stet has the state and the player's moves, unfinished.stet decides what a tab keeps,
and best.stet saves the scores. hand.stet, keys.stet and double_click.stet have the input. drawing/
paints the canvas, and views/ has the rest of the page. The rules against peeking are in app.stet
and package.stet.

The page's tests share playing.tests and playing_days.tests. The Python scripts in test/ share
chromium.py, and drive Chromium itself for what those tests can't reach, such as a page that Back
wakes.

The page uses Stet's look, icons, dialog, toasts, tooltips and data table. It leaves
widgets/shortcuts, because its only keys move a cursor on the focused canvas, and aren't commands
for the whole page.
