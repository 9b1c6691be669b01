# Needles on a Hidden Thread

A long thread lies tangled under a patchwork cloth. Scatter needles on it, and each glows with the
number of times that the thread crosses it. From those numbers alone, work out the thread's length,
its grain and its densest knot. Then cut a ribbon to your estimate, and watch the thread unwind
beside it.

1. **Scatter.** Click a patch, or drag across several, to drop a handful of 12 needles. They fall at
   random, or all one way at an angle that you choose. Escape calls off a throw.
2. **Guess.** Pull out the ribbon, turn the chalk lines to the grain, and click to pin the knot.
3. **Cut.** The cloth rolls back, and you're scored out of 100. If your ribbon is far from what the
   needles say, the page asks first.

There are six kinds of tangle, most with a trap for a careless sample. The ledger shows each patch's
working and counts, and after a round you can copy a link that gives a friend the same thread. From
the keyboard, the arrows aim or move the pin, Shift widens the aim, and Enter scatters. The browser
keeps your best scores. Once a needle has fallen, its tab keeps the round through a reload, until
you cut the ribbon, play another thread there or close it.

"A day's work" is a longer game, in which one thread of each kind shares 30 handfuls, for a score out
of 600. Its rules are under "A day's work" below.

    stet run --watch      # serves it at http://127.0.0.1:8080, and needs Node 22.15 or later
    stet test --scripts   # the page's tests need Chromium, and three scripts need Python 3
    stet prove
    slow/every_thread.sh  # lays every thread, in about 3 minutes
    stet release          # writes the site to site/dist

It's written in Stet, whose pages are experimental. It has only been tried in Chromium.

## The rules that it keeps

"Proved", here and under "A day's work", is about the game's rules. That the page gives a rule the
right round or guess, and then shows and saves its answer, is only tested unless a line says more.
The proofs don't rule out a panic. REVIEWS.md has the cases where the page is known to break a rule.

**Each needle reports an exact whole number of crossings.** Positions are whole tenths of a
millimeter, and the thread is a chain of straight pieces.

- Proved: a needle's number is the count of the pieces that cross it. Every piece that passes over
  the needle is counted, and none that misses it. The needle's ends are 3 cm from its middle along
  its angle, to the nearest tenth of a millimeter.
- Proved, for a joint or a whole piece that lies exactly on a needle: thread that passes over there
  is counted once, and thread that touches and turns back is counted twice or not at all. Splitting
  a straight piece in two never changes a count.
- Only tested: thread that runs along a needle for longer, or past its end, and that the count is
  what's painted on the needle. Where two numbers overlap, the higher is on top.

**Every needle's count can be read in the ledger,** even if another covers it on the cloth. A
patch's row lists its needles' counts, highest first, with every repeat and zero. An unknown patch
lists nothing.

- Proved: a patch's list has the count of each needle whose middle is in that patch, once, and
  nothing else. It runs from highest to lowest, and agrees with the row's needles and crossings.
- Only tested: that the ledger shows each list in its own row at every stage, in full and with no
  scrolling sideways in windows from 320 pixels wide, and as a cell that a screen reader is given.

**The estimate weights regions by their area, so heavy sampling doesn't inflate it.** The regions
are the cloth's 24 patches, which differ in size.

- Proved: the patches cover the cloth without overlapping, and a patch's area is the number of the
  cloth's points that belong to it. The estimate is the sum, over the patches that have needles, of
  π/2 × area × crossings per needle ÷ the needle's length. Needles in one patch never change
  another's share. More needles in a known patch can't raise the total, unless they're crossed more
  often than the ones that were there.
- Only tested: that the cloth, the tape, the notebook and the ledger show those figures, that
  needles land evenly within a patch, and how near the estimate comes to the true length, which
  depends on the play (see "How far to trust the length").

**Regions without needles are shown as unknown.** They keep their "?", and the total says that it
leaves them out.

- Proved: a patch has no estimate exactly when it has no needles. Just those patches are listed as
  unknown, each once.
- Only tested: that the cloth, the notebook and the ledger show it so.

**The notebook cautions of thin patches.** A patch is thin when it has 1 to 3 needles, aimed or not,
and another patch has at least 3 more than it. An unknown patch is never thin. The caution gives
their number, and after the cut, "Looking back" gives what they said and what they really held.

- Proved: the patches that are listed as thin are exactly those. Scattering only all over never
  makes a patch thin.
- Only tested: that the notebook shows the caution and its number.

**A careless sample is meant to be fooled.** The notebook cautions of unknown patches, thin ones,
and needles that mostly point one way, and of nothing else. Each caution is set apart from the next.
Some biased plays get no caution, and "How far to trust the length" gives those that are known.

**"Make your guess" is highlighted only once every patch has at least two needles.** It can be
pressed before that. The rule is proved, and the highlight is only tested.

**The thread is hidden until the cut, and is then the one that the needles counted.** Before the
cut, every figure that's shown about it comes from the needles alone.

- Proved: a round gives out its thread only after the cut. It's the thread of that kind and number,
  and the one that every needle counted. All else that a round tells comes from its kind and number,
  its needles, its handfuls and the guess.
- Checked by the compiler: the rest of the page may call only six named functions of round.stet, so
  a new one can't give anything away. No view, handler or task can lay a puzzle's thread except into
  a round, or cut a round or throw at one except through the player's moves in game.stet, which also
  makes the saved throws again after a reload. The functions for the true length, grain, knot and a
  patch's length are called only to lay a thread, or for the result and the ledger after the cut.
- Only tested: that those moves act on the round that's shown, and that the round's thread is still
  private. test/peeking.sh makes 14 edits that would peek, and expects Stet to refuse each.
- No check sees these:
  - Code in round.stet that reads the thread's pieces by hand, and passes on what it finds by a
    trait's method such as `Shown`, by an effect such as logging, or by where the needles land.
  - Code in game.stet that replays throws that the player never made, to count more needles.
  - Code that works the thread out afresh from the puzzle's number, or in a constant as the page is
    built. Nothing stops a player from working it out, either.
  - An edit that adds its own exception to the claims or to package.stet.

**A round is fair.**

- Proved: a handful has 12 needles, their middles land in the chosen patches, and aimed needles all
  have the chosen angle. You get no more handfuls than the puzzle allows, and after the cut a round
  takes no more needles or guesses. Every thread is an unbroken chain that stays at least half a
  needle from the cloth's edge.
- Only tested: that a thread fits the tape and has a grain to find. The usual tests try 42 threads,
  and the one in slow/ tries all 599,994.

**A slip doesn't cost you the round.** These are only tested.

- A reload brings back the same thread, needles and guess.
- While the tab keeps a round, Back and Forward to it show it as it was last left, with its needles,
  their aim and the guess. If it has since been cut by another link, or another thread has been
  played in the tab, they show what a reload would. test/wandering.py takes 300 random steps among
  links, Back, Forward and reloads, in Chromium itself.
- If a click or tap opens or closes a dialog, moves the game on a stage, or leaves another control
  where it landed, a second within half a second in the same place is ignored, whatever lies beneath
  it. It may still scroll the page. Quick clicks on a patch, or on "Scatter all over", each throw a
  handful.

**On a phone, upright or sideways, every control can be used.** These are only tested, in windows
from 320 pixels wide and 300 high. test/any_window.py tries text of 16 and of 20 pixels.

- Every slider is at least 120 pixels long, and every button is inside its card.
- Every dialog opens at its heading. Keys alone scroll "How it works", and Escape closes it.
- From the cut to the result, the cloth, the tape, the ribbon and the laid-out thread are wholly in
  view, with no scrolling.
- The picture takes every touch, so it never fills the window, and there's always room to scroll.

**The page asks before it cuts a ribbon that's far from what the needles say.** A ribbon looks too
short if it's under half of the notebook's length, as that's written, and too long if it's over one
and a half times it. One that's exactly on a mark is cut at once. While any patch is unknown, the
notebook leaves some thread out, so no ribbon looks too long. With no needles there's no question.
The chalk, the pin and the hidden thread have no say.

"Measure again" has the focus, and Escape does the same. Being asked changes nothing, each press is
judged afresh, and a reload drops the question. "Cut anyway" is an ordinary cut.

- Proved: a ribbon looks too short or too long exactly as above, going by the needles alone. The
  page never cuts until it has checked a ribbon and found it near enough, or been told yes.
- Only tested: that the check is of the ribbon that's cut and the needles that are shown. So are the
  question's words and focus, that being asked changes nothing, and that the cut is then scored and
  recorded as usual. test/going_back.py checks that the question goes if Back wakes its page and the
  guess has since changed.

**The question's limits.** It goes by the needles, because the thread is hidden until the cut, and a
free question about its true length would give that away.

- A slip isn't caught when there are no needles, and a long one isn't while any patch is unknown.
- Needles that have been fooled can question a good ribbon, or pass a bad one.

**The result is true to the thread.**

- Proved: a guess's errors are the nearest whole percent, degree and centimeter to how far it is
  from the measured length, grain and knot. The scoring rule adds up their points, from 0 to 100,
  and gives 100 exactly when they're at most 2%, 5° and 2 cm. A guess that's no further off in any
  of the three never scores less.
- Proved: each needle has as many dots as it counted crossings. In "Looking back", the figures for
  the unknown patches and for the thin ones add up just those patches. Its plain average is the
  estimate's formula, with the whole cloth as one patch.
- Only tested: that the score which a round gets, alone or in a day, is the scoring rule's.
- Only tested: measuring the thread's length, grain and knot, and how much of it each patch holds,
  which are compared with slow, plain versions. Where the dots go, and how many points each part is
  worth, are only tested too. So is that neither grain's line crosses the words of their labels.

**Only this browser's first cut of a thread counts toward a best score.** A thread is its kind and
number, however it was reached, and the order of the cuts decides it, across tabs too. A round
that's left without a cut doesn't make its thread seen. A seen thread is played and scored like any
other, and the page says that it doesn't count, both before the cut and beside the result.

The browser remembers the last 1,000 threads that it uncovered, and an older one counts as new.
Another browser knows nothing of them. Best scores that were saved before it kept this list stay,
but their threads aren't on it. If the browser can't save, a cut is forgotten along with its score.

- Proved: recording a cut of a thread that's on the list changes no best score. Any other cut leaves
  its kind with the higher of its score and the old best, and the other kinds as they were. A thread
  gets on the list only by being cut, and stays until 1,000 different ones have been cut since.
- Only tested: that each cut is recorded with its own thread and score, that the list is saved and
  shared among tabs, and when the page gives its warning. A browser has no lock on what it saves, so
  of two cuts in different tabs within a few milliseconds, one may be lost.

The estimate of the grain, the ± margin (one standard error) and the caution of needles that point
one way are only tested. The tests read the canvas's words and numbers as they're handed to the
browser, and then look for their ink in the picture, where they can only tell a 0 from a 1. They
don't hear the sound.

## A day's work

Day No. N is thread No. N of each kind, in the list's order. The list starts a day at random, and
`?day=N` opens one, even if the address also names a thread. A bad number is ignored. Each thread
plays as it does alone, but Loose skein's hint drops its second sentence. The only way on from a
result is the next thread, and after the sixth, the day's card. That's all only tested, by keyboard
and at a phone's size too.

**A day's handfuls thrown and left always add up to 30.** No thread takes more than its kind allows,
and one that may take no more goes to the guess. Unspent handfuls earn nothing.

- Proved: the handfuls left, those spent on earlier threads, and those on the cloth add up to 30. A
  throw takes exactly one, and is refused before the cut only if the day has none left or the thread
  has had its kind's limit. Cutting and moving on take none, and give none back.
- Only tested: that each thread starts with the handfuls that the day allows, and that they're shown.

**A day's total is the sum of its six scores, and each of its threads is cut once.**

- Proved: a day records its threads in order, each once and only after its cut, with that round's
  score and handfuls. It never changes what it has recorded. The total is the sum of those scores.
- Only tested: that the points so far and the card show them, and that a reload or Back undoes no cut.

**A day with a thread that had been seen never changes the best day.** Each cut is an ordinary cut.
The total is recorded at the sixth, if all six were first cuts. The page says that the day doesn't
count whenever one of its cuts was a repeat, or a thread that's still to be cut has been seen. Once
a cut has been made under that warning, it stays, even if the thread drops out of the last 1,000.

- Proved: a day counts only if it's finished, all six cuts were noted as firsts, and none was noted
  as made under the warning. The best day is then the higher of its total and the old best, and
  otherwise doesn't change. The warning is due exactly as above.
- Only tested: that each cut is noted rightly, by the browser's list of seen threads. So is that the
  warning is shown, and that the best day is saved at the sixth cut, shared among tabs and listed.

**Nothing that's done in a day's tab gives a handful back.** From the day's start, a reload or its
own link brings back the pincushion, the scores and the round in hand. After a cut, that's the next
thread or the card. Opening another link in the tab only sets the day aside, and its own link or
Back returns to it. An address with no link opens the tab's half-played single round, or else its
latest day.

**Choosing from the list leaves the day.** Between its first throw or cut and its sixth cut, the
page asks first. A day that's left records no total, and its cuts stand. Its link then starts a new
day on the same threads.

These last two rules are only tested. test/going_back.py tries Back in Chromium itself, which wakes
an old page where the other tests load it afresh.

**The limits.**

- Needles that are thrown in another tab aren't charged to the day. Nor are those of a single round
  that's opened by its link in the day's own tab. So a player can sample a day's thread for free,
  and the day still counts, so long as they don't cut it there.
- A day that's left before its first cut still counts when its link starts it again. It has 30
  handfuls again, though the player knows what the first thread's needles said.
- A day lasts only as long as its tab. If the browser can't save, the day plays on, but a reload
  goes back to what was last saved.

## How far to trust the length

**The 3% and the ± are for throws that aren't chosen by the counts so far,** with needles on every
patch, all of them falling at random. Then the estimate averages to within 3% of the true length
over many rounds, even with most of the needles on a crowded corner. A single round is often further
off. The true length is within the ± in about eight rounds of ten after ten or more scatters all
over, but in only about half after two or three.

**Throws that are chosen by the counts get neither promise.** Looking again only where it's bright
corrects the counts that were high by luck and leaves the low ones, so the total comes out short,
and the ± doesn't allow for that. Looking again only where it's dark makes it long. A player who
follows Loose skein's hint still finds the true length within the ± in at least six rounds of ten.
Tests play these on Nos. 1 to 300:

| Thread | Scatters all over | Then a click on each of the | Average error | Within the ± |
|-|-:|-|-:|-:|
| Loose skein | 12 | | 0% | 244 of 300 |
| A thimbleful | 3 | | 1% short | 160 of 300 |
| Loose skein, by its hint | 8 | 4 brightest patches | 4% short | 214 of 300 |
| Loose skein | 4 | 8 brightest patches | 13% short | 112 of 300 |
| Loose skein | 2 | 10 brightest patches | 26% short | 35 of 300 |
| Loose skein | 2 | 10 darkest patches | 22% long | 105 of 300 |

The caution of thin patches catches the last three, but not every such play. Two scatters all over
and one drag across the brightest block of six, of any shape, get no caution. Yet on the same 300
they come out 11% short on average, and are within the ± in 173. A test plays that too.

**Aimed needles get neither promise.** On Combed, six scatters all over at random and six along the
grain come out 24% short, and are within the ± in 15 of 300. They get no caution, since only half of
the needles point one way.

## Choices that the brief left open

- You choose patches, and not a spot inside one. Otherwise you could heap needles on a knot within
  a patch, and inflate the total after all.
- Nothing is assumed about unknown patches. Allowing for them is the player's job.
- Aimed needles go into the same formula as random ones, so combed thread does fool them. The
  notebook warns when a patch's needles mostly point one way.
- The notebook has a bar for every 30°, of the needles within 15° of it. A needle that's halfway
  between two counts in both.
- The grain is the thread's average direction. The densest knot is the circle, 8 cm across, that
  holds the most thread, of those whose middles are on whole centimeters.
- In a day, a score joins the points so far once its thread has unwound, so as not to give it away.
  A result still offers a link to its thread. The list keeps Loose skein's whole hint, since that
  entry starts a single round.
- The day's card takes the place of the cloth, so there's no ledger beside it.

## The code

In site/src, rules/ has the rules and their claims, with no vars or views. Start with round.stet,
estimate.stet and buffon.stet, day.stet for a day's work, and misfit.stet for a far-off ribbon.
drawing/ paints the canvas from plain values, and writes on it through the port in lettering.stet.
game.stet has the state, unfinished.stet saves it, and best.stet saves the scores. hand.stet,
keys.stet and double_click.stet have the input, and views/ has the rest of the page. The rules
against peeking are in app.stet and package.stet.

The page uses Stet's look, icons, dialog, toasts, tooltips and data table. It leaves
widgets/shortcuts, because its only keys move a cursor on the focused canvas, and aren't commands
for the whole page.
