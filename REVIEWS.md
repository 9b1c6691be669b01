# Reviews

Bugs 1 to 6 have been fixed, and bug 7 is open. The owner has decided that a far-off ribbon is judged
by the needles, and that a day's limits stay.

## 2027-01-09, of 4169cc4

I played the built site in Chromium, by mouse, keys and emulated touch, in windows from 360 to 1920
pixels wide. I tried the ticket's cases on the skein, a whole day, double clicks and taps, a held
Enter, reloads, Back and Forward, two tabs, odd addresses, and storage that was full, blocked or cut
short. I didn't try a real phone, a screen reader, the sound or another browser.

The sums held. I took the thread and the needles of 24 rounds from what the canvas drew, and counted
again outside the program. All 2,736 counts, the ledger's estimates, the notebook's totals, the true
lengths and the questions agreed. On 3,000 threads, measuring each circle exactly moved the densest
knot in 4% of them, and never by as much as 2.5 cm.

### Bugs, worst first

Each begins in a browser with nothing saved. Every throw is "Scatter all over", at random.

**1. A double tap that closes a dialog moves the slider beneath it, and can cost all 50 points for
length.**

- Input: on a touch screen of 375 × 667, open `?day=2`, throw five times, and guess 15.9 m, 144° and
  the middle of D2. Scroll to the top, open "How it works", and tap the middle of "Back to the cloth"
  twice, 150 ms apart. Then cut the ribbon.
- Right: the guess stays as it was and scores 90, as it does after one tap. README.md says that if a
  click closes a dialog, "another within half a second in the same place is ignored".
- Seen: the ribbon jumps to 23.3 m. It's cut with no question, and scores 40, with 0 of 50 for
  length. The day can't play that thread again.
- "Measure again" does it too, though the ticket says that it "goes back to my guess as I left it".
  On the same day and throws, guess 1.6 m, 144° and D2, scroll just far enough to show "Cut the
  ribbon", press it, and double tap the middle of "Measure again". At 844 × 390 the ribbon becomes
  12.6 m, and at 667 × 375 the chalk turns to 85°. At 667 × 375, a mouse's double click near the top
  of that button makes the ribbon 13.7 m.

**2. Back shows an old state of a single round, and the next move loses the later throws.**

- Input: open `?kind=skein&thread=2`, and throw twice. In the same tab, open the site's address with
  no link, which goes on with that round, and throw six more times. It has 4 handfuls left, and says
  17.8 m. Press Back, press "One way", and reload.
- Right: 4 handfuls left and 17.8 m throughout. README.md says that the tab keeps the round until
  it's cut, another thread is played there or the tab is closed, and none of those happened.
- Seen: Back shows 10 handfuls left and 17.5 m, and so does the reload. Six handfuls' needles have
  gone, and the handfuls are back. If "One way" isn't pressed, the reload changes the round from 10
  left to 4, though "a reload brings back the same thread, needles and guess".

**3. After Back, a reload can swap the day that's showing for another.**

- Input: open `?day=2`, and throw three times. In the same tab, open the address with no link, which
  shows that day. Open `?day=3`, throw nothing, and press Back. Day No. 2 shows, with 27 handfuls.
  Reload.
- Right: day No. 2, with its needles and 27 handfuls. README.md says that "a reload or its own link
  brings back the pincushion, the scores and the round in hand".
- Seen: day No. 3, with 30 handfuls, and no word of the change.

### For the owner to decide

README.md names each of these gaps. I tried them, and they could hurt a player.

- **A slip can still be cut without a word,** since the question goes by the notebook, and not by
  the true length as the ticket asks. Day No. 2's first thread is 15.94 m long, so the ticket would
  question each of these. All are cut at once:
  - 1.6 m with no needles. That's how a day's last threads are played once its handfuls have run out.
  - 4.0 m or 25.0 m after one throw.
  - 25.0 m after five throws. The notebook says 17.5 m, so no ribbon on the tape looks too long.
- **A day can be sampled for free in its own tab.** Open `?day=2`, then `?kind=skein&thread=2`, and
  throw all 12. Open `?day=2` again, and cut at the 15.7 m that the notebook gave, with 144° and D2.
  It scores 90, the day still has 30 handfuls, and there's no line to say that it doesn't count.
- **A reload while a day's thread unwinds skips its result.** The points are kept, but the page goes
  on to the next thread, and that guess's errors and "Looking back" are never shown.

## 2027-01-09, a second look, of d02e682

I looked where the review above didn't, in the built site in Chromium: the narrowest and shortest
windows, large text, high contrast, less motion, the order of the focus, sorting the ledger, drags
that end off the cloth, double taps between stages, a refused clipboard, best scores in their oldest
form and a crash of the GPU. The notes that the page asked to play matched the counts. Touch was
emulated, and I didn't try a screen reader or another browser. The code hasn't changed, so the three
bugs above still stand.

I found no wrong count, estimate or score, and no panic. On Nos. 1,001 to 3,000 of every kind,
scattering all over averaged within 1% of the true length. That was within the ± in 81% to 87% of
rounds after ten or twelve throws, and in 37% to 61% after two or three.

### Bugs, worst first

Each begins in a browser with nothing saved.

**4. On a narrow phone, the needles' angle can't be chosen.**

- Input: on a touch screen of 320 × 568, open `?kind=combed&thread=2`, tap "One way", and try to
  turn the needles to 60°.
- Right: a slider turns them. README.md says that they fall "all one way at an angle that you
  choose", and the notebook asks for "0°, 60° and 120°" to find the grain.
- Seen: there's no slider, only a small needle and "0°". No tap or drag between them changes it. At
  344 wide, the slider is no wider than its knob, and a drag goes straight from 0° to 165°. At 360,
  all twelve angles lie within about 16 pixels. At 375, the slider vanishes too if the browser's
  text size is 20 pixels in place of 16. These widths may differ a little with a phone's own font.

**5. On a phone, "How it works" opens at its end.**

- Input: on a touch screen of 375 × 667, open the site, and tap "How it works".
- Right: it opens at its heading, as "Ledger" and "Threads" do, since it's read from the top.
- Seen: it's scrolled down by 857 pixels, and starts partway through a sentence about the knot. The
  heading, the picture, "Length" and "Grain" are all out of sight. It opens at its end at 390 × 844,
  412 × 915 and 844 × 390 too, and a laptop's window of 1366 × 650 loses the heading.

**6. On a large phone held sideways, the thread unwinds out of sight.**

- Input: on a touch screen of 932 × 340, which allows for the browser's bars, open
  `?kind=skein&thread=2`. Scatter all over five times, guess 15.9 m, 144° and D2, and cut.
- Right: the ribbon and the thread are in view, as they are at 844 × 340. SPEC.md says that "the
  thread unwinds beside it".
- Seen: the tape, the ribbon and the laid-out thread are all below the window, from the cut to the
  result. They show only if the player scrolls on toward the foot of the page. 915 × 330 is the same.

**7. "densest knot" can cover a grain's label.**

- Input: at 375 × 667, open `?kind=decoys&thread=39`. Guess 20.7 m and 11°, pin the seam between F1
  and F2, cut, and skip to the result.
- Right: all three labels can be read. The ticket asked to keep even a dashed line off these words.
- Seen: "true grain" is cut down to "rain", so the two red labels read "densest knot rain". At
  1280 × 800 it loses its first letters. On `?kind=thimble&thread=163`, with 178° and a pin in the
  upper half of F2, "your grain" is covered on the phone in the same way. By the labels' sizes, a good
  guess on a phone meets some overlap on about one thread in fifty.

### For the owner to decide

README.md names the first two of these gaps.

- **Fooled needles can question a perfect ribbon, with no caution to say why.** On
  `?kind=combed&thread=1`, scatter all over six times at random, and six times one way at 15°. The
  notebook says "9.1 m ± 1.0 m", and cautions of nothing. The thread is 13.93 m, yet 13.9 m brings
  "That ribbon looks too long." A player who heeds it and copies the notebook loses all 50 points.
- **Closing a day's tab loses the day for good.** On `?day=2`, cut the first thread for 90, close
  the tab, and open the link again. It's back at thread 1 with 0 points, and can no longer count.
  Nothing on the page says that a day lasts only as long as its tab.
- **In high contrast (forced colors), the notebook's bars for the grain are blank,** and so are the
  pincushion's pins. On black, the small needles that show an angle can hardly be seen. The figures
  in words remain.
