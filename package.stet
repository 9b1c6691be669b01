stet 56 sha384:658c0ceddce032c2ec93ad0d6c2df790ca35b82e3f3ce2910de0543e517042ed50e513aa28f6096ac7d51be6bb79e9c1

// The sites that the page may load from or send to. It checks each address against this as it runs (stet doc NEEDS, Pages).
limits site
  may connect to self

  // The thread stays hidden until the cut. Nothing else may lay it again, or cut a round of its own
  // to look underneath.
  only site/src/rules/round may use site/src/rules/puzzle.Puzzle.thread
  only site/src/rules/puzzle may use site/src/rules/pen.stet
  only site/src/game may use site/src/rules/round.Round.new, site/src/rules/round.Round.scatter, site/src/rules/round.Round.cut

  // A round holds the thread, so the rest of the page may call only these of its functions. Each
  // one's claims say that it gives away no more than the needles' counts. A new one needs such
  // claims before it's listed here.
  only site/src/rules/round may use site/src/rules/round.stet except site/src/rules/round.Round.new, site/src/rules/round.Round.can_scatter, site/src/rules/round.Round.last_handful, site/src/rules/round.Round.scatter, site/src/rules/round.Round.cut, site/src/rules/round.Round.uncovered

ui site/
