fn skein(number: Int) -> Puzzle { Puzzle { kind: :skein, number } }

test "the last 1,000 threads are remembered, and one that's cut again is among them" {
  var scores = Scores()
  for number in 1..=1000 { expect scores.record(skein(number), 10) }
  for _ in 0..5 { expect not scores.record(skein(1), 90) }
  expect List.filled_by(1000, i => skein(i + 1)).all(it => scores.has_seen(it))

  expect scores.record(skein(1001), 20)
  expect [1, 2, 3, 1001].map(it => scores.has_seen(skein(it))) == [true, false, true, true]
  expect scores.best(:skein) == 20
}

test "a first cut that scores nothing still counts, and so does one that's no better" {
  var scores = Scores()
  expect scores.record(skein(1), 0) and scores.record(skein(2), 0)
  expect not scores.record(skein(1), 100) and not scores.record(skein(2), 100)
  expect scores.best(:skein) == 0 and scores.best(:combed) is none
}
