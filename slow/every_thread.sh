#!/bin/sh
# Lays every thread that a player can get. Laying gives up after some tries, so only this shows that
# none is left too long for the tape, or without a grain. It takes about three minutes on four cores.
#
# `stet test` runs every .tests file in the project, so this one is written beside a copy of the rules.
set -e
rules=$(mktemp -d)
trap 'rm -rf "$rules"' EXIT
cp "$(dirname "$0")"/../site/src/rules/*.stet "$rules"
cd "$rules"

cat > every_thread.tests <<'END'
import ./geometry { meter }
import ./puzzle { Kind, Puzzle }

test "every thread fits the tape, and has a grain to find" {
  set_time_limit(30m)
  (kind, last_digit) = (each(Kind.all), each(0..10))
  numbers = List.filled_by(puzzle.highest_number, i => i + 1).filter(it => it % 10 == last_digit)
  unfair = numbers.filter(number => {
    laid = Puzzle { kind, number }.thread()
    not (7 * meter < laid.length() < 25 * meter and laid.grain().strength() >= 0.27)
  })

  expect unfair == []
}
END

stet test --optimized every_thread.tests
