#!/bin/sh
# Makes edits that would show the thread before the cut, each in a fresh copy of the project, and
# expects Stet to refuse them. Each refusal has to be the one that's named, so that an edit which
# has merely stopped compiling doesn't pass.
set -eu
project=$(cd "$(dirname "$0")/.." && pwd)
copies=$(mktemp -d)
trap 'rm -rf "$copies"' EXIT
missed=0

# Starts a fresh copy, in which the cloth's tooltip shows the expression $1.
show() {
  cd "$(mktemp -d "$copies/XXXXXX")"
  mkdir site
  cp -R "$project/package.stet" "$project/saved" .
  cp -R "$project/site/src" "$project/site/public" "$project/site/index.html" \
    "$project/site/style.css" site
  shown=$1
  change views/worktable "s|id=\"cloth\"|& title=\"{$shown}\"|"
}

change() {
  sed "$2" "site/src/$1.stet" > changed
  mv changed "site/src/$1.stet"
}

add() { printf '\n%s\n' "$2" >> "site/src/$1.stet"; }

# Runs stet with the arguments after $1, and expects it to fail with a message that matches $1.
refused() {
  reason=$1
  shift
  if stet "$@" > said 2>&1 || ! grep -q "$reason" said; then
    echo "Not refused with \"$reason\": $shown"
    cat said
    missed=$((missed + 1))
  fi
}

# The round gets a method named $1, whose signature and body are $2. The tooltip calls it with $3.
through_round() {
  show "game.round.$1$3"
  add rules/round "pub fn Round.$1$2"
  refused "over-limits: .*Round.$1" check
}

through_round true_length '(self) -> Int { @thread.length() }' '()'
through_round true_grain '(self) -> Angle { @thread.grain().angle() }' '()'
through_round true_knot '(self) -> Point { @thread.densest_knot() }' '().x'
through_round true_length_in '(self, patch: cloth.Patch) -> Int { @thread.length_in(patch) }' \
  '(cloth.patches[9])'
through_round true_thread '(self) -> Thread { @thread }' '().pieces.size'

# The round's own field.
show 'game.round.thread.pieces.size'
refused 'private-field' check

# A new field, which is filled as the round begins, or as needles fall.
for filling in '/^  Round {$/,/^  }$/s|readings: \[\],|& spare: puzzle.thread(),|' \
  's|^  @handfuls_left -= 1|&; @spare = @thread|'; do
  show 'game.round.spare?.pieces.size else 0'
  change rules/round "s|^  thread: Thread,|& pub readonly spare: Thread? = none,|; $filling"
  refused 'prove `identical(' prove Round.new Round.scatter
done

# A trait's method, which package.stet's limits don't see.
for measure in 'length()' 'grain().angle()' 'densest_knot().x' 'length_in(cloth.patches[9])'; do
  show 'game.round'
  add rules/round "pub Round is Shown { fn text(self) -> LogLine { \"{@thread.$measure}\" } }"
  refused 'other-route: .*Round.text' check
done

# A thread that's laid again, outside any round.
for laying in '@thread()' \
  'var pen = Pen(random.stream(@number, Int(@kind))); lay(edit pen, @kind)'; do
  show 'game.round.puzzle.peek()'
  add rules/puzzle "pub fn Puzzle.peek(self) -> Int { $laying.pieces.size }"
  refused 'other-route: .*Puzzle.peek' check
done

[ "$missed" -eq 0 ]
