// How a day's work stands.
import ../game
import ../rules/day { Day }
import ../rules/round { Round }
import ./scattering { Pins }

pub view Standing(today: Day) {
  // A score isn't given away while its thread is still unwinding.
  unannounced = if game.ending.is_running { game.outcome?.score() else 0 } else { 0 }
  left = today.handfuls_left(game.round)

  <section class="standing" aria-label="A day's work">
    <header>
      <strong id="place">"Thread {Int(game.round.puzzle.kind) + 1} of {day.thread_count}"</strong>
      <span id="points">"{(today.total() - unannounced).with_noun("point", "points")} so far"</span>
    </header>
    <Pins left={left} size={day.handfuls}/>
    <p>
      <span id="handfuls">"{left.with_noun("handful", "handfuls")} left in the day."</span>
      if game.stage != :uncovered {
        " " <span id="allowance">"This thread may take {allowance(game.round)}."</span>
      }
    </p>
  </section>
}

fn allowance(shown: Round) -> Text {
  match (shown.handfuls_left, shown.readings.is_empty()) {
    (0, true) => "none"
    (0, false) => "no more"
    (left, true) => "{left}"
    (left, false) => "{left} more"
  }
}
