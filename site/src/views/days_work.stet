// How a day's work stands, and its card at the end.
import fields
import icons { Icon }
import extra/data_table
import ../best
import ../game
import ../link
import ../rules/day { Day }
import ../rules/puzzle { Kind }
import ../rules/round { Round }
import ./scattering { Pins }

pub view Standing(today: Day) {
  // A score isn't given away while its thread is still unwinding.
  unannounced = if game.ending.is_running { game.outcome?.score() else 0 } else { 0 }
  left = today.handfuls_left(game.round)

  <section class="standing" aria-label="A day's work">
    <header>
      <strong id="place">"Thread {Int(game.round.puzzle.kind) + 1} of {day.thread_count}"</strong>
      <span id="points">"{(today.total() - unannounced).with_noun("point", "points")} so far"</span>
    </header>
    <Pins left={left} size={day.handfuls}/>
    <p>
      <span id="handfuls">"{left.with_noun("handful", "handfuls")} left in the day."</span>
      if game.stage != :uncovered {
        <span id="allowance">"This thread may take {allowance(game.round)}."</span>
      }
    </p>
    <Uncounted today={today}/>
  </section>
}

view Uncounted(today: Day) {
  if not best.can_count(today) {
    <p class="seen" role="status">
      "You've seen one of these threads before, so this day doesn't count toward your best."
    </p>
  }
}

fn allowance(shown: Round) -> Text {
  match (shown.handfuls_left, shown.readings.is_empty()) {
    (0, true) => "none"
    (0, false) => "no more"
    (left, true) => "{left}"
    (left, false) => "{left} more"
  }
}

pub data Line { thread: Text, handfuls: Int, score: Int }
pub Line is fields.Fields

fn lines_of(finished: Day) -> List<Line> {
  List.filled_by(finished.cuts.size, i => Line {
    thread: Kind.all[i].title,
    handfuls: finished.cuts[i].handfuls,
    score: finished.cuts[i].points,
  })
}

pub view Card(finished: Day) {
  live lines = lines_of(finished)
  live columns = [
    data_table.column("thread", "Thread", sortable: false),
    data_table.column("handfuls", "Handfuls", sortable: false, numeric: true),
    data_table.column("score", "Score", sortable: false, numeric: true),
  ]
  live table = data_table.table(@lines, line => line.thread, @columns)

  // On a phone, the button that leads here may have been scrolled to.
  task come_into_view { Window.scroll_into_view("day-label") }

  <section class="label" id="day-label">
    <header><h2>"A day's work"</h2><span>"No. {finished.number}"</span></header>
    <Uncounted today={finished}/>
  </section>
  <section class="day-card">
    <header role="status">
      <h2>"The day's total"</h2>
      <span id="score">{finished.total()}<small>" of {day.most_points}"</small></span>
    </header>
    <data_table.Table table={@table} label="The day's threads" cards={false}/>
    <p id="unspent">"{finished.unspent().with_noun("handful", "handfuls")} unspent."</p>
    <footer><button class="primary" on.click={game.start_day()}>"Another day"</button></footer>
    <button class="ghost" on.click={link.share_day(finished.number)}>
      <Icon name={icons.link}/>"Copy a link to this day"
    </button>
  </section>
}
