// The list of kinds of thread to choose from, and a day's work.
import widgets/dialog { Dialog }
import ../best
import ../game
import ../rules/day
import ../rules/puzzle { Kind }

type Choice = one_thread(Kind) | whole_day

fn confirm_leaving() -> Bool {
  await dialog.confirm(
    "Leave this day?",
    detail: "It won't get a total, and the threads that you've cut stay seen.",
    accept: "Leave",
    decline: "Keep playing",
    is_destructive: true,
  )
}

pub view Threads(on.close) {
  action choose(choice: Choice) {
    skip if running

    if not game.is_mid_day or await confirm_leaving() {
      match choice {
        :one_thread(kind) => game.start(kind)
        :whole_day => game.start_day()
      }
    }

    await on.close()
  }

  // In a short window, the first entry's focus would scroll the heading away.
  task start_at_top { Window.scroll("threads", 0, 0) }

  <Dialog id="threads" class="paper light" aria-label="Choose a thread" on.close={on.close()}>
    <h2>"Choose a thread"</h2>
    <p class="note">
      "Each is tangled afresh every time."
      if game.is_under_way { " Choosing one sweeps away the needles that you've dropped." }
    </p>
    <div class="threads">
      for kind in Kind.all {
        <Entry
          title={kind.title}
          record={best.score(kind)}
          hint={kind.hint}
          on.choose={choose(:one_thread(kind))}
        />
      }
      <Entry
        title="A day's work"
        record={best.day_total()}
        hint="One thread of each kind, with {day.handfuls} handfuls to share among them."
        on.choose={choose(:whole_day)}
      />
    </div>
    <footer><button on.click={on.close()}>"Close"</button></footer>
  </Dialog>
}

view Entry(title: Str, record: Int?, hint: Str, on.choose) {
  <button class="plain" on.click={on.choose()}>
    <strong>{title}</strong>
    <span class="best">
      if record is some(points) { "Best {points}" } else { "Not tried" }
    </span>
    <span class="note">{hint}</span>
  </button>
}
