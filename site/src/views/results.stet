// How the guess compares with the thread.
import icons { Icon }
import ../game
import ../link
import ../rules/cloth
import ../rules/outcome { Outcome }
import ../rules/puzzle { Puzzle }
import ../rules/score { Part }
import ../rules/survey { Survey }
import ../words

pub view Unwinding() {
  <section class="step">
    <header><h2>"The thread unwinds…"</h2></header>
    <p>"Every dot is a crossing that a needle counted."</p>
    <footer><button autofocus on.click={game.skip_ending()}>"Skip to the result"</button></footer>
  </section>
}

pub view Results(ending: Outcome, survey: Survey, played: Puzzle) {
  (truth, guess) = (ending.truth, ending.guess)

  <section class="results">
    <header role="status">
      <h2>{score.rank(ending.score())}</h2>
      <span id="score">{ending.score()}<small>" of 100"</small></span>
    </header>
    <dl>
      <Verdict
        ending={ending}
        part={:length}
        label="Length"
        figure={words.exact_meters(truth.length)}
      >
        "Your ribbon of {words.meters(guess.ribbon)} was {length_miss(ending)}."
      </Verdict>
      <Verdict ending={ending} part={:grain} label="Grain" figure="{truth.grain}°">
        "Your chalk at {guess.grain}° was {miss(truth.error(guess, :grain), "°")}."
      </Verdict>
      <Verdict
        ending={ending}
        part={:knot}
        label="Knot"
        figure="In {cloth.patch_at(truth.knot).name()}"
      >
        "Your pin was {miss(truth.error(guess, :knot), " cm")}."
      </Verdict>
    </dl>
  </section>
  <section>
    <header><h2>"Looking back"</h2></header>
    <ul class="lessons">
      for lesson in lessons(ending, survey) { <li>{lesson}</li> }
    </ul>
    <footer>
      if game.day is some(today) {
        <button class="primary" on.click={game.move_on()}>
          if today.is_finished() { "See the day" } else { "Next: {today.thread().kind.title}" }
        </button>
      } else {
        <button on.click={game.start(played.kind)}>"Another like this"</button>
        <button class="primary" on.click={game.start(played.kind.next())}>
          "Next: {played.kind.next().title}"
        </button>
      }
    </footer>
    <button class="ghost" on.click={link.share(played)}>
      <Icon name={icons.link}/>"Copy a link to this thread"
    </button>
  </section>
}

view Verdict(ending: Outcome, part: Part, label: Str, figure: Str, children: view()) {
  <div
    id={match part {
      :length => "length"
      :grain => "grain"
      :knot => "knot"
    }}
  >
    <dt>{label}</dt>
    <dd class="figure">
      <span>{figure}</span>
      <small>"{ending.truth.points(ending.guess, part)} of {part.most}"</small>
    </dd>
    <dd class="note">children()</dd>
  </div>
}

fn miss(error: Int, unit: Str) -> Text {
  if error == 0 { "spot on" } else { "{error}{unit} off" }
}

fn length_miss(ending: Outcome) -> Text {
  percent = ending.truth.error(ending.guess, :length)
  if percent == 0 { return "spot on" }
  "{percent}% too {if ending.guess.ribbon < ending.truth.length { "short" } else { "long" }}"
}

// What helped or fooled this sample.
fn lessons(ending: Outcome, survey: Survey) -> List<Text> {
  (some(weighted), some(unweighted)) =
    (survey.length, ending.unweighted) else return ["You guessed without dropping a single needle."]

  var found: List<Text> = [
    "Weighted by area, your {ending.needles.size} needles said {words.meters(weighted)}. A plain average of them would have said {words.meters(unweighted)}.",
  ]
  if not survey.unknown.is_empty() {
    found.push(
      "The {survey.unknown.size.with_noun("patch", "patches")} that you left unknown hid {words.meters(ending.unseen)} of thread."
    )
  }

  if not survey.thin.is_empty() {
    found.push(
      "The {survey.thin.size.with_noun("patch", "patches")} with too few needles said {words.meters(ending.thin_said)}, and really held {words.meters(ending.thin_held)}."
    )
  }

  if not survey.lopsided.is_empty() {
    found.push(
      "In {survey.lopsided.size.with_noun("patch", "patches")} your needles mostly pointed one way. Along the grain they count too few, and across it too many."
    )
  }

  found
}
