// A link to a puzzle or a day, so that a friend can try the same threads.
import browser
import router
import widgets/toasts
import ./rules/puzzle { Kind, Number, Puzzle }

// The puzzle that the page's address names, if it names one.
pub fn linked_puzzle() -> Puzzle? {
  kind = try Kind.from_name(try router.query("kind"))
  Puzzle { kind, number: try linked_number("thread") }
}

pub fn linked_day() -> Number? { linked_number("day") }

fn linked_number(name: Str) -> Number? { Number.of(try (try router.query(name)).to_int()) }

// Once the player has moved on, a reload shouldn't bring the linked thread or day back.
pub fn forget() {
  if linked_puzzle() is not none or linked_day() is not none { router.replace("?") }
}

pub action share(shared: Puzzle) {
  skip if running

  page = "{window.location.origin}{window.location.pathname}"
  link = "{page}?kind={shared.kind.name}&thread={shared.number}"
  if await Clipboard.write(link) {
    toasts.show("Copied. Whoever opens it gets this thread, covered.", kind: :success)
  } else {
    toasts.show("This browser wouldn't copy it. The link is {link}", kind: :warning, duration: 0s)
  }
}
