// A link to a puzzle or a day, so that a friend can try the same threads.
import browser
import router
import widgets/toasts
import ./rules/puzzle { Kind, Number, Puzzle }

// The puzzle that the page's address names, if it names one.
pub fn linked_puzzle() -> Puzzle? {
  kind = try Kind.from_name(try router.query("kind"))
  Puzzle { kind, number: try linked_number("thread") }
}

pub fn linked_day() -> Number? { linked_number("day") }

fn linked_number(name: Str) -> Number? { Number.of(try (try router.query(name)).to_int()) }

// Once the player has moved on, a reload shouldn't bring the linked thread or day back.
pub fn forget() {
  if linked_puzzle() is not none or linked_day() is not none { router.replace("?") }
}

// With the day in the address, Back leads to it from another link.
pub fn show_day(number: Number) { router.replace("?day={number}") }

pub fn share(shared: Puzzle) {
  copy_link("kind={shared.kind.name}&thread={shared.number}", "this thread, covered")
}

pub fn share_day(number: Number) { copy_link("day={number}", "this day, from its start") }

action copy_link(query: Text, gift: Text) {
  skip if running

  link = "{window.location.origin}{window.location.pathname}?{query}"
  if await Clipboard.write(link) {
    toasts.show("Copied. Whoever opens it gets {gift}.", kind: :success)
  } else {
    toasts.show("This browser wouldn't copy it. The link is {link}", kind: :warning, duration: 0s)
  }
}
