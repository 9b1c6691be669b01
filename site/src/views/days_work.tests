import test_tabs { css, wait }
import ../playing {
  best_scores, canvas, cut_poorly, notebook_length, open_at, open_game, pin, scatter_all_over,
  see_result, text_of, throw,
}
import ../playing_days {
  at_start, card, good_card, hurry_through, move_on, open_day, play_thread_well, play_well,
  standing, warns_of_seen_day,
}
import ../rules/puzzle { Kind }

with test_tabs

test "a day opens at its first thread, and each result leads only to the next" {
  set_time_limit(2m)
  tab = open_day()
  expect text_of(tab, ".label header > *, .label p")
    == "Loose skein | No. 2 | An easy wander with one knot in it."
  expect standing(tab) == at_start

  play_thread_well(tab, 0)
  expect standing(tab) == "Thread 1 of 6 | 90 points so far | 25 handfuls left in the day."
  expect tab.texts(css(".sheet footer button")) == ["Next: Combed"]
  move_on(tab)
  expect text_of(tab, ".label header > *, .label p") == "Combed | No. 2 | {Kind.combed.hint}"
  scatter_all_over(tab, 1)
  expect standing(tab)
    == "Thread 2 of 6 | 90 points so far | 24 handfuls left in the day. | This thread may take 11 more."
  expect tab.count(css(".pins i")) == 30 and tab.count(css(".pins .spent")) == 6
}

test "a score joins the day's points once its thread has unwound" {
  tab = open_day()
  cut_poorly(tab)
  expect text_of(tab, "#points") == "0 points so far"
  wait(30s)
  expect text_of(tab, "#points, #score") == "14 points so far | 14 of 100"
}

test "throwing every handful early leaves the last three threads with none" {
  set_time_limit(3m)
  tab = open_day()
  var taken = List<Int>(), scores = List<Int>()
  for place in 0..6 {
    if place > 0 { move_on(tab) }
    taken.push(0)
    while tab.is_visible("Scatter all over") {
      scatter_all_over(tab, 1)
      taken[place] += 1
    }

    expect text_of(tab, ".step h2") == "Make your guess" and not tab.is_visible("Scatter more")
    if place == 2 { expect notebook_length(tab) == "17.3 m" }
    if place >= 3 {
      pin(tab, "C2")
      for _ in 0..2 { tab.press_in(canvas, "enter") }
      expect text_of(tab, "#handfuls, #allowance")
        == "0 handfuls left in the day. | This thread may take none."
      tab.click("Ledger")
      expect tab.count(css(".ledger span", text: "unknown")) == 24
      tab.click("Close")
    }

    cut_poorly(tab)
    scores.push(see_result(tab))
  }

  expect taken == [12, 12, 6, 0, 0, 0] and scores == [14, 33, 20, 0, 53, 50]
  expect tab.texts(css(".sheet footer button")) == ["See the day"]
  move_on(tab)
  expect card(tab)[..3] == ["170 of 600", "Loose skein 12 14", "Combed 12 33"]
}

test "a day that's played well ends with its card, whose link gives a friend the day from its start" {
  set_time_limit(3m)
  tab = open_day()
  always(() => not warns_of_seen_day(tab), () => play_well(tab))
  expect card(tab) == good_card
  expect best_scores(tab) == [90, 82, 95, 90, 92, 100, 549].map(it => "Best {it}")
  tab.click("Copy a link to this day")
  (_, query) = (tab.copied() else "").cut('?')
  expect query == "day=2"

  friend = open_at("/?{query else ""}", browser: "friend")
  expect friend.is_visible("A long thread lies tangled under this cloth.")
  expect text_of(friend, ".label span") == "No. 2" and standing(friend) == at_start
}

test "unspent handfuls earn nothing, and Another day begins with 30 again" {
  set_time_limit(2m)
  tab = open_day()
  hurry_through(tab, 5)
  expect text_of(tab, "#handfuls, #allowance, .label h2")
    == "30 handfuls left in the day. | This thread may take 3. | A thimbleful"
  scatter_all_over(tab, 3)
  expect text_of(tab, "#allowance, .step h2") == "This thread may take no more. | Make your guess"
  hurry_through(tab, 1)
  expect card(tab)[0] == "170 of 600"
  expect card(tab)[5..] == ["Crossed combs 0 53", "A thimbleful 3 50", "27 handfuls unspent."]

  tab.click("Another day")
  number = text_of(tab, ".label span").replace("No. ", "")
  expect standing(tab) == at_start and number != "2" and tab.address() == "/?day={number}"
}

test "the same throws and guess give the same needles, notebook and result as on a thread alone" {
  set_time_limit(2m)
  (in_day, alone) = (open_day(number: 41), open_game(kind: :combed, number: 41, browser: "other"))
  scatter_all_over(in_day, 3)
  cut_poorly(in_day)
  _ = see_result(in_day)
  move_on(in_day)
  [first, second] = [in_day, alone].map(tab => {
    throw(tab, "B1", "E3")
    tab.click("One way")
    tab.type("Angle of the needles", "45")
    scatter_all_over(tab, 2)
    tab.click("Ledger")
    needles = text_of(tab, ".ledger tr, .notebook")
    tab.click("Close")
    cut_poorly(tab)
    _ = see_result(tab)
    [needles, text_of(tab, ".results, .lessons")]
  }) else panic("there are two tabs")

  expect first == second
}

test "an address's day comes before its thread" {
  (address, number) = each(("/?day=2&kind=combed&thread=9", 2), ("/?day=99999", 99999))
  expect text_of(open_at(address), "#place, .label header > *")
    == "Thread 1 of 6 | Loose skein | No. {number}"
}

test "a bad day is ignored" {
  bad = each("0", "100000", "x")
  expect text_of(open_at("/?day={bad}"), "#place, .label h2, .label p, #handfuls")
    == "Loose skein | {Kind.skein.hint} | 12 handfuls left"
  expect text_of(open_at("/?day={bad}&kind=combed&thread=9"), "#place, .label header > *")
    == "Combed | No. 9"
}
