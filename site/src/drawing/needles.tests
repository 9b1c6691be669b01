import test_tabs { wait }
import ../playing { color, open_game, throw }
import ../rules/helpers { readings_of }

test "each needle lies where it fell, and glows by its own count" with test_tabs {
  tab = open_game()
  tab.click("One way")
  tab.type("Angle of the needles", "60")
  throw(tab, "B2", "E4")
  wait(2s)

  readings = readings_of([("B2", "E4", :one_way(60))])
  expect Set.of(readings.map(it => it.crossings)).size >= 4
  for reading in readings {
    middle = layout.place_of(reading.needle.middle)
    (along, across) = (
      color(tab, middle + layout.heading(60.0) * 16.0),
      color(tab, middle + layout.heading(150.0) * 16.0),
    )
    expect along.g > across.g + 20

    // This is inside the bead, to the left of its number.
    bead = color(tab, middle + Place { x: -5.5, y: 0.0 })
    if reading.crossings == 0 {
      expect bead.r < 100
    } else if reading.crossings < 10 {
      expect "{bead.r} {bead.g} {bead.b}" == glow(reading.crossings)
    }
  }
}
