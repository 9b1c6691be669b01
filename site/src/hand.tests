import test_tabs { BrowserTab, wait }
import ./playing { canvas, color, middle_of, on_screen, open_game, point, text_of, throw }

with test_tabs

// An unknown patch is blue. One that has needles is nearly black, or red, or has a needle's glow.
fn blue_patches(tab: BrowserTab) -> List<Text> {
  wait(2s)
  cloth.patches.map(patch => patch.name()).filter(name => {
    dye = color(tab, middle_of(name) + Place { x: 12.0, y: 0.0 })
    dye.b > 100 and dye.b > dye.r + 60
  })
}

test "a drag scatters one handful, and only the patches under it stop being unknown" {
  tab = open_game()
  expect blue_patches(tab).size == 24
  throw(tab, "F4", "C2")
  expect text_of(tab, "#handfuls") == "11 handfuls left"
  expect blue_patches(tab).join(" ") == "A1 B1 C1 D1 E1 F1 A2 B2 A3 B3 A4 B4"
}

test "a drag that overshoots the cloth ends at its edge" {
  tab = open_game()
  playing.drag(tab, middle_of("A3"), Place { x: 900.0, y: 700.0 })
  expect blue_patches(tab).join(" ") == "A1 B1 C1 D1 E1 F1 A2 B2 C2 D2 E2 F2"
}

test "Escape calls off a throw" {
  tab = open_game()
  point(tab, middle_of("B2"))
  tab.pointer_down()
  tab.press("escape")
  tab.pointer_up()
  expect text_of(tab, "#handfuls") == "12 handfuls left"
}

test "a right click throws nothing" {
  tab = open_game()
  tab.right_click(canvas)
  expect text_of(tab, "#handfuls") == "12 handfuls left"
}

test "a touch that's interrupted throws nothing, and a second finger is ignored" {
  tab = open_game()
  (first, second) = (on_screen(tab, middle_of("A1")), on_screen(tab, middle_of("F4")))
  tab.finger_down(canvas, first.x, first.y)
  tab.cancel_touch()
  expect text_of(tab, "#handfuls") == "12 handfuls left"

  tab.finger_down(canvas, first.x, first.y)
  tab.finger_down(canvas, second.x, second.y, finger: 2)
  tab.finger_up(finger: 2)
  expect text_of(tab, "#handfuls") == "12 handfuls left"
  tab.finger_up()
  blue = blue_patches(tab)
  expect blue.size == 23 and not blue.has("A1")
}
