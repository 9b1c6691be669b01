// Turns what a pointer does on the picture into moves of the game.
import ./drawing/bench
import ./drawing/layout { Place }
import ./game
import ./rules/cloth { Block, Patch }

// The patches that the next handful would fall on.
pub var aim: Block? = none

type Gesture = aiming | pinning | pulling

// Only the pointer that began a gesture can go on with it.
data Hold { pointer: Int, gesture: Gesture }

var hold: Hold? = none

pub fn press(event: PointerEvent) {
  // Ctrl and a click opens a menu on a Mac, and its release is never reported.
  if event.button != 0 or event.ctrl { return }
  if @hold is some(hold) and hold.pointer != event.id { return }
  place = place_of(event)
  gesture = gesture_at(place) else return
  @hold = Hold { pointer: event.id, gesture }
  @aim = if gesture == :aiming { Block.of(patch_at(place)) } else { none }
  follow(gesture, place)
}

pub fn move(event: PointerEvent) {
  place = place_of(event)
  match @hold {
    none => @aim = if gesture_at(place) == :aiming { Block.of(patch_at(place)) } else { none }
    some(hold) => if hold.pointer == event.id { follow(hold.gesture, place) }
  }
}

pub fn release(event: PointerEvent) {
  if @hold?.pointer != event.id { return }
  if game.stage == :scattering and @aim is some(aim) { game.scatter(aim) }
  let_go()
}

pub fn aim_at(block: Block) { @aim = block }

pub fn leave() {
  if @hold is none { @aim = none }
}

// Ends a gesture without throwing anything.
pub fn let_go() { (@hold, @aim) = (none, none) }

fn gesture_at(place: Place) -> Gesture? {
  if game.stage == :uncovered { return none }
  if bench.has(place) { return :pulling }
  if not layout.quilt.has(place) { return none }
  if game.stage == :scattering { :aiming } else { :pinning }
}

fn follow(gesture: Gesture, place: Place) {
  match gesture {
    :aiming => if @aim is some(aim) { @aim = Block { ..aim, end: patch_at(place) } }
    :pinning => game.pin_knot(layout.point_at(place))
    :pulling => game.pull_ribbon(bench.length_at(place.x))
  }
}

// A button that's let go in another window is never reported.
task let_go_on_blur {
  loop {
    await Window.wait_for(["blur"])
    let_go()
  }
}

fn place_of(event: PointerEvent) -> Place {
  Place { x: event.x, y: event.y } * (layout.width / event.width)
}

fn patch_at(place: Place) -> Patch { cloth.patch_at(layout.point_at(place)) }
