// Turns what a pointer does on the picture into moves of the game.
import ./drawing/layout { Place }
import ./game
import ./rules/cloth { Block, Patch }

// The patches that the next handful would fall on.
pub var aim: Block? = none

// Only the pointer that began a gesture can go on with it.
var held_by: Int? = none

pub fn press(event: PointerEvent) {
  if event.button != 0 or @held_by is not none { return }
  place = place_of(event)
  if not game.round.can_scatter() or not layout.quilt.has(place) { return }
  @held_by = event.id
  @aim = Block.of(patch_at(place))
}

pub fn move(event: PointerEvent) {
  place = place_of(event)
  if @held_by is none {
    @aim = if layout.quilt.has(place) { Block.of(patch_at(place)) } else { none }
  } else if @held_by == event.id and @aim is some(aim) {
    @aim = Block { ..aim, end: patch_at(place) }
  }
}

pub fn release(event: PointerEvent) {
  if @held_by != event.id { return }
  if @aim is some(aim) { game.scatter(aim) }
  let_go()
}

pub fn leave() {
  if @held_by is none { @aim = none }
}

// Ends a gesture without throwing anything.
pub fn let_go() { (@held_by, @aim) = (none, none) }

// A button that's let go in another window is never reported.
task let_go_on_blur {
  loop {
    await Window.wait_for(["blur"])
    let_go()
  }
}

fn place_of(event: PointerEvent) -> Place {
  Place { x: event.x, y: event.y } * (layout.width / event.width)
}

fn patch_at(place: Place) -> Patch { cloth.patch_at(layout.point_at(place)) }
