// Lets the keyboard do on the cloth what a pointer can.
import ./game
import ./hand
import ./rules/cloth { Block, Patch }
import ./rules/geometry { Point, centimeter }

data Step { across: Int = 0, down: Int = 0 }

table step_for(key: Str) -> Step? {
  "ArrowLeft"  => Step { across: -1 }
  "ArrowRight" => Step { across: 1 }
  "ArrowUp"    => Step { down: -1 }
  "ArrowDown"  => Step { down: 1 }
  else         => none
}

pub fn press(event: KeyEvent) {
  if event.ctrl or event.alt or event.meta or game.stage == :uncovered { return }
  if step_for(event.key) is some(step) {
    event.prevent_default()
    if game.stage == :scattering {
      move_aim(step, event.shift)
    } else {
      move_pin(step, event.shift)
    }
  } else if event.key is "Enter" | " " {
    event.prevent_default()

    // A key that's held down mustn't throw away every handful.
    if game.stage == :scattering and not event.repeat { throw() }
  }
}

const first_aim = Block.of(cloth.patches[0])

fn throw() {
  if hand.aim is some(block) { game.scatter(block) } else { hand.aim_at(first_aim) }
}

fn move_aim(step: Step, is_widening: Bool) {
  block = hand.aim else return hand.aim_at(first_aim)
  end = Patch {
    column: (block.end.column + step.across).clamp(0, cloth.columns - 1),
    row: (block.end.row + step.down).clamp(0, cloth.rows - 1),
  }

  hand.aim_at(Block { start: if is_widening { block.start } else { end }, end })
}

fn move_pin(step: Step, is_striding: Bool) {
  from = game.draft.knot else Point { x: cloth.width / 2, y: cloth.height / 2 }
  stride = if is_striding { 5 * centimeter } else { centimeter }
  game.pin_knot(Point {
    x: (from.x + step.across * stride).clamp(0, cloth.width - 1),
    y: (from.y + step.down * stride).clamp(0, cloth.height - 1),
  })
}
