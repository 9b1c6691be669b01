// Where each whole degree points, found without trigonometry, by turning a level arrow one degree
// at a time. None of this is built into the page. A needle's ends are proved to agree with it.
import ./angle { Angle }

// An arrow is this long.
pub const unit = 1_000_000_000

pub data Arrow { across: Int, up: Int }

const one_degree = Arrow { across: 999_847_695, up: 17_452_406 }

pub const arrows = List.filled_by(180, turned_by)

fn turned_by(degrees: Int) -> Arrow {
  var arrow = Arrow { across: unit, up: 0 }
  for _ in 0..degrees {
    arrow = Arrow {
      across: (arrow.across * one_degree.across - arrow.up * one_degree.up) / unit,
      up: (arrow.across * one_degree.up + arrow.up * one_degree.across) / unit,
    }
  }

  arrow
}

// Whether `found` is `reach` times an arrow's `part`, to the nearest whole number. The thousandth
// over a half allows for the arrow's own error.
pub spec fn is_nearest(found: Int, reach: Int, part: Int) -> Bool {
  1000 * (found * unit - reach * part).abs() <= 501 * unit
}

// The angles that everyone knows come out right to a millionth, and so does the last.
spec fn is_at(degrees: Angle, across: Int, up: Int) -> Bool {
  (arrows[degrees].across - across).abs() < 1000 and (arrows[degrees].up - up).abs() < 1000
}

claim is_at(0, unit, 0) and is_at(90, 0, unit)
claim is_at(30, 866_025_404, unit / 2) and is_at(135, -707_106_781, 707_106_781)
claim is_at(179, -one_degree.across, one_degree.up)
