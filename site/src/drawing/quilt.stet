// Draws the cloth, as an indigo patchwork with white stitching.
import browser
import ../rules/cloth { Block, Patch }
import ../rules/handful { Fall }
import ../words
import ./brush { Brush }
import ./embroidery { Motif }
import ./layout { Area, Place }

const dyes: [Str] = ["#2c4a7c", "#3a5f94", "#24406e", "#476fa3", "#31548a"]

pub fn draw_border(brush: Brush) {
  shadow = Area { ..layout.quilt, y: layout.quilt.y + 4.0 }.grown(2.0)
  hem = layout.quilt.grown(-5.0)
  brush.fill(shadow, "rgb(0 0 0 / 0.35)", radius: 12.0)
  brush.fill(layout.quilt, "#1a2947", radius: 10.0)
  brush.stitched(7.0, 5.0, () => brush.outline(hem, "#c8553d", 1.4, radius: 6.0))
}

// Letters along the top, and numbers down the side.
pub fn draw_names(brush: Brush, color: Str) {
  for patch in cloth.patches {
    (name, middle) = (patch.name(), layout.patch_area(patch).middle())
    if patch.row == 0 {
      brush.write(name[..1], Place { ..middle, y: layout.patchwork.y - 13.0 }, 13.0, color)
    }

    if patch.column == 0 {
      brush.write(name[1..], Place { ..middle, x: layout.patchwork.x - 14.0 }, 13.0, color)
    }
  }
}

pub fn draw_unknown(brush: Brush, patch: Patch) {
  area = layout.patch_area(patch)

  // These sums only keep neighbors from looking alike.
  dye = dyes[(patch.column * 2 + patch.row * 3 + patch.row / 2) % dyes.size]
  motif = Motif.all[(patch.column + patch.row * 2 + patch.row / 2) % Motif.all.size]
  brush.fill(area, dye)
  embroidery.draw(brush, area.grown(-7.0), motif)
  brush.disc(area.middle(), 17.0 * brush.text_scale, dye)
  brush.write("?", area.middle() + Place { x: 0.0, y: 1.0 }, 22.0, "#e8eefa")
}

// A patch that has needles goes dark, so that they shine on it, and smolders if it's crowded.
pub fn draw_known(brush: Brush, patch: Patch, rate: F64) {
  area = layout.patch_area(patch)
  brush.fill(area, "#111a30")
  brush.fill(area, "rgb(190 50 80 / {0.62 * min(rate / 7.0, 1.0)})")
}

// A small picture has no room for this among the needles. The ledger has the same figures.
pub fn draw_share(brush: Brush, patch: Patch, length: Int) {
  if brush.is_small() { return }
  area = layout.patch_area(patch)
  corner = Place { x: area.right() - 9.0, y: area.bottom() - 8.0 - 7.0 * brush.text_scale }
  brush.write(words.meters(length), corner, 11.5, "rgb(214 224 244 / 0.75)", align: :right)
}

// Marks the patches that the next handful would fall on.
pub fn draw_aim(brush: Brush, block: Block, fall: Fall) {
  area = layout.area_of(block)
  brush.fill(area, "rgb(255 226 150 / 0.12)")
  brush.outline(area, "#ffe296", 2.5, radius: 3.0)
  for patch in block.patches() { draw_fall(brush, patch, fall) }
}

// Three little needles, which show how the real ones would lie.
fn draw_fall(brush: Brush, patch: Patch, fall: Fall) {
  area = layout.patch_area(patch)
  brush.pen.begin_path()
  for i, share in [0.22, 0.5, 0.78] {
    degrees = if fall is :one_way(chosen) { chosen } else { patch.index() * 47 + i * 60 }
    brush.add_spoke(Place { x: area.x + share * area.width, y: area.y + 22.0 }, F64(degrees), 11.0)
  }

  brush.stroke("rgb(255 226 150 / 0.6)", 1.5)
}

// The cloth as it's rolled up from the left, with the middle of the roll at `x`.
pub fn draw_roll(brush: Brush, x: F64, radius: F64) {
  roll = Area { ..layout.quilt, x: x - radius, width: 2.0 * radius }
  brush.fill(Area { ..roll, x: roll.x - 9.0, y: roll.y + 3.0 }, "rgb(0 0 0 / 0.2)", radius: 8.0)
  shading = brush.pen.create_linear_gradient(roll.x, 0, roll.right(), 0)
  shading.add_color_stop(0, "#121d36")
  shading.add_color_stop(0.55, "#4a6ea5")
  shading.add_color_stop(1, "#1a2947")
  brush.pen.fill_style = shading
  brush.pen.begin_path()
  brush.pen.round_rect(roll.x, roll.y - 3.0, roll.width, roll.height + 6.0, 7)
  brush.pen.fill()
}

pub fn draw_seams(brush: Brush) {
  for patch in cloth.patches {
    area = layout.patch_area(patch)
    brush.outline(area, "#0d1526", 1.5)
    brush.stitched(5.0, 4.0, () => brush.outline(area.grown(-4.0), "rgb(232 238 250 / 0.26)", 1.0))
  }
}
