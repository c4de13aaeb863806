// Draws the outlines of boxes, with the right joint wherever they meet.
import extra/tui { Frame, Style }

// The frame's columns and rows on which a box's four sides lie. They may be outside it.
pub data Edges { left: Int, top: Int, right: Int, bottom: Int }

// The directions in which a line leaves a cell.
data Joint {
  up: Bool = false,
  down: Bool = false,
  left: Bool = false,
  right: Bool = false,
  is_lit: Bool = false,
}

table glyph(up: Bool, down: Bool, left: Bool, right: Bool) -> Str {
  false | false | _     | _     => "─"
  _     | _     | false | false => "│"
  false | true  | false | true  => "┌"
  false | true  | true  | false => "┐"
  false | true  | true  | true  => "┬"
  true  | false | false | true  => "└"
  true  | false | true  | false => "┘"
  true  | false | true  | true  => "┴"
  true  | true  | false | true  => "├"
  true  | true  | true  | false => "┤"
  true  | true  | true  | true  => "┼"
}

pub type Borders { columns: Size, rows: Size, joints: Map<(Int, Int), Joint> }

// Only the cells inside the frame are kept, so a huge box costs no more than a small one.
pub fn Borders.new(frame: Frame) -> Borders {
  Borders { columns: frame.columns, rows: frame.rows, joints: Map() }
}

pub fn Borders.add(edit self, box: Edges, is_lit: Bool) {
  for x in max(box.left, 0)..=min(box.right, @columns - 1) {
    for y in [box.top, box.bottom] {
      edit joint = @joints.get_or_insert((x, y), Joint {})
      if x > box.left { joint.left = true }
      if x < box.right { joint.right = true }
      if is_lit { joint.is_lit = true }
    }
  }

  for y in max(box.top, 0)..=min(box.bottom, @rows - 1) {
    for x in [box.left, box.right] {
      edit joint = @joints.get_or_insert((x, y), Joint {})
      if y > box.top { joint.up = true }
      if y < box.bottom { joint.down = true }
      if is_lit { joint.is_lit = true }
    }
  }
}

pub fn Borders.draw(self, edit frame: Frame, lit: Style) {
  for (x, y), joint in @joints {
    style = if joint.is_lit { lit } else { Style { dim: true } }
    frame.put(x, y, glyph(joint.up, joint.down, joint.left, joint.right), style)
  }
}
