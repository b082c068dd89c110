// Draws the stone. The text reads clockwise as it winds in, so it creeps counterclockwise.
import math { tau }
import ./stone { Letter, Spoke, Stone, slot_at, spoke_count, turn_count, turn_size }
import ./view

// Distances are in rows, and a terminal's row is as tall as two columns are wide.
const columns_per_row = 2.0
const groove_pitch = 2.0
const label_distance = 2.2
const center_row = 18
const center_column = 37
const ridge_samples_per_turn = 360

data Point { row: F64, column: F64 }

// How far a place in the groove is from straight up, in turns. `top` is the spoke that points up.
fn bearing(turns: F64, top: Spoke) -> F64 { turns - F64(top) / F64(spoke_count) }

// `turns` is how far along the groove to go from the hub, and `beyond` how far outward from there.
fn locate(turns: F64, top: Spoke, beyond: F64 = 0.0) -> Point {
  radius = groove_pitch * (turns + 1.0) + beyond
  angle = tau * bearing(turns, top)
  Point {
    row: F64(center_row) - radius * angle.cos(),
    column: F64(center_column) - radius * angle.sin() * columns_per_row,
  }
}

type Canvas { rows: List<List<u8>> }

fn Canvas.new() -> Canvas {
  Canvas { rows: List.filled(2 * center_row + 1, List.filled(2 * center_column + 2, u8(' '))) }
}

fn nearest(position: F64) -> Int { position.round().to_int() else panic("the stone is small") }

fn Canvas.put(edit self, point: Point, glyphs: [u8]) {
  for offset, glyph in glyphs {
    @rows[nearest(point.row)][nearest(point.column) + offset] = glyph
  }
}

fn Canvas.lines(self) -> List<Text> {
  @rows.map(row => row.trim_end().utf8_lossy()).filter(line => not line.is_empty())
}

// The stroke that best follows the ridge, by the degrees from straight up or straight down.
table stroke(degrees: Int) -> u8 {
  28..=64   => '/'
  65..=115  => '|'
  116..=152 => '\\'
  else      => '-'
}

// The ridge is the wall between one turn and the next. It starts a turn early, to enclose the hub.
fn Canvas.draw_ridge(edit self, top: Spoke) {
  for sample in -ridge_samples_per_turn..=turn_count * ridge_samples_per_turn {
    turns = F64(sample) / F64(ridge_samples_per_turn)
    point = locate(turns, top, beyond: groove_pitch / 2.0)
    glyph = stroke(nearest(bearing(turns, top) * 360.0).floor_mod(180))

    // Where it's steep, it's only drawn as it crosses the middle of a row, to keep it thin.
    if glyph == '-' or (point.row - point.row.round()).abs() < 0.15 { @put(point, [glyph]) }
  }
}

// Capitals pick out the letters on spokes, and dots the blanks.
fn mark(slot: Letter?, is_on_spoke: Bool) -> u8 {
  letter = slot else return if is_on_spoke { '.' } else { ' ' }
  if is_on_spoke { letter.glyph.upper_ascii() } else { letter.glyph }
}

fn Canvas.draw_letters(edit self, stone: Stone, top: Spoke) {
  for turn in 0..turn_count {
    size = turn_size(turn)
    for index in 0..size {
      slot = stone.slots[slot_at(0, turn) + index]
      point = locate(F64(turn) + F64(index) / F64(size), top)
      @put(point, [mark(slot, is_on_spoke: index % (size / spoke_count) == 0)])
    }
  }
}

fn Canvas.draw_labels(edit self, top: Spoke) {
  for spoke in 0..spoke_count {
    turns = F64(turn_count - 1) + F64(spoke) / F64(spoke_count)
    @put(locate(turns, top, beyond: label_distance), view.spoke_label(spoke))
  }
}

// Draws the stone, spun so that the spoke `top` points up.
pub fn draw(stone: Stone, top: Spoke) -> List<Text> {
  var canvas = Canvas.new()
  canvas.draw_ridge(top)
  canvas.draw_labels(top)
  canvas.draw_letters(stone, top)
  canvas.put(Point { row: F64(center_row), column: F64(center_column) }, "@")
  canvas.lines()
}
