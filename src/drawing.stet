// Draws the chords, the misses and the outline in text, with the shadow moving to the right.
//
// A character is about twice as tall as it's wide, so each holds two square dots, one above the
// other.
import printf
import ./chord { Chord, Observation }
import ./outline { Outline, Side }

const max_dots_wide = 56.0
const max_dots_tall = 48.0
const side_margin = 4  // columns

// A miss is left out if it's farther from the rest than this many dots.
const miss_reach = 20.0

const max_names_per_row = 3

type Bounds { left: F64, right: F64, top: F64, bottom: F64 }

type Row { cells: List<u8>, names: List<Text> = [] }

// `left` and `top` are the place of the first dot's center, and `dot` is its size, all in km.
type Canvas { left: F64, top: F64, dot: F64, rows: List<Row>, width: Int }

pub data Drawing { text: Text, km_per_column: F64, misses_left_out: Int }

fn Bounds.include(edit self, x: F64, y: F64) {
  @left = min(@left, x)
  @right = max(@right, x)
  @top = max(@top, y)
  @bottom = min(@bottom, y)
}

fn bounds_of(chords: [Chord], outline: Outline?) -> Bounds {
  far = F64.infinity()
  var bounds = Bounds { left: far, right: -far, top: -far, bottom: far }
  for line in chords {
    bounds.include(line.back.x, line.track)
    bounds.include(line.front.x, line.track)
  }

  if outline is some(shape) {
    bounds.include(shape.transposed().top, shape.top)
    bounds.include(shape.transposed().bottom, shape.bottom)
  }

  bounds
}

// The canvas has room for the farthest misses, and its empty rows are trimmed at the end.
fn Canvas.new(bounds: Bounds) -> Canvas {
  (wide, tall) = (bounds.right - bounds.left, bounds.top - bounds.bottom)
  dot = max(wide / max_dots_wide, tall / max_dots_tall)
  width = nearest(wide / dot) + 1 + 2 * side_margin
  height = (nearest(tall / dot) + 2 * nearest(miss_reach)) / 2 + 1
  Canvas {
    left: bounds.left - F64(side_margin) * dot,
    top: bounds.top + miss_reach * dot,
    dot,
    rows: List.filled(height, Row { cells: List.filled(width, u8(' ')) }),
    width,
  }
}

// Anything beyond this range is far off the canvas.
fn nearest(dots: F64) -> Int { dots.round().to_int_clamped(-1000, 1000) }

fn Canvas.column(self, x: F64) -> Int { nearest((x - @left) / @dot) }

fn Canvas.dot_row(self, y: F64) -> Int { nearest((@top - y) / @dot) }

fn Canvas.row(self, y: F64) -> Int { @dot_row(y).floor_div(2) }

fn Canvas.plot(edit self, x: F64, y: F64) {
  mark: u8 = if @dot_row(y) % 2 == 0 { '\'' } else { '.' }
  (row, column) = (@row(y), @column(x))
  edit cell = @rows[row].cells[column]
  cell = if cell == ' ' or cell == mark { mark } else { ':' }
}

// Crossing both the rows and the columns leaves no holes, whether the outline is steep or flat.
fn Canvas.draw_outline(edit self, outline: Outline) {
  sideways = outline.transposed()
  for side in Side.all {
    for dot_row in 0..2 * @rows.size {
      y = @top - F64(dot_row) * @dot
      if outline.crosses(y) { @plot(outline.x_at(y, side), y) }
    }

    for column in 0..@width {
      x = @left + F64(column) * @dot
      if sideways.crosses(x) { @plot(x, sideways.x_at(x, side)) }
    }
  }
}

fn Canvas.draw_chord(edit self, line: Chord, name: Str) {
  (back, front, at) = (@column(line.back.x), @column(line.front.x), @row(line.track))
  edit row = @rows[at]
  for column in back..front { row.cells[column] = '=' }
  row.cells[back] = 'R'
  row.cells[front] = 'D'
  row.names.push(name)
}

// A miss that's clear of the outline is never rounded into one of its rows.
fn Canvas.row_of_miss(self, track: F64, outline: Outline?) -> Int {
  shape = outline else return @row(track)
  if track >= shape.top {
    min(@row(track), @row(shape.top) - 1)
  } else {
    max(@row(track), @row(shape.bottom) + 1)
  }
}

// Returns false if the row is off the canvas.
fn Canvas.draw_miss(edit self, at: Int, name: Str) -> Bool {
  edit row = @rows.get(at) else return false
  for column in 0..row.cells.size by 2 { row.cells[column] = '-' }
  row.names.push("{name} (miss)")
  true
}

fn Row.text(self) -> Text {
  var label = printf.replace_control_chars(@names.first_items(max_names_per_row).join(", "))
  if @names.size > max_names_per_row { label.add(" and {@names.size - max_names_per_row} more") }
  "{@cells.utf8_lossy()}  {label}".trim_end()
}

fn Canvas.text(self) -> Text { @rows.map(row => row.text()).join("\n").trim_chars("\n") }

// Returns none if there's no chord to draw.
pub fn draw(observations: [Observation], outline: Outline?) -> Drawing? {
  chords = chord.chords_in(observations)
  if not chords.any(line => line.length() > 0.0) { return none }

  var canvas = Canvas(bounds_of(chords, outline))
  if outline is some(shape) { canvas.draw_outline(shape) }

  var misses_left_out = 0
  for seen in observations {
    if seen.finding is not :miss { continue }
    if not canvas.draw_miss(canvas.row_of_miss(seen.track, outline), seen.name) {
      misses_left_out += 1
    }
  }

  for seen in observations {
    if seen.finding is :chord(line, _) { canvas.draw_chord(line, seen.name) }
  }

  Drawing { text: canvas.text(), km_per_column: canvas.dot, misses_left_out }
}
