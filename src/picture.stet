// A drawing of the ground as a camera sees it. Lines are made of braille dots, of which a cell has
// two across and four down, so that a dot is square.
import math { tau }
import extra/tui { Color, Frame, Style }
import ./camera { Camera }
import ./ground { Point, sheet_height, sheet_width }

// Lengths are in dots, so that a line looks the same at every zoom.
pub data Pen {
  color: Color,
  dash: F64 = 1.0,
  gap: F64 = 0.0,
  // How far the line spreads to each side.
  spread: F64 = 0.0,
  // Where two such lines cross, both keep their dots, so that the crossing can be seen exactly.
  mixes: Bool = false,
  // A faint line goes only where nothing else has been drawn or written.
  is_faint: Bool = false,
}

// A symbol is bold. A filler is a tree, or the space around text.
type Role = symbol | text | filler

type Cell {
  background: Color = :usual,
  color: Color = :usual,
  dots: u8 = 0,
  mixes: Bool = false,
  // Writing hides the dots.
  letter: Char? = none,
  role: Role = :filler,
  is_reversed: Bool = false,
}

pub type Picture {
  pub readonly camera: Camera,
  left: F64,
  top: F64,
  paces_per_dot: F64,
  cells: List<Cell>,
}

const blank_braille = 0x2800
const dot_bits: [[u8; 2]; 4] = [[0x01, 0x08], [0x02, 0x10], [0x04, 0x20], [0x40, 0x80]]

// `land` gives the color of the ground at a place on the sheet.
pub fn Picture.new(camera: Camera, land: fn(Point) -> Color) -> Picture {
  (left, top) = camera.corner()
  scale = camera.scale()
  var cells = List<Cell>()
  for row in 0..camera.rows {
    for column in 0..camera.columns {
      (x, y) = (left + column * scale, top + row * 2 * scale)
      is_on_sheet = 0 <= x < sheet_width and 0 <= y < sheet_height
      background = if is_on_sheet { land(camera.middle_of(column, row)) } else { Color.usual }
      cells.push(Cell { background })
    }
  }

  Picture { camera, left: F64(left), top: F64(top), paces_per_dot: F64(scale) / 2.0, cells }
}

fn Picture.index_of(self, column: Int, row: Int) -> Size? {
  if 0 <= column < @camera.columns and 0 <= row < @camera.rows {
    row * @camera.columns + column
  } else {
    none
  }
}

// A cell has only one color, so a dot of another color usually wipes out those that were there.
fn Picture.plot(edit self, x: F64, y: F64, pen: Pen) {
  // A whole pace stands for the middle of its square.
  (east, south) = (x + 0.5, y + 0.5)
  if not (0.0 <= east < F64(sheet_width) and 0.0 <= south < F64(sheet_height)) { return }

  across = ((east - @left) / @paces_per_dot).floor().to_int_clamped(-1, 1 << 30)
  down = ((south - @top) / @paces_per_dot).floor().to_int_clamped(-1, 1 << 30)
  index = @index_of(across.floor_div(2), down.floor_div(4)) else return
  edit cell = @cells[index]
  if pen.is_faint and cell.color != :usual and cell.color != pen.color { return }

  kept = if cell.color == pen.color or (cell.mixes and pen.mixes) { cell.dots } else { 0 }
  dots = kept | dot_bits[down.floor_mod(4)][across.floor_mod(2)]
  cell = Cell { background: cell.background, color: pen.color, dots, mixes: pen.mixes }
}

fn Pen.is_down(self, dots_along: F64) -> Bool {
  period = @dash + @gap
  dots_along - (dots_along / period).floor() * period < @dash
}

pub fn Picture.draw_path(edit self, path: [Point], pen: Pen) {
  var dots_along = 0.0
  for i in 1..path.size {
    (x, y) = (F64(path[i - 1].x), F64(path[i - 1].y))
    (dx, dy) = (F64(path[i].x) - x, F64(path[i].y) - y)

    // One step for each dot along the longer side leaves neither gaps nor clumps.
    steps = (max(dx.abs(), dy.abs()) / @paces_per_dot).ceil().to_int_clamped(1, 1 << 20)
    length = max(dx.hypot(dy), 1.0)
    aside = pen.spread * @paces_per_dot / length
    for step in 0..=steps {
      part = F64(step) / F64(steps)
      if not pen.is_down(dots_along + part * length / @paces_per_dot) { continue }
      for side in [-aside, 0.0, aside] {
        @plot(x + dx * part - dy * side, y + dy * part + dx * side, pen)
      }
    }

    dots_along += length / @paces_per_dot
  }
}

pub fn Picture.draw_circle(edit self, center: Point, paces: Size, pen: Pen) {
  radius = F64(paces)
  steps = (tau * radius / @paces_per_dot).ceil().to_int_clamped(1, 1 << 20)
  for step in 0..steps {
    angle = tau * F64(step) / F64(steps)
    @plot(F64(center.x) + radius * angle.sin(), F64(center.y) - radius * angle.cos(), pen)
  }
}

fn Picture.write(edit self, column: Int, row: Int, letter: Char, color: Color, role: Role) {
  index = @index_of(column, row) else return
  @cells[index] = Cell { background: @cells[index].background, color, letter, role }
}

pub fn Picture.stamp(edit self, place: Point, symbol: Char, color: Color) {
  (column, row) = @camera.cell_of(place)
  if place.is_on_sheet() { @write(column, row, symbol, color, :symbol) }
}

pub fn Picture.fill(edit self, column: Int, row: Int, filler: Char, color: Color) {
  @write(column, row, filler, color, :filler)
}

pub fn Picture.write_text(edit self, column: Int, row: Int, text: Str, color: Color) {
  letters = text.char_list()
  for i, letter in letters { @write(column + i, row, letter, color, :text) }

  // The spaces keep trees and faint lines away from it.
  for end in [column - 1, column + letters.size] {
    if @is_blank(end, row) { @fill(end, row, ' ', color) }
  }
}

pub fn Picture.is_blank(self, column: Int, row: Int) -> Bool {
  @index_of(column, row) is some(index)
    and @cells[index].background is not :usual
    and @cells[index].letter is none
    and @cells[index].dots == 0
}

pub fn Picture.letter_at(self, column: Int, row: Int) -> Char? {
  @cells[try @index_of(column, row)].letter
}

// This many cells of a row, starting at `column`, or none of them if they don't all fit in the
// window.
fn Picture.cells_from(self, column: Int, row: Int, width: Int) -> [Cell] {
  first = @index_of(column, row) else return []
  last = @index_of(column + width - 1, row) else return []
  @cells[first..=last]
}

// Whether text this wide would be on the sheet and in the window, and hide nothing but dots.
pub fn Picture.has_room(self, column: Int, row: Int, width: Int) -> Bool {
  cells = @cells_from(column, row, width)
  cells.count(cell => cell.background is not :usual and cell.letter is none) == width
}

// How many cells with dots such text would hide.
pub fn Picture.dotted_count(self, column: Int, row: Int, width: Int) -> Size {
  @cells_from(column, row, width).count(cell => cell.dots != 0)
}

// Lights up the cell of a place and brackets it, without hiding a line, a symbol or a name. What's
// in the cell shows in `ink`.
pub fn Picture.highlight(edit self, place: Point, color: Color, ink: Color) {
  (column, row) = @camera.cell_of(place)
  for (side, bracket) in [(column - 1, '['), (column + 1, ']')] {
    if @index_of(side, row) is some(next)
        and @cells[next].dots == 0
        and @cells[next].role is :filler {
      @write(side, row, bracket, color, :symbol)
    }
  }

  index = @index_of(column, row) else return
  edit cell = @cells[index]
  if cell.shown() == ' ' and cell.role is :filler { cell.letter = '+' }

  // Reversing the cell makes it show on a terminal that has no colors.
  (cell.color, cell.background, cell.is_reversed) = (color, ink, true)
}

// Peels this picture back within a circle, to show another that was drawn through the same camera.
pub fn Picture.peel(edit self, beneath: Picture, center: Point, paces: u16) {
  for row in 0..@camera.rows {
    for column in 0..@camera.columns {
      index = row * @camera.columns + column
      if @cells[index].background is :usual { continue }
      if @camera.middle_of(column, row).is_within(paces, center) {
        @cells[index] = beneath.cells[index]
      }
    }
  }
}

fn Cell.shown(self) -> Char {
  if @letter is some(letter) { return letter }
  if @dots == 0 { return ' ' }
  Char.of(blank_braille + u32(@dots)) else panic("every braille pattern is a character")
}

pub fn Picture.paint(self, edit frame: Frame) {
  for index, cell in @cells {
    style = Style {
      color: cell.color,
      background: cell.background,
      bold: cell.role is :symbol,
      reverse: cell.is_reversed,
    }

    frame.put(index % @camera.columns, index / @camera.columns, "{cell.shown()}", style)
  }
}
