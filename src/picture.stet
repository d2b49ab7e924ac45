// A drawing of the ground as a camera sees it. Lines are made of braille dots, of which a cell has
// two across and four down, so that a dot is square.
import math { tau }
import extra/tui { Color, Frame, Style }
import ./camera { Camera }
import ./ground { Point, sheet_height, sheet_width }

// Lengths are in dots, so that a line looks the same at every zoom.
pub data Pen {
  color: Color,
  dash: F64 = 1.0,
  gap: F64 = 0.0,
  // How far the line spreads to each side.
  spread: F64 = 0.0,
  // Where two such lines cross, both keep their dots, so that the crossing can be seen exactly.
  mixes: Bool = false,
  // A faint line goes only where nothing else has been drawn or written.
  is_faint: Bool = false,
}

// A symbol is bold. A filler is a tree, or the space around a name.
type Role = symbol | name | filler

type Cell {
  background: Color = :usual,
  color: Color = :usual,
  dots: u8 = 0,
  mixes: Bool = false,
  // Writing hides the dots.
  letter: Char? = none,
  role: Role = :filler,
  is_reversed: Bool = false,
}

// What a name belongs to: a landmark or a plain trace with this symbol, or something that has no
// look-alikes.
pub type Subject = landmark(Char) | trace(Char) | other

pub data Name { place: Point, text: Text, subject: Subject = :other }

type Label { name: Name, slot: Slot }

pub type Picture {
  camera: Camera,
  left: F64,
  top: F64,
  paces_per_dot: F64,
  cells: List<Cell>,
  labels: List<Label> = [],
}

const blank_braille = 0x2800
const dot_bits: [[u8; 2]; 4] = [[0x01, 0x08], [0x02, 0x10], [0x04, 0x20], [0x40, 0x80]]

// `land` gives the color of the ground at a place on the sheet.
pub fn Picture.new(camera: Camera, land: fn(Point) -> Color) -> Picture {
  (left, top) = camera.corner()
  scale = camera.scale()
  var cells = List<Cell>()
  for row in 0..camera.rows {
    for column in 0..camera.columns {
      (x, y) = (left + column * scale, top + row * 2 * scale)
      is_on_sheet = 0 <= x < sheet_width and 0 <= y < sheet_height
      background = if is_on_sheet { land(camera.middle_of(column, row)) } else { Color.usual }
      cells.push(Cell { background })
    }
  }

  Picture { camera, left: F64(left), top: F64(top), paces_per_dot: F64(scale) / 2.0, cells }
}

fn Picture.index_of(self, column: Int, row: Int) -> Size? {
  if 0 <= column < @camera.columns and 0 <= row < @camera.rows {
    row * @camera.columns + column
  } else {
    none
  }
}

// A cell has only one color, so a dot of another color usually wipes out those that were there.
fn Picture.plot(edit self, x: F64, y: F64, pen: Pen) {
  // A whole pace stands for the middle of its square.
  (east, south) = (x + 0.5, y + 0.5)
  if not (0.0 <= east < F64(sheet_width) and 0.0 <= south < F64(sheet_height)) { return }

  across = ((east - @left) / @paces_per_dot).floor().to_int_clamped(-1, 1 << 30)
  down = ((south - @top) / @paces_per_dot).floor().to_int_clamped(-1, 1 << 30)
  index = @index_of(across.floor_div(2), down.floor_div(4)) else return
  edit cell = @cells[index]
  if pen.is_faint and cell.color != :usual and cell.color != pen.color { return }

  kept = if cell.color == pen.color or (cell.mixes and pen.mixes) { cell.dots } else { 0 }
  dots = kept | dot_bits[down.floor_mod(4)][across.floor_mod(2)]
  cell = Cell { background: cell.background, color: pen.color, dots, mixes: pen.mixes }
}

fn Pen.is_down(self, dots_along: F64) -> Bool {
  period = @dash + @gap
  dots_along - (dots_along / period).floor() * period < @dash
}

pub fn Picture.draw_path(edit self, path: [Point], pen: Pen) {
  var dots_along = 0.0
  for i in 1..path.size {
    (x, y) = (F64(path[i - 1].x), F64(path[i - 1].y))
    (dx, dy) = (F64(path[i].x) - x, F64(path[i].y) - y)

    // One step for each dot along the longer side leaves neither gaps nor clumps.
    steps = (max(dx.abs(), dy.abs()) / @paces_per_dot).ceil().to_int_clamped(1, 1 << 20)
    length = max(dx.hypot(dy), 1.0)
    aside = pen.spread * @paces_per_dot / length
    for step in 0..=steps {
      part = F64(step) / F64(steps)
      if not pen.is_down(dots_along + part * length / @paces_per_dot) { continue }
      for side in [-aside, 0.0, aside] {
        @plot(x + dx * part - dy * side, y + dy * part + dx * side, pen)
      }
    }

    dots_along += length / @paces_per_dot
  }
}

pub fn Picture.draw_circle(edit self, center: Point, paces: Size, pen: Pen) {
  radius = F64(paces)
  steps = (tau * radius / @paces_per_dot).ceil().to_int_clamped(1, 1 << 20)
  for step in 0..steps {
    angle = tau * F64(step) / F64(steps)
    @plot(F64(center.x) + radius * angle.sin(), F64(center.y) - radius * angle.cos(), pen)
  }
}

fn Picture.write(edit self, column: Int, row: Int, letter: Char, color: Color, role: Role) {
  index = @index_of(column, row) else return
  @cells[index] = Cell { background: @cells[index].background, color, letter, role }
}

pub fn Picture.stamp(edit self, place: Point, symbol: Char, color: Color) {
  (column, row) = @camera.cell_of(place)
  if place.is_on_sheet() { @write(column, row, symbol, color, :symbol) }
}

fn Picture.is_blank(self, column: Int, row: Int) -> Bool {
  @index_of(column, row) is some(index)
    and @cells[index].background is not :usual
    and @cells[index].letter is none
    and @cells[index].dots == 0
}

pub fn Picture.has_label(self, place: Point) -> Bool {
  @labels.any(label => label.name.place == place)
}

// The cells that a name would take, starting at `column`.
type Slot { column: Int, row: Int, width: Int }

// Two names in a row need a space between them.
fn Slot.meets(self, other: Slot) -> Bool {
  @row == other.row and @column <= other.column + other.width and other.column <= @column + @width
}

// The cells in its row that have one cell or none between them and the slot.
fn Slot.cells_beside(self) -> [(Int, Int); 4] {
  [(@column - 2, @row), (@column - 1, @row), (@column + @width, @row), (@column + @width + 1, @row)]
}

// The places for a name that look best: beside a cell, or squarely above or below it.
fn usual_slots(column: Int, row: Int, width: Int) -> List<Slot> {
  var starts: List<(Int, Int)> = [(column + 2, row), (column - 1 - width, row)]
  for x in [column - width / 2, column, column + 1 - width] {
    starts.extend([(x, row + 1), (x, row - 1)])
  }

  starts.map(((x, y)) => Slot { column: x, row: y, width })
}

// Whether the slot is blank, and so is the cell at each end.
fn Picture.is_clear(self, slot: Slot) -> Bool {
  every i in -1..=slot.width { @is_blank(slot.column + i, slot.row) }
}

// Whether a name in this slot would put a landmark's name on one of its look-alikes, or a
// look-alike's name on a landmark.
fn Picture.would_mislead(self, name: Name, slot: Slot) -> Bool {
  own = @camera.cell_of(name.place)
  slot.cells_beside().any(
    cell => cell != own and match name.subject {
      :landmark(symbol) =>
        @index_of(cell.0, cell.1) is some(index) and @cells[index].letter == symbol
      :trace(symbol) => @labels.any(label => {
        label.name.subject == :landmark(symbol) and @camera.cell_of(label.name.place) == cell
      })
      :other => false
    }
  )
}

fn Picture.write_name(edit self, name: Name, slot: Slot, color: Color) {
  @labels.push(Label { name, slot })
  for i, letter in name.text.char_list() { @write(slot.column + i, slot.row, letter, color, :name) }

  // The spaces keep trees away from the name.
  for end in [slot.column - 1, slot.column + slot.width] {
    if @is_blank(end, slot.row) { @write(end, slot.row, ' ', color, :filler) }
  }
}

// Writes a name next to its place, if that has none yet and there's clear room. It never hides a
// symbol. Only a landmark's name hides a line, and only if all of that room is beside look-alikes.
pub fn Picture.label(edit self, name: Name, color: Color) {
  if not @camera.shows(name.place) or @has_label(name.place) { return }

  (column, row) = @camera.cell_of(name.place)
  clear = usual_slots(column, row, name.text.char_count()).filter(slot => @is_clear(slot))
  if clear.first_where(each_slot => not @would_mislead(name, each_slot)) is some(slot) {
    @write_name(name, slot, color)
  } else if name.subject is :landmark(_) and not clear.is_empty() {
    @label_over_lines([name], color)
  }
}

fn Picture.has_writing(self, column: Int, row: Int) -> Bool {
  @index_of(column, row) is some(index) and @cells[index].letter is not none
}

// A slot that doesn't fit in the window has none.
fn Picture.cells_in(self, slot: Slot) -> [Cell] {
  first = @index_of(slot.column, slot.row) else return []
  last = @index_of(slot.column + slot.width - 1, slot.row) else return []
  @cells[first..=last]
}

// Every slot for a name that hides nothing but lines and wouldn't mislead, the best first.
fn Picture.slots_over_lines(self, name: Name) -> List<Slot> {
  if not @camera.shows(name.place) { return [] }

  (column, row) = @camera.cell_of(name.place)
  width = name.text.char_count()
  var slots = usual_slots(column, row, width)
  for x in column - 1 - width..=column + 2 {
    for y in [row + 1, row - 1, row] { slots.push_unique(Slot { column: x, row: y, width }) }
  }

  slots.retain(slot => {
    @cells_in(slot).count(cell => cell.background is not :usual and cell.letter is none) == width
      and not @labels.any(label => label.slot.meets(slot))
      and not @would_mislead(name, slot)
  })

  // A name that touches a symbol is hard to read, and may seem to belong to the wrong one.
  slots.sorted_by(
    slot => (
      @has_writing(slot.column - 1, slot.row) or @has_writing(slot.column + width, slot.row),
      @cells_in(slot).count(cell => cell.dots != 0),
      not @is_clear(slot),
    )
  )
}

// Picks a slot for as many names as can have one. Each name takes the first of its `choices` that
// doesn't crowd out a later name.
fn share_out(choices: [List<Slot>]) -> List<Slot?> {
  if choices.is_empty() { return [] }

  without_first = share_out(choices[1..])
  for slot in choices[0] {
    others = share_out(choices[1..].map(slots => slots.filter(other => not other.meets(slot))))
    if others.count(pick => pick is none) == without_first.count(pick => pick is none) {
      return [some(slot)] + others
    }
  }

  [none] + without_first
}

// Writes names that mustn't be left out. Where there's no clear room they cover lines, but never a
// symbol or each other. Call this before `label`, which would take their room.
pub fn Picture.label_over_lines(edit self, names: [Name], color: Color) {
  choices = names.map(name => @slots_over_lines(name))
  for i, choice in share_out(choices) {
    if choice is some(slot) { @write_name(names[i], slot, color) }
  }
}

// Fills the blank cells of the sheet with whatever `pattern` says grows there, except beside the
// name of a landmark that looks the same.
pub fn Picture.scatter(edit self, color: Color, pattern: fn(Point) -> Char?) {
  for row in 0..@camera.rows {
    for column in 0..@camera.columns {
      if not @is_blank(column, row) { continue }
      letter = pattern(@camera.middle_of(column, row)) else continue
      would_seem_named = @labels.any(label => {
        label.name.subject == :landmark(letter) and label.slot.cells_beside().has((column, row))
      })

      if not would_seem_named { @write(column, row, letter, color, :filler) }
    }
  }
}

// Lights up the cell of a place and brackets it, without hiding a line, a symbol or a name. What's
// in the cell shows in `ink`.
pub fn Picture.highlight(edit self, place: Point, color: Color, ink: Color) {
  (column, row) = @camera.cell_of(place)
  for (side, bracket) in [(column - 1, '['), (column + 1, ']')] {
    if @index_of(side, row) is some(next)
        and @cells[next].dots == 0
        and @cells[next].role is :filler {
      @write(side, row, bracket, color, :symbol)
    }
  }

  index = @index_of(column, row) else return
  edit cell = @cells[index]
  if cell.shown() == ' ' and cell.role is :filler { cell.letter = '+' }

  // Reversing the cell makes it show on a terminal that has no colors.
  (cell.color, cell.background, cell.is_reversed) = (color, ink, true)
}

// Peels this picture back within a circle, to show another that was drawn through the same camera.
pub fn Picture.peel(edit self, beneath: Picture, center: Point, paces: u16) {
  for row in 0..@camera.rows {
    for column in 0..@camera.columns {
      index = row * @camera.columns + column
      if @cells[index].background is :usual { continue }
      if @camera.middle_of(column, row).is_within(paces, center) {
        @cells[index] = beneath.cells[index]
      }
    }
  }
}

fn Cell.shown(self) -> Char {
  if @letter is some(letter) { return letter }
  if @dots == 0 { return ' ' }
  Char.of(blank_braille + u32(@dots)) else panic("every braille pattern is a character")
}

pub fn Picture.paint(self, edit frame: Frame) {
  for index, cell in @cells {
    style = Style {
      color: cell.color,
      background: cell.background,
      bold: cell.role is :symbol,
      reverse: cell.is_reversed,
    }

    frame.put(index % @camera.columns, index / @camera.columns, "{cell.shown()}", style)
  }
}
