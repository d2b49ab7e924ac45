// Lays out the names on a picture, each next to its place.
import extra/tui { Color }
import ./ground { Point }
import ./picture { Picture }

// What a name belongs to: a landmark or a plain trace with this symbol, or something that has no
// look-alikes.
pub type Subject = landmark(Char) | trace(Char) | other

pub data Name { place: Point, text: Text, subject: Subject = :other }

// The cells that a name would take, starting at `column`.
type Slot { column: Int, row: Int, width: Int }

type Label { name: Name, slot: Slot }

// A picture, and the names that have been written on it.
pub type Lettering { pub drawing: Picture, labels: List<Label> = [] }

// Starts with the names that mustn't be left out, so that no other takes their room. Where there's
// no clear room they cover lines, but never a symbol or each other. A name keeps clear only of
// what's already there, so the drawing needs all of its symbols by now.
pub fn Lettering.new(take drawing: Picture, foremost: [Name], color: Color) -> Lettering {
  var names = Lettering { drawing }
  choices = foremost.map(name => names.slots_over_lines(name))
  for i, choice in share_out(choices) {
    if choice is some(slot) { names.write(foremost[i], slot, color) }
  }

  names
}

// Writes a name, if its place has none yet and there's clear room. It never hides a symbol. Only a
// landmark's name hides a line, and only if all of that room is beside look-alikes.
pub fn Lettering.add(edit self, name: Name, color: Color) {
  if not @drawing.camera.shows(name.place) or @has_name(name.place) { return }

  (column, row) = @drawing.camera.cell_of(name.place)
  clear = usual_slots(column, row, name.text.char_count()).filter(slot => @is_clear(slot))
  if clear.first_where(each_slot => not @would_mislead(name, each_slot)) is some(slot) {
    @write(name, slot, color)
  } else if name.subject is :landmark(_) and not clear.is_empty() {
    if @slots_over_lines(name).first() is some(slot) { @write(name, slot, color) }
  }
}

pub fn Lettering.has_name(self, place: Point) -> Bool {
  @labels.any(label => label.name.place == place)
}

// Fills the cells that are still blank with whatever `pattern` says grows there, unless a name
// would seem to be its own.
pub fn Lettering.scatter(edit self, color: Color, pattern: fn(Point) -> Char?) {
  for row in 0..@drawing.camera.rows {
    for column in 0..@drawing.camera.columns {
      if not @drawing.is_blank(column, row) { continue }
      letter = pattern(@drawing.camera.middle_of(column, row)) else continue
      if not @labels.any(label => @would_misname(label.name, label.slot, (column, row), letter)) {
        @drawing.fill(column, row, letter, color)
      }
    }
  }
}

fn Lettering.write(edit self, name: Name, slot: Slot, color: Color) {
  @labels.push(Label { name, slot })
  @drawing.write_text(slot.column, slot.row, name.text, color)
}

// The rule about look-alikes: whether a name in this slot would seem to belong to another cell,
// which shows `letter`. That's so of a landmark's name beside a symbol like its own, and of a plain
// name beside a look-alike that's been named as a landmark.
fn Lettering.would_misname(self, name: Name, slot: Slot, cell: (Int, Int), letter: Char) -> Bool {
  if not slot.cells_beside().has(cell) or cell == @drawing.camera.cell_of(name.place) {
    return false
  }

  match name.subject {
    :landmark(symbol) => letter == symbol
    :trace(symbol) => @labels.any(label => {
      label.name.subject == :landmark(symbol) and @drawing.camera.cell_of(label.name.place) == cell
    })
    :other => false
  }
}

fn Lettering.would_mislead(self, name: Name, slot: Slot) -> Bool {
  slot.cells_beside().any(cell => {
    @drawing.letter_at(cell.0, cell.1) is some(letter) and @would_misname(name, slot, cell, letter)
  })
}

// Two names in a row need a space between them.
fn Slot.meets(self, other: Slot) -> Bool {
  @row == other.row and @column <= other.column + other.width and other.column <= @column + @width
}

// The cells in its row that have one cell or none between them and the slot.
fn Slot.cells_beside(self) -> [(Int, Int); 4] {
  [(@column - 2, @row), (@column - 1, @row), (@column + @width, @row), (@column + @width + 1, @row)]
}

// The places for a name that look best: beside a cell, or squarely above or below it.
fn usual_slots(column: Int, row: Int, width: Int) -> List<Slot> {
  var starts: List<(Int, Int)> = [(column + 2, row), (column - 1 - width, row)]
  for x in [column - width / 2, column, column + 1 - width] {
    starts.extend([(x, row + 1), (x, row - 1)])
  }

  starts.map(((x, y)) => Slot { column: x, row: y, width })
}

// Whether the slot is blank, and so is the cell at each end.
fn Lettering.is_clear(self, slot: Slot) -> Bool {
  every i in -1..=slot.width { @drawing.is_blank(slot.column + i, slot.row) }
}

// Every slot for a name that hides nothing but lines and wouldn't mislead, the best first.
fn Lettering.slots_over_lines(self, name: Name) -> List<Slot> {
  if not @drawing.camera.shows(name.place) { return [] }

  (column, row) = @drawing.camera.cell_of(name.place)
  width = name.text.char_count()
  var slots = usual_slots(column, row, width)
  for x in column - 1 - width..=column + 2 {
    for y in [row + 1, row - 1, row] { slots.push_unique(Slot { column: x, row: y, width }) }
  }

  slots.retain(slot => {
    @drawing.has_room(slot.column, slot.row, width)
      and not @labels.any(label => label.slot.meets(slot))
      and not @would_mislead(name, slot)
  })

  // A name that touches a symbol is hard to read, and may seem to belong to the wrong one.
  slots.sorted_by(
    slot => (
      [slot.column - 1, slot.column + width].any(x => @drawing.letter_at(x, slot.row) is not none),
      @drawing.dotted_count(slot.column, slot.row, width),
      not @is_clear(slot),
    )
  )
}

// Picks a slot for as many names as can have one. Each name takes the first of its `choices` that
// doesn't crowd out a later name.
fn share_out(choices: [List<Slot>]) -> List<Slot?> {
  if choices.is_empty() { return [] }

  without_first = share_out(choices[1..])
  for slot in choices[0] {
    others = share_out(choices[1..].map(slots => slots.filter(other => not other.meets(slot))))
    if others.count(pick => pick is none) == without_first.count(pick => pick is none) {
      return [some(slot)] + others
    }
  }

  [none] + without_first
}
