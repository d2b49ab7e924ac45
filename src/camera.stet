// Which part of the sheet the map's window shows, and at what scale.
//
// A cell of the terminal is about twice as tall as it is wide, so it covers `scale` paces from west
// to east and twice that from north to south. Cells are counted from the sheet's corner, so that
// panning never changes which places share a cell.
import ./ground { Point, sheet_center, sheet_height, sheet_width }

// Paces for each column.
pub type Scale = Int where 1 <= it <= 16

// The map scrolls when the cursor comes this close to the window's edge.
const edge_columns = 6
const edge_rows = 3

pub type Camera {
  pub readonly columns: Size = 0,
  pub readonly rows: Size = 0,
  // How many times the scale that shows the whole sheet has been halved.
  halvings: Size = 0,
  center: Point = sheet_center,
}

pub fn Camera.new() -> Camera { Camera {} }

pub fn Camera.resize(edit self, columns: Size, rows: Size) { (@columns, @rows) = (columns, rows) }

// A window that's too small for the whole sheet scrolls, even at the widest scale.
pub fn Camera.scale(self) -> Scale {
  across = sheet_width.ceil_div(max(@columns, 1))
  down = sheet_height.ceil_div(2 * max(@rows, 1))
  max(across, down).clamp(1, 16).ceil_div(1 << @halvings)
}

pub fn Camera.zoom_in(edit self, on: Point) {
  if @scale() > 1 { @halvings += 1 }
  @center = on
}

pub fn Camera.zoom_out(edit self, on: Point) {
  before = @scale()
  while @halvings > 0 and @scale() == before { @halvings -= 1 }
  @center = on
}

pub fn Camera.zoom_out_fully(edit self) { @halvings = 0 }

// Scrolls no further than it takes to keep `cursor` clear of the window's edges.
pub fn Camera.follow(edit self, cursor: Point) {
  across = max(@columns / 2 - edge_columns, 0) * @scale()
  down = max(@rows / 2 - edge_rows, 0) * 2 * @scale()
  @center = Point {
    x: @center.x.clamp(cursor.x - across, cursor.x + across),
    y: @center.y.clamp(cursor.y - down, cursor.y + down),
  }
}

pub fn Camera.pan(edit self, columns: i8, rows: i8) { @center = @shifted(@center, columns, rows) }

// Returns the place that's this many cells away, stopping at the sheet's edge.
pub fn Camera.shifted(self, from: Point, columns: i8, rows: i8) -> Point {
  claim result.is_on_sheet()

  Point {
    x: (from.x + Int(columns) * @scale()).clamp(0, sheet_width - 1),
    y: (from.y + Int(rows) * 2 * @scale()).clamp(0, sheet_height - 1),
  }
}

// The ground at the window's top left corner, which is off the sheet if the sheet fits inside it.
pub fn Camera.corner(self) -> (Int, Int) {
  width = @scale()
  height = 2 * width
  (
    first_cell(@center.x / width, @columns, sheet_width.ceil_div(width)) * width,
    first_cell(@center.y / height, @rows, sheet_height.ceil_div(height)) * height,
  )
}

fn first_cell(middle: Int, window: Size, sheet: Int) -> Int {
  if window >= sheet {
    (sheet - window) / 2
  } else {
    (middle - window / 2).clamp(0, sheet - window)
  }
}

// The column and row in which a place appears. They may be outside the window.
pub fn Camera.cell_of(self, place: Point) -> (Int, Int) {
  (left, top) = @corner()
  ((place.x - left).floor_div(@scale()), (place.y - top).floor_div(2 * @scale()))
}

// The ground in the middle of a cell that shows part of the sheet.
pub fn Camera.middle_of(self, column: Int, row: Int) -> Point {
  (left, top) = @corner()
  Point { x: left + column * @scale() + @scale() / 2, y: top + row * 2 * @scale() + @scale() }
}

pub fn Camera.shows(self, place: Point) -> Bool {
  (column, row) = @cell_of(place)
  0 <= column < @columns and 0 <= row < @rows
}
