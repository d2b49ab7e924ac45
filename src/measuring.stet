// Measuring lines and circles. They are made of places on the ground, and never see the camera.
import ./ground { Degrees, Point }

pub type Tool = line | circle
pub type Digit = u8 where it <= 9

// A circle is centered on `from`, and passes through `to`.
pub data Measure { tool: Tool, from: Point, to: Point }

pub fn Measure.paces(self) -> Size { @from.paces_to(@to) }

pub fn Measure.bearing(self) -> Degrees { @from.bearing_to(@to) }

// The same measurement, made from another place.
pub fn Measure.moved_to(self, start: Point) -> Measure {
  claim result.from == start and result.paces() == @paces()
  claim result.tool == @tool and result.bearing() == @bearing()

  to = Point { x: start.x + @to.x - @from.x, y: start.y + @to.y - @from.y }
  Measure { tool: @tool, from: start, to }
}

const max_typed_paces = 999
const full_turn = 360

// A line that's given only a bearing is long enough for any sighting.
const sighting_paces = 250

// A measurement that's still being made. It follows the cursor, except in what has been typed.
pub type Draft {
  pub readonly tool: Tool,
  pub readonly anchor: Point,
  pub readonly typed_paces: u16? = none,
  pub readonly typed_bearing: u16? = none,
  pub readonly is_typing_bearing: Bool = false,
}

pub fn Draft.new(tool: Tool, anchor: Point) -> Draft { Draft { tool, anchor } }

pub fn Draft.switch_field(edit self) {
  @is_typing_bearing = @tool is :line and not @is_typing_bearing
}

// A digit that would make the number too large is ignored.
pub fn Draft.type_digit(edit self, digit: Digit) {
  limit = if @is_typing_bearing { full_turn } else { max_typed_paces }
  edit field = if @is_typing_bearing { @typed_bearing } else { @typed_paces }
  longer = Int(field else 0) * 10 + digit
  if longer <= limit { field = u16(longer) }
}

pub fn Draft.erase_digit(edit self) {
  if @typed_bearing is none { @is_typing_bearing = false }
  edit field = if @is_typing_bearing { @typed_bearing } else { @typed_paces }
  field = if field is some(number) and number >= 10 { number / 10 } else { none }
}

pub fn Draft.measure(self, cursor: Point) -> Measure {
  by_eye = Measure { tool: @tool, from: @anchor, to: cursor }
  if @typed_paces is none and @typed_bearing is none { return by_eye }

  paces = @typed_paces else if cursor == @anchor { sighting_paces } else { u16(by_eye.paces()) }
  bearing = @typed_bearing.map(degrees => Int(degrees) % full_turn) else by_eye.bearing()
  Measure { ..by_eye, to: @anchor.toward(bearing, paces) }
}
