// Measuring lines and circles. They are made of places on the ground, and never see the camera.
import ./ground { Degrees, Point }

pub type Tool = line | circle
pub type Digit = u8 where it <= 9

// A circle is centered on `from`, and passes through `to`.
pub data Measure { tool: Tool, from: Point, to: Point }

pub fn Measure.paces(self) -> Size { @from.paces_to(@to) }

pub fn Measure.bearing(self) -> Degrees { @from.bearing_to(@to) }

// The same measurement, made from another place.
pub fn Measure.moved_to(self, start: Point) -> Measure {
  claim result.from == start and result.paces() == @paces()
  claim result.tool == @tool and result.bearing() == @bearing()

  to = Point { x: start.x + @to.x - @from.x, y: start.y + @to.y - @from.y }
  Measure { tool: @tool, from: start, to }
}

// Where on the sheet the lines that were laid end, the latest first.
pub fn line_ends(laid: [Measure]) -> List<Point> {
  laid.reversed().filter_map(measure => {
    if measure.tool is :line and measure.to.is_on_sheet() { measure.to } else { none }
  })
}

const full_turn = 360

// The two numbers that can be typed.
pub table Field | most: Int | unit: Str {
  paces         | 999       | " paces"
  bearing       | full_turn | "°"
}

// Why a draft makes no measurement.
pub type Fault = not_whole | too_large(Field)

// A point keeps the mark that it was typed with, which in a circle may be a comma.
type Keystroke = digit(Field, Digit) | point(Field, Char) | comma

const most_decimals = 3

// A line that's given only a bearing is long enough for any sighting.
const sighting_paces = 250

// A measurement that's still being made. It follows the cursor, except in what has been typed.
pub type Draft { pub readonly tool: Tool, pub readonly anchor: Point, typed: List<Keystroke> = [] }

pub fn Draft.new(tool: Tool, anchor: Point) -> Draft { Draft { tool, anchor } }

// Where the next digit goes. Each comma switches to the other number.
pub fn Draft.field(self) -> Field {
  if @typed.count(key => key is :comma) % 2 == 1 { :bearing } else { :paces }
}

pub fn Draft.as_typed(self, field: Field) -> Text {
  var text = ""
  for key in @typed {
    if key is :digit(owner, digit) and owner == field { text.add_int(digit) }
    if key is :point(owner, mark) and owner == field { text.push_char(mark) }
  }

  text
}

// The value of a number's digits before any point, or none if it has no such digits.
fn Draft.whole_part(self, field: Field) -> Int? {
  var whole: Int? = none
  for key in @typed {
    if key is :point(owner, _) and owner == field { break }
    if key is :digit(owner, digit) and owner == field { whole = 10 * (whole else 0) + digit }
  }

  whole
}

// How many digits follow a number's point, if it has one.
fn Draft.decimals(self, field: Field) -> Size? {
  point = try @typed.find_where(key => key is :point(owner, _) and owner == field)
  @typed[point..].count(key => key is :digit(owner, _) and owner == field)
}

fn Draft.has_point(self, field: Field) -> Bool { @decimals(field) is not none }

// A point is the first thing to correct, so 1000.5 isn't called too large.
pub fn Draft.fault_in(self, field: Field) -> Fault? {
  if @has_point(field) { return :not_whole }
  if @whole_part(field) is some(whole) and whole > field.most { :too_large(field) } else { none }
}

// A point in either number comes first, and then the paces.
fn Draft.first_fault(self) -> Fault? {
  in_bearing = @fault_in(:bearing)
  if in_bearing is some(:not_whole) { in_bearing } else { @fault_in(:paces) else in_bearing }
}

// A circle has no bearing to switch to, so its comma is a decimal one.
pub fn Draft.type_comma(edit self) {
  if @tool is :circle { @type_point(',') } else { @typed.push(:comma) }
}

pub fn Draft.type_point(edit self, mark: Char = '.') {
  field = @field()
  if not @has_point(field) { @typed.push(:point(field, mark)) }
}

// A number that's too large takes no more digits, except after a point.
pub fn Draft.type_digit(edit self, digit: Digit) {
  field = @field()
  is_full = if @decimals(field) is some(count) {
    count == most_decimals
  } else {
    @fault_in(field) is some(:too_large(_))
  }

  if not is_full { @typed.push(:digit(field, digit)) }
}

// Takes back the last digit, point or comma.
pub fn Draft.backspace(edit self) { _ = @typed.pop() }

// Fails with a Fault while a number has a point or is too large.
pub fn Draft.measure(self, cursor: Point) -> Measure {
  spec too_long = @whole_part(:paces) is some(typed) and typed > 999
  spec too_wide = @whole_part(:bearing) is some(typed) and typed > 360
  spec is_fractional = @typed.any(key => key is :point(_, _))
  claim fails == (too_long or too_wide or is_fractional)
  claim if succeeds { result.tool == @tool and result.from == @anchor }
  claim if succeeds and @whole_part(:paces) is some(typed) { result.paces() == typed }

  if @first_fault() is some(fault) { fail fault }

  (typed_paces, typed_bearing) = (@whole_part(:paces), @whole_part(:bearing))
  by_eye = Measure { tool: @tool, from: @anchor, to: cursor }
  if typed_paces is none and typed_bearing is none { return by_eye }

  paces = typed_paces else if cursor == @anchor { sighting_paces } else { by_eye.paces() }
  bearing = typed_bearing.map(degrees => degrees % full_turn) else by_eye.bearing()
  Measure { ..by_eye, to: @anchor.toward(bearing, u16(paces)) }
}
