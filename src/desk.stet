// The player's cursor, her measurements, her guesses and her view of the map. The cursor is a place
// on the ground and not a cell of the screen, so the zoom has no say in where it is.
import ./camera { Camera }
import ./chart { Site }
import ./ground { Point, sheet_center }
import ./guesses { Guesses }
import ./measuring { Draft, Fault, Measure, Tool }
import ./scenery { Era }

pub type Desk {
  pub readonly camera: Camera = Camera.new(),
  pub readonly cursor: Point = sheet_center,
  // Every measurement, in the order laid, including those that are put away.
  pub readonly laid: List<Measure> = [],
  pub readonly draft: Draft? = none,
  pub readonly guesses: Guesses,
  pub readonly is_search_over: Bool = false,
  // What had been laid when the search ended, and hasn't been laid again since.
  from_search: List<Measure> = [],
  // One for each change that can be taken back, the latest last. They're frozen because the screen
  // copies the whole game at every key.
  history: List<Frozen<Snapshot>> = [],
}
  claim @cursor.is_on_sheet()
  claim every past in @history { @may_return_to(past.value) }

// Where a change was made, and what the desk held before it.
type Snapshot {
  place: Point,
  laid: List<Measure>,
  guesses: Guesses,
  is_search_over: Bool,
  from_search: List<Measure>,
}

// Taking back never crosses the end of the search, and after that it changes no guess.
spec fn Desk.may_return_to(self, past: Snapshot) -> Bool {
  if not @is_search_over { return not past.is_search_over }

  past.is_search_over and identical(past.guesses, @guesses)
}

pub fn Desk.new(take candidates: List<Site> = []) -> Desk { Desk { guesses: Guesses(candidates) } }

pub spec fn Desk.differs_only_in_view(self, before: Desk) -> Bool {
  identical(self, Desk { ..before, camera: @camera })
}

pub spec fn Desk.differs_only_in_guesses(self, before: Desk) -> Bool {
  identical(self, Desk { ..before, guesses: @guesses, history: @history })
}

// The same measurements in the same order, on the same maps, and the same guesses.
pub spec fn Desk.has_work_of(self, other: Desk) -> Bool {
  @laid == other.laid
    and @is_search_over == other.is_search_over
    and @from_search == other.from_search
    and @guesses == other.guesses
}

// This one measurement has been taken up since `before`, and the others are in the same order.
pub spec fn Desk.lacks_only(self, taken: Measure, before: Desk) -> Bool {
  @laid.size == before.laid.size - 1
    and @laid.filter(other => other != taken) == before.laid.filter(other => other != taken)
}

pub spec fn Desk.has_history_of(self, other: Desk) -> Bool { identical(@history, other.history) }

// The history has gained a snapshot of `before` if the work has changed, and otherwise nothing.
pub spec fn Desk.has_record_of(self, before: Desk) -> Bool {
  if @has_work_of(before) { return @has_history_of(before) }

  @history.last() is some(latest)
    and identical(latest.value, before.snapshot(latest.place))
    and identical(@history[..@history.size - 1], before.history[..])
}

pub spec fn Desk.change_count(self) -> Int { @history.size }

pub fn Desk.resize(edit self, columns: Size, rows: Size) {
  claim @differs_only_in_view(old self)

  @camera.resize(columns, rows)
  @camera.follow(@cursor)
}

pub fn Desk.zoom_in(edit self) {
  claim @differs_only_in_view(old self)

  @camera.zoom_in(@cursor)
}

pub fn Desk.zoom_out(edit self) {
  claim @differs_only_in_view(old self)

  @camera.zoom_out(@cursor)
}

// A place that's off the sheet is out of the cursor's reach.
pub fn Desk.go_to(edit self, place: Point) {
  if not place.is_on_sheet() { return }
  @cursor = place
  @camera.follow(place)
}

// Shows the whole sheet, with the cursor on the disk. What was done in the search can no longer be
// taken back.
pub fn Desk.end_search(edit self, disk: Point) {
  @is_search_over = true
  @from_search = @laid
  @history.clear()
  @camera.zoom_out_fully()
  @go_to(disk)
}

// No trace is out once the search is over, though the guesses are kept to be marked.
pub fn Desk.is_out(self, place: Point) -> Bool { not @is_search_over and @guesses.is_out(place) }

fn Desk.is_put_away(self, measure: Measure) -> Bool {
  @is_out(measure.from) or (measure.tool is :line and @is_out(measure.to))
}

// The measurements that aren't put away.
pub fn Desk.showing(self) -> List<Measure> {
  // Without guesses, or after the search, they're all back as they were laid.
  claim if @guesses.struck.is_empty() or @is_search_over { result == @laid }

  @laid.filter(measure => not @is_put_away(measure))
}

pub fn Desk.laid_since_search(self) -> List<Measure> {
  if not @is_search_over { return [] }
  @laid.filter(measure => not @from_search.has(measure))
}

// The measurements that belong on a map. Those laid during the search are left off the old one.
pub fn Desk.measures_on(self, era: Era) -> List<Measure> {
  match era {
    :then => @laid_since_search()
    :now => @showing()
  }
}

// The cursor lands exactly on the first of `marks` that shares its new cell, so that measuring or
// probing there gives the same answer however coarse the zoom.
pub fn Desk.step(edit self, columns: i8, rows: i8, marks: [Point]) {
  place = @camera.shifted(@cursor, columns, rows)
  cell = @camera.cell_of(place)
  @go_to(marks.first_where(mark => @camera.cell_of(mark) == cell) else place)
}

// Slides the map, and takes the cursor along.
pub fn Desk.pan(edit self, columns: i8, rows: i8, marks: [Point]) {
  @camera.pan(columns, rows)
  @step(columns, rows, marks)
}

pub fn Desk.edit_guesses(edit self, change: fn(edit Guesses)) {
  proved require not @is_search_over

  snapshot = @snapshot(@cursor)
  change(edit @guesses)
  @record_if_changed(snapshot)
}

// Starts measuring from the cursor, or finishes if this tool is already in hand.
pub fn Desk.use_tool(edit self, tool: Tool) {
  if @draft?.tool == tool { @lay_draft() } else { @draft = Draft(tool, @cursor) }
}

pub fn Desk.edit_draft(edit self, change: fn(edit Draft)) {
  if edit @draft is some(draft) { change(edit draft) }
}

pub fn Desk.drop_draft(edit self) { @draft = none }

pub fn Desk.drafted(self) -> Measure? {
  draft = try @draft
  draft.measure(@cursor) catch Fault(_) { return none }
}

pub fn Desk.lay_draft(edit self) {
  // What's laid is just what was drafted, and a draft that makes no measurement changes nothing.
  spec wanted = (old self).drafted()
  claim if wanted is none { identical(self, old self) }
  claim every measure in @laid { (old @laid).has(measure) or wanted == measure }
  claim if wanted is some(made) and made.paces() > 0 { @laid.last() == made }

  measure = @drafted() else return
  @lay(measure)
}

// Makes the last measurement again, from the cursor.
pub fn Desk.repeat_last(edit self) {
  last = @laid.last() else return
  @lay(last.moved_to(@cursor))
}

// The cursor walks to the end of a line, ready to probe there. Nothing is put away as it's laid.
fn Desk.lay(edit self, measure: Measure) {
  claim if measure.paces() > 0 { @laid.last() == measure and not @is_put_away(measure) }
  claim every other in old @laid { @laid.has(other) }
  claim @has_record_of(old self)

  @draft = none
  if measure.paces() == 0 { return }

  snapshot = @snapshot(measure.from)
  @laid.retain(other => other != measure)
  @laid.push(measure)
  @from_search.retain(other => other != measure)
  @restore_if_out(measure.from)
  if measure.tool is :line {
    @restore_if_out(measure.to)
    @go_to(measure.to)
  }

  @record_if_changed(snapshot)
}

fn Desk.restore_if_out(edit self, place: Point) {
  if @is_out(place) { @guesses.restore(place) }
}

pub fn Desk.take_up(edit self, measure: Measure) {
  proved require @showing().has(measure)

  // What's put away stays, in its order.
  spec before = old self
  claim @laid.filter(other => before.is_put_away(other))
    == before.laid.filter(other => before.is_put_away(other))
  claim @lacks_only(measure, before)
  claim @has_record_of(before)

  position = @laid.find(measure) else panic("whatever shows was laid")
  snapshot = @snapshot(@cursor)
  _ = @laid.remove(position)
  @record_if_changed(snapshot)
}

pub fn Desk.take_up_all(edit self) {
  claim @has_record_of(old self)

  snapshot = @snapshot(@cursor)
  @laid.clear()
  @record_if_changed(snapshot)
}

fn Desk.snapshot(self, place: Point) -> Snapshot {
  Snapshot {
    place,
    laid: @laid,
    guesses: @guesses,
    is_search_over: @is_search_over,
    from_search: @from_search,
  }
}

fn Desk.record_if_changed(edit self, take before: Snapshot) {
  proved require @may_return_to(before)

  if @snapshot(before.place) != before { @history.push(Frozen.of(before)) }
}

// Takes back the last change. Returns false if there's none.
pub fn Desk.take_back(edit self) -> Bool {
  claim if old @is_search_over { identical(@guesses, old @guesses) }

  snapshot = @history.pop() else return false
  (@laid, @guesses, @from_search) = (snapshot.laid, snapshot.guesses, snapshot.from_search)
  @go_to(snapshot.place)
  true
}
