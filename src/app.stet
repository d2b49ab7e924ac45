// The state of the game, and what the player can do to it. It knows nothing about keys or colors.
import ./chart { Site }
import ./crossings
import ./desk { Desk }
import ./directions
import ./ground { Point, sheet_center }
import ./measuring { Digit, Measure, Tool, line_ends }
import ./scenery { Era }
import ./search { Probed, Search }
import ./season { Outcome, Seed }
import ./surveyor { DiskNumber, disks_per_season }
import ./traces { remains_of }
import ./valley { site_spacing }

pub type Command =
  | step(i8, i8)
  | pan(i8, i8)
  | zoom_in
  | zoom_out
  | next_stop
  | previous_stop
  | next_crossing
  | guess(Guess)
  | use_tool(Tool)
  | type_digit(Digit)
  | backspace
  | type_point
  | type_comma
  | lay_draft
  | drop_draft
  | repeat_last
  | take_up_last
  | take_up_all
  | take_back
  | probe
  | switch_era
  | move_on
  | open(Dialog)
  | close_dialog
  | start_new_season

pub type Guess = strike_or_restore | choose | erase_all

// Why a command had nothing to do.
pub type Refusal = last_trace | no_crossing | no_change

pub type Dialog = help | quit | report

// The new map peels back from a found disk this many paces at a time, until it's past the corners.
const peel_step = 20
const fully_peeled = 820

pub type App {
  pub readonly seed: Seed,
  pub readonly number: DiskNumber,
  // How the season's earlier searches ended.
  earlier: List<Outcome>,
  pub readonly dialog: Dialog? = none,
  pub readonly search: Search,
  pub readonly desk: Desk,
  // Which of the stops the player visited last.
  stop_index: Size? = none,
  // Where the cursor was when the player began going from one crossing to the next.
  round_start: Point? = none,
  // What came of a probe, until a command clears the message.
  pub readonly probed: Probed? = none,
  // Why a command did nothing, if the player should be told, until another clears the message.
  pub readonly refusal: Refusal? = none,
  // After a find: which map the player wants to see, and how far from the disk the old one shows.
  pub readonly era: Era = :then,
  pub readonly peeled: u16 = 0,
}
  claim @number == @earlier.size + 1
  claim if @search.status is not :found { @peeled == 0 }
  claim @desk.is_search_over == (@search.status is not :searching)
  // A search can't be skipped or restarted, and no probe is ever given back.
  claim every method {
    @is_on_disk_of(old self) and (old @search).probes.is_prefix_of(@search.probes)
      or @is_on_disk_after(old self)
      or @is_in_season_after(old self)
  }

spec fn App.is_on_disk_of(self, before: App) -> Bool {
  @seed == before.seed and @earlier == before.earlier and @search.has_survey_of(before.search)
}

spec fn ending_of(hunt: Search) -> Outcome {
  if hunt.status is :found { :found(hunt.probes.size) } else { :lost }
}

// The last search was over, and has gone on the record as it ended.
spec fn App.is_on_disk_after(self, before: App) -> Bool {
  before.search.status is not :searching
    and @seed == before.seed
    and @earlier == before.earlier + [ending_of(before.search)]
    and @search.is_untouched()
}

spec fn App.is_in_season_after(self, before: App) -> Bool {
  before.search.status is not :searching
    and before.number == 5
    and @seed == before.seed +% 1
    and @number == 1
    and @search.is_untouched()
}

pub spec fn App.differs_only_in_secrets(self, other: App) -> Bool {
  @search.differs_only_in_secrets(other.search)
    and identical(self, App { ..other, search: @search })
}

pub fn App.new(seed: Seed) -> App {
  claim result.seed == seed and result.number == 1 and result.search.is_untouched()

  App.after(seed, [])
}

// Starts on the disk that comes after these.
fn App.after(seed: Seed, take earlier: List<Outcome>) -> App {
  claim result.seed == seed and result.earlier == old earlier and result.search.is_untouched()
  claim result.desk.guesses.struck.is_empty() and result.desk.change_count() == 0

  number = DiskNumber(earlier.size + 1)
  hunt = Search(surveyor.compose(seed, number))
  App { seed, number, earlier, desk: desk_for(hunt), search: hunt }
}

fn desk_for(hunt: Search) -> Desk {
  var work = Desk(directions.sites_named(hunt.directions(), hunt.modern().candidates().sites))

  // The middle of the sheet may share a cell with a trace, and the cursor would seem to be on it.
  for trace in hunt.modern().traces {
    if trace.place.is_within(site_spacing, sheet_center) { work.go_to(trace.place) }
  }

  work
}

// How each of the season's finished searches ended.
pub fn App.outcomes(self) -> List<Outcome> {
  claim result
    == if @search.status is :searching { @earlier } else { @earlier + [ending_of(@search)] }

  var outcomes = copy @earlier
  if Outcome.of(@search) is some(latest) { outcomes.push(latest) }
  outcomes
}

fn App.move_on(edit self) {
  if @search.status is :searching { return }
  if @number == disks_per_season { @dialog = :report } else { self = App.after(@seed, @outcomes()) }
}

fn App.start_new_season(edit self) {
  if @outcomes().size == disks_per_season { self = App(@seed +% 1) }
}

pub spec fn App.differs_only_in_view(self, before: App) -> Bool {
  identical(self, App { ..before, desk: @desk }) and @desk.differs_only_in_view(before.desk)
}

pub fn App.resize_map(edit self, columns: Size, rows: Size) {
  claim @differs_only_in_view(old self)

  @desk.resize(columns, rows)
}

// Where Tab stops: on each candidate for the directions, or after the search on each true landmark.
fn App.stops(self) -> List<Site> {
  answer = @search.answer() else return @desk.guesses.candidates
  directions.sites_named(@search.directions(), answer.landmarks)
}

pub fn App.visited(self) -> Site? { @stops()[try @stop_index] }

// The candidates that aren't struck, for the landmark that was visited last.
pub fn App.remaining_for_visited(self) -> List<Site> {
  last = @visited() else return []
  @desk.guesses.remaining(last.kind)
}

// Each chosen candidate, and the one that was visited last unless it's struck.
pub fn App.chosen_or_visited(self) -> List<Site> {
  var sites = @desk.guesses.chosen()
  if @visited() is some(last) and not @desk.guesses.is_struck(last) { sites.push_unique(last) }
  sites
}

fn App.skipped_stops(self) -> List<Site> {
  if @search.status is :searching { return @desk.guesses.struck }

  // A landmark that left no trace has a symbol only on the old map.
  if @wants_old_map() { [] } else { @stops().filter(stop => remains_of(stop.kind) is none) }
}

// The position of the next stop that isn't skipped, going round from the `last` one.
fn following_stop(stops: [Site], skipped: [Site], last: Int?, is_forward: Bool) -> Size? {
  claim if result is some(index) { index < stops.size and not skipped.has(stops[index]) }

  (start, way) = if is_forward { (last else -1, 1) } else { (last else 0, -1) }
  for count in 1..=stops.size {
    index = (start + count * way).floor_mod(stops.size)
    if not skipped.has(stops[index]) { return index }
  }

  none
}

fn App.visit_stop(edit self, is_forward: Bool) {
  all_stops = @stops()
  index = following_stop(all_stops, @skipped_stops(), @stop_index, is_forward) else return
  @stop_index = index
  @desk.go_to(all_stops[index].place)
}

fn App.guess(edit self, guess: Guess) {
  claim @desk.has_record_of(old @desk)

  if @search.status is not :searching or @desk.draft is not none { return }
  if guess is :erase_all { return @desk.edit_guesses((edit guesses) => guesses.erase()) }

  candidate = @desk.guesses.candidate_at(@desk.cursor, @visited()?.kind) else return
  if guess is :choose {
    @desk.edit_guesses((edit guesses) => guesses.choose(candidate))
  } else {
    if @desk.guesses.is_chosen(candidate) { @refusal = :last_trace }
    @desk.edit_guesses((edit guesses) => guesses.strike_or_restore(candidate))
  }
}

// Probes aren't on the desk, so none is ever taken back.
fn App.take_back(edit self) {
  if @desk.draft is not none { return }
  if not @desk.take_back() { @refusal = :no_change }
}

fn App.wants_old_map(self) -> Bool { @search.status is :found and @era is :then }

fn App.measures_on_map(self) -> List<Measure> {
  @desk.measures_on(if @wants_old_map() { :then } else { :now })
}

fn App.take_up_last(edit self) {
  last = @measures_on_map().last() else return
  @desk.take_up(last)
}

// Once a round has begun, the cursor is on the crossing that was visited last.
fn App.visit_crossing(edit self) {
  start = @round_start else @desk.cursor
  spots = crossings.around(start, @measures_on_map())
  if spots.is_empty() {
    @refusal = :no_crossing
    return
  }

  next = if spots.find(@desk.cursor) is some(last) { (last + 1) % spots.size } else { 0 }
  @round_start = start
  @desk.go_to(spots[next])
}

// Each place that has a symbol on the map. Where two share a cell, the one that shows comes first.
fn App.marks(self) -> List<Point> {
  var places = List<Point>()
  if @search.answer() is some(answer) { places.push(answer.disk) }

  standing = if @wants_old_map() {
    @search.known_sites().map(site => site.place)
  } else {
    @search.modern().traces.map(trace => trace.place)
  }

  places + standing + @search.probes.reversed() + line_ends(@measures_on_map())
}

// A typed line ends away from the cursor until it's laid, so a probe then would be wasted.
fn App.probe(edit self) {
  if @desk.draft is not none { return }

  was_searching = @search.status is :searching
  @probed = @search.probe(@desk.cursor)
  if was_searching and @search.answer() is some(answer) {
    @desk.end_search(answer.disk)
    @stop_index = none
  }
}

fn App.peel_goal(self) -> u16 {
  if @wants_old_map() { fully_peeled } else { 0 }
}

pub fn App.is_peeling(self) -> Bool { @peeled != @peel_goal() }

// Moves the edge between the two maps one step.
pub fn App.peel(edit self) {
  claim identical(self, App { ..old self, peeled: @peeled })

  if @peeled < @peel_goal() {
    @peeled += peel_step
  } else if @peeled > @peel_goal() {
    @peeled -= peel_step
  }
}

fn App.switch_era(edit self) {
  if @search.status is :found {
    @era = if @era is :then { :now } else { :then }
  }
}

// Whether a command leaves the last one's message on the screen, and lets a round of crossings go
// on.
type Kept = message_and_round | round | neither

// A point is only ever part of a number, so a stray one does nothing at all.
table kept_by(command: Command, is_measuring: Bool) -> Kept {
  :zoom_in or :zoom_out | _     => :message_and_round
  :type_point           | false => :message_and_round
  :next_crossing        | _     => :round
  _                     | _     => :neither
}

pub fn App.perform(edit self, command: Command) {
  spec before = old self
  spec spot = before.desk.cursor
  spec was_over = before.search.status is not :searching
  spec digs = command is :probe and not was_over and before.desk.draft is none
  spec goes_on = command is :move_on and was_over and before.number < 5
  spec starts_over = command is :start_new_season and was_over and before.number == 5

  // Only a probe changes a search, and only a search that's over gives way to another.
  claim if goes_on {
    @is_on_disk_after(before)
  } else if starts_over {
    @is_in_season_after(before)
  } else {
    @is_on_disk_of(before) and (digs or identical(@search, before.search))
  }

  // A probe goes in at the cursor, and finds the disk if it's in reach or fits the directions.
  claim if digs {
    @search.probes
      == before.search.probes + if before.search.probes.has(spot) { [] } else { [spot] }
  }

  claim if digs { (@search.status is :found) == before.search.would_find(spot) }
  claim if digs and before.search.fits_directions(spot) { @search.status is :found }

  // The detector murmurs for a miss that's near the disk, and is silent for any other.
  claim if digs and not before.search.probes.has(spot) and not before.search.would_find(spot) {
    @probed == if before.search.would_hear(spot) { Probed.murmur } else { :silence }
  }

  claim if digs and before.search.probes.has(spot) {
    @probed == Probed.already_tried(before.search.would_hear(spot))
  }

  claim if command is :zoom_in | :zoom_out { @differs_only_in_view(before) }

  // A guess changes nothing on the desk but the guesses and the history, and only when she's free
  // to guess.
  claim if command is :guess(_) { @desk.differs_only_in_guesses(before.desk) }
  claim if command is :guess(_) and before.desk.draft is not none { identical(@desk, before.desk) }

  // Nothing changes a guess after the search. The probe that ends it leaves her work as it was,
  // with nothing to take back.
  claim if was_over and not (goes_on or starts_over) {
    identical(@desk.guesses, before.desk.guesses)
  }

  claim if digs {
    identical(@desk.guesses, before.desk.guesses) and @desk.laid == before.desk.laid
  }

  claim if digs and @search.status is not :searching { @desk.change_count() == 0 }

  claim if goes_on or starts_over {
    @desk.guesses.struck.is_empty() and @desk.change_count() == 0
  }

  claim if command is :move_on | :start_new_season and not (goes_on or starts_over) {
    identical(@desk, before.desk)
  }

  // Taking back keeps the zoom, the map in view and Tab's place, and waits while she's measuring.
  claim if command is :take_back {
    @desk.camera.scale() == before.desk.camera.scale()
      and @era == before.era
      and @stop_index == before.stop_index
  }

  claim if command is :take_back and before.desk.draft is not none { identical(@desk, before.desk) }
  claim if command is :take_back and before.desk.draft is none and before.desk.change_count() == 0 {
    identical(@desk, before.desk) and @refusal is some(:no_change)
  }

  kept = kept_by(command, is_measuring: @desk.draft is not none)
  if kept is not :message_and_round { (@probed, @refusal) = (none, none) }
  if kept is :neither { @round_start = none }
  match command {
    :step(columns, rows) => @desk.step(columns, rows, @marks())
    :pan(columns, rows) => @desk.pan(columns, rows, @marks())
    :zoom_in => @desk.zoom_in()
    :zoom_out => @desk.zoom_out()
    :next_stop => @visit_stop(true)
    :previous_stop => @visit_stop(false)
    :next_crossing => @visit_crossing()
    :guess(guess) => @guess(guess)
    :use_tool(tool) => @desk.use_tool(tool)
    :type_digit(digit) => @desk.edit_draft((edit draft) => draft.type_digit(digit))
    :backspace => @desk.edit_draft((edit draft) => draft.backspace())
    :type_point => @desk.edit_draft((edit draft) => draft.type_point())
    :type_comma => @desk.edit_draft((edit draft) => draft.type_comma())
    :lay_draft => @desk.lay_draft()
    :drop_draft => @desk.drop_draft()
    :repeat_last => @desk.repeat_last()
    :take_up_last => @take_up_last()
    :take_up_all => @desk.take_up_all()
    :take_back => @take_back()
    :probe => @probe()
    :switch_era => @switch_era()
    :move_on => @move_on()
    :open(dialog) => @dialog = dialog
    :close_dialog => @dialog = none
    :start_new_season => @start_new_season()
  }
}

// Two games that differ only in their zoom and window still do after going to the next crossing, so
// the cursor is on the same spot in both.
pub fn crossings_ignore_the_view(edit one: App, edit other: App) -> ProofOnly<Bool> {
  claim result

  spec were_alike = one.differs_only_in_view(other)
  one.perform(:next_crossing)
  other.perform(:next_crossing)
  proof_only(if were_alike { one.differs_only_in_view(other) })
}

// Taking up the last measurement takes the last one on the map in view, and no other. With none
// there it does nothing.
pub fn only_what_shows_is_taken_up(edit game: App) -> ProofOnly<Bool> {
  claim result

  spec before = game.desk
  spec last_shown = game.measures_on_map().last()
  game.perform(:take_up_last)
  proof_only(
    if last_shown is some(taken) {
      game.desk.lacks_only(taken, before)
    } else {
      identical(game.desk, before)
    }
  )
}

// A command that changes no measurement or guess leaves the history alone. Any other is taken back
// exactly, history and all, so the change before it is next. `later` is the game at any time when
// that command is still the last change.
pub fn changes_can_be_taken_back(
  edit game: App,
  command: Command,
  edit later: App,
) -> ProofOnly<Bool> {
  require command is not (:take_back | :probe | :move_on | :start_new_season)
  claim result

  spec before = game.desk
  game.perform(command)
  prove game.desk.has_record_of(before) by { cases command }
  spec is_next = later.desk.has_work_of(game.desk)
    and later.desk.has_history_of(game.desk)
    and later.desk.draft is none
  later.perform(:take_back)
  proof_only(
    if game.desk.has_work_of(before) {
      game.desk.has_history_of(before)
    } else if is_next {
      later.desk.has_work_of(before) and later.desk.has_history_of(before)
    }
  )
}

// A probe makes no difference to what's taken back next, unless it ends the search.
pub fn taking_back_passes_over_probes(edit one: App, edit other: App) -> ProofOnly<Bool> {
  claim result

  spec were_alike = identical(one, other)
  one.perform(:probe)
  one.perform(:take_back)
  other.perform(:take_back)
  proof_only(
    if were_alike and one.search.status == other.search.status {
      one.desk.laid == other.desk.laid
        and one.desk.guesses == other.desk.guesses
        and one.desk.has_history_of(other.desk)
    }
  )
}
