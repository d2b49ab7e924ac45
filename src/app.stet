// The state of the game, and what the player can do to it. It knows nothing about keys or colors.
import ./chart { Site }
import ./desk { Desk }
import ./measuring { Digit, Tool }
import ./scenery { Era }
import ./search { Probed, Search }
import ./season { Outcome, Seed }
import ./surveyor { DiskNumber, disks_per_season }

pub type Command =
  | step(i8, i8)
  | pan(i8, i8)
  | zoom_in
  | zoom_out
  | next_lead
  | previous_lead
  | use_tool(Tool)
  | type_digit(Digit)
  | erase_digit
  | switch_field
  | lay_draft
  | drop_draft
  | repeat_last
  | take_up_last
  | take_up_all
  | probe
  | switch_era
  | move_on
  | open(Dialog)
  | close_dialog
  | start_new_season

pub type Dialog = help | quit | report

// The new map peels back from a found disk this many paces at a time, until it's past the corners.
const peel_step = 20
const fully_peeled = 820

pub type App {
  pub readonly seed: Seed,
  pub readonly number: DiskNumber,
  // How the season's earlier searches ended.
  earlier: List<Outcome>,
  pub readonly dialog: Dialog? = none,
  pub readonly search: Search,
  pub readonly desk: Desk = Desk(),
  // Which of the leads the player visited last.
  lead_index: Size? = none,
  // What came of the last command, if it was a probe.
  pub readonly probed: Probed? = none,
  // After a find: which map the player wants to see, and how far from the disk the old one shows.
  pub readonly era: Era = :then,
  pub readonly peeled: u16 = 0,
}

pub fn App.new(seed: Seed) -> App { App.after(seed, []) }

// Starts on the disk that comes after these.
fn App.after(seed: Seed, take earlier: List<Outcome>) -> App {
  number = DiskNumber(earlier.size + 1)
  App { seed, number, earlier, search: Search(surveyor.compose(seed, number)) }
}

// How each of the season's finished searches ended.
pub fn App.outcomes(self) -> List<Outcome> {
  var outcomes = copy @earlier
  if Outcome.of(@search) is some(latest) { outcomes.push(latest) }
  outcomes
}

fn App.move_on(edit self) {
  if @search.status is :searching { return }
  if @number == disks_per_season { @dialog = :report } else { self = App.after(@seed, @outcomes()) }
}

pub fn App.resize_map(edit self, columns: Size, rows: Size) { @desk.resize(columns, rows) }

// Each trace that could be a landmark in the directions, in the order that they name them.
fn App.leads(self) -> List<Site> {
  guesses = @search.modern().guesses()
  @search.directions()
    .flat_map(direction => direction.sites())
    .flat_map(kind => guesses.sites.filter(site => site.kind == kind))
}

// The last lead that was visited, and the other traces that could be the same landmark.
pub fn App.suspects(self) -> List<Site> {
  index = @lead_index else return []
  all_leads = @leads()
  all_leads.filter(site => site.kind == all_leads[index].kind)
}

fn App.visit_lead(edit self, is_forward: Bool) {
  all_leads = @leads()
  wanted = match @lead_index {
    some(last) => if is_forward { last + 1 } else { last - 1 }
    none => if is_forward { 0 } else { -1 }
  }

  index = wanted.floor_mod(all_leads.size)
  @lead_index = index
  @desk.go_to(all_leads[index].place)
}

// A typed line ends away from the cursor until it's laid, so a probe then would be wasted.
fn App.probe(edit self) {
  if @desk.draft is not none { return }

  was_searching = @search.status is :searching
  @probed = @search.probe(@desk.cursor)
  if was_searching and @search.answer() is some(answer) { @desk.step_back(answer.disk) }
}

fn App.peel_goal(self) -> u16 {
  if @search.status is :found and @era is :then { fully_peeled } else { 0 }
}

pub fn App.is_peeling(self) -> Bool { @peeled != @peel_goal() }

// Moves the edge between the two maps one step.
pub fn App.peel(edit self) {
  if @peeled < @peel_goal() {
    @peeled += peel_step
  } else if @peeled > @peel_goal() {
    @peeled -= peel_step
  }
}

fn App.switch_era(edit self) {
  if @search.status is :found {
    @era = if @era is :then { :now } else { :then }
  }
}

pub fn App.perform(edit self, command: Command) {
  @probed = none
  match command {
    :step(columns, rows) => @desk.step(columns, rows, @search.modern().traces)
    :pan(columns, rows) => @desk.pan(columns, rows, @search.modern().traces)
    :zoom_in => @desk.zoom_in()
    :zoom_out => @desk.zoom_out()
    :next_lead => @visit_lead(true)
    :previous_lead => @visit_lead(false)
    :use_tool(tool) => @desk.use_tool(tool)
    :type_digit(digit) => @desk.edit_draft((edit draft) => draft.type_digit(digit))
    :erase_digit => @desk.edit_draft((edit draft) => draft.erase_digit())
    :switch_field => @desk.edit_draft((edit draft) => draft.switch_field())
    :lay_draft => @desk.lay_draft()
    :drop_draft => @desk.drop_draft()
    :repeat_last => @desk.repeat_last()
    :take_up_last => @desk.take_up_last()
    :take_up_all => @desk.take_up_all()
    :probe => @probe()
    :switch_era => @switch_era()
    :move_on => @move_on()
    :open(dialog) => @dialog = dialog
    :close_dialog => @dialog = none
    :start_new_season => self = App(@seed +% 1)
  }
}
