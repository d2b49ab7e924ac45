// The state of the game, and what the player can do to it. It knows nothing about keys or colors.
import ./chart { Site }
import ./desk { Desk }
import ./search { Search }
import ./surveyor { DiskNumber }

pub type Seed = Int where it >= 0

pub type Command = step(i8, i8) | pan(i8, i8) | zoom_in | zoom_out | next_lead | previous_lead

pub type App {
  pub readonly seed: Seed,
  pub readonly number: DiskNumber = 1,
  pub readonly search: Search,
  pub readonly desk: Desk = Desk(),
  // Which of the leads the player visited last.
  lead_index: Size? = none,
}

pub fn App.new(seed: Seed) -> App { App { seed, search: Search(surveyor.compose(seed, 1)) } }

pub fn App.resize_map(edit self, columns: Size, rows: Size) { @desk.resize(columns, rows) }

// Each trace that could be a landmark in the directions, in the order that they name them.
fn App.leads(self) -> List<Site> {
  guesses = @search.modern().guesses()
  @search.directions()
    .flat_map(direction => direction.sites())
    .flat_map(kind => guesses.sites.filter(site => site.kind == kind))
}

// The last lead that was visited, and the other traces that could be the same landmark.
pub fn App.suspects(self) -> List<Site> {
  index = @lead_index else return []
  all_leads = @leads()
  all_leads.filter(site => site.kind == all_leads[index].kind)
}

fn App.visit_lead(edit self, is_forward: Bool) {
  all_leads = @leads()
  wanted = match @lead_index {
    some(last) => if is_forward { last + 1 } else { last - 1 }
    none => if is_forward { 0 } else { -1 }
  }

  index = wanted.floor_mod(all_leads.size)
  @lead_index = index
  @desk.go_to(all_leads[index].place)
}

pub fn App.perform(edit self, command: Command) {
  match command {
    :step(columns, rows) => @desk.step(columns, rows, @search.modern().traces)
    :pan(columns, rows) => @desk.pan(columns, rows, @search.modern().traces)
    :zoom_in => @desk.zoom_in()
    :zoom_out => @desk.zoom_out()
    :next_lead => @visit_lead(true)
    :previous_lead => @visit_lead(false)
  }
}
