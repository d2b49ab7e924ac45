// The state of the game, and what the player can do to it. It knows nothing about keys or colors.
import ./desk { Desk }
import ./search { Search }
import ./surveyor { DiskNumber }

pub type Seed = Int where it >= 0

pub type Command = step(i8, i8) | pan(i8, i8) | zoom_in | zoom_out

pub type App {
  pub readonly seed: Seed,
  pub readonly number: DiskNumber = 1,
  pub readonly search: Search,
  pub readonly desk: Desk = Desk(),
}

pub fn App.new(seed: Seed) -> App { App { seed, search: Search(surveyor.compose(seed, 1)) } }

pub fn App.resize_map(edit self, columns: Size, rows: Size) { @desk.resize(columns, rows) }

pub fn App.perform(edit self, command: Command) {
  match command {
    :step(columns, rows) => @desk.step(columns, rows, @search.modern().traces)
    :pan(columns, rows) => @desk.pan(columns, rows, @search.modern().traces)
    :zoom_in => @desk.zoom_in()
    :zoom_out => @desk.zoom_out()
  }
}
