// What the player has penciled in about which trace was which landmark. It's never told the answer.
import ./chart { Site, SiteKind }
import ./ground { Point }

pub type Guesses {
  // Each trace that could be a landmark in the directions, in the order that they name them. A
  // trace that could be two is here twice.
  pub readonly leads: List<Site>,
  pub readonly struck: List<Site> = [],
}
  // It has to be one of them.
  claim every lead in @leads {
    @leads.any(other => other.kind == lead.kind and not @struck.has(other))
  }

pub fn Guesses.new(take leads: List<Site>) -> Guesses { Guesses { leads } }

pub fn Guesses.is_struck(self, lead: Site) -> Bool { @struck.has(lead) }

pub fn Guesses.remaining(self, kind: SiteKind) -> List<Site> {
  @leads.filter(lead => lead.kind == kind and not @is_struck(lead))
}

// Whether this is its landmark's only remaining trace.
pub fn Guesses.is_chosen(self, lead: Site) -> Bool {
  not @is_struck(lead)
    and @leads.all(other => other.kind != lead.kind or other == lead or @is_struck(other))
}

pub fn Guesses.chosen(self) -> List<Site> { @leads.filter(lead => @is_chosen(lead)) }

// What the trace at `place` is taken for: the `preferred` landmark, or else the first that it could
// be.
pub fn Guesses.lead_at(self, place: Point, preferred: SiteKind?) -> Site? {
  here = @leads.filter(lead => lead.place == place)
  here.first_where(lead => lead.kind == preferred) else here.first()
}

// Whether the trace at `place` is struck for every landmark that it could be.
pub fn Guesses.is_out(self, place: Point) -> Bool {
  @struck.any(lead => lead.place == place)
    and @leads.all(lead => lead.place != place or @is_struck(lead))
}

// Restores the trace at `place` for every landmark.
pub fn Guesses.restore(edit self, place: Point) { @struck.retain(lead => lead.place != place) }

// A chosen trace can't be struck.
pub fn Guesses.strike_or_restore(edit self, lead: Site) {
  spec before = old self
  spec has_rival = before.remaining(lead.kind).any(other => other != lead)
  claim @leads == before.leads
  claim @struck.has(lead) == (not before.struck.has(lead) and has_rival)
  claim every other: Site {
    other == lead or @struck.has(other) == before.struck.has(other)
  }

  if @is_struck(lead) {
    @struck.retain(other => other != lead)
  } else if not @is_chosen(lead) {
    @struck.push(lead)
  }
}

pub fn Guesses.choose(edit self, lead: Site) {
  proved require @leads.has(lead)
  claim @leads == old @leads
  claim every other in @leads {
    @struck.has(other)
      == if other.kind == lead.kind { other != lead } else { (old @struck).has(other) }
  }

  // Choosing it again would reorder `struck`, and that would look like a change.
  if @is_chosen(lead) { return }

  @struck = @struck.filter(other => other.kind != lead.kind)
    + @leads.filter(other => other.kind == lead.kind and other != lead)
}

pub fn Guesses.erase(edit self) { @struck.clear() }
