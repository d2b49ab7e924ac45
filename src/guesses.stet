// What the player has penciled in about which trace was which landmark. It's never told the answer.
import ./chart { Site, SiteKind }
import ./ground { Point }

pub type Guesses {
  // The candidates for the landmarks in the directions, in the order that they name them.
  pub readonly candidates: List<Site>,
  pub readonly struck: List<Site> = [],
}
  // It has to be one of them.
  claim every candidate in @candidates {
    @candidates.any(other => other.kind == candidate.kind and not @struck.has(other))
  }

pub fn Guesses.new(take candidates: List<Site>) -> Guesses { Guesses { candidates } }

pub fn Guesses.is_struck(self, candidate: Site) -> Bool { @struck.has(candidate) }

pub fn Guesses.remaining(self, kind: SiteKind) -> List<Site> {
  @candidates.filter(candidate => candidate.kind == kind and not @is_struck(candidate))
}

// Whether this is its landmark's only remaining trace.
pub fn Guesses.is_chosen(self, candidate: Site) -> Bool {
  not @is_struck(candidate)
    and @candidates.all(
      other => other.kind != candidate.kind or other == candidate or @is_struck(other)
    )
}

pub fn Guesses.chosen(self) -> List<Site> { @candidates.filter(candidate => @is_chosen(candidate)) }

// What the trace at `place` is taken for: the `preferred` landmark, or else the first that it could
// be.
pub fn Guesses.candidate_at(self, place: Point, preferred: SiteKind?) -> Site? {
  here = @candidates.filter(candidate => candidate.place == place)
  here.first_where(candidate => candidate.kind == preferred) else here.first()
}

// Whether the trace at `place` is struck for every landmark that it could be.
pub fn Guesses.is_out(self, place: Point) -> Bool {
  @struck.any(candidate => candidate.place == place)
    and @candidates.all(candidate => candidate.place != place or @is_struck(candidate))
}

// Restores the trace at `place` for every landmark.
pub fn Guesses.restore(edit self, place: Point) {
  @struck.retain(candidate => candidate.place != place)
}

// A chosen trace can't be struck.
pub fn Guesses.strike_or_restore(edit self, candidate: Site) {
  spec before = old self
  spec has_rival = before.remaining(candidate.kind).any(other => other != candidate)
  claim @candidates == before.candidates
  claim @struck.has(candidate) == (not before.struck.has(candidate) and has_rival)
  claim every other: Site {
    other == candidate or @struck.has(other) == before.struck.has(other)
  }

  if @is_struck(candidate) {
    @struck.retain(other => other != candidate)
  } else if not @is_chosen(candidate) {
    @struck.push(candidate)
  }
}

pub fn Guesses.choose(edit self, candidate: Site) {
  proved require @candidates.has(candidate)
  claim @candidates == old @candidates
  claim every other in @candidates {
    @struck.has(other)
      == if other.kind == candidate.kind { other != candidate } else { (old @struck).has(other) }
  }

  // Choosing it again would reorder `struck`, and that would look like a change.
  if @is_chosen(candidate) { return }

  @struck = @struck.filter(other => other.kind != candidate.kind)
    + @candidates.filter(other => other.kind == candidate.kind and other != candidate)
}

pub fn Guesses.erase(edit self) { @struck.clear() }
