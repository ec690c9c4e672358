// The pictures and the clues about them, and which picture each clue puts before which.
import ./orders { Constraints, Picture, max_pictures }
import ./periods { Period }

pub data Label { name: Text, description: Text }

// The line that a clue came from, as it was written.
pub data Source { line_number: Int, text: Text }

// A clue that one picture was taken before another.
pub data Sequence { earlier: Picture, later: Picture, source: Source }

// A clue about when one picture was taken.
pub data Dating { picture: Picture, period: Period, source: Source }

// A Picture is an index into `labels`.
pub data Evidence { labels: List<Label>, sequences: List<Sequence>, datings: List<Dating> }
  where labels.size <= max_pictures,
    every clue in sequences { clue.earlier < labels.size and clue.later < labels.size },
    every clue in datings { clue.picture < labels.size }

pub type Reason = stated(Source) | dated(earlier: Source, later: Source)

// Two pictures that the clues put in order directly, and not by way of a third.
pub data Link { earlier: Picture, later: Picture, reason: Reason }

// A picture with two dates that can't both be true is earlier than itself, which is a loop.
fn Evidence.reason(self, earlier: Picture, later: Picture) -> Reason? {
  if @sequences.first_where(clue => clue.earlier == earlier and clue.later == later) is some(clue) {
    return :stated(clue.source)
  }

  ends_first = try @datings.filter(clue => clue.picture == earlier).min_by(clue => clue.period.last)
  starts_last = try @datings.filter(clue => clue.picture == later).max_by(clue => clue.period.first)
  if not ends_first.period.is_wholly_before(starts_last.period) { return none }
  :dated(ends_first.source, starts_last.source)
}

// One link for each pair that has any, however many clues repeat it.
pub fn Evidence.links(self) -> List<Link> {
  var links = List<Link>()
  for earlier in 0..@labels.size {
    for later in 0..@labels.size {
      if @reason(earlier, later) is some(reason) { links.push(Link { earlier, later, reason }) }
    }
  }

  links
}

pub fn Evidence.constraints(self) -> Constraints {
  var constraints = Constraints.new(@labels.size)
  for link in @links() { constraints.add(link.earlier, link.later) }
  constraints
}
