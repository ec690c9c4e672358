// The pictures and the clues about them, and which picture each clue puts before which.
import ./orders { Constraints, Picture, is_before, is_order, max_pictures }
import ./periods { Period }

pub data Label { name: Text, description: Text }

// The line that a clue came from, as it was written.
pub data Source { line_number: Int, text: Text }

// A clue that one picture was taken before another.
pub data Sequence { earlier: Picture, later: Picture, source: Source }

// A clue about when one picture was taken.
pub data Dating { subject: Picture, period: Period, source: Source }

// A Picture is an index into `pictures`.
pub data Evidence { pictures: List<Label>, sequences: List<Sequence>, datings: List<Dating> }
  where pictures.size <= max_pictures,
    every clue in sequences { clue.earlier < pictures.size and clue.later < pictures.size },
    every clue in datings { clue.subject < pictures.size }

pub type Reason = stated(Source) | dated(earlier: Source, later: Source)

// Two pictures that the clues put in order directly, and not by way of a third.
pub data Link { earlier: Picture, later: Picture, reason: Reason }

// True if a clue, or two dates, put `a` before `b`.
pub spec fn Evidence.demands(self, a: Int, b: Int) -> Bool {
  (any clue in @sequences { clue.earlier == a and clue.later == b }) or any one in @datings {
    any other in @datings {
      one.subject == a and other.subject == b and one.period.last < other.period.first
    }
  }
}

// True if the link's lines are clues, about its two pictures, that put them that way round.
pub spec fn Evidence.supports(self, link: Link) -> Bool {
  match link.reason {
    :stated(source) => any clue in @sequences {
      clue.source == source and clue.earlier == link.earlier and clue.later == link.later
    }
    :dated(earlier, later) => any one in @datings {
      one.source == earlier and one.subject == link.earlier and any other in @datings {
        other.source == later
          and other.subject == link.later
          and one.period.last < other.period.first
      }
    }
  }
}

// True if `order` has each picture once, and goes against no clue and no date.
pub spec fn Evidence.allows(self, order: [Int]) -> Bool {
  is_order(@pictures.size, order)
    and (every clue in @sequences { is_before(order, clue.earlier, clue.later) })
    and every one in @datings {
      every other in @datings {
        if one.period.last < other.period.first { is_before(order, one.subject, other.subject) }
      }
    }
}

// No clue is dropped on its way to the count, and none is made up.
pub proof fn constraints_mean_the_clues(evidence: Evidence, order: List<Int>) {
  claim evidence.constraints().allows(order) == evidence.allows(order)
}

// A picture with two dates that can't both be true is earlier than itself, which is a loop.
fn Evidence.reason(self, earlier: Picture, later: Picture) -> Reason? {
  claim (result is not none) == @demands(earlier, later)
  claim if result is some(reason) { @supports(Link { earlier, later, reason }) }

  if @sequences.first_where(clue => clue.earlier == earlier and clue.later == later) is some(clue) {
    return :stated(clue.source)
  }

  ends_first = try @datings.filter(clue => clue.subject == earlier).min_by(clue => clue.period.last)
  starts_last = try @datings.filter(clue => clue.subject == later).max_by(clue => clue.period.first)
  if not ends_first.period.is_wholly_before(starts_last.period) { return none }
  :dated(ends_first.source, starts_last.source)
}

pub spec fn is_linked(links: [Link], a: Int, b: Int) -> Bool {
  any link in links { link.earlier == a and link.later == b }
}

pub spec fn one_for_each_pair(links: [Link]) -> Bool {
  every one in links {
    every other in links {
      if one.earlier == other.earlier and one.later == other.later { one == other }
    }
  }
}

// One link for each pair that has any, however many clues repeat it.
pub fn Evidence.links(self) -> List<Link> {
  claim every link in result { @demands(link.earlier, link.later) }
  claim every link in result { @supports(link) }
  claim one_for_each_pair(result)
  claim every a in 0..@pictures.size {
    every b in 0..@pictures.size {
      if @demands(a, b) { is_linked(result, a, b) }
    }
  }

  var links = List<Link>()
  for earlier in 0..@pictures.size {
    invariant every link in links { @supports(link) }
    invariant every link in links { @reason(link.earlier, link.later) == some(link.reason) }

    for later in 0..@pictures.size {
      if @reason(earlier, later) is some(reason) { links.push(Link { earlier, later, reason }) }
    }
  }

  links
}

pub fn Evidence.constraints(self) -> Constraints {
  claim result.size == @pictures.size
  claim every a in 0..@pictures.size {
    every b in 0..@pictures.size { result.demands(a, b) == @demands(a, b) }
  }

  var constraints = Constraints.new(@pictures.size)
  links = @links()
  for at, link in links {
    invariant every a in 0..@pictures.size {
      every b in 0..@pictures.size { constraints.demands(a, b) == is_linked(links[..at], a, b) }
    }

    constraints.add(link.earlier, link.later)
  }

  constraints
}
