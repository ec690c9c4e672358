// The pictures, the events and the clues about them, and which each clue puts before which.
import unicode
import ./orders { Constraints, is_before, is_order, max_pictures }
import ./periods { Period }
import ./precedence { Ordering, Precedence, agree_on }

pub const max_events = 100

// A picture or an event, by its number in the whole file. The pictures are numbered first.
pub type Subject = Size

pub data Label { name: Text, note: Text }

// Two names match if their keys do. The kinds of space look alike, so they count as one.
pub fn name_key(name: Str) -> Text { unicode.name_key(unicode.words(name).join(" ")) }

// The line that a clue came from, as it was written.
pub data Source { line_number: Int, text: Text }

// A clue that one picture or event came before another.
pub data Sequence { earlier: Subject, later: Subject, source: Source }

// A clue about when a picture was taken, or an event happened.
pub data Dating { subject: Subject, period: Period, source: Source }

pub data Evidence {
  pictures: List<Label>,
  events: List<Label> = [],
  sequences: List<Sequence>,
  datings: List<Dating>,
}
  where pictures.size <= max_pictures,
    events.size <= max_events,
    every clue in sequences { max(clue.earlier, clue.later) < pictures.size + events.size },
    every clue in datings { clue.subject < pictures.size + events.size }

pub fn Evidence.subject_count(self) -> Size { @pictures.size + @events.size }

pub spec fn Evidence.labels(self) -> [Label] { @pictures + @events }

pub fn Evidence.label(self, subject: Subject) -> read Label {
  claim result == @labels()[subject]

  if subject < @pictures.size { @pictures[subject] } else { @events[subject - @pictures.size] }
}

// The pictures that a report is about, in the order listed. Orders and counts call each of them
// by its place here, so `chosen[picture]` is the Subject for a Picture.
pub type Chosen = List<Subject>
  where it.size <= max_pictures,
    every j in 0..it.size {
      every i in 0..j { it[i] < it[j] }
    }

pub spec fn Evidence.has_all(self, chosen: [Int]) -> Bool {
  every picture in chosen { 0 <= picture < @pictures.size }
}

pub fn Evidence.all_pictures(self) -> Chosen {
  claim result == range_list(0, @pictures.size)

  List.filled_by(@pictures.size, picture => Subject(picture))
}

pub type Reason = stated(Source) | dated(earlier: Source, later: Source)

// Two subjects that the clues put in order directly, and not by way of a third.
pub data Link { earlier: Subject, later: Subject, reason: Reason }

// True if a clue, or two dates, put `a` before `b`.
pub spec fn Evidence.demands(self, a: Int, b: Int) -> Bool {
  (any clue in @sequences { clue.earlier == a and clue.later == b }) or any one in @datings {
    any other in @datings {
      one.subject == a and other.subject == b and one.period.last < other.period.first
    }
  }
}

// True if the link's lines are clues, about its two subjects, that put them that way round.
pub spec fn Evidence.supports(self, link: Link) -> Bool {
  match link.reason {
    :stated(source) => any clue in @sequences {
      clue.source == source and clue.earlier == link.earlier and clue.later == link.later
    }
    :dated(earlier, later) => any one in @datings {
      one.source == earlier and one.subject == link.earlier and any other in @datings {
        other.source == later
          and other.subject == link.later
          and one.period.last < other.period.first
      }
    }
  }
}

// True if `timeline` has each picture and each event once, and goes against no clue and no date.
pub spec fn Evidence.allows_timeline(self, timeline: [Int]) -> Bool {
  is_order(@subject_count(), timeline)
    and (every clue in @sequences { is_before(timeline, clue.earlier, clue.later) })
    and every one in @datings {
      every other in @datings {
        if one.period.last < other.period.first { is_before(timeline, one.subject, other.subject) }
      }
    }
}

pub spec fn Evidence.has_timeline(self) -> Bool {
  any timeline: Ordering { @allows_timeline(timeline.order) }
}

// True if `order` has each chosen picture once, and the other pictures and the events can be fitted
// into it.
pub spec fn Evidence.allows(self, chosen: [Int], order: [Int]) -> Bool {
  is_order(chosen.size, order) and any timeline: Ordering {
    @allows_timeline(timeline.order) and agree_on(chosen, order, timeline.order)
  }
}

// No clue is dropped on its way to the count, and none is made up.
pub proof fn constraints_mean_the_clues(evidence: Evidence, chosen: Chosen, order: List<Int>) {
  require evidence.has_all(chosen)
  claim evidence.allows(chosen, order)
    == (evidence.constraints(chosen) is some(found) and found.allows(order))
}

// The clues that can put one subject before or after another. They're gathered once for each
// subject, since there are too many pairs to search all of the clues for each.
data Mentions { as_earlier: List<Sequence>, ends_first: Dating?, starts_last: Dating? }

fn Evidence.mentions(self, subject: Subject) -> Mentions {
  dates = @datings.filter(clue => clue.subject == subject)
  Mentions {
    as_earlier: @sequences.filter(clue => clue.earlier == subject),
    ends_first: dates.min_by(clue => clue.period.last),
    starts_last: dates.max_by(clue => clue.period.first),
  }
}

// A subject with two dates that can't both be true is earlier than itself, which is a loop.
fn Evidence.reason(self, earlier: Subject, later: Subject, mentions: [Mentions]) -> Reason? {
  proved require max(earlier, later) < mentions.size
  proved require mentions[earlier] == @mentions(earlier), mentions[later] == @mentions(later)
  claim (result is not none) == @demands(earlier, later)
  claim if result is some(reason) { @supports(Link { earlier, later, reason }) }

  if mentions[earlier].as_earlier.first_where(clue => clue.later == later) is some(clue) {
    return :stated(clue.source)
  }

  ends_first = try mentions[earlier].ends_first
  starts_last = try mentions[later].starts_last
  if not ends_first.period.is_wholly_before(starts_last.period) { return none }
  :dated(ends_first.source, starts_last.source)
}

pub spec fn is_linked(links: [Link], a: Int, b: Int) -> Bool {
  any link in links { link.earlier == a and link.later == b }
}

pub spec fn one_for_each_pair(links: [Link]) -> Bool {
  every one in links {
    every other in links {
      if one.earlier == other.earlier and one.later == other.later { one == other }
    }
  }
}

// One link for each pair that has any, however many clues repeat it.
pub fn Evidence.links(self) -> List<Link> {
  claim every link in result { @demands(link.earlier, link.later) }
  claim every link in result { @supports(link) }
  claim one_for_each_pair(result)
  claim every a in 0..@subject_count() {
    every b in 0..@subject_count() {
      if @demands(a, b) { is_linked(result, a, b) }
    }
  }

  mentions = List.filled_by(@subject_count(), subject => @mentions(subject))
  var links = List<Link>()
  for earlier in 0..@subject_count() {
    invariant every link in links {
      @reason(link.earlier, link.later, mentions) == some(link.reason)
    }

    for later in 0..@subject_count() {
      if @reason(earlier, later, mentions) is some(reason) {
        links.push(Link { earlier, later, reason })
      }
    }
  }

  links
}

fn Evidence.precedence(self) -> Precedence {
  claim result.size == @subject_count()
  claim every a in 0..@subject_count() {
    every b in 0..@subject_count() { result.demands(a, b) == @demands(a, b) }
  }

  var precedence = Precedence.new(@subject_count())
  links = @links()
  for at, link in links {
    invariant every a in 0..@subject_count() {
      every b in 0..@subject_count() { precedence.demands(a, b) == is_linked(links[..at], a, b) }
    }

    precedence.add(link.earlier, link.later)
  }

  precedence
}

proof fn precedence_means_the_clues(evidence: Evidence, precedence: Precedence, chosen: [Int]) {
  require precedence.size == evidence.subject_count()
  require every a in 0..precedence.size {
    every b in 0..precedence.size { precedence.demands(a, b) == evidence.demands(a, b) }
  }

  claim every timeline: Ordering {
    evidence.allows_timeline(timeline.order) == precedence.allows(timeline.order)
  }

  claim every given: Ordering {
    evidence.allows(chosen, given.order) == precedence.allows_among(chosen, given.order)
  }
}

// What the clues demand of the chosen pictures alone, or none if they contradict each other.
pub fn Evidence.constraints(self, chosen: Chosen) -> Constraints? {
  proved require @has_all(chosen)
  claim never panics
  claim terminates
  claim if result is some(found) { found.size == chosen.size }
  claim every given: Ordering {
    @allows(chosen, given.order) == (result is some(found) and found.allows(given.order))
  }

  claim (result is not none) == @has_timeline()
  claim if result is some(found) {
    any given: Ordering { found.allows(given.order) }
  }

  precedence = @precedence()
  proof precedence_means_the_clues(self, precedence, chosen)
  among_chosen = try precedence.among(chosen)
  among_chosen.as_constraints()
}

pub fn Evidence.is_contradictory(self) -> Bool {
  claim result == not @has_timeline()

  // All that aren't chosen are taken out in turn, and the last of a loop to go is by then before
  // itself. So with none chosen, every loop is found, and nothing is left to pack for counting.
  @constraints([]) is none
}
