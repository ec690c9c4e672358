// Explains why no order fits the clues.
import ./evidence { Evidence, Link, Source, Subject, is_linked, one_for_each_pair }
import ./routes { Routes, Trip }

// Links that lead from a picture or an event back to itself.
pub data Loop { links: List<Link> }
  where links.size > 0 and links[links.size - 1].later == links[0].earlier,
    every i in 1..links.size { links[i - 1].later == links[i].earlier }

// True if the clues demand each step, and the lines that it quotes are the ones that demand it.
pub spec fn Loop.is_backed_by(self, evidence: Evidence) -> Bool {
  every link in @links {
    evidence.demands(link.earlier, link.later) and evidence.supports(link)
  }
}

// The loops that are shown for a contradiction. It isn't proved that `find` meets these two rules,
// so they're checked on every run.
pub type Loops = List<Loop> where it.size > 0, are_clashing_dates_quoted_once(it)

// True if the two dates in a loop of one name are never both quoted by another of these loops.
fn are_clashing_dates_quoted_once(loops: [Loop]) -> Bool {
  loops.all(shown => {
    [Link { reason: :dated(earlier, later), .. }] = shown.links else return true
    loops.count(found => found.quotes(earlier) and found.quotes(later)) == 1
  })
}

fn Loop.quotes(self, line: Source) -> Bool {
  @links.any(link => match link.reason {
    :stated(source) => source == line
    :dated(earlier, later) => earlier == line or later == line
  })
}

// The subjects whose own dates are one of these loops.
fn clashing_subjects(shown: [Loop]) -> List<Subject> {
  var subjects = List<Subject>()
  for found in shown {
    if found.links is [only] and only.reason is :dated(_, _) { subjects.push(only.earlier) }
  }

  subjects
}

// The best trip from any subject. It starts from its lowest number, which is its first-listed
// picture if it has any. It never comes to a subject twice, since the part in between, or else the
// rest of it, would be a shorter trip.
fn next_trip(allowed: Routes, shown: [Loop]) -> Trip? {
  // No loop that's left is shorter than the last one shown, or as short with a lower start. So the
  // search begins at that start, and ends at a loop of that size. That's much faster on dense
  // clues.
  (first, min_links) =
    shown.last().map(last => (last.links[0].earlier, last.links.size)) else (0, 1)
  var longer = List<Trip>()
  for offset in 0..allowed.size {
    trip = allowed.trip_from((first + offset) % allowed.size) else continue
    if trip.size - 1 == min_links { return trip }
    longer.push(trip)
  }

  routes.best_of(longer)
}

fn loop_along(trip: Trip, links: [Link]) -> Loop {
  claim every link in result.links { links.has(link) }

  steps = List.filled_by(trip.size - 1, i => {
    links.first_where(link => link.earlier == trip[i] and link.later == trip[i + 1])
      else panic("a trip follows the links")
  })

  Loop { links: steps }
}

// The shortest loop that may follow those shown, and of those the one with the lowest numbers.
fn shortest_loop(size: Size, links: [Link], shown: [Loop]) -> Loop? {
  claim if result is some(found) {
    every link in found.links { links.has(link) }
  }

  allowed = Routes.new(size, links, clashing_subjects(shown))
  loop_along(try next_trip(allowed, shown), links)
}

// Returns loops that share no link, shortest first. One wrong clue can lie on millions of loops,
// and this shows it just once. Any loop among the links that are left quotes both of two dates that
// were shown as a loop of one name.
pub fn find(evidence: Evidence) -> List<Loop> {
  claim every found in result { found.is_backed_by(evidence) }
  claim every j in 0..result.size {
    every i in 0..j {
      every link in result[i].links { not is_linked(result[j].links, link.earlier, link.later) }
    }
  }

  var links = evidence.links(), loops = List<Loop>()
  while shortest_loop(evidence.subject_count(), links, loops) is some(found) {
    invariant every link in links {
      evidence.demands(link.earlier, link.later) and evidence.supports(link)
    }

    invariant one_for_each_pair(links)
    invariant every shown in loops {
      every link in shown.links { not is_linked(links, link.earlier, link.later) }
    }

    links.retain(link => not found.links.has(link))
    loops.push(found)
  }

  loops
}
