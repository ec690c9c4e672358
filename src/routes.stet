// The ways that a loop may go along some links, without quoting two clashing dates again.
//
// Every link by date to a subject quotes the same one of its dates, and so does every link by date
// from it. Once those two have been shown as a loop, no other may both arrive and leave by date. So
// arriving by date leads to a second node of that subject, which only stated links leave.
import graph { Graph }
import ./evidence { Link, Subject }

// A subject's first node has its own number, and its second is `size` higher.
pub type Routes { pub readonly size: Size, network: Graph }

// `clashing` has the subjects whose own dates have been shown as a loop.
pub fn Routes.new(size: Size, links: [Link], clashing: [Subject]) -> Routes {
  var is_split = List.filled(size, false)
  for subject in clashing { is_split[subject] = true }

  var successors = List.filled(2 * size, List<Int>())
  for link in links {
    is_by_date = link.reason is :dated(_, _)
    target = if is_by_date and is_split[link.later] { link.later + size } else { link.later }
    successors[link.earlier].push(target)
    if not is_by_date and is_split[link.earlier] { successors[link.earlier + size].push(target) }
  }

  Routes { size, network: Graph.of_lists(successors) }
}

// The subjects that a loop goes through, with the first of them again at the end.
pub type Trip = List<Int>

// The shortest, and of those the one with the lowest numbers.
pub fn best_of(trips: [Trip]) -> Trip? { trips.min_by(trip => (trip.size, trip[..])) }

// The best trip from this subject back to it.
pub fn Routes.trip_from(self, subject: Subject) -> Trip? {
  var trips = List<Trip>()
  for start in [subject, subject + @size] {
    nodes = @network.shortest_path(start, end => end == start) else continue
    trips.push(nodes.map(node => node % @size))
  }

  best_of(trips)
}
