// Explains why no order fits the clues.
import graph { Graph }
import ./evidence { Evidence, Link, Source, is_linked, one_for_each_pair }

// Links that lead from a picture or an event back to itself.
pub data Loop { links: List<Link> }
  where links.size > 0 and links[links.size - 1].later == links[0].earlier,
    every i in 1..links.size { links[i - 1].later == links[i].earlier }

// True if the clues demand each step, and the lines that it quotes are the ones that demand it.
pub spec fn Loop.is_backed_by(self, evidence: Evidence) -> Bool {
  every link in @links {
    evidence.demands(link.earlier, link.later) and evidence.supports(link)
  }
}

fn Loop.quotes(self, line: Source) -> Bool {
  @links.any(link => match link.reason {
    :stated(source) => source == line
    :dated(earlier, later) => earlier == line or later == line
  })
}

// True if the two dates in a loop of one name are never both quoted by another of these loops.
pub fn show_clashing_dates_once(loops: [Loop]) -> Bool {
  loops.all(shown => {
    [Link { reason: :dated(earlier, later), .. }] = shown.links else return true
    loops.count(found => found.quotes(earlier) and found.quotes(later)) == 1
  })
}

// Every link by date to a subject quotes the same one of its dates, and so does every link by date
// from it. Once those two have been shown as a loop, no other may both arrive and leave by date. So
// arriving by date leads to a second node, numbered `size` higher, which only stated links leave.
fn allowed_routes(size: Size, links: [Link], shown: [Loop]) -> Graph {
  var is_split = List.filled(size, false)
  for found in shown {
    if found.links is [only] and only.reason is :dated(_, _) { is_split[only.earlier] = true }
  }

  var edges = List<(Int, Int)>()
  for link in links {
    is_by_date = link.reason is :dated(_, _)
    target = if is_by_date and is_split[link.later] { link.later + size } else { link.later }
    edges.push((link.earlier, target))
    if not is_by_date and is_split[link.earlier] { edges.push((link.earlier + size, target)) }
  }

  Graph.from_edges(2 * size, edges) else panic("links join subjects that exist")
}

// The shortest loop that may follow those shown, and of those the one with the lowest numbers. It
// starts from its lowest number, which is its first-listed picture if it has any. It never has both
// nodes of one subject, since the part from the second to the first would be a shorter loop.
fn shortest_loop(size: Size, links: [Link], shown: [Loop]) -> Loop? {
  claim if result is some(found) {
    every link in found.links { links.has(link) }
  }

  // No loop that's left is shorter than the last one shown, or as short with a lower start. So the
  // search begins at that start, and ends at a loop of that size. That's much faster on dense
  // clues.
  (first, min_links) =
    shown.last().map(last => (last.links[0].earlier, last.links.size)) else (0, 1)
  network = allowed_routes(size, links, shown)
  var paths = List<List<Int>>()
  for offset in 0..size {
    subject = (first + offset) % size
    for start in [subject, subject + size] {
      nodes = network.shortest_path(start, end => end == start) else continue
      paths.push(nodes.map(node => node % size))
    }

    if paths.any(path => path.size - 1 == min_links) { break }
  }

  path = try paths.min_by(path => (path.size, path[..]))
  steps = List.filled_by(path.size - 1, i => {
    links.first_where(link => link.earlier == path[i] and link.later == path[i + 1])
      else panic("each edge came from a link")
  })

  Loop { links: steps }
}

// Returns loops that share no link, shortest first. One wrong clue can lie on millions of loops,
// and this shows it just once. Any loop among the links that are left quotes both of two dates that
// were shown as a loop of one name.
pub fn find(evidence: Evidence) -> List<Loop> {
  claim every found in result { found.is_backed_by(evidence) }
  claim every j in 0..result.size {
    every i in 0..j {
      every link in result[i].links { not is_linked(result[j].links, link.earlier, link.later) }
    }
  }

  var links = evidence.links(), loops = List<Loop>()
  while shortest_loop(evidence.subject_count(), links, loops) is some(found) {
    invariant every link in links {
      evidence.demands(link.earlier, link.later) and evidence.supports(link)
    }

    invariant one_for_each_pair(links)
    invariant every shown in loops {
      every link in shown.links { not is_linked(links, link.earlier, link.later) }
    }

    links.retain(link => not found.links.has(link))
    loops.push(found)
  }

  loops
}
