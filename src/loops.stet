// Explains why no order fits the clues.
import graph { Graph }
import ./evidence { Evidence, Link, Source, is_linked, one_for_each_pair }

// Links that lead from a picture or an event back to itself.
pub data Loop { links: List<Link> }
  where links.size > 0 and links[links.size - 1].later == links[0].earlier,
    every i in 1..links.size { links[i - 1].later == links[i].earlier }

// True if the clues demand each step, and the lines that it quotes are the ones that demand it.
pub spec fn Loop.is_backed_by(self, evidence: Evidence) -> Bool {
  every link in @links {
    evidence.demands(link.earlier, link.later) and evidence.supports(link)
  }
}

fn Loop.quotes(self, line: Source) -> Bool {
  @links.any(link => match link.reason {
    :stated(source) => source == line
    :dated(earlier, later) => earlier == line or later == line
  })
}

// True if the two dates in a loop of one name are never both quoted by another of these loops.
pub fn show_clashing_dates_once(loops: [Loop]) -> Bool {
  loops.all(shown => {
    [Link { reason: :dated(earlier, later), .. }] = shown.links else return true
    loops.count(found => found.quotes(earlier) and found.quotes(later)) == 1
  })
}

// It starts from its lowest number, which is its first-listed picture if it has any.
fn shortest_loop(size: Size, links: [Link]) -> Loop? {
  claim if result is some(found) {
    every link in found.links { links.has(link) }
  }

  network = Graph.from_edges(size, links.map(link => (Int(link.earlier), Int(link.later))))
    else panic("links join subjects that exist")
  paths = List.filled_by(size, start => network.shortest_path(start, end => end == start))
  path = try paths.filter_map(path => path).min_by(path => path.size)
  steps = List.filled_by(path.size - 1, i => {
    links.first_where(link => link.earlier == path[i] and link.later == path[i + 1])
      else panic("each edge came from a link")
  })

  Loop { links: steps }
}

// Returns loops that share no link, shortest first, until the links that are left have none. One
// wrong clue can lie on millions of loops, and this shows it just once.
pub fn find(evidence: Evidence) -> List<Loop> {
  claim every found in result { found.is_backed_by(evidence) }
  claim every j in 0..result.size {
    every i in 0..j {
      every link in result[i].links { not is_linked(result[j].links, link.earlier, link.later) }
    }
  }

  var links = evidence.links(), loops = List<Loop>()
  while shortest_loop(evidence.subject_count(), links) is some(found) {
    invariant every link in links {
      evidence.demands(link.earlier, link.later) and evidence.supports(link)
    }

    invariant one_for_each_pair(links)
    invariant every shown in loops {
      every link in shown.links { not is_linked(links, link.earlier, link.later) }
    }

    links.retain(link => not found.links.has(link))
    loops.push(found)
  }

  loops
}
