// Explains why no order fits the clues.
import graph { Graph }
import ./evidence { Evidence, Link }
import ./orders { PictureCount }

// Links that lead from a picture back to itself.
pub data Loop { links: List<Link> }
  where links.size > 0 and links[links.size - 1].later == links[0].earlier,
    every i in 1..links.size { links[i - 1].later == links[i].earlier }

fn shortest_loop(size: PictureCount, links: [Link]) -> Loop? {
  network = Graph.from_edges(size, links.map(link => (Int(link.earlier), Int(link.later))))
    else panic("links join pictures that exist")
  paths = List.filled_by(size, start => network.shortest_path(start, end => end == start))
  path = try paths.filter_map(path => path).min_by(path => path.size)
  steps = List.filled_by(path.size - 1, i => {
    links.first_where(link => link.earlier == path[i] and link.later == path[i + 1])
      else panic("each edge came from a link")
  })

  Loop { links: steps }
}

// Returns loops that share no link, shortest first, until the links that are left have none. One
// wrong clue can lie on millions of loops, and this shows it just once.
pub fn find(evidence: Evidence) -> List<Loop> {
  var links = evidence.links(), loops = List<Loop>()
  while shortest_loop(evidence.labels.size, links) is some(found) {
    links.retain(link => not found.links.has(link))
    loops.push(found)
  }

  loops
}
