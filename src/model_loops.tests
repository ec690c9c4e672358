// A slow, obvious model of which loops are shown: it lists every loop in the clues, and goes
// through them from the shortest. It calls none of the program's code.
import ./model
import ./model_clues { Clue }

// `quoted` holds places in the list of clues.
pub data Step { earlier: Int, later: Int, quoted: List<Int> }

// A step quotes the first clue that states it, or else the two dates that are furthest apart.
fn step_between(a: Int, b: Int, clues: [Clue]) -> Step? {
  if clues.find_where(clue => clue == :before(a, b) or clue == :after(b, a)) is some(at) {
    return Step { earlier: a, later: b, quoted: [at] }
  }

  var step: Step? = none, widest = 0
  for i, one in clues {
    for j, other in clues {
      (:dated(earlier, _, last), :dated(later, first, _)) = (one, other) else continue
      if earlier == a and later == b and first - last > widest {
        step = Step { earlier, later, quoted: [i, j] }
        widest = first - last
      }
    }
  }

  step
}

// Each starts from its lowest number. They come shortest first, and then in order of their numbers.
fn all_loops(size: Int, clues: [Clue]) -> List<List<Step>> {
  steps = List.filled_by(size, a => List.filled_by(size, b => step_between(a, b, clues)))
  var loops = List<List<Step>>()
  for members in model.all_choices(size)[1..] {
    for order in model.all_orders(members.size - 1) {
      stops = [members[0]] + order.map(at => members[at + 1]) + [members[0]]
      found = List.filled_by(members.size, i => copy steps[stops[i]][stops[i + 1]])
      if found.all(step => step is not none) { loops.push(found.filter_map(step => step)) }
    }
  }

  loops.sorted_by(found => (found.size, found.map(step => step.earlier)))
}

fn shares_a_step(one: [Step], other: [Step]) -> Bool { one.any(step => other.has(step)) }

// True if `shown` is two dates of one name, and `found` quotes them both.
fn quotes_again(found: [Step], shown: [Step]) -> Bool {
  shown is [only]
    and only.quoted.size == 2
    and only.quoted.all(line => found.any(step => step.quoted.has(line)))
}

pub fn shown(size: Int, clues: [Clue]) -> List<List<Step>> {
  var loops = List<List<Step>>()
  for found in all_loops(size, clues) {
    if not loops.any(other => shares_a_step(found, other) or quotes_again(found, other)) {
      loops.push(found)
    }
  }

  loops
}
