import ./model
import ./orders { tally_of }
import ./samples { OneOfFive }

test "a pair may be settled by way of a third picture" {
  tally = tally_of(4, [(0, 1), (1, 2)])
  expect is_definitely_earlier(tally, 0, 2)
  expect not is_definitely_earlier(tally, 2, 0)
  expect not is_definitely_earlier(tally, 0, 3)
  expect possible_positions(tally, 1) == [1, 2]
  expect best_questions(tally) == [Question { a: 1, b: 3, if_yes: 2, if_no: 2 }]
}

test "nothing is definite when no order fits" {
  expect not is_definitely_earlier(tally_of(2, [(0, 1), (1, 0)]), 0, 1)
}

test "there's nothing to ask when one order fits" {
  expect best_questions(tally_of(3, [(2, 1), (1, 0)])).is_empty()
  expect best_questions(tally_of(1, [])).is_empty()
}

test "the findings match the model" (drawn: List<(OneOfFive, OneOfFive)>) {
  pairs = drawn.filter_map(pair => samples.agreeing_with([3, 0, 4, 2, 1], pair))
  tally = tally_of(5, pairs)
  listed = model.consistent_orders(5, pairs)

  // Each question is tried by adding each of its answers as a clue.
  var outcomes = List<(Int, Int, Int)>()
  for a in 0..5 {
    positions = Set.of(listed.map(order => model.position(order, a)))
    expect possible_positions(tally, a) == positions.keys().sorted()
    for b in 0..5 {
      expect is_definitely_earlier(tally, a, b) == listed.all(order => model.is_before(order, a, b))
      if a >= b { continue }
      if_yes = model.consistent_orders(5, pairs + [(a, b)]).size
      if_no = model.consistent_orders(5, pairs + [(b, a)]).size
      outcomes.push((max(if_yes, if_no), a, b))
    }
  }

  useful = outcomes.filter(((left, _, _)) => left < listed.size)
  best = useful.filter(((left, _, _)) => useful.all(other => left <= other.0))
  expect best_questions(tally).map(asked => (Int(asked.a), Int(asked.b)))
    == best.map(((_, a, b)) => (a, b))
}
