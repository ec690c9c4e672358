import ./model
import ./samples { OneOfSix }

fn precedence_of(size: Size, pairs: [(Int, Int)]) -> Precedence {
  var precedence = Precedence.new(size)
  for (earlier, later) in pairs { precedence.add(earlier, later) }
  precedence
}

fn Precedence.pairs(self) -> List<(Int, Int)> {
  List.filled_by(@size * @size, i => (i / @size, i % @size)).filter(((a, b)) => @demands(a, b))
}

test "a chain through events joins its two ends, and sharing an event joins nothing" {
  expect precedence_of(5, [(1, 4), (4, 2), (2, 3), (3, 0)]).among_first(2)?.pairs() == [(1, 0)]
  expect precedence_of(4, [(0, 2), (1, 2), (3, 0), (3, 1)]).among_first(2)?.pairs() == []
}

test "a loop of events alone leaves no order of the pictures" {
  expect precedence_of(3, [(1, 2), (2, 1)]).among_first(1) is none
}

test "a chain through those that aren't chosen joins its two ends, wherever they're listed" {
  expect precedence_of(5, [(3, 0), (0, 4), (4, 1)]).among([1, 2, 3])?.pairs() == [(2, 0)]
  expect precedence_of(3, [(0, 1), (1, 0)]).among([2]) is none
}

fn expect_model(size: Size, kept: Size, pairs: [(Int, Int)]) {
  precedence = precedence_of(size, pairs)
  timelines = model.consistent_orders(size, pairs)
  expect precedence.has_loop() == timelines.is_empty()

  orders = precedence.among_first(kept).map(left => model.consistent_orders(kept, left.pairs()))
  expect (orders else []).sorted() == model.orders_among(timelines, model.numbers_below(kept))

  for chosen in model.all_choices(size).filter(chosen => chosen.size == kept) {
    found = precedence.among(chosen).map(left => model.consistent_orders(kept, left.pairs()))
    expect (found else []).sorted() == model.orders_among(timelines, chosen)
  }
}

test "every set of demands on three matches the model, however many are kept" {
  kept = each(0..=3)
  for pairs in samples.all_pair_sets_on_three() { expect_model(3, kept, pairs) }
}

test "demands on six match the model" (kept: OneOfSix, drawn: List<(OneOfSix, OneOfSix)>) {
  expect_model(6, kept, drawn.filter_map(pair => samples.agreeing_with([4, 1, 5, 0, 3, 2], pair)))
}
