import ./model
import ./samples { OneOfSix }

pub fn tally_of(size: PictureCount, pairs: [(Int, Int)]) -> Tally {
  var constraints = Constraints.new(size)
  for (earlier, later) in pairs { constraints.add(earlier, later) }
  count(constraints)
}

fn expect_model(size: PictureCount, pairs: [(Int, Int)]) {
  tally = tally_of(size, pairs)
  orders = model.consistent_orders(size, pairs)
  expect tally.total == orders.size
  for a in 0..size {
    for b in 0..size {
      expect tally.before[a][b] == orders.count(order => model.is_before(order, a, b))
      expect tally.at[a][b] == orders.count(order => order[b] == a)
    }
  }
}

test "counts that are known by hand" {
  expect tally_of(0, []).total == 1
  expect tally_of(10, []).total == 3_628_800
  expect tally_of(4, [(0, 1), (0, 2), (1, 3), (2, 3)]).total == 2
  expect tally_of(3, [(0, 1), (1, 2), (2, 0)]).total == 0
  expect tally_of(2, [(1, 1)]).total == 0
}

test "a zigzag of 12 pictures has the 12th Euler number of orders" {
  zigzag = List.filled_by(11, i => if i % 2 == 0 { (i, i + 1) } else { (i + 1, i) })
  expect tally_of(12, zigzag).total == 2_702_765
}

test "every set of constraints on three pictures matches the model" {
  for pairs in samples.all_pair_sets_on_three() { expect_model(3, pairs) }
}

test "constraints on six pictures match the model" (drawn: List<(OneOfSix, OneOfSix)>) {
  expect_model(6, drawn.filter_map(pair => samples.agreeing_with([4, 1, 5, 0, 3, 2], pair)))
}

type OneOfTwelve = Int where 0 <= it < 12

test "the two sides of a pair, and the positions of a picture, add up to the total" (
  pairs: List<(OneOfTwelve, OneOfTwelve)>,
) {
  tally = tally_of(12, pairs.filter(((a, b)) => a != b).map(((a, b)) => (max(a, b), min(a, b))))
  expect tally.total > 0
  for a in 0..12 {
    expect tally.at[a].sum() == tally.total
    for b in 0..a {
      expect tally.before[a][b] + tally.before[b][a] == tally.total
    }
  }
}
