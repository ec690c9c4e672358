import ./clue_file
import ./model
import ./samples { OneOfFive }

fn loops_in(size: Size, pairs: [(Int, Int)]) -> List<List<(Int, Int)>> {
  pictures = List.filled_by(size, i => "picture {i}\n").join("")
  clues = pairs.map(((a, b)) => "{a} before {b}\n").join("")
  find(clue_file.parse(pictures + clues))
    .map(found => found.links.map(link => (Int(link.earlier), Int(link.later))))
}

test "one wrong clue is shown in its shortest loop" {
  expect loops_in(4, [(0, 1), (1, 2), (2, 3), (0, 2), (3, 0)]) == [[(0, 2), (2, 3), (3, 0)]]
}

test "separate contradictions each get a loop" {
  expect loops_in(5, [(0, 1), (1, 2), (2, 0), (2, 3), (3, 2), (4, 4)])
    == [[(4, 4)], [(2, 3), (3, 2)], [(0, 1), (1, 2), (2, 0)]]
}

test "a loop may go through every picture" {
  ring = List.filled_by(24, i => (i, (i + 1) % 24))
  expect loops_in(24, ring) == [ring]
}

fn expect_model(size: Size, pairs: [(Int, Int)]) {
  loops = loops_in(size, pairs)
  expect loops.is_empty() == not model.consistent_orders(size, pairs).is_empty()
  for found in loops {
    expect found.all(pair => pairs.has(pair))
    expect model.consistent_orders(size, found).is_empty()
  }

  unshown = pairs.filter(pair => not loops.any(found => found.has(pair)))
  expect not model.consistent_orders(size, unshown).is_empty()
}

test "the loops are made of real clues, and no contradiction is left beside them" (
  pairs: List<(OneOfFive, OneOfFive)>,
) {
  expect_model(5, pairs.map(((a, b)) => (Int(a), Int(b))))
}

test "every set of clues on three pictures has a loop exactly when no order fits" {
  for pairs in samples.all_pair_sets_on_three() { expect_model(3, pairs) }
}

test "the check on clashing dates refuses just the loops that quote both again" {
  lines = "picture a\npicture b\npicture c\na dated 1905\na dated 1805\nb dated 1880\n"
  links = clue_file.parse(lines + "b before c\nc before a\n").links()
  [a_a, a_b, b_a, b_c, c_a] = links else panic("there are five links")
  alone = Loop { links: [a_a] }
  with_both = Loop { links: [a_b, b_a] }
  with_one = Loop { links: [a_b, b_c, c_a] }
  expect not are_clashing_dates_quoted_once([alone, with_both])
  expect not are_clashing_dates_quoted_once([with_both, alone])
  expect are_clashing_dates_quoted_once([alone, with_one])
  expect are_clashing_dates_quoted_once([with_both])
}
