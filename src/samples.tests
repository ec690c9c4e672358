// Small inputs that several modules' tests draw, or try in full. A pair puts its first number
// before its second.

pub type OneOfFour = Int where 0 <= it < 4
pub type OneOfFive = Int where 0 <= it < 5
pub type OneOfSix = Int where 0 <= it < 6

// All 512 sets of pairs on three pictures, including pairs that put a picture before itself.
pub fn all_pair_sets_on_three() -> List<List<(Int, Int)>> {
  pairs = List.filled_by(9, i => (i / 3, i % 3))
  List.filled_by(512, bits => pairs.filter(((a, b)) => (bits >> (3 * a + b)) & 1 == 1))
}

// Most drawn pairs contradict each other, so this turns one to agree with a true order. It's none
// if the same number was drawn twice.
pub fn agreeing_with(truth: [Int], drawn: (Int, Int)) -> (Int, Int)? {
  (a, b) = drawn
  if a == b { none } else { (truth[min(a, b)], truth[max(a, b)]) }
}

expect Set.of(all_pair_sets_on_three()).size == 512
expect agreeing_with([2, 0, 1], (2, 0)) == (2, 1)
