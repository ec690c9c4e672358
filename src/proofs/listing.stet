// Lists the orders of a set of pictures, and proves that the list has just the allowed ones.
part of orders

proof fn without_members(set: PictureSet, picture: Picture) {
  claim every other in 0..32 {
    has_bit32(without(set, picture), other) == (has_bit32(set, other) and other != picture)
  }

  claim if has(set, picture) { without(set, picture) < set }
}

spec fn each_after(first: Int, orders: [List<Int>]) -> List<List<Int>> {
  claim result.size == orders.size

  if orders.size == 0 { return [] }
  each_after(first, orders[..orders.size - 1]) + [[first] + orders[orders.size - 1]]
}

// The orders of `left` whose first picture is numbered below `limit`.
spec fn led_by(constraints: Constraints, left: PictureSet, limit: Int) -> List<List<Int>> {
  decreases (left, limit)

  if limit <= 0 or limit > constraints.size { return [] }
  first = limit - 1
  others = led_by(constraints, left, first)
  if not constraints.can_lead(left, first) { return others }
  rest = without(left, first)
  others
    + each_after(first, if rest == 0 { [[]] } else { led_by(constraints, rest, constraints.size) })
}

spec fn listed(constraints: Constraints, left: PictureSet) -> List<List<Int>> {
  if left == 0 { [[]] } else { led_by(constraints, left, constraints.size) }
}

// True if each picture of `order` can lead in its turn, until none are left.
spec fn is_path(constraints: Constraints, left: PictureSet, order: [Int]) -> Bool {
  decreases order.size

  if order.size == 0 { return left == 0 }
  0 <= order[0] < constraints.size
    and constraints.can_lead(left, order[0])
    and is_path(constraints, without(left, order[0]), order[1..])
}

proof fn each_after_count_of(first: Int, orders: [List<Int>], order: List<Int>) {
  claim each_after(first, orders).count_of(order)
    == if order.size > 0 and order[0] == first { orders.count_of(order[1..]) } else { 0 }

  if orders.size > 0 { each_after_count_of(first, orders[..orders.size - 1], order) }
}

proof fn led_by_count_of(constraints: Constraints, left: PictureSet, limit: Int, order: List<Int>) {
  require 0 <= limit <= constraints.size
  decreases limit
  claim led_by(constraints, left, limit).count_of(order)
    == if order.size > 0 and 0 <= order[0] < limit and constraints.can_lead(left, order[0]) {
      listed(constraints, without(left, order[0])).count_of(order[1..])
    } else {
      0
    }

  if limit > 0 {
    first = limit - 1
    endings = listed(constraints, without(left, first))
    led_by_count_of(constraints, left, first, order)
    each_after_count_of(first, endings, order)
  }
}

proof fn listed_once(constraints: Constraints, left: PictureSet, order: List<Int>) {
  decreases order.size
  claim listed(constraints, left).count_of(order) == Int(is_path(constraints, left, order))

  led_by_count_of(constraints, left, constraints.size, order)
  if order.size > 0 and 0 <= order[0] < constraints.size {
    listed_once(constraints, without(left, order[0]), order[1..])
  }
}

// True if `order` has each picture of `left` once, and nothing else.
spec fn arranges(left: PictureSet, order: [Int]) -> Bool {
  has_no_repeats(order)
    and (every picture in order { has_bit32(left, picture) })
    and (every picture in 0..32 {
      if has_bit32(left, picture) { order.has(picture) }
    })
}

spec fn obeys(constraints: Constraints, left: PictureSet, order: [Int]) -> Bool {
  every a in 0..constraints.size {
    every b in 0..constraints.size {
      if has_bit32(left, a) and has_bit32(left, b) and constraints.demands(a, b) {
        is_before(order, a, b)
      }
    }
  }
}

proof fn is_before_members(order: [Int], a: Int, b: Int) {
  claim if is_before(order, a, b) { order.has(a) and order[1..].has(b) }

  if order.size > 0 { is_before_members(order[1..], a, b) }
}

proof fn obeys_step(constraints: Constraints, left: PictureSet, order: [Int]) {
  require order.size > 0, 0 <= order[0] < constraints.size, has_bit32(left, order[0])
  require every picture in constraints.size..32 { not has_bit32(left, picture) }
  require arranges(without(left, order[0]), order[1..])
  claim obeys(constraints, left, order)
    == (constraints.can_lead(left, order[0])
      and obeys(constraints, without(left, order[0]), order[1..]))

  first = order[0]
  without_members(left, first)
  prove every a in 0..32 { not is_before(order, a, first) } by {
    is_before_members(order, a, first)
  }

  prove every a in 0..32 {
    every b in 0..32 {
      if a != first { is_before(order, a, b) == is_before(order[1..], a, b) }
    }
  }
}

proof fn is_path_means(constraints: Constraints, left: PictureSet, order: [Int]) {
  require every picture in constraints.size..32 { not has_bit32(left, picture) }
  decreases order.size
  claim is_path(constraints, left, order)
    == (arranges(left, order) and obeys(constraints, left, order))

  if order.size > 0 and 0 <= order[0] < constraints.size and has_bit32(left, order[0]) {
    rest = without(left, order[0])
    without_members(left, order[0])
    is_path_means(constraints, rest, order[1..])
    if arranges(rest, order[1..]) { obeys_step(constraints, left, order) }
  }
}

pub proof fn one_is_before_the_other(order: [Int], a: Int, b: Int) {
  require has_no_repeats(order), order.has(a), order.has(b), a != b
  decreases order.size
  claim is_before(order, a, b) != is_before(order, b, a)

  if order[0] != a and order[0] != b { one_is_before_the_other(order[1..], a, b) }
}

pub proof fn never_before_an_earlier_one(order: [Int], i: Int, j: Int) {
  require has_no_repeats(order), 0 <= i <= j < order.size
  decreases order.size
  claim not is_before(order, order[j], order[i])

  if i > 0 { never_before_an_earlier_one(order[1..], i - 1, j - 1) }
}

pub proof fn before_is_transitive(order: [Int], a: Int, b: Int, c: Int) {
  require has_no_repeats(order), is_before(order, a, b), is_before(order, b, c)
  decreases order.size
  claim is_before(order, a, c)

  if order[0] != a { before_is_transitive(order[1..], a, b, c) }
}

pub proof fn never_before_itself(order: [Int], a: Int) {
  require has_no_repeats(order)
  decreases order.size
  claim not is_before(order, a, a)

  if order.size > 0 { never_before_itself(order[1..], a) }
}
