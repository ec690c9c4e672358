// Proves that `count` agrees with the list of orders. For each entry of the tally, what has been
// counted so far and what's still pending in the unvisited sets always add up to the right answer.
part of orders

// What an entry of the tally counts. A position is measured from the end, since that doesn't change
// when more pictures are put in front.
spec type Fact = precedes(a: Int, b: Int) | followed_by(picture: Int, later_count: Int)

spec fn is_about(fact: Fact, size: Int) -> Bool {
  match fact {
    :precedes(a, b) => 0 <= a < size and 0 <= b < size
    :followed_by(picture, later_count) => 0 <= picture < size and 0 <= later_count < size
  }
}

spec fn Tally.entry(self, fact: Fact) -> Int {
  if not is_about(fact, @size) { return 0 }
  match fact {
    :precedes(a, b) => @before[a][b]
    :followed_by(picture, later_count) => @at[picture][@size - 1 - later_count]
  }
}

spec fn holds(fact: Fact, order: [Int]) -> Bool {
  match fact {
    :precedes(a, b) => is_before(order, a, b)
    :followed_by(picture, later_count) =>
      0 <= later_count < order.size and order[order.size - 1 - later_count] == picture
  }
}

spec fn matching(orders: [List<Int>], fact: Fact) -> Int {
  orders.count(order => holds(fact, order))
}

// True if placing `first` ahead of `rest` makes the fact true, however the order goes on.
spec fn settles(fact: Fact, first: Int, rest: PictureSet) -> Bool {
  match fact {
    :precedes(a, b) => a == first and has_bit32(rest, b)
    :followed_by(picture, later_count) => picture == first and later_count == rest.count_ones()
  }
}

// The orders that have reached a set below `limit`, and will settle the fact from there on.
spec fn pending(constraints: Constraints, beginnings: [Count], limit: Int, fact: Fact) -> Int {
  decreases limit

  if limit <= 0 or limit > beginnings.size or limit > 1 << max_pictures { return 0 }
  pending(constraints, beginnings, limit - 1, fact)
    + beginnings[limit - 1] * matching(listed(constraints, u32(limit - 1)), fact)
}

proof fn pending_grows(
  constraints: Constraints,
  before: [Count],
  after: [Count],
  set: PictureSet,
  ways: Int,
  limit: Int,
  fact: Fact,
) {
  require set < before.size, after.size == before.size, before.size <= 1 << max_pictures
  require 0 <= limit <= before.size, after[set] == before[set] + ways
  require every other in 0..before.size { other == set or after[other] == before[other] }
  decreases limit
  claim pending(constraints, after, limit, fact)
    == pending(constraints, before, limit, fact)
      + if set < limit { ways * matching(listed(constraints, set), fact) } else { 0 }

  if limit > 0 {
    pending_grows(constraints, before, after, set, ways, limit - 1, fact)
  }
}

proof fn one_fewer(set: PictureSet, picture: Picture) {
  require has(set, picture)
  claim without(set, picture).count_ones() == set.count_ones() - 1
}

proof fn path_members(constraints: Constraints, left: PictureSet, order: [Int]) {
  require is_path(constraints, left, order)
  decreases order.size
  claim order.size == left.count_ones()
  claim every picture in 0..32 { order.has(picture) == has_bit32(left, picture) }

  if order.size > 0 {
    without_members(left, order[0])
    one_fewer(left, order[0])
    path_members(constraints, without(left, order[0]), order[1..])
  }
}

proof fn listed_are_paths(constraints: Constraints, left: PictureSet) {
  claim every order in listed(constraints, left) { is_path(constraints, left, order) } by {
    listed_once(constraints, left, order)
  }
}

proof fn holds_step(
  constraints: Constraints,
  first: Picture,
  rest: PictureSet,
  order: List<Int>,
  fact: Fact,
) {
  require is_about(fact, constraints.size), not has_bit32(rest, first)
  require is_path(constraints, rest, order)
  claim Int(holds(fact, [first] + order))
    == Int(holds(fact, order)) + Int(settles(fact, first, rest))

  path_members(constraints, rest, order)
  if fact is :precedes(a, b) { is_before_members(order, a, b) }
}

proof fn matching_each_after(
  constraints: Constraints,
  first: Picture,
  rest: PictureSet,
  orders: [List<Int>],
  fact: Fact,
) {
  require is_about(fact, constraints.size), not has_bit32(rest, first)
  require every order in orders { is_path(constraints, rest, order) }
  decreases orders.size
  claim matching(each_after(first, orders), fact)
    == matching(orders, fact) + if settles(fact, first, rest) { orders.size } else { 0 }

  if orders.size > 0 {
    matching_each_after(constraints, first, rest, orders[..orders.size - 1], fact)
    holds_step(constraints, first, rest, orders[orders.size - 1], fact)
  }
}

proof fn matching_step(
  constraints: Constraints,
  left: PictureSet,
  first: Picture,
  ways: Int,
  fact: Fact,
) {
  require first < constraints.size,
    constraints.can_lead(left, first),
    is_about(fact, constraints.size)

  spec rest = without(left, first)
  spec endings = listed(constraints, rest)
  claim ways * matching(led_by(constraints, left, first + 1), fact)
    == ways * matching(led_by(constraints, left, first), fact)
      + ways * matching(endings, fact)
      + if settles(fact, first, rest) { ways * endings.size } else { 0 }

  listed_are_paths(constraints, rest)
  matching_each_after(constraints, first, rest, endings, fact)
}

pub proof fn allowed_sizes(constraints: Constraints) {
  claim every order in constraints.allowed_orders() { order.size == constraints.size } by {
    listed_are_paths(constraints, constraints.all_pictures())
    path_members(constraints, constraints.all_pictures(), order)
    prove constraints.all_pictures().count_ones() == constraints.size
  }
}

proof fn all_counted(constraints: Constraints, beginnings: [Count], tally: Tally) {
  spec orders = constraints.allowed_orders()

  require tally.size == constraints.size, tally.total == orders.size
  require every fact: Fact {
    if is_about(fact, constraints.size) {
      tally.entry(fact) + pending(constraints, beginnings, 1, fact) == matching(orders, fact)
    }
  }

  claim tally.describes(constraints)

  allowed_sizes(constraints)
  prove every fact: Fact { pending(constraints, beginnings, 1, fact) == 0 }
  prove every a in 0..tally.size {
    every b in 0..tally.size {
      tally.before[a][b] == orders.count(order => is_before(order, a, b))
    }
  } by {
    prove tally.entry(:precedes(a, b)) == matching(orders, :precedes(a, b))
    count_same(orders, order => holds(:precedes(a, b), order), order => is_before(order, a, b))
  }

  prove every a in 0..tally.size {
    every position in 0..tally.size {
      tally.at[a][position] == orders.count(order => order.get(position) == some(a))
    }
  } by {
    spec fact = Fact.followed_by(a, tally.size - 1 - position)
    prove tally.entry(fact) == matching(orders, fact)
    count_same(orders, order => holds(fact, order), order => order.get(position) == some(a))
  }
}
