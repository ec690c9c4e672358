// Counts the orders of some pictures that respect a set of "this before that" constraints.
//
// There may be over 10^23 orders, so they're never listed. How an order can go on depends only on
// which pictures are left to place, so the work is done once for each set of pictures.
part proofs/counting, proofs/listing

// The tables have an entry for each set, so each extra picture doubles the time and the memory.
pub const max_pictures = 24

pub type PictureCount = Int where 0 <= it <= max_pictures

// A picture's place among those that are counted. With --only, that isn't its number in the file.
pub type Picture = Int where 0 <= it < max_pictures

// A number of orders. With 21 pictures there can be too many for an Int.
pub type Count = i128

// A set of pictures, with a bit for each.
type PictureSet = u32

fn has(set: PictureSet, picture: Picture) -> Bool { (set >> picture) & 1 == 1 }

fn with_picture(set: PictureSet, picture: Picture) -> PictureSet { set | (u32(1) << picture) }

fn without(set: PictureSet, picture: Picture) -> PictureSet { set & ~(u32(1) << picture) }

// Which pictures have to come before which, in the form that's fast to count. They're numbered from
// 0 up to `size`. Each one's predecessors are packed into one word, so that `can_lead` tests them
// all at once. That leaves no room for the events, so the clues go through a Precedence first.
pub type Constraints { pub readonly size: PictureCount, predecessors: [PictureSet; max_pictures] }

pub spec fn Constraints.demands(self, earlier: Int, later: Int) -> Bool {
  0 <= earlier < @size and 0 <= later < @size and has_bit32(@predecessors[later], earlier)
}

// An order is a list of pictures, from the earliest to the latest.
pub spec fn is_before(order: [Int], a: Int, b: Int) -> Bool {
  order.size > 0 and (order[0] == a and order[1..].has(b) or is_before(order[1..], a, b))
}

pub spec fn has_no_repeats(order: [Int]) -> Bool {
  order.size == 0 or not order[1..].has(order[0]) and has_no_repeats(order[1..])
}

// True if `order` has each of the pictures once, and nothing else.
pub spec fn is_order(size: Int, order: [Int]) -> Bool {
  has_no_repeats(order)
    and (every picture in order { 0 <= picture < size })
    and (every picture in 0..size { order.has(picture) })
}

pub spec fn Constraints.allows(self, order: [Int]) -> Bool {
  is_order(@size, order) and every a in 0..@size {
    every b in 0..@size {
      if @demands(a, b) { is_before(order, a, b) }
    }
  }
}

// The list that the counts are about. It's only imagined, and never built.
pub spec fn Constraints.allowed_orders(self) -> List<List<Int>> { listed(self, @all_pictures()) }

pub proof fn each_allowed_order_is_listed_once(constraints: Constraints, order: List<Int>) {
  claim constraints.allowed_orders().count_of(order) == Int(constraints.allows(order))

  listed_once(constraints, constraints.all_pictures(), order)
  is_path_means(constraints, constraints.all_pictures(), order)
}

pub fn Constraints.new(size: PictureCount) -> Constraints {
  claim result.size == size
  claim every a in 0..size {
    every b in 0..size { not result.demands(a, b) }
  }

  Constraints { size, predecessors: [0; max_pictures] }
}

pub fn Constraints.add(edit self, earlier: Picture, later: Picture) {
  require earlier < @size, later < @size
  claim @size == old @size
  claim every a in 0..@size {
    every b in 0..@size {
      @demands(a, b) == ((old self).demands(a, b) or a == earlier and b == later)
    }
  }

  @predecessors[later] = with_picture(@predecessors[later], earlier)
}

fn Constraints.all_pictures(self) -> PictureSet { (u32(1) << @size) - 1 }

// True if `picture` may be the earliest of those that are left to place.
fn Constraints.can_lead(self, left: PictureSet, picture: Picture) -> Bool {
  has(left, picture) and @predecessors[picture] & left == 0
}

// For each set of pictures, counts the ways to put just those in order.
fn count_endings(constraints: Constraints) -> List<Count> {
  claim result.size == constraints.all_pictures() + 1
  claim every set in 0..result.size { result[set] == listed(constraints, u32(set)).size }

  var endings: List<Count> = [1]
  for left in 1..constraints.all_pictures() + 1 {
    invariant endings.size == left
    invariant every set in 0..endings.size { endings[set] == listed(constraints, u32(set)).size }

    var ways: Count = 0
    for first in 0..constraints.size {
      invariant ways == led_by(constraints, left, first).size

      if constraints.can_lead(left, first) { ways += endings[without(left, first)] }
    }

    endings.push(ways)
  }

  endings
}

// A count for each picture, or for each position.
pub type Row = [Count; max_pictures]

// What's known about all the consistent orders together.
pub data Tally {
  size: PictureCount,
  total: Count,
  before: [Row; max_pictures],  // before[a][b] orders have a earlier than b.
  at: [Row; max_pictures],      // at[a][p] orders have a in position p, where 0 is the earliest.
}

// True if these are the counts for exactly the orders that the constraints allow.
pub spec fn Tally.describes(self, constraints: Constraints) -> Bool {
  orders = constraints.allowed_orders()
  @size == constraints.size and @total == orders.size and every a in 0..@size {
    (every b in 0..@size {
      @before[a][b] == orders.count(order => is_before(order, a, b))
    })
      and every position in 0..@size {
        @at[a][position] == orders.count(order => order.get(position) == some(a))
      }
  }
}

// Every order is a path from the set of all pictures down to the empty set, which takes out one
// picture at each step. The orders that share a step are each of its beginnings joined to each of
// its endings.
pub fn count(constraints: Constraints) -> Tally {
  claim result.describes(constraints)

  all = constraints.all_pictures()
  endings = count_endings(constraints)
  zeros: [Row; max_pictures] = [[0; max_pictures]; max_pictures]
  var tally = Tally { size: constraints.size, total: endings[all], before: zeros, at: zeros }

  // For each set, the ways to place all the other pictures first. A set's subsets are smaller
  // numbers, so counting down finishes each entry before it's read.
  var beginnings = List.filled(endings.size, Count(0))
  beginnings[all] = 1

  for left in reverse 1..all + 1 {
    // Each order is either counted already, or still on its way through a smaller set.
    invariant every fact: Fact {
      if is_about(fact, constraints.size) {
        tally.entry(fact) + pending(constraints, beginnings, left, fact)
          == matching(listed(constraints, all), fact)
      }
    }

    if beginnings[left] != 0 {
      step_from(constraints, left, endings, edit beginnings, edit tally)
    }
  }

  proof all_counted(constraints, beginnings, tally)
  tally
}

// Takes each step that leads on from the set `left`.
fn step_from(
  constraints: Constraints,
  left: PictureSet,
  endings: [Count],
  edit beginnings: [Count],
  edit tally: Tally,
) {
  proved require 0 < left < endings.size, beginnings.size == endings.size
  proved require endings.size <= 1 << max_pictures, tally.size == constraints.size
  proved require every set in 0..endings.size { endings[set] == listed(constraints, u32(set)).size }
  claim tally.size == old tally.size and tally.total == old tally.total
  claim every fact: Fact {
    if is_about(fact, constraints.size) {
      tally.entry(fact) + pending(constraints, beginnings, left, fact)
        == (old tally).entry(fact) + pending(constraints, old beginnings, left + 1, fact)
    }
  }

  ways_here = beginnings[left]
  for first in 0..constraints.size {
    invariant every fact: Fact {
      if is_about(fact, constraints.size) {
        tally.entry(fact) + pending(constraints, beginnings, left, fact)
          == (old tally).entry(fact)
            + pending(constraints, old beginnings, left, fact)
            + ways_here * matching(led_by(constraints, left, first), fact)
      }
    }

    if not constraints.can_lead(left, first) { continue }
    rest = without(left, first)
    proof without_members(left, first)
    spec unchanged = beginnings
    beginnings[rest] += ways_here
    tally.record(first, rest, ways_here * endings[rest])
    prove every fact: Fact {
      if is_about(fact, constraints.size) {
        pending(constraints, beginnings, left, fact)
            + (if settles(fact, first, rest) { ways_here * endings[rest] } else { 0 })
            + ways_here * matching(led_by(constraints, left, first), fact)
          == pending(constraints, unchanged, left, fact)
            + ways_here * matching(led_by(constraints, left, first + 1), fact)
      }
    } by {
      pending_grows(constraints, unchanged, beginnings, rest, ways_here, left, fact)
      matching_step(constraints, left, first, ways_here, fact)
    }
  }
}

// Counts some orders in which `picture` is followed by just the pictures of `later`.
fn Tally.record(edit self, picture: Picture, later: PictureSet, orders: Count) {
  claim @size == old @size and @total == old @total
  claim every fact: Fact {
    if is_about(fact, @size) {
      @entry(fact)
        == (old self).entry(fact) + if settles(fact, picture, later) { orders } else { 0 }
    }
  }

  @at[picture][@size - 1 - later.count_ones()] += orders
  add_to_each(edit @before[picture], later, orders)
}

fn add_to_each(edit row: Row, pictures: PictureSet, amount: Count) {
  claim every picture in 0..max_pictures {
    row[picture] == (old row)[picture] + if has_bit32(pictures, picture) { amount } else { 0 }
  }

  var rest = pictures
  while rest != 0 {
    invariant every picture in 0..max_pictures {
      row[picture] + (if has_bit32(rest, picture) { amount } else { 0 })
        == (old row)[picture] + if has_bit32(pictures, picture) { amount } else { 0 }
    }

    picture = rest.trailing_zeros()
    row[picture] += amount
    rest = without(rest, picture)
  }
}
