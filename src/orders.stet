// Counts the orders of some pictures that respect a set of "this before that" constraints.
//
// There may be over 10^23 orders, so they're never listed. How an order can go on depends only on
// which pictures are left to place, so the work is done once for each set of pictures.
part proofs/listing

// The tables have an entry for each set, so each extra picture doubles the time and the memory.
pub const max_pictures = 24

pub type PictureCount = Int where 0 <= it <= max_pictures
pub type Picture = Int where 0 <= it < max_pictures

// A number of orders. With 21 pictures there can be too many for an Int.
pub type Count = i128

// A set of pictures, with a bit for each.
type PictureSet = u32

fn has(set: PictureSet, picture: Picture) -> Bool { (set >> picture) & 1 == 1 }

fn with_picture(set: PictureSet, picture: Picture) -> PictureSet { set | (u32(1) << picture) }

fn without(set: PictureSet, picture: Picture) -> PictureSet { set & ~(u32(1) << picture) }

// Which pictures have to come before which. They're numbered from 0 up to `size`.
pub type Constraints { pub readonly size: PictureCount, predecessors: [PictureSet; max_pictures] }

pub spec fn Constraints.demands(self, earlier: Int, later: Int) -> Bool {
  0 <= earlier < @size and 0 <= later < @size and has_bit32(@predecessors[later], earlier)
}

// An order is a list of pictures, from the earliest to the latest.
pub spec fn is_before(order: [Int], a: Int, b: Int) -> Bool {
  order.size > 0 and (order[0] == a and order[1..].has(b) or is_before(order[1..], a, b))
}

pub spec fn has_no_repeats(order: [Int]) -> Bool {
  order.size == 0 or not order[1..].has(order[0]) and has_no_repeats(order[1..])
}

// True if `order` has each of the pictures once, and nothing else.
pub spec fn is_order(size: Int, order: [Int]) -> Bool {
  has_no_repeats(order)
    and (every picture in order { 0 <= picture < size })
    and (every picture in 0..size { order.has(picture) })
}

pub spec fn Constraints.allows(self, order: [Int]) -> Bool {
  is_order(@size, order) and every a in 0..@size {
    every b in 0..@size {
      if @demands(a, b) { is_before(order, a, b) }
    }
  }
}

// The list that the counts are about. It's only imagined, and never built.
pub spec fn Constraints.allowed_orders(self) -> List<List<Int>> { listed(self, @all_pictures()) }

pub proof fn each_allowed_order_is_listed_once(constraints: Constraints, order: List<Int>) {
  claim constraints.allowed_orders().count_of(order) == Int(constraints.allows(order))

  all_pictures_members(constraints)
  listed_once(constraints, constraints.all_pictures(), order)
  is_path_means(constraints, constraints.all_pictures(), order)
}

pub fn Constraints.new(size: PictureCount) -> Constraints {
  claim result.size == size
  claim every a in 0..size {
    every b in 0..size { not result.demands(a, b) }
  }

  Constraints { size, predecessors: [0; max_pictures] }
}

pub fn Constraints.add(edit self, earlier: Picture, later: Picture) {
  require earlier < @size, later < @size
  claim @size == old @size
  claim every a in 0..@size {
    every b in 0..@size {
      @demands(a, b) == ((old self).demands(a, b) or a == earlier and b == later)
    }
  }

  @predecessors[later] = with_picture(@predecessors[later], earlier)
}

fn Constraints.all_pictures(self) -> PictureSet { (u32(1) << @size) - 1 }

// True if `picture` may be the earliest of those that are left to place.
fn Constraints.can_lead(self, left: PictureSet, picture: Picture) -> Bool {
  has(left, picture) and @predecessors[picture] & left == 0
}

// For each set of pictures, counts the ways to put just those in order.
fn count_endings(constraints: Constraints) -> List<Count> {
  var endings: List<Count> = [1]
  for left in 1..constraints.all_pictures() + 1 {
    var ways: Count = 0
    for first in 0..constraints.size {
      if constraints.can_lead(left, first) { ways += endings[without(left, first)] }
    }

    endings.push(ways)
  }

  endings
}

// A count for each picture, or for each position.
pub type Row = [Count; max_pictures]

// What's known about all the consistent orders together.
pub data Tally {
  size: PictureCount,
  total: Count,
  before: [Row; max_pictures],  // before[a][b] orders have a earlier than b.
  at: [Row; max_pictures],      // at[a][p] orders have a in position p, where 0 is the earliest.
}

// Every order is a path from the set of all pictures down to the empty set, which takes out one
// picture at each step. The orders that share a step are each of its beginnings joined to each of
// its endings, and in all of them the picture that's taken out is earlier than those that are left.
pub fn count(constraints: Constraints) -> Tally {
  size = constraints.size
  all = constraints.all_pictures()
  endings = count_endings(constraints)
  var before: [Row; max_pictures] = [[0; max_pictures]; max_pictures], at = before

  // For each set, the ways to place all the other pictures first. A set's subsets are smaller
  // numbers, so counting down finishes each entry before it's read.
  var beginnings = List.filled(endings.size, Count(0))
  beginnings[all] = 1
  for left in reverse 1..all + 1 {
    ways_here = beginnings[left]
    if ways_here == 0 { continue }
    position = size - left.count_ones()
    for first in 0..size {
      if not constraints.can_lead(left, first) { continue }
      rest = without(left, first)
      beginnings[rest] += ways_here
      sharing = ways_here * endings[rest]
      at[first][position] += sharing
      add_to_each(edit before[first], rest, sharing)
    }
  }

  Tally { size, total: endings[all], before, at }
}

fn add_to_each(edit row: Row, pictures: PictureSet, amount: Count) {
  var rest = pictures
  while rest != 0 {
    picture = rest.trailing_zeros()
    row[picture] += amount
    rest = without(rest, picture)
  }
}
