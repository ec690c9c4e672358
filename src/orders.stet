// Counts the orders of some pictures that respect a set of "this before that" constraints.
//
// There may be over 10^23 orders, so they're never listed. How an order can go on depends only on
// which pictures are left to place, so the work is done once for each set of pictures.

// The tables have an entry for each set, so each extra picture doubles the time and the memory.
pub const max_pictures = 24

pub type PictureCount = Int where 0 <= it <= max_pictures
pub type Picture = Int where 0 <= it < max_pictures

// A number of orders. With 21 pictures there can be too many for an Int.
pub type Count = i128

// A set of pictures, with a bit for each.
type PictureSet = u32

fn has(set: PictureSet, picture: Picture) -> Bool { (set >> picture) & 1 == 1 }

fn with_picture(set: PictureSet, picture: Picture) -> PictureSet { set | (u32(1) << picture) }

fn without(set: PictureSet, picture: Picture) -> PictureSet { set & ~(u32(1) << picture) }

// Which pictures have to come before which. They're numbered from 0 up to `size`.
pub type Constraints { pub readonly size: PictureCount, predecessors: [PictureSet; max_pictures] }

pub fn Constraints.new(size: PictureCount) -> Constraints {
  Constraints { size, predecessors: [0; max_pictures] }
}

pub fn Constraints.add(edit self, earlier: Picture, later: Picture) {
  require earlier < @size, later < @size

  @predecessors[later] = with_picture(@predecessors[later], earlier)
}

fn Constraints.all_pictures(self) -> PictureSet { (u32(1) << @size) - 1 }

// True if `picture` may be the earliest of those that are left to place.
fn Constraints.can_lead(self, left: PictureSet, picture: Picture) -> Bool {
  has(left, picture) and @predecessors[picture] & left == 0
}

// For each set of pictures, counts the ways to put just those in order.
fn count_endings(constraints: Constraints) -> List<Count> {
  var endings: List<Count> = [1]
  for left in 1..constraints.all_pictures() + 1 {
    var ways: Count = 0
    for first in 0..constraints.size {
      if constraints.can_lead(left, first) { ways += endings[without(left, first)] }
    }

    endings.push(ways)
  }

  endings
}

// What's known about all the consistent orders together.
pub data Tally { total: Count }

pub fn count(constraints: Constraints) -> Tally {
  endings = count_endings(constraints)
  Tally { total: endings[constraints.all_pictures()] }
}
