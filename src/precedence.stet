// Takes the events, and any pictures that aren't chosen, out of a set of "this before that"
// demands, and keeps all that they implied.
//
// Pictures and events are just numbers here.
part proofs/fitting, proofs/renumbering

import ./orders { Constraints, has_no_repeats, is_before, is_order, max_pictures }

// Which have to come before which, among all of the pictures and events. Constraints says the same
// kind of thing, but has room only for as many as can be counted. So the clues go in here, the rest
// are taken out, and what's left among the chosen is packed into Constraints.
pub type Precedence { pub readonly size: Size, is_earlier: List<List<Bool>> }
  claim @is_earlier.size == @size and every row in @is_earlier { row.size == @size }

// Any list of numbers, for a claim to range over. One that's called `timeline` stands for an order
// of all the pictures and events, and one that's called `given` for an order of those that are kept
// or chosen.
pub spec data Ordering { order: List<Int> }

// True if the two lists have those numbered below `size` in the same order.
pub spec fn agree(size: Int, one: [Int], other: [Int]) -> Bool {
  every a in 0..size {
    every b in 0..size { is_before(one, a, b) == is_before(other, a, b) }
  }
}

// True if `order` has the chosen as `timeline` does. It numbers each by its place in `chosen`.
pub spec fn agree_on(chosen: [Int], order: [Int], timeline: [Int]) -> Bool {
  every a in 0..chosen.size {
    every b in 0..chosen.size {
      is_before(order, a, b) == is_before(timeline, chosen[a], chosen[b])
    }
  }
}

pub fn Precedence.new(size: Size) -> Precedence {
  claim result.size == size
  claim every a in 0..size {
    every b in 0..size { not result.demands(a, b) }
  }

  Precedence { size, is_earlier: List.filled(size, List.filled(size, false)) }
}

pub fn Precedence.demands(self, a: Int, b: Int) -> Bool {
  0 <= a < @size and 0 <= b < @size and @is_earlier[a][b]
}

pub fn Precedence.add(edit self, earlier: Size, later: Size) {
  require earlier < @size, later < @size
  claim @size == old @size
  claim every a in 0..@size {
    every b in 0..@size {
      @demands(a, b) == ((old self).demands(a, b) or a == earlier and b == later)
    }
  }

  @is_earlier[earlier][later] = true
}

pub spec fn Precedence.is_obeyed_by(self, order: [Int]) -> Bool {
  every a in 0..@size {
    every b in 0..@size {
      if @demands(a, b) { is_before(order, a, b) }
    }
  }
}

pub spec fn Precedence.allows(self, order: [Int]) -> Bool {
  is_order(@size, order) and @is_obeyed_by(order)
}

// True if those numbered from `size` up can be fitted into this order of the rest.
pub spec fn Precedence.can_complete(self, size: Int, order: [Int]) -> Bool {
  any timeline: Ordering {
    @allows(timeline.order) and agree(size, order, timeline.order)
  }
}

// Whatever came before the last one now comes before all that followed it. Nothing else is needed
// to leave it a place, unless it's before itself, and then there's no result.
fn Precedence.without_last(self) -> Precedence? {
  require @size > 0
  claim (result is none) == @demands(@size - 1, @size - 1)
  claim if result is some(rest) { rest.is_shortened_from(self) }

  last = @size - 1
  if @demands(last, last) { return none }
  is_earlier = List.filled_by(last, a => {
    List.filled_by(last, b => @demands(a, b) or @demands(a, last) and @demands(last, b))
  })

  Precedence { size: last, is_earlier }
}

// What's demanded of those numbered below `size`, for the others to fit among them. It's none if
// the others form a loop by themselves.
pub fn Precedence.among_first(self, size: Size) -> Precedence? {
  require size <= @size
  claim if result is some(left) { left.size == size }

  // No order is lost: whatever met all of the demands meets those that are left.
  claim every timeline: Ordering {
    if has_no_repeats(timeline.order) and @is_obeyed_by(timeline.order) {
      result is some(left) and left.is_obeyed_by(timeline.order)
    }
  }

  // No order is gained: if one meets the demands that are left, the others can be fitted into it.
  claim every given: Ordering {
    if result is some(left) and left.allows(given.order) { @can_complete(size, given.order) }
  }

  var kept = copy self
  while kept.size > size {
    decreases kept.size

    invariant every given: Ordering {
      if kept.can_complete(size, given.order) { @can_complete(size, given.order) }
    }

    rest = kept.without_last() else {
      proof nothing_precedes_itself(kept, kept.size - 1)
      return none
    }

    proof shortening_loses_no_order(kept, rest)
    proof shortening_gains_no_order(kept, rest, size)
    kept = rest
  }

  kept
}

// The same demands, with each numbered by its place in `numbers`.
fn Precedence.renumbered(self, numbers: [Int]) -> Precedence {
  claim result.is_renumbered_from(self, numbers)

  is_earlier = List.filled_by(numbers.size, a => {
    List.filled_by(numbers.size, b => @demands(numbers[a], numbers[b]))
  })

  Precedence { size: numbers.size, is_earlier }
}

// The chosen, and then all the others below `size`.
fn chosen_first(size: Size, chosen: [Int]) -> List<Int> {
  proved require are_distinct(size, chosen)
  claim are_distinct(size, result) and every number in 0..size { result.has(number) }
  claim result.size >= chosen.size and every at, number in chosen { result[at] == number }

  chosen + List.filled_by(size, number => Int(number)).filter(number => not chosen.has(number))
}

// True if `order` has each of the chosen once, and all the others can be fitted into it.
pub spec fn Precedence.allows_among(self, chosen: [Int], order: [Int]) -> Bool {
  is_order(chosen.size, order) and any timeline: Ordering {
    @allows(timeline.order) and agree_on(chosen, order, timeline.order)
  }
}

// What's demanded of the chosen, for the others to fit among them. In the result, each is numbered
// by its place in `chosen`. It's none if there's a loop anywhere.
pub fn Precedence.among(self, chosen: [Int]) -> Precedence? {
  proved require are_distinct(@size, chosen)
  claim if result is some(left) { left.size == chosen.size }

  // No order is lost, and none is gained.
  claim every given: Ordering {
    @allows_among(chosen, given.order) == (result is some(left) and left.allows(given.order))
  }

  claim if result is some(left) {
    any given: Ordering { left.allows(given.order) }
  } else {
    every timeline: Ordering { not @allows(timeline.order) }
  }

  numbers = chosen_first(@size, chosen)
  renumbered = @renumbered(numbers)
  proof renumbering_loses_no_order(self, renumbered, numbers)
  proof renumbering_keeps_the_chosen(self, renumbered, numbers, chosen)
  left = try renumbered.among_first(chosen.size)
  if left.has_loop() { return none }
  left
}

// Whichever member of a loop is taken out last is by then before itself.
pub fn Precedence.has_loop(self) -> Bool {
  claim if result {
    every timeline: Ordering {
      not (has_no_repeats(timeline.order) and @is_obeyed_by(timeline.order))
    }
  } else {
    any timeline: Ordering { @allows(timeline.order) }
  }

  @among_first(0) is none
}

// The same demands, packed for counting.
pub fn Precedence.as_constraints(self) -> Constraints {
  require @size <= max_pictures
  claim result.size == @size
  claim every a in 0..result.size {
    every b in 0..result.size { result.demands(a, b) == @demands(a, b) }
  }

  var constraints = Constraints.new(@size)
  for earlier in 0..@size {
    for later in 0..@size {
      invariant every a in 0..constraints.size {
        every b in 0..constraints.size {
          constraints.demands(a, b)
            == ((a < earlier or a == earlier and b < later) and @demands(a, b))
        }
      }

      if @demands(earlier, later) { constraints.add(earlier, later) }
    }
  }

  constraints
}
