// Proves that taking out the last picture or event neither loses nor gains an order of the rest.
part of precedence

spec fn Precedence.is_shortened_from(self, whole: Precedence) -> Bool {
  @size == whole.size - 1 and not whole.demands(@size, @size) and every a in 0..@size {
    every b in 0..@size {
      @demands(a, b) == (whole.demands(a, b) or whole.demands(a, @size) and whole.demands(@size, b))
    }
  }
}

proof fn nothing_precedes_itself(whole: Precedence, a: Int) {
  require whole.demands(a, a)
  claim every timeline: Ordering {
    not (has_no_repeats(timeline.order) and whole.is_obeyed_by(timeline.order))
  } by {
    if has_no_repeats(timeline.order) { orders.never_before_itself(timeline.order, a) }
  }
}

proof fn still_obeyed(whole: Precedence, rest: Precedence, order: [Int]) {
  require rest.is_shortened_from(whole), has_no_repeats(order), whole.is_obeyed_by(order)
  claim every a in 0..rest.size {
    every b in 0..rest.size {
      if rest.demands(a, b) { is_before(order, a, b) }
    }
  } by {
    if not whole.demands(a, b) { orders.before_is_transitive(order, a, rest.size, b) }
  }
}

proof fn shortening_loses_no_order(whole: Precedence, rest: Precedence) {
  require rest.is_shortened_from(whole)
  claim every timeline: Ordering {
    if has_no_repeats(timeline.order) and whole.is_obeyed_by(timeline.order) {
      rest.is_obeyed_by(timeline.order)
    }
  } by {
    still_obeyed(whole, rest, timeline.order)
  }
}

spec fn has_predecessor(whole: Precedence, removed: Int, order: [Int]) -> Bool {
  any a in 0..whole.size { whole.demands(a, removed) and order.has(a) }
}

// Puts the one that was removed into the order, straight after the last of those that it has to
// follow.
spec fn fitted(whole: Precedence, removed: Int, order: [Int]) -> [Int] {
  decreases order.size

  if order.size == 0 or not has_predecessor(whole, removed, order) { return [removed] + order }
  [order[0]] + fitted(whole, removed, order[1..])
}

proof fn fitted_has(whole: Precedence, removed: Int, order: [Int], a: Int) {
  decreases order.size
  claim fitted(whole, removed, order).has(a) == (a == removed or order.has(a))

  if order.size > 0 { fitted_has(whole, removed, order[1..], a) }
}

proof fn fitted_has_no_repeats(whole: Precedence, removed: Int, order: [Int]) {
  require has_no_repeats(order), not order.has(removed)
  decreases order.size
  claim has_no_repeats(fitted(whole, removed, order))

  if order.size > 0 {
    fitted_has_no_repeats(whole, removed, order[1..])
    fitted_has(whole, removed, order[1..], order[0])
  }
}

proof fn fitted_moves_nothing(whole: Precedence, removed: Int, order: [Int], a: Int, b: Int) {
  require a != removed, b != removed
  decreases order.size
  claim is_before(fitted(whole, removed, order), a, b) == is_before(order, a, b)

  if order.size > 0 {
    fitted_moves_nothing(whole, removed, order[1..], a, b)
    fitted_has(whole, removed, order[1..], b)
  }
}

proof fn fitted_follows(whole: Precedence, removed: Int, order: [Int], a: Int) {
  require 0 <= a < whole.size, 0 <= removed < whole.size, whole.demands(a, removed), order.has(a)
  decreases order.size
  claim is_before(fitted(whole, removed, order), a, removed)

  fitted_has(whole, removed, order[1..], removed)
  if order[0] != a { fitted_follows(whole, removed, order[1..], a) }
}

proof fn fitted_precedes(whole: Precedence, removed: Int, order: [Int], b: Int) {
  require 0 <= removed < whole.size, has_no_repeats(order), order.has(b)
  require every a in 0..whole.size {
    if whole.demands(a, removed) and order.has(a) { is_before(order, a, b) }
  }

  decreases order.size
  claim is_before(fitted(whole, removed, order), removed, b)

  if has_predecessor(whole, removed, order) { fitted_precedes(whole, removed, order[1..], b) }
}

proof fn fitted_is_allowed(whole: Precedence, rest: Precedence, order: [Int]) {
  spec removed = rest.size
  spec longer = fitted(whole, removed, order)

  require rest.is_shortened_from(whole), rest.allows(order)

  claim whole.allows(longer) and agree(rest.size, order, longer)

  fitted_has_no_repeats(whole, removed, order)
  prove every a in longer { 0 <= a < whole.size } by { fitted_has(whole, removed, order, a) }
  prove every a in 0..whole.size { longer.has(a) }
  prove every a in 0..removed {
    every b in 0..removed { is_before(order, a, b) == is_before(longer, a, b) }
  } by {
    fitted_moves_nothing(whole, removed, order, a, b)
  }

  prove every a in 0..removed {
    if whole.demands(a, removed) { is_before(longer, a, removed) }
  } by {
    fitted_follows(whole, removed, order, a)
  }

  prove every b in 0..removed {
    if whole.demands(removed, b) { is_before(longer, removed, b) }
  } by {
    fitted_precedes(whole, removed, order, b)
  }
}

proof fn shortening_gains_no_order(whole: Precedence, rest: Precedence, size: Int) {
  require rest.is_shortened_from(whole), size <= rest.size
  claim every given: Ordering {
    if rest.can_complete(size, given.order) { whole.can_complete(size, given.order) }
  } by {
    prove every timeline: Ordering {
      if rest.allows(timeline.order) and agree(size, given.order, timeline.order) {
        whole.can_complete(size, given.order)
      }
    } by {
      fitted_is_allowed(whole, rest, timeline.order)
    }
  }
}
