// Proves that numbering the chosen first neither loses nor gains an order.
part of precedence

// True if none of the numbers comes twice, and all are below `size`.
pub spec fn are_distinct(size: Int, numbers: [Int]) -> Bool {
  (every number in numbers { 0 <= number < size }) and every j in 0..numbers.size {
    every i in 0..j { numbers[i] != numbers[j] }
  }
}

// True if looking a number up in `to`, and then in `back`, gives that number again.
spec fn undoes(back: [Int], to: [Int]) -> Bool {
  every a in 0..to.size { 0 <= to[a] < back.size and back[to[a]] == a }
}

// The place in `numbers` of each of those below `size`.
spec fn places(size: Int, numbers: [Int]) -> [Int] {
  range_list(0, size).map(number => numbers.find(number) else -1)
}

// The same order, with each number looked up in `to`.
spec fn translated(order: [Int], to: [Int]) -> [Int] {
  decreases order.size

  if order.size == 0 { return [] }
  [to.get(order[0]) else -1] + translated(order[1..], to)
}

proof fn translated_has(order: [Int], to: [Int], back: [Int], x: Int) {
  require undoes(back, to), every a in order { 0 <= a < to.size }
  decreases order.size
  claim translated(order, to).has(x)
    == (0 <= x < back.size and order.has(back[x]) and to[back[x]] == x)

  if order.size > 0 { translated_has(order[1..], to, back, x) }
}

proof fn translated_has_no_repeats(order: [Int], to: [Int], back: [Int]) {
  require undoes(back, to), has_no_repeats(order), every a in order { 0 <= a < to.size }
  decreases order.size
  claim has_no_repeats(translated(order, to))

  if order.size > 0 {
    translated_has_no_repeats(order[1..], to, back)
    translated_has(order[1..], to, back, to[order[0]])
  }
}

proof fn translated_moves_nothing(order: [Int], to: [Int], back: [Int], a: Int, b: Int) {
  require undoes(back, to), 0 <= a < to.size, 0 <= b < to.size
  require every each in order { 0 <= each < to.size }
  decreases order.size
  claim is_before(translated(order, to), to[a], to[b]) == is_before(order, a, b)

  if order.size > 0 {
    translated_moves_nothing(order[1..], to, back, a, b)
    translated_has(order[1..], to, back, to[b])
  }
}

// True if these are the demands of `whole`, with each numbered by its place in `numbers`.
spec fn Precedence.is_renumbered_from(self, whole: Precedence, numbers: [Int]) -> Bool {
  @size == numbers.size and every a in 0..@size {
    every b in 0..@size { @demands(a, b) == whole.demands(numbers[a], numbers[b]) }
  }
}

proof fn translated_is_allowed(
  one: Precedence,
  other: Precedence,
  to: [Int],
  back: [Int],
  order: [Int],
) {
  spec moved = translated(order, to)

  require undoes(back, to), undoes(to, back), back.size == other.size
  require one.is_renumbered_from(other, to), one.allows(order)

  claim other.allows(moved) and agree_on(to, order, moved)

  translated_has_no_repeats(order, to, back)
  prove every x in moved { 0 <= x < other.size } by { translated_has(order, to, back, x) }
  prove every a in 0..to.size {
    every b in 0..to.size { is_before(order, a, b) == is_before(moved, to[a], to[b]) }
  } by {
    translated_moves_nothing(order, to, back, a, b)
  }
}

proof fn renumbering_gains_no_order(whole: Precedence, renumbered: Precedence, numbers: [Int]) {
  require are_distinct(whole.size, numbers), every number in 0..whole.size { numbers.has(number) }
  require renumbered.is_renumbered_from(whole, numbers)
  claim every given: Ordering {
    if renumbered.allows(given.order) {
      any timeline: Ordering {
        whole.allows(timeline.order) and agree_on(numbers, given.order, timeline.order)
      }
    }
  } by {
    translated_is_allowed(renumbered, whole, numbers, places(whole.size, numbers), given.order)
  }
}

proof fn renumbering_loses_no_order(whole: Precedence, renumbered: Precedence, numbers: [Int]) {
  require are_distinct(whole.size, numbers), every number in 0..whole.size { numbers.has(number) }
  require renumbered.is_renumbered_from(whole, numbers)
  claim every timeline: Ordering {
    if whole.allows(timeline.order) {
      any given: Ordering {
        renumbered.allows(given.order) and agree_on(numbers, given.order, timeline.order)
      }
    }
  } by {
    spec back = places(whole.size, numbers)
    translated_is_allowed(whole, renumbered, back, numbers, timeline.order)
  }
}

proof fn renumbering_keeps_the_chosen(
  whole: Precedence,
  renumbered: Precedence,
  numbers: [Int],
  chosen: [Int],
) {
  require are_distinct(whole.size, numbers), every number in 0..whole.size { numbers.has(number) }
  require renumbered.is_renumbered_from(whole, numbers)
  require numbers.size >= chosen.size, every at, number in chosen { numbers[at] == number }
  claim every given: Ordering {
    whole.allows_among(chosen, given.order)
      == (is_order(chosen.size, given.order) and renumbered.can_complete(chosen.size, given.order))
  }

  renumbering_loses_no_order(whole, renumbered, numbers)
  renumbering_gains_no_order(whole, renumbered, numbers)
}

// The order that a timeline has the chosen in, with each numbered by its place in `chosen`.
pub spec fn order_of(chosen: [Int], timeline: [Int]) -> List<Int> {
  decreases timeline.size

  if timeline.size == 0 { return [] }
  rest = order_of(chosen, timeline[1..])
  if chosen.find(timeline[0]) is some(place) { [Int(place)] + rest } else { rest }
}

proof fn order_of_has(size: Int, chosen: [Int], timeline: [Int], a: Int) {
  require are_distinct(size, chosen)
  decreases timeline.size
  claim order_of(chosen, timeline).has(a) == (0 <= a < chosen.size and timeline.has(chosen[a]))

  if timeline.size > 0 { order_of_has(size, chosen, timeline[1..], a) }
}

proof fn order_of_has_no_repeats(size: Int, chosen: [Int], timeline: [Int]) {
  require are_distinct(size, chosen), has_no_repeats(timeline)
  decreases timeline.size
  claim has_no_repeats(order_of(chosen, timeline))

  if timeline.size > 0 {
    order_of_has_no_repeats(size, chosen, timeline[1..])
    if chosen.find(timeline[0]) is some(place) { order_of_has(size, chosen, timeline[1..], place) }
  }
}

proof fn order_of_moves_nothing(size: Int, chosen: [Int], timeline: [Int], a: Int, b: Int) {
  require are_distinct(size, chosen), 0 <= a < chosen.size, 0 <= b < chosen.size
  decreases timeline.size
  claim is_before(order_of(chosen, timeline), a, b) == is_before(timeline, chosen[a], chosen[b])

  if timeline.size > 0 {
    order_of_moves_nothing(size, chosen, timeline[1..], a, b)
    order_of_has(size, chosen, timeline[1..], b)
  }
}

pub proof fn order_of_agrees(size: Int, chosen: [Int], timeline: [Int]) {
  spec order = order_of(chosen, timeline)

  require are_distinct(size, chosen), is_order(size, timeline)

  claim is_order(chosen.size, order) and agree_on(chosen, order, timeline)

  order_of_has_no_repeats(size, chosen, timeline)
  prove every a in order { 0 <= a < chosen.size } by { order_of_has(size, chosen, timeline, a) }
  prove every a in 0..chosen.size {
    every b in 0..chosen.size {
      is_before(order, a, b) == is_before(timeline, chosen[a], chosen[b])
    }
  } by {
    order_of_moves_nothing(size, chosen, timeline, a, b)
  }
}
