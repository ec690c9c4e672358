// A slow, obvious model for the tests: it lists every order. It calls none of the program's code.

pub fn numbers_below(size: Size) -> List<Int> { List.filled_by(size, number => Int(number)) }

// Every order of the pictures 0 up to `size`.
pub fn all_orders(size: Int) -> List<List<Int>> {
  var orders: List<List<Int>> = [[]]
  for picture in 0..size {
    var longer = List<List<Int>>()
    for order in orders {
      for at in 0..=picture { longer.push(order[..at] + [picture] + order[at..]) }
    }

    orders = longer
  }

  orders
}

pub fn position(order: [Int], picture: Int) -> Int {
  order.find(picture) else panic("an order has every picture")
}

pub fn is_before(order: [Int], a: Int, b: Int) -> Bool { position(order, a) < position(order, b) }

// The orders that put the first of each pair before the second.
pub fn consistent_orders(size: Int, pairs: [(Int, Int)]) -> List<List<Int>> {
  all_orders(size).filter(order => pairs.all(((a, b)) => is_before(order, a, b)))
}

// The different orders that these timelines have the chosen in, sorted. Each of the chosen is
// numbered by its place in `chosen`.
pub fn orders_among(timelines: [List<Int>], chosen: [Int]) -> List<List<Int>> {
  Set.of(
    timelines.map(timeline => timeline.filter_map(each => chosen.find(each).map(at => Int(at))))
  )
    .keys()
    .sorted()
}

// Every way to choose some of those below `size`, from none of them to all.
pub fn all_choices(size: Int) -> List<List<Int>> {
  var choices: List<List<Int>> = [[]]
  for picture in 0..size { choices += choices.map(chosen => chosen + [picture]) }
  choices
}

// True if the pictures can be given days from 0 on, which never go back, and are within each
// (picture, first, last). It walks through the calendar, and doesn't compare one span with another.
pub fn can_be_dated(order: [Int], spans: [(Int, Int, Int)]) -> Bool {
  end = spans.map(span => span.2).max() else 0
  var day = 0
  for picture in order {
    while spans.any(((dated, first, last)) => dated == picture and not (first <= day <= last)) {
      day += 1
      if day > end { return false }
    }
  }

  true
}

expect all_orders(3).sorted() == [[0, 1, 2], [0, 2, 1], [1, 0, 2], [1, 2, 0], [2, 0, 1], [2, 1, 0]]
expect all_choices(2) == [[], [0], [1], [0, 1]]
