// What the report should say, worked out from a list of every consistent order. It calls none of
// the program's code. The pictures are called p0, p1 and so on, and columns aren't lined up.
import ./model

fn counted(count: Int, noun: Str) -> Text {
  if count == 1 { "1 {noun}" } else { "{count} {noun}s" }
}

// There are too few orders here for a share to come near to 0% or 100%.
fn share(part: Int, total: Int) -> Text {
  if part == 0 { return "0%" }
  if part == total { return "100%" }
  tenths = List.filled_by(1001, i => i).min_by(i => ((i * total - 1000 * part).abs(), i % 2))
    else panic("the list isn't empty")
  "{tenths / 10}.{tenths % 10}%"
}

fn position_rows(shown: [Int], orders: [List<Int>]) -> List<Text> {
  rows = shown.map(picture => {
    positions = orders.map(order => model.position(order, picture) + 1).sorted()
    (first, last) = (positions[0], positions[positions.size - 1])
    range = if first == last { "{first}" } else { "{first} to {last}" }
    strip = List.filled_by(shown.size, at => if positions.has(at + 1) { "#" } else { "." }).join("")
    (first, last, "p{picture} {range} {strip}")
  })

  rows.sorted().map(row => copy row.2)
}

data Split { a: Int, b: Int, a_first: Int, b_first: Int }

fn splits(shown: [Int], orders: [List<Int>]) -> List<Split> {
  var all = List<Split>()
  for at, a in shown {
    for b in shown[at + 1..] {
      a_first = orders.count(order => model.is_before(order, a, b))
      b_first = orders.count(order => model.is_before(order, b, a))
      all.push(Split { a, b, a_first, b_first })
    }
  }

  all
}

fn pair_row(split: Split, total: Int) -> Text {
  Split { a, b, a_first, b_first } = split
  verdict = match (a_first, b_first) {
    (_, 0) => "p{a} is definitely earlier"
    (0, _) => "p{b} is definitely earlier"
    else => "open"
  }

  "p{a} p{b} {a_first} {share(a_first, total)} {b_first} {share(b_first, total)} {verdict}"
}

fn Split.gap(self) -> Int { (@a_first - @b_first).abs() }

fn advice(pairs: [Split], total: Int) -> List<Text> {
  if total == 1 {
    return ["Nothing is left to research: the clues settle the order."]
  }

  evenest = pairs.filter(pair => pairs.all(other => pair.gap() <= other.gap()))
  Split { a, b, a_first, b_first } = evenest[0]
  var lines: List<Text> = [
    "Research next: was p{a} taken before p{b}?",
    "Yes would leave {counted(a_first, "order")} ({share(a_first, total)}).",
    "No would leave {counted(b_first, "order")} ({share(b_first, total)}).",
  ]

  if evenest.size > 1 {
    lines.push("{counted(evenest.size - 1, "other pair")} would be just as useful.")
  }

  lines
}

// The report's lines, with one space between words. `only` has the pictures that are named on the
// command line, and a timeline has all of the pictures and the events.
pub fn lines(
  size: Size,
  only: [Int],
  events: Int,
  clues: Int,
  timelines: [List<Int>],
) -> List<Text> {
  shown = model.numbers_below(size).filter(i => only.is_empty() or only.has(i))
  orders = Set.of(timelines.map(timeline => timeline.filter(each => shown.has(each)))).keys()
  total = orders.size
  pairs = splits(shown, orders)
  chosen = if only.is_empty() { "" } else { "{shown.size} of " }
  listed = counted(size, "picture") + if events > 0 { ", {counted(events, "event")}" } else { "" }
  var all: List<Text> = [
    "{chosen}{listed}, {counted(clues, "clue")}, {counted(total, "order")} possible.",
    "",
    "Possible positions, where 1 is the earliest",
  ]

  all += position_rows(shown, orders)
  if shown.size > 1 {
    all += ["", "Orders on each side of each pair", "A B A earlier share B earlier share verdict"]
    all += pairs.map(pair => pair_row(pair, total))
  }

  all + [""] + advice(pairs, total)
}
