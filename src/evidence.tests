import ./model
import ./orders
import ./samples { OneOfFour }

fn line(line_number: Int) -> Source { Source { line_number, text: "" } }

fn labels(count: Size) -> List<Label> {
  List.filled_by(count, i => Label { name: "p{i}", note: "" })
}

fn dating(subject: Subject, first: Int, last: Int, line_number: Int = 0) -> Dating {
  Dating { subject, period: Period { first, last }, source: line(line_number) }
}

test "a link names the tightest of a picture's dates" {
  datings = [dating(0, 0, 9, 1), dating(0, 0, 4, 2), dating(1, 3, 9, 3), dating(1, 5, 9, 4)]
  evidence = Evidence { pictures: labels(2), sequences: [], datings }
  expect evidence.links() == [Link { earlier: 0, later: 1, reason: :dated(line(2), line(4)) }]
}

test "two dates for one picture that can't both be true link it to itself" {
  datings = [dating(0, 5, 9, 1), dating(0, 0, 4, 2)]
  evidence = Evidence { pictures: labels(1), sequences: [], datings }
  expect evidence.links() == [Link { earlier: 0, later: 0, reason: :dated(line(2), line(1)) }]
}

fn expect_counts(evidence: Evidence, chosen: Chosen, expected: [List<Int>]) {
  expect (evidence.constraints(chosen) is none) == expected.is_empty()
  tally = orders.count(evidence.constraints(chosen) else return)
  expect tally.total == expected.size
  for a in 0..chosen.size {
    for b in 0..chosen.size {
      expect tally.before[a][b] == expected.count(o => model.is_before(o, a, b))
    }
  }
}

test "an order counts exactly when the rest can be fitted in, with days that fit every clue" (
  stated: List<(OneOfFour, OneOfFour)>,
  dated: List<(OneOfFour, OneOfFour, OneOfFour)>,
) {
  // More clues than these nearly always contradict each other.
  pairs = stated.first_items(2).map(((a, b)) => (Int(a), Int(b)))
  spans = dated.first_items(4)
    .map(((subject, first, length)) => (Int(subject), Int(first), first + length))
  sequences = pairs.map(((earlier, later)) => Sequence { earlier, later, source: line(0) })
  datings = spans.map(((subject, first, last)) => dating(subject, first, last))
  timelines = model.consistent_orders(4, pairs).filter(order => model.can_be_dated(order, spans))

  for size in 1..=4 {
    evidence = Evidence { pictures: labels(size), events: labels(4 - size), sequences, datings }
    expect evidence.is_contradictory() == timelines.is_empty()
    expect evidence.all_pictures() == model.numbers_below(size)
    for chosen in model.all_choices(size) {
      expect_counts(evidence, chosen.map(at => Subject(at)), model.orders_among(timelines, chosen))
    }
  }
}
