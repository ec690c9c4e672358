import ./model
import ./orders

fn line(line_number: Int) -> Source { Source { line_number, text: "" } }

fn labels(count: Size) -> List<Label> {
  List.filled_by(count, i => Label { name: "p{i}", description: "" })
}

fn dating(picture: Picture, first: Int, last: Int, line_number: Int = 0) -> Dating {
  Dating { subject: picture, period: Period { first, last }, source: line(line_number) }
}

test "a link names the tightest of a picture's dates" {
  datings = [dating(0, 0, 9, 1), dating(0, 0, 4, 2), dating(1, 3, 9, 3), dating(1, 5, 9, 4)]
  evidence = Evidence { pictures: labels(2), sequences: [], datings }
  expect evidence.links() == [Link { earlier: 0, later: 1, reason: :dated(line(2), line(4)) }]
}

test "two dates for one picture that can't both be true link it to itself" {
  datings = [dating(0, 5, 9, 1), dating(0, 0, 4, 2)]
  evidence = Evidence { pictures: labels(1), sequences: [], datings }
  expect evidence.links() == [Link { earlier: 0, later: 0, reason: :dated(line(2), line(1)) }]
}

type Few = Int where 0 <= it < 4

test "an order counts exactly when its pictures can be given days that fit every clue" (
  stated: List<(Few, Few)>,
  dated: List<(Few, Few, Few)>,
) {
  // More clues than these nearly always contradict each other.
  pairs = stated.first_items(2).map(((a, b)) => (Int(a), Int(b)))
  spans = dated.first_items(4)
    .map(((picture, first, length)) => (Int(picture), Int(first), first + length))
  evidence = Evidence {
    pictures: labels(4),
    sequences: pairs.map(((earlier, later)) => Sequence { earlier, later, source: line(0) }),
    datings: spans.map(((picture, first, last)) => dating(picture, first, last)),
  }

  expected = model.consistent_orders(4, pairs).filter(order => model.can_be_dated(order, spans))
  tally = orders.count(evidence.constraints())
  expect tally.total == expected.size
  for a in 0..4 {
    for b in 0..4 {
      expect tally.before[a][b] == expected.count(o => model.is_before(o, a, b))
    }
  }
}
