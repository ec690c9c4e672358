// The clues that the models of the whole command work on, the file that says them, and the orders
// that they allow. It calls none of the program's code.
import ./model

// A clue about pictures and events that are called p0, p1 and so on. Its years are counted from
// 1900.
pub type Clue = before(Int, Int) | after(Int, Int) | dated(subject: Int, first: Int, last: Int)

pub fn Clue.line(self) -> Text {
  match self {
    :before(a, b) => "p{a} before p{b}"
    :after(a, b) => "p{a} after p{b}"
    :dated(subject, first, last) => "p{subject} dated {1900 + first} to {1900 + last}"
  }
}

// The last few of the `size` names are events. They're listed first, which mustn't matter.
pub fn file_of(size: Size, events: Size, clues: [Clue]) -> Text {
  lines = List.filled_by(events, i => "event p{size - events + i}")
    + List.filled_by(size - events, i => "picture p{i}")
    + clues.map(clue => clue.line())
  lines.join("\n")
}

// Every order of all the pictures and events that respects the clues.
pub fn orders_that_fit(size: Size, clues: [Clue]) -> List<List<Int>> {
  var pairs = List<(Int, Int)>(), spans = List<(Int, Int, Int)>()
  for clue in clues {
    match clue {
      :before(a, b) => pairs.push((a, b))
      :after(a, b) => pairs.push((b, a))
      :dated(subject, first, last) => spans.push((subject, first, last))
    }
  }

  model.consistent_orders(size, pairs).filter(order => model.can_be_dated(order, spans))
}
