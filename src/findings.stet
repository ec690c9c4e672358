// What the counts say: which pairs are settled, where a picture can be, and what to ask next.
import ./evidence { Evidence }
import ./loops { Loop }
import ./orders { Count, Picture, Tally }

pub type Loops = List<Loop> where it.size > 0
pub type Outcome = consistent(Tally) | contradictory(Loops)

pub fn outcome(evidence: Evidence) -> Outcome {
  tally = orders.count(evidence.constraints())
  if tally.total > 0 { :consistent(tally) } else { :contradictory(loops.find(evidence)) }
}

pub fn is_definitely_earlier(tally: Tally, a: Picture, b: Picture) -> Bool {
  tally.total > 0 and tally.before[a][b] == tally.total
}

// In rising order, where 0 is the earliest.
pub fn possible_positions(tally: Tally, picture: Picture) -> List<Int> {
  var positions = List<Int>()
  for position in 0..tally.size {
    if tally.at[picture][position] > 0 { positions.push(position) }
  }

  positions
}

// "Was `a` taken before `b`?", and how many orders would be left after each answer.
pub data Question { a: Picture, b: Picture, if_yes: Count, if_no: Count }

pub fn Question.is_open(self) -> Bool { @if_yes > 0 and @if_no > 0 }

fn Question.most_left(self) -> Count { max(@if_yes, @if_no) }

// One question for each pair, in the order of the pictures' numbers.
pub fn questions(tally: Tally) -> List<Question> {
  var all = List<Question>()
  for a in 0..tally.size {
    for b in a + 1..tally.size {
      all.push(Question { a, b, if_yes: tally.before[a][b], if_no: tally.before[b][a] })
    }
  }

  all
}

// The open questions that leave the fewest orders after their less helpful answer. There's more
// than one if they tie, and none if every pair is settled.
pub fn best_questions(tally: Tally) -> List<Question> {
  open = questions(tally).filter(question => question.is_open())
  best = open.min_by(question => question.most_left()) else return []
  open.filter(question => question.most_left() == best.most_left())
}
