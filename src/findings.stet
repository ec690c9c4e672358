// What the counts say: which pairs are settled, where a picture can be, and what to ask next.
part proofs/promises

import ./evidence { Evidence, constraints_mean_the_clues }
import ./loops { Loop }
import ./orders { Count, Picture, Tally, is_before }

pub type Loops = List<Loop> where it.size > 0
pub type Outcome = consistent(Tally) | contradictory(Loops)

pub fn outcome(evidence: Evidence) -> Outcome {
  claim (result is :contradictory(_)) == (evidence.constraints().allowed_orders().size == 0)
  claim if result is :consistent(tally) { tally.describes(evidence.constraints()) }
  claim if result is :contradictory(shown) {
    every found in shown { found.is_backed_by(evidence) }
  }

  tally = orders.count(evidence.constraints())
  if tally.total > 0 { :consistent(tally) } else { :contradictory(loops.find(evidence)) }
}

pub fn is_definitely_earlier(tally: Tally, a: Picture, b: Picture) -> Bool {
  tally.total > 0 and tally.before[a][b] == tally.total
}

// In rising order, where 0 is the earliest.
pub fn possible_positions(tally: Tally, picture: Picture) -> List<Int> {
  claim every position in result { 0 <= position < tally.size }
  claim every position in 0..tally.size {
    result.has(position) == (tally.at[picture][position] > 0)
  }

  var positions = List<Int>()
  for position in 0..tally.size {
    if tally.at[picture][position] > 0 { positions.push(position) }
  }

  positions
}

// "Was `a` taken before `b`?", and how many orders would be left after each answer.
pub data Question { a: Picture, b: Picture, if_yes: Count, if_no: Count }

pub fn Question.is_open(self) -> Bool { @if_yes > 0 and @if_no > 0 }

fn Question.most_left(self) -> Count { max(@if_yes, @if_no) }

pub spec fn Question.is_from(self, tally: Tally) -> Bool {
  @a < @b < tally.size and @if_yes == tally.before[@a][@b] and @if_no == tally.before[@b][@a]
}

pub spec fn asks_about(questions: [Question], a: Int, b: Int) -> Bool {
  any question in questions { question.a == a and question.b == b }
}

// One question for each pair, in the order of the pictures' numbers.
pub fn questions(tally: Tally) -> List<Question> {
  claim every question in result { question.is_from(tally) }
  claim every a in 0..tally.size {
    every b in a + 1..tally.size { asks_about(result, a, b) }
  }

  var all = List<Question>()
  for a in 0..tally.size {
    for b in a + 1..tally.size {
      all.push(Question { a, b, if_yes: tally.before[a][b], if_no: tally.before[b][a] })
    }
  }

  all
}

// The open questions that leave the fewest orders after their less helpful answer. There's more
// than one if they tie, and none if every pair is settled.
pub fn best_questions(tally: Tally) -> List<Question> {
  claim every best in result { best.is_from(tally) and best.if_yes > 0 and best.if_no > 0 }
  claim every a in 0..tally.size {
    every b in a + 1..tally.size {
      if tally.before[a][b] > 0 and tally.before[b][a] > 0 {
        result.size > 0 and every best in result {
          max(best.if_yes, best.if_no) <= max(tally.before[a][b], tally.before[b][a])
        }
      }
    }
  }

  open = questions(tally).filter(question => question.is_open())
  best = open.min_by(question => question.most_left()) else return []
  open.filter(question => question.most_left() == best.most_left())
}
