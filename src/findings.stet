// What the counts say: which pairs are settled, where a picture can be, and what to ask next.
part proofs/promises

import ./evidence { Chosen, Evidence, constraints_mean_the_clues }
import ./loops { Loop, Loops }
import ./orders { Count, Picture, Tally, is_before }
import ./precedence { Ordering, agree_on }

pub type Outcome = consistent(Tally) | contradictory(Loops)

// The counts are of the chosen pictures, but a loop may be anywhere in the clues.
pub fn outcome(evidence: Evidence, chosen: Chosen) -> Outcome {
  proved require evidence.has_all(chosen)
  claim (result is :contradictory(_)) == (consistent_orders(evidence, chosen).size == 0)
  claim if result is :consistent(tally) {
    evidence.constraints(chosen) is some(constraints) and tally.describes(constraints)
  }

  claim if result is :contradictory(shown) {
    every found in shown { found.is_backed_by(evidence) }
  }

  // allow(slow-guard): The loops are checked once in a run, which costs less than finding them.
  constraints = evidence.constraints(chosen) else return :contradictory(loops.find(evidence))
  prove every given: Ordering {
    if constraints.allows(given.order) { constraints.allowed_orders().size > 0 }
  } by {
    orders.each_allowed_order_is_listed_once(constraints, given.order)
  }

  :consistent(orders.count(constraints))
}

pub fn is_definitely_earlier(tally: Tally, a: Picture, b: Picture) -> Bool {
  tally.total > 0 and tally.before[a][b] == tally.total
}

// In rising order, where 0 is the earliest.
pub fn possible_positions(tally: Tally, picture: Picture) -> List<Int> {
  claim every position in result { 0 <= position < tally.size }
  claim every position in 0..tally.size {
    result.has(position) == (tally.at[picture][position] > 0)
  }

  var positions = List<Int>()
  for position in 0..tally.size {
    if tally.at[picture][position] > 0 { positions.push(position) }
  }

  positions
}

// "Was `a` taken before `b`?", and how many orders would be left after each answer.
pub data Question { a: Picture, b: Picture, if_yes: Count, if_no: Count }

pub fn Question.is_open(self) -> Bool { @if_yes > 0 and @if_no > 0 }

fn Question.most_left(self) -> Count { max(@if_yes, @if_no) }

pub spec fn Question.is_from(self, tally: Tally) -> Bool {
  @a < @b < tally.size and @if_yes == tally.before[@a][@b] and @if_no == tally.before[@b][@a]
}

pub spec fn asks_about(questions: [Question], a: Int, b: Int) -> Bool {
  any question in questions { question.a == a and question.b == b }
}

// True if the questions follow the pictures' numbers, so that no pair comes twice.
pub spec fn are_in_order(questions: [Question]) -> Bool {
  every j in 0..questions.size {
    every i in 0..j {
      questions[i].a < questions[j].a
        or questions[i].a == questions[j].a and questions[i].b < questions[j].b
    }
  }
}

// One question for each pair, in the order of the pictures' numbers.
pub fn questions(tally: Tally) -> List<Question> {
  claim every question in result { question.is_from(tally) }
  claim every a in 0..tally.size {
    every b in a + 1..tally.size { asks_about(result, a, b) }
  }

  claim are_in_order(result)

  var all = List<Question>()
  for a in 0..tally.size {
    for b in a + 1..tally.size {
      all.push(Question { a, b, if_yes: tally.before[a][b], if_no: tally.before[b][a] })
    }
  }

  all
}

// True if both answers to "was `a` taken before `b`?" are possible, and no question about another
// pair leaves fewer orders after its less helpful answer.
pub spec fn is_most_useful(tally: Tally, a: Picture, b: Picture) -> Bool {
  tally.before[a][b] > 0 and tally.before[b][a] > 0 and every x in 0..tally.size {
    every y in x + 1..tally.size {
      if tally.before[x][y] > 0 and tally.before[y][x] > 0 {
        max(tally.before[a][b], tally.before[b][a]) <= max(tally.before[x][y], tally.before[y][x])
      }
    }
  }
}

// The open questions that leave the fewest orders after their less helpful answer. There's more
// than one if they tie, and none if every pair is settled.
pub fn best_questions(tally: Tally) -> List<Question> {
  claim every best in result { best.is_from(tally) and best.if_yes > 0 and best.if_no > 0 }

  // An open pair always gives a question.
  claim every a in 0..tally.size {
    every b in a + 1..tally.size {
      if tally.before[a][b] > 0 and tally.before[b][a] > 0 { result.size > 0 }
    }
  }

  // Each pair that ties for the best is there just once, so the size says how many there are.
  claim every a in 0..tally.size {
    every b in a + 1..tally.size { asks_about(result, a, b) == is_most_useful(tally, a, b) }
  }

  claim are_in_order(result)

  open = questions(tally).filter(question => question.is_open())
  best = open.min_by(question => question.most_left()) else return []
  open.filter(question => question.most_left() == best.most_left())
}
