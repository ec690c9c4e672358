// Reads back the loops that the command prints, and checks them against the clues and the model.
import ../model
import ../model_clues { Clue, orders_that_fit }
import ../model_loops { Step }

// The pair that these clues put in order by themselves, if they're one sequence or two dates.
fn step_from(quoted: [Clue]) -> (Int, Int)? {
  match quoted {
    [:before(a, b)] => (a, b)
    [:after(a, b)] => (b, a)
    [:dated(a, _, last), :dated(b, first, _)] if last < first => (a, b)
    else => none
  }
}

// Reads a printed loop back, checks it against the clues, and returns its steps.
fn checked_loop(printed: Str, size: Size, clues: [Clue]) -> List<Step> {
  lines = printed.lines()
  var headings = List<Text>(), places = List<List<Int>>()
  for line in lines[1..] {
    if line.strip_prefix("    line ") is some(quote) {
      (number, text) = quote.cut_text(": ")
      at = (number.to_int() else panic("a quote has a number")) - size - 1
      expect (text else "") == clues[at].line()
      places[places.size - 1].push(at)
    } else {
      headings.push(line.trim().cut(',').0)
      places.push([])
    }
  }

  quotes = places.map(quoted => quoted.map(at => clues[at]))
  steps = quotes.map(quoted => step_from(quoted) else panic("these lines don't demand a step"))
  expect headings == steps.map(((a, b)) => "p{a} is before p{b}")
  expect lines[0] == "Loop: " + steps.map(((a, _)) => "p{a} -> ").join("") + "p{steps[0].0}"
  expect steps.all(((a, _)) => steps[0].0 <= a)
  for i, step in steps { expect step.1 == steps[(i + 1) % steps.size].0 }
  expect orders_that_fit(size, quotes.flat_map(quoted => quoted)).is_empty()
  List.filled_by(steps.size, i => Step {
    earlier: steps[i].0,
    later: steps[i].1,
    quoted: places[i],
  })
}

pub fn expect_loops(output: Str, size: Size, clues: [Clue]) {
  paragraphs = output.split_text("\n\n").list()
  loops = paragraphs[1..paragraphs.size - 1].map(printed => checked_loop(printed, size, clues))
  expect loops == model_loops.shown(size, clues)

  shown = loops.flat_map(steps => steps.map(step => (step.earlier, step.later)))
  expect loops.map(steps => steps.size).is_sorted()
  expect Set.of(shown).size == shown.size

  // A name whose own dates were shown as a loop quotes one of them in each step by date from it,
  // and the other in each step by date to it. Without either kind, no contradiction is left among
  // the steps that aren't shown.
  stated = clues.filter_map(clue => step_from([clue]))
  by_date = clues.flat_map(one => clues.filter_map(other => step_from([one, other])))
  mistyped = shown.filter(((a, b)) => a == b and not stated.has((a, b))).map(step => step.0)
  for kept in [
    by_date.filter(((a, _)) => not mistyped.has(a)),
    by_date.filter(((_, b)) => not mistyped.has(b)),
  ] {
    unshown = (stated + kept).filter(step => not shown.has(step))
    expect not model.consistent_orders(size, unshown).is_empty()
  }
}
