// These tests run the real main on a simulated machine.
import server/scenarios { CommandResult, run_command, start_command }
import ./model

fn with_tool(scene: fn()) {
  scenarios.run(main, autostart: false, files: [("clues", "picture a\npicture b\n")], scene)
}

fn refusal(stderr: Str) -> CommandResult { CommandResult { exit_code: 2, stderr } }

test "reads a file or standard input" with scenarios {
  with_tool(() => {
    result = run_command("clues")
    expect result.exit_code == 0
    expect result.stdout.starts_with("2 pictures, 0 clues, 2 orders possible.\n")
    expect run_command("", input: "picture a\npicture b") == result
    expect run_command("--help").stdout.contains("works before fair")
  })
}

test "input that can't be used gives no report" with scenarios {
  with_tool(() => {
    expect run_command("x") == refusal("photo-order: \"x\": no such file or folder\n")
    expect run_command("", input: "# Nothing yet\n")
      == refusal("photo-order: there are no pictures: list each one as 'picture NAME'\n")
    expect run_command("", input: "picture cé\ncé before sráid\ncé dated 1901 to 1900") == refusal(
      "photo-order: line 2: there's no picture called 'sráid'\n"
        + "photo-order: line 3: the range ends before it starts\n"
    )
  })
}

test "a reader that goes away ends the tool with 141" with scenarios {
  with_tool(() => {
    process = start_command("clues")
    process.close_output()
    expect process.wait_for_exit(1m) == 141
  })
}

// The words of the first line that starts with these.
fn row(output: Str, start: Str) -> List<Text> {
  rows = output.lines().map(line => line.words().map(word => copy word))
  rows.first_where(words => words.join(" ").starts_with(start)) else panic("no row for {start}")
}

fn expect_report(output: Str, orders: [List<Int>]) {
  expect row(output, "4 pictures,")[4] == "{orders.size}"
  for a in 0..4 {
    strip = List.filled_by(4, at => if orders.any(order => order[at] == a) { "#" } else { "." })
    positions = Set.of(orders.map(order => model.position(order, a) + 1)).keys().sorted()
    range = if positions.size == 1 { "" } else { " to {positions[0] + positions.size - 1}" }
    expect row(output, "p{a} ").join(" ") == "p{a} {positions[0]}{range} {strip.join("")}"
    for b in a + 1..4 {
      a_first = orders.count(order => model.is_before(order, a, b))
      b_first = orders.count(order => model.is_before(order, b, a))
      cells = row(output, "p{a} p{b} ")
      expect cells[2] == "{a_first}" and cells[4] == "{b_first}"
      expect cells[6..].join(" ") == match (a_first, b_first) {
        (_, 0) => "p{a} is definitely earlier"
        (0, _) => "p{b} is definitely earlier"
        else => "open"
      }
    }
  }
}

fn expect_advice(output: Str, orders: [List<Int>]) {
  expect output.contains("Nothing is left to research") == (orders.size == 1)
  if orders.size == 1 { return }
  question = row(output, "Research next:")
  (a, b) = (Int(question[3][1] - '0'), Int(question[6][1] - '0'))
  if_yes = orders.count(order => model.is_before(order, a, b))
  expect row(output, "Yes")[3] == "{if_yes}" and row(output, "No ")[3] == "{orders.size - if_yes}"
  for x in 0..4 {
    for y in 0..4 {
      other = orders.count(order => model.is_before(order, x, y))
      expect (orders.size - 2 * if_yes).abs() <= (orders.size - 2 * other).abs()
    }
  }
}

type Few = Int where 0 <= it < 4

test "what's printed matches the model" (
  stated: List<(Few, Few, Bool)>,
  dated: List<(Few, Few, Few)>,
) with scenarios {
  var input = "picture p0\npicture p1\npicture p2\npicture p3\n"
  var pairs = List<(Int, Int)>(), spans = List<(Int, Int, Int)>()

  // More clues than these nearly always contradict each other.
  for (a, b, is_turned) in stated.first_items(3) {
    input += if is_turned { "p{b} after p{a}\n" } else { "p{a} before p{b}\n" }
    pairs.push((a, b))
  }

  for (picture, first, length) in dated.first_items(3) {
    input += "p{picture} dated {1900 + first} to {1900 + first + length}\n"
    spans.push((picture, first, first + length))
  }

  orders = model.consistent_orders(4, pairs).filter(order => model.can_be_dated(order, spans))
  with_tool(() => {
    result = run_command("", input: input)
    expect result.stderr == ""
    expect result.exit_code == if orders.is_empty() { 1 } else { 0 }
    expect result.stdout.contains("\nLoop: ") == orders.is_empty()
    if orders.is_empty() { return }
    expect_report(result.stdout, orders)
    expect_advice(result.stdout, orders)
  })
}
