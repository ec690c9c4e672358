const most_orders: Count = 620_448_401_733_239_439_360_000

expect with_commas(0) == "0"
expect with_commas(999) == "999"
expect with_commas(1_000_020) == "1,000,020"
expect with_commas(most_orders) == "620,448,401,733,239,439,360,000"

expect share(1, 3) == "33.3%" and share(2, 3) == "66.7%"
expect share(1, 16) == "6.2%" and share(15, 16) == "93.8%"

test "only a certainty is shown as 0% or 100%" {
  expect share(0, most_orders) == "0%"
  expect share(1, most_orders) == "<0.1%"
  expect share(most_orders - 1, most_orders) == ">99.9%"
  expect share(most_orders, most_orders) == "100%"
}

fn tenths_in(shown: Str) -> Int {
  if shown is "<0.1%" | ">99.9%" {
    return if shown == "<0.1%" { 0 } else { 1000 }
  }

  shown.replace(".", "").trim_suffix("%").to_int() else panic("not a share")
}

test "the two shares of an open pair add up to 100%" (one_side: u16, other_side: u16) {
  (a, b) = (Count(one_side) + 1, Count(other_side) + 1)
  expect tenths_in(share(a, a + b)) + tenths_in(share(b, a + b)) == 1000
}
