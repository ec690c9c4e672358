// Writes counts and shares for people to read.
import ./orders { Count }

pub fn with_commas(count: Count) -> Text {
  require count >= 0

  if count < 1000 { return count.text() }
  "{with_commas(count / 1000)},{Int(count % 1000).zero_pad(3)}"
}

// Rounding never makes a share look certain: only all of the orders is 100%, and only none is 0%.
// Ties round to even, so that the two sides of a pair add up to 100.
pub fn share(part: Count, total: Count) -> Text {
  require 0 <= part <= total, total > 0
  claim (result == "0%") == (part == 0) and result != "0.0%"
  claim (result == "100%") == (part == total) and result != "100.0%"

  if part == 0 { return "0%" }
  if part == total { return "100%" }
  tenths = part.mul_div(1000, total, :half_even) else panic("a share is at most the whole")
  if tenths == 0 { return "<0.1%" }
  if tenths == 1000 { return ">99.9%" }
  "{tenths / 10}.{tenths % 10}%"
}
