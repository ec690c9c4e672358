// Takes the events out of a set of "this before that" demands, and keeps all that they implied.
//
// Pictures and events are just numbers here, and the events have the higher ones.
import ./orders { is_before }

// Which have to come before which.
pub type Precedence { pub readonly size: Size, is_earlier: List<List<Bool>> }
  claim @is_earlier.size == @size and every row in @is_earlier { row.size == @size }

// True if the two lists have those numbered below `size` in the same order.
pub spec fn agree(size: Int, one: [Int], other: [Int]) -> Bool {
  every a in 0..size {
    every b in 0..size { is_before(one, a, b) == is_before(other, a, b) }
  }
}

pub fn Precedence.new(size: Size) -> Precedence {
  Precedence { size, is_earlier: List.filled(size, List.filled(size, false)) }
}

pub fn Precedence.demands(self, a: Int, b: Int) -> Bool {
  0 <= a < @size and 0 <= b < @size and @is_earlier[a][b]
}

pub fn Precedence.add(edit self, earlier: Size, later: Size) {
  require earlier < @size, later < @size

  @is_earlier[earlier][later] = true
}

// Whatever came before the last one now comes before all that followed it. Nothing else is needed
// to leave it a place, unless it's before itself, and then there's no result.
fn Precedence.without_last(self) -> Precedence? {
  require @size > 0

  last = @size - 1
  if @demands(last, last) { return none }
  is_earlier = List.filled_by(last, a => {
    List.filled_by(last, b => @demands(a, b) or @demands(a, last) and @demands(last, b))
  })

  Precedence { size: last, is_earlier }
}

// What's demanded of those numbered below `size`, for the others to fit among them. It's none if
// the others form a loop by themselves.
pub fn Precedence.among_first(self, size: Size) -> Precedence? {
  require size <= @size

  if size == @size { return self }
  (try @without_last()).among_first(size)
}

// Whichever member of a loop is taken out last is by then before itself.
pub fn Precedence.has_loop(self) -> Bool { @among_first(0) is none }
