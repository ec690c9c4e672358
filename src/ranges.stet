// Works out the days on which each picture can have been taken, and the lines that say so.
//
// A date is passed along the before and after clues. Two dates may put a pair in order too, but
// that narrows no range, since the later of the two already starts after the other has ended.
import ./evidence { Dating, Evidence, Sequence, Source, Subject }
import ./periods { Day, Period, open_end, open_start }

// The two ends of a range.
type End = first | last

fn End.day(self, period: Period) -> Day {
  match self {
    :first => period.first
    :last => period.last
  }
}

fn End.is_open(self, period: Period) -> Bool {
  @day(period) == open_start or @day(period) == open_end
}

// A first day is passed on to what came later, and a last day to what came earlier.
fn End.giver(self, clue: Sequence) -> Subject {
  match self {
    :first => clue.earlier
    :last => clue.later
  }
}

fn End.receiver(self, clue: Sequence) -> Subject {
  match self {
    :first => clue.later
    :last => clue.earlier
  }
}

// The reason for one end of a range: a date, and the clues that lead from it to the picture.
pub data Bound { dating: Dating, steps: List<Sequence> }

pub fn Bound.lines(self) -> List<Source> { [@dating.source] + @steps.map(clue => copy clue.source) }

// Lower for a bound that leaves more days out.
fn End.slack(self, bound: Bound) -> Int {
  match self {
    :first => -bound.dating.period.first
    :last => bound.dating.period.last
  }
}

// The tighter bound wins, then the one with fewer lines, and then the one with lower line numbers.
fn End.prefers(self, one: Bound, other: Bound) -> Bool {
  if @slack(one) != @slack(other) { return @slack(one) < @slack(other) }
  if one.steps.size != other.steps.size { return one.steps.size < other.steps.size }
  one.lines().map(line => line.line_number) < other.lines().map(line => line.line_number)
}

// Keeps the offer if it's better than the best so far, and returns true if so.
fn End.offer(self, take offer: Bound, edit best: Bound?) -> Bool {
  if best is some(held) and not @prefers(offer, held) { return false }
  best = offer
  true
}

// A clue that's repeated is never quoted but on its first line, so the rest needn't be followed.
fn without_repeats(sequences: [Sequence]) -> List<Sequence> {
  var seen = Set<(Subject, Subject)>(), firsts = List<Sequence>()
  for clue in sequences {
    if seen.add((clue.earlier, clue.later)) { firsts.push(clue) }
  }

  firsts
}

// The best bound for each picture and event, where it has any.
fn bounds(evidence: Evidence, end: End) -> List<Bound?> {
  var best: List<Bound?> = List.filled(evidence.subject_count(), none)
  for dating in evidence.datings {
    if end.is_open(dating.period) { continue }
    _ = end.offer(Bound { dating, steps: [] }, edit best[dating.subject])
  }

  // Each round takes every date at least one step further.
  clues = without_repeats(evidence.sequences)
  loop {
    var is_settled = true
    for clue in clues {
      given = best[end.giver(clue)] else continue
      offer = Bound { dating: given.dating, steps: given.steps + [clue] }
      if end.offer(offer, edit best[end.receiver(clue)]) { is_settled = false }
    }

    if is_settled { return best }
  }
}

// An end that isn't known has no bound.
pub data Range { first: Bound?, last: Bound? }

// The ends only cross if the clues contradict each other.
pub fn Range.period(self) -> Period {
  Period {
    first: @first?.dating.period.first else open_start,
    last: @last?.dating.period.last else open_end,
  }
}

// The range of each picture, in the order listed.
pub fn find(evidence: Evidence) -> List<Range> {
  (firsts, lasts) = (bounds(evidence, :first), bounds(evidence, :last))
  List.filled_by(evidence.pictures.size, at => Range { first: firsts[at], last: lasts[at] })
}
