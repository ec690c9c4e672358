// Works out the days on which each picture can have been taken, and the lines that say so.
//
// A date is passed along the before and after clues. Two dates may put a pair in order too, but
// that narrows no range, since the later of the two already starts after the other has ended.
part proofs/spreading

import time { DayNumber }
import ./evidence { Dating, Evidence, Sequence, Source, Subject }
import ./orders { has_no_repeats, is_before }
import ./periods { Day, Period, open_end, open_start }
import ./precedence { Ordering }

// The two ends of a range.
type End = first | last

fn End.day(self, period: Period) -> Day {
  match self {
    :first => period.first
    :last => period.last
  }
}

fn End.is_open(self, period: Period) -> Bool {
  @day(period) == open_start or @day(period) == open_end
}

// A first day is passed on to what came later, and a last day to what came earlier.
fn End.giver(self, clue: Sequence) -> Subject {
  match self {
    :first => clue.earlier
    :last => clue.later
  }
}

fn End.receiver(self, clue: Sequence) -> Subject {
  match self {
    :first => clue.later
    :last => clue.earlier
  }
}

// The reason for one end of a range: a date, and the clues that lead from it to the picture.
pub data Bound { dating: Dating, steps: List<Sequence> }

pub fn Bound.lines(self) -> List<Source> {
  claim result.size == @steps.size + 1 and result[0] == @dating.source
  claim every i, clue in @steps { result[i + 1] == clue.source }

  [@dating.source] + @steps.map(clue => copy clue.source)
}

// The picture or event that the date has reached after this many steps.
spec fn End.reached(self, bound: Bound, steps: Int) -> Int {
  if 0 < steps <= bound.steps.size {
    @receiver(bound.steps[steps - 1])
  } else {
    bound.dating.subject
  }
}

// True if the bound is a date with this end, and then clues that lead from it to the subject.
spec fn End.is_reason(self, bound: Bound, evidence: Evidence, subject: Int) -> Bool {
  evidence.datings.has(bound.dating)
    and not @is_open(bound.dating.period)
    and (every i, clue in bound.steps {
      evidence.sequences.has(clue) and @giver(clue) == @reached(bound, i)
    })
    and @reached(bound, bound.steps.size) == subject
}

// True if there's a bound wherever there's a reason, and none for the same day has fewer lines.
spec fn End.is_shortest_reason(self, found: Bound?, evidence: Evidence, subject: Int) -> Bool {
  (if found is some(bound) { @is_reason(bound, evidence, subject) }) and every other: Bound {
    if @is_reason(other, evidence, subject) {
      found is some(bound)
        and if @day(other.dating.period) == @day(bound.dating.period) {
          bound.steps.size <= other.steps.size
        }
    }
  }
}

// Lower for a date that leaves more days out.
fn End.slack(self, dating: Dating) -> Int {
  match self {
    :first => -dating.period.first
    :last => dating.period.last
  }
}

// The tighter bound wins, then the one with fewer lines, and then the one with lower line numbers.
fn End.prefers(self, one: Bound, other: Bound) -> Bool {
  if @slack(one.dating) != @slack(other.dating) { return @slack(one.dating) < @slack(other.dating) }
  if one.steps.size != other.steps.size { return one.steps.size < other.steps.size }
  one.lines().map(line => line.line_number) < other.lines().map(line => line.line_number)
}

// Keeps the offer if it's better than the best so far, and returns true if so.
fn End.offer(self, take offer: Bound, edit best: Bound?) -> Bool {
  claim best == if result { some(old offer) } else { old best }
  claim @is_as_good(best, (old offer).dating, (old offer).steps.size)
  claim if old best is some(held) { @is_as_good(best, held.dating, held.steps.size) }

  if best is some(held) and not @prefers(offer, held) { return false }
  best = offer
  true
}

// A clue that's repeated is never quoted but on its first line, so the rest needn't be followed.
fn without_repeats(sequences: [Sequence]) -> List<Sequence> {
  claim every clue in result { sequences.has(clue) }
  claim every clue in sequences { has_pair(result, clue.earlier, clue.later) }

  var seen = Set<(Subject, Subject)>(), firsts = List<Sequence>()
  for clue in sequences {
    invariant every pair in seen { has_pair(firsts, pair.0, pair.1) }

    if seen.add((clue.earlier, clue.later)) { firsts.push(clue) }
  }

  firsts
}

// The best bound for each picture and event, where it has any.
fn bounds(evidence: Evidence, end: End) -> List<Bound?> {
  claim end.are_backed(result, evidence)
  claim end.heed_dates(result, evidence.datings) and end.heed_sequences(result, evidence.sequences)

  var best: List<Bound?> = List.filled(evidence.subject_count(), none)
  for at, dating in evidence.datings {
    invariant end.are_backed(best, evidence) and end.heed_dates(best, evidence.datings[..at])

    if end.is_open(dating.period) { continue }
    _ = end.offer(Bound { dating, steps: [] }, edit best[dating.subject])
  }

  // Each round takes every date at least one step further.
  clues = without_repeats(evidence.sequences)
  loop {
    invariant end.are_backed(best, evidence) and end.heed_dates(best, evidence.datings)

    var is_settled = true
    for at, clue in clues {
      invariant end.are_backed(best, evidence) and end.heed_dates(best, evidence.datings)
      invariant if is_settled { end.heed_sequences(best, clues[..at]) }

      given = best[end.giver(clue)] else continue
      offer = Bound { dating: given.dating, steps: given.steps + [clue] }
      if end.offer(offer, edit best[end.receiver(clue)]) { is_settled = false }
    }

    if is_settled { return best }
  }
}

// An end that isn't known has no bound.
pub data Range { first: Bound?, last: Bound? }

pub spec fn Range.first_day(self) -> Int {
  if @first is some(bound) { bound.dating.period.first } else { open_start }
}

pub spec fn Range.last_day(self) -> Int {
  if @last is some(bound) { bound.dating.period.last } else { open_end }
}

// The ends only cross if the clues contradict each other.
pub fn Range.period(self) -> Period {
  claim result.first == @first_day() and result.last == @last_day()

  Period {
    first: @first?.dating.period.first else open_start,
    last: @last?.dating.period.last else open_end,
  }
}

// A day for each picture and event.
pub spec data Schedule { days: List<Int> }

// True if these clues are all true of the days. Before and after allow the same day.
pub spec fn Schedule.fits(self, datings: [Dating], sequences: [Sequence]) -> Bool {
  (every clue in datings {
    clue.subject < @days.size and clue.period.first <= @days[clue.subject] <= clue.period.last
  })
    and every clue in sequences {
      max(clue.earlier, clue.later) < @days.size and @days[clue.earlier] <= @days[clue.later]
    }
}

// True if all of the clues can be true with the picture taken on this day.
pub spec fn is_possible(evidence: Evidence, picture: Int, day: Int) -> Bool {
  any schedule: Schedule {
    schedule.days.size == evidence.subject_count()
      and schedule.fits(evidence.datings, evidence.sequences)
      and schedule.days.get(picture) == some(day)
  }
}

// The range of each picture, in the order listed.
pub fn find(evidence: Evidence) -> List<Range> {
  proved require evidence.has_timeline()
  claim result.size == evidence.pictures.size
  claim every range in result { range.first_day() <= range.last_day() }

  // A range holds exactly the days that the clues allow.
  claim every picture, range in result {
    every day: DayNumber {
      (range.first_day() <= day <= range.last_day()) == is_possible(evidence, picture, day)
    }
  }

  // Each end's lines are clues that lead to the picture, and no shorter chain gives that end.
  claim every picture, range in result {
    End.first.is_shortest_reason(range.first, evidence, picture)
      and End.last.is_shortest_reason(range.last, evidence, picture)
  }

  // The harm to avoid: evidence in the catalog that doesn't bear out its date. Whatever the other
  // clues say, a picture is within an end if the lines that are quoted for that end are true.
  claim every picture, range in result {
    every truth: Schedule {
      (if range.first is some(bound) and truth.fits([bound.dating], bound.steps) {
        truth.days.get(picture) is some(day) and day >= range.first_day()
      })
        and (if range.last is some(bound) and truth.fits([bound.dating], bound.steps) {
          truth.days.get(picture) is some(day) and day <= range.last_day()
        })
    }
  }

  (firsts, lasts) = (bounds(evidence, :first), bounds(evidence, :last))
  proof ranges_are_exact(evidence, firsts, lasts)

  // The same two lemmas serve both ends.
  proof reasons_are_shortest(evidence, :first, firsts)
  proof reasons_are_shortest(evidence, :last, lasts)
  proof reasons_force_their_ends(evidence, :first, firsts)
  proof reasons_force_their_ends(evidence, :last, lasts)
  List.filled_by(evidence.pictures.size, at => Range { first: firsts[at], last: lasts[at] })
}
