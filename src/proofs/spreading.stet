// Proves that once no clue can improve any bound, the bounds are exact and their reasons shortest.
part of ranges

spec fn has_pair(sequences: [Sequence], earlier: Int, later: Int) -> Bool {
  any clue in sequences { clue.earlier == earlier and clue.later == later }
}

// True if the bound is tighter than this date, or as tight and in no more steps.
spec fn End.is_as_good(self, held: Bound?, dating: Dating, steps: Int) -> Bool {
  held is some(bound)
    and (@slack(bound.dating) < @slack(dating)
      or @slack(bound.dating) == @slack(dating) and bound.steps.size <= steps)
}

spec fn held_by(best: [Bound?], subject: Int) -> Bound? {
  if 0 <= subject < best.size { best[subject] } else { none }
}

spec fn End.are_backed(self, best: [Bound?], evidence: Evidence) -> Bool {
  best.size == evidence.subject_count() and every subject, held in best {
    if held is some(bound) { @is_reason(bound, evidence, subject) }
  }
}

spec fn End.heed_dates(self, best: [Bound?], datings: [Dating]) -> Bool {
  every clue in datings {
    @is_open(clue.period) or @is_as_good(held_by(best, clue.subject), clue, 0)
  }
}

spec fn End.heed_sequences(self, best: [Bound?], sequences: [Sequence]) -> Bool {
  every clue in sequences {
    if held_by(best, @giver(clue)) is some(given) {
      @is_as_good(held_by(best, @receiver(clue)), given.dating, given.steps.size + 1)
    }
  }
}

spec fn End.are_settled(self, best: [Bound?], evidence: Evidence) -> Bool {
  @are_backed(best, evidence)
    and @heed_dates(best, evidence.datings)
    and @heed_sequences(best, evidence.sequences)
}

proof fn no_chain_is_better(
  evidence: Evidence,
  end: End,
  best: [Bound?],
  other: Bound,
  steps: Int,
) {
  require end.heed_dates(best, evidence.datings), end.heed_sequences(best, evidence.sequences)
  require end.is_reason(other, evidence, end.reached(other, other.steps.size))
  require 0 <= steps <= other.steps.size
  decreases steps
  claim end.is_as_good(held_by(best, end.reached(other, steps)), other.dating, steps)

  if steps > 0 { no_chain_is_better(evidence, end, best, other, steps - 1) }
}

proof fn reasons_are_shortest(evidence: Evidence, end: End, best: [Bound?]) {
  require end.are_settled(best, evidence)
  claim every subject, held in best { end.is_shortest_reason(held, evidence, subject) } by {
    prove every other: Bound {
      if end.is_reason(other, evidence, subject) {
        end.is_as_good(held, other.dating, other.steps.size)
      }
    } by {
      no_chain_is_better(evidence, end, best, other, other.steps.size)
    }
  }
}

// True if the schedule has the subject on the bound's day, or on its inner side.
spec fn End.holds_in(self, schedule: Schedule, bound: Bound, subject: Int) -> Bool {
  0 <= subject < schedule.days.size and match self {
    :first => schedule.days[subject] >= bound.dating.period.first
    :last => schedule.days[subject] <= bound.dating.period.last
  }
}

proof fn chain_forces(evidence: Evidence, end: End, bound: Bound, truth: Schedule, steps: Int) {
  require end.is_reason(bound, evidence, end.reached(bound, bound.steps.size))
  require truth.fits([bound.dating], bound.steps), 0 <= steps <= bound.steps.size
  decreases steps
  claim end.holds_in(truth, bound, end.reached(bound, steps))

  if steps > 0 { chain_forces(evidence, end, bound, truth, steps - 1) }
}

proof fn reasons_force_their_ends(evidence: Evidence, end: End, best: [Bound?]) {
  require end.are_backed(best, evidence)
  claim every subject, held in best {
    every truth: Schedule {
      if held is some(bound) and truth.fits([bound.dating], bound.steps) {
        end.holds_in(truth, bound, subject)
      }
    }
  } by {
    if held is some(bound) { chain_forces(evidence, end, bound, truth, bound.steps.size) }
  }
}

// A first day comes from earlier in the timeline, and a last day from later.
proof fn chain_follows_timeline(
  evidence: Evidence,
  end: End,
  bound: Bound,
  order: [Int],
  steps: Int,
) {
  spec (start, reached) = (bound.dating.subject, end.reached(bound, steps))

  require end.is_reason(bound, evidence, end.reached(bound, bound.steps.size))
  require evidence.allows_timeline(order), 0 <= steps <= bound.steps.size
  decreases steps

  claim start == reached or match end {
    :first => is_before(order, start, reached)
    :last => is_before(order, reached, start)
  }

  if steps > 0 {
    chain_follows_timeline(evidence, end, bound, order, steps - 1)
    spec middle = end.reached(bound, steps - 1)
    if middle != start {
      match end {
        :first => orders.before_is_transitive(order, start, middle, reached)
        :last => orders.before_is_transitive(order, reached, middle, start)
      }
    }
  }
}

// If they crossed, their dates would close a loop with their steps.
proof fn ends_never_cross(evidence: Evidence, first: Bound, last: Bound, subject: Int) {
  require evidence.has_timeline()
  require End.first.is_reason(first, evidence, subject), End.last.is_reason(last, evidence, subject)
  claim first.dating.period.first <= last.dating.period.last

  prove every timeline: Ordering {
    if evidence.allows_timeline(timeline.order) {
      first.dating.period.first <= last.dating.period.last
    }
  } by {
    spec (order, start, end) = (timeline.order, first.dating.subject, last.dating.subject)
    chain_follows_timeline(evidence, :first, first, order, first.steps.size)
    chain_follows_timeline(evidence, :last, last, order, last.steps.size)
    if start != subject and end != subject {
      orders.before_is_transitive(order, start, subject, end)
    }

    // Crossed dates would put `end` before `start` too.
    if is_before(order, start, end) and is_before(order, end, start) {
      orders.before_is_transitive(order, start, end, start)
    }

    orders.never_before_itself(order, start)
  }
}

spec fn range_of(firsts: [Bound?], lasts: [Bound?], subject: Int) -> Range {
  Range { first: held_by(firsts, subject), last: held_by(lasts, subject) }
}

// Every picture and event can be on the day of its range that's nearest to this one, all at once.
proof fn day_is_possible(
  evidence: Evidence,
  firsts: [Bound?],
  lasts: [Bound?],
  subject: Int,
  day: Int,
) {
  require End.first.are_settled(firsts, evidence), End.last.are_settled(lasts, evidence)
  require every other in 0..firsts.size {
    range_of(firsts, lasts, other).first_day() <= range_of(firsts, lasts, other).last_day()
  }

  require 0 <= subject < firsts.size
  require range_of(firsts, lasts, subject).first_day()
    <= day
    <= range_of(firsts, lasts, subject).last_day()
  claim is_possible(evidence, subject, day)

  spec nearest = Schedule {
    days: range_list(0, firsts.size).map(other => {
      max(
        range_of(firsts, lasts, other).first_day(),
        min(day, range_of(firsts, lasts, other).last_day()),
      )
    }),
  }

  prove nearest.days.size == evidence.subject_count() and nearest.days.get(subject) == some(day)
  prove nearest.fits(evidence.datings, evidence.sequences)
}

proof fn possible_day_is_in_range(
  evidence: Evidence,
  firsts: [Bound?],
  lasts: [Bound?],
  subject: Int,
  day: DayNumber,
) {
  spec range = range_of(firsts, lasts, subject)

  require End.first.are_backed(firsts, evidence), End.last.are_backed(lasts, evidence)
  require 0 <= subject < firsts.size, is_possible(evidence, subject, day)

  claim range.first_day() <= day <= range.last_day()

  prove every schedule: Schedule {
    if schedule.fits(evidence.datings, evidence.sequences)
        and schedule.days.get(subject) == some(day) {
      range.first_day() <= day <= range.last_day()
    }
  } by {
    if range.first is some(bound) {
      chain_forces(evidence, :first, bound, schedule, bound.steps.size)
    }

    if range.last is some(bound) {
      chain_forces(evidence, :last, bound, schedule, bound.steps.size)
    }
  }
}

proof fn ranges_are_exact(evidence: Evidence, firsts: [Bound?], lasts: [Bound?]) {
  require evidence.has_timeline()
  require End.first.are_settled(firsts, evidence), End.last.are_settled(lasts, evidence)
  claim every subject in 0..firsts.size {
    range_of(firsts, lasts, subject).first_day() <= range_of(firsts, lasts, subject).last_day()
  }

  claim every subject in 0..firsts.size {
    every day: DayNumber {
      (range_of(firsts, lasts, subject).first_day()
          <= day
          <= range_of(firsts, lasts, subject).last_day())
        == is_possible(evidence, subject, day)
    }
  } by {
    spec range = range_of(firsts, lasts, subject)
    if is_possible(evidence, subject, day) {
      possible_day_is_in_range(evidence, firsts, lasts, subject, day)
    }

    if range.first_day() <= day <= range.last_day() {
      day_is_possible(evidence, firsts, lasts, subject, day)
    }
  }

  prove every subject in 0..firsts.size {
    range_of(firsts, lasts, subject).first_day() <= range_of(firsts, lasts, subject).last_day()
  } by {
    if firsts[subject] is some(first) and lasts[subject] is some(last) {
      ends_never_cross(evidence, first, last, subject)
    }
  }
}
