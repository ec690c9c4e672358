// The rules in NOTES.md, stated from the clues to the findings.
part of findings

// The orders that the counts are about.
pub spec fn consistent_orders(evidence: Evidence) -> List<List<Int>> {
  if evidence.constraints() is some(constraints) { constraints.allowed_orders() } else { [] }
}

pub proof fn each_consistent_order_counts_once(evidence: Evidence, order: List<Int>) {
  claim consistent_orders(evidence).count_of(order) == Int(evidence.allows(order))
  claim consistent_orders(evidence).has(order) == evidence.allows(order)

  // The clues mean the constraints, whose orders are each listed once.
  constraints_mean_the_clues(evidence, order)
  if evidence.constraints() is some(constraints) {
    orders.each_allowed_order_is_listed_once(constraints, order)
  }
}

pub proof fn the_sides_of_a_pair_sum_to_the_total(evidence: Evidence, a: Picture, b: Picture) {
  require a != b, a < evidence.pictures.size, b < evidence.pictures.size
  claim if outcome(evidence) returns found {
    if found is :consistent(tally) { tally.before[a][b] + tally.before[b][a] == tally.total }
  }

  spec all = consistent_orders(evidence)
  prove every order in all { is_before(order, a, b) != is_before(order, b, a) } by {
    each_consistent_order_counts_once(evidence, order)
    orders.one_is_before_the_other(order, a, b)
  }
}

pub proof fn definitely_means_in_every_order(evidence: Evidence, a: Picture, b: Picture) {
  require a < evidence.pictures.size, b < evidence.pictures.size
  claim if outcome(evidence) returns found {
    if found is :consistent(tally) {
      is_definitely_earlier(tally, a, b)
        == every order in consistent_orders(evidence) { is_before(order, a, b) }
    }
  }
}

pub proof fn possible_means_in_some_order(evidence: Evidence, picture: Picture, position: Int) {
  require picture < evidence.pictures.size, 0 <= position < evidence.pictures.size
  claim if outcome(evidence) returns found {
    if found is :consistent(tally) {
      possible_positions(tally, picture).has(position)
        == any order in consistent_orders(evidence) { order.get(position) == some(picture) }
    }
  }
}

// The harm to avoid: if the clues are all true, then nothing that's found goes against the order in
// which the pictures were really taken, whatever that was.
pub proof fn true_clues_never_mislead(evidence: Evidence, truth: List<Int>, i: Int, j: Int) {
  require evidence.allows(truth), 0 <= i <= j < evidence.pictures.size
  claim if outcome(evidence) returns found {
    found is :consistent(tally)
      and possible_positions(tally, truth[i]).has(i)
      and not is_definitely_earlier(tally, truth[j], truth[i])
  }

  each_consistent_order_counts_once(evidence, truth)
  if evidence.constraints() is some(constraints) { orders.allowed_sizes(constraints) }
  orders.never_before_an_earlier_one(truth, i, j)
}

// The harm to avoid: sending a volunteer to look for a mistake among lines that are all right.
// However the pictures were really taken, each loop has a step that goes against it.
pub proof fn each_loop_has_a_wrong_step(found: Loop, truth: List<Int>) {
  require orders.has_no_repeats(truth)
  claim any link in found.links { not is_before(truth, link.earlier, link.later) }

  if every link in found.links { is_before(truth, link.earlier, link.later) } {
    true_steps_lead_on(found, truth, found.links.size - 1)

    // The steps would lead from the loop's start back to it.
    orders.never_before_itself(truth, found.links[0].earlier)
  }
}

// A loop's own lines are the whole contradiction: no order fits any clues that include them.
pub proof fn the_quoted_clues_allow_no_order(found: Loop, quoted: Evidence, order: List<Int>) {
  require every link in found.links { quoted.supports(link) }
  claim not quoted.allows(order)

  prove every timeline: Timeline { not quoted.allows_timeline(timeline.order) } by {
    if orders.has_no_repeats(timeline.order) { each_loop_has_a_wrong_step(found, timeline.order) }
  }
}

proof fn true_steps_lead_on(found: Loop, truth: List<Int>, last: Int) {
  require orders.has_no_repeats(truth), 0 <= last < found.links.size
  require every link in found.links { is_before(truth, link.earlier, link.later) }
  decreases last
  claim is_before(truth, found.links[0].earlier, found.links[last].later)

  if last > 0 {
    step = found.links[last]
    true_steps_lead_on(found, truth, last - 1)
    orders.before_is_transitive(truth, found.links[0].earlier, step.earlier, step.later)
  }
}
