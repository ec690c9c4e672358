// The rules in NOTES.md, stated from the clues to the findings, for any choice of pictures.
part of findings

// The orders that the counts are about.
pub spec fn consistent_orders(evidence: Evidence, chosen: Chosen) -> List<List<Int>> {
  if evidence.has_all(chosen) and evidence.constraints(chosen) is some(constraints) {
    constraints.allowed_orders()
  } else {
    []
  }
}

pub proof fn each_consistent_order_counts_once(
  evidence: Evidence,
  chosen: Chosen,
  order: List<Int>,
) {
  require evidence.has_all(chosen)
  claim consistent_orders(evidence, chosen).count_of(order) == Int(evidence.allows(chosen, order))
  claim consistent_orders(evidence, chosen).has(order) == evidence.allows(chosen, order)

  // The clues mean the constraints, whose orders are each listed once.
  constraints_mean_the_clues(evidence, chosen, order)
  if evidence.constraints(chosen) is some(constraints) {
    orders.each_allowed_order_is_listed_once(constraints, order)
  }
}

pub proof fn the_sides_of_a_pair_sum_to_the_total(
  evidence: Evidence,
  chosen: Chosen,
  a: Picture,
  b: Picture,
) {
  require evidence.has_all(chosen), a != b, a < chosen.size, b < chosen.size
  claim if outcome(evidence, chosen) returns found {
    if found is :consistent(tally) { tally.before[a][b] + tally.before[b][a] == tally.total }
  }

  spec all = consistent_orders(evidence, chosen)
  prove every order in all { is_before(order, a, b) != is_before(order, b, a) } by {
    each_consistent_order_counts_once(evidence, chosen, order)
    orders.one_is_before_the_other(order, a, b)
  }
}

pub proof fn definitely_means_in_every_order(
  evidence: Evidence,
  chosen: Chosen,
  a: Picture,
  b: Picture,
) {
  require evidence.has_all(chosen), a < chosen.size, b < chosen.size
  claim if outcome(evidence, chosen) returns found {
    if found is :consistent(tally) {
      is_definitely_earlier(tally, a, b)
        == every order in consistent_orders(evidence, chosen) { is_before(order, a, b) }
    }
  }
}

pub proof fn possible_means_in_some_order(
  evidence: Evidence,
  chosen: Chosen,
  picture: Picture,
  position: Int,
) {
  require evidence.has_all(chosen), picture < chosen.size, 0 <= position < chosen.size
  claim if outcome(evidence, chosen) returns found {
    if found is :consistent(tally) {
      possible_positions(tally, picture).has(position)
        == any order in consistent_orders(evidence, chosen) { order.get(position) == some(picture) }
    }
  }
}

// The harm to avoid: if the clues are all true, then nothing that's found goes against the order in
// which the pictures were really taken, whatever that was.
pub proof fn true_clues_never_mislead(
  evidence: Evidence,
  chosen: Chosen,
  truth: List<Int>,
  i: Int,
  j: Int,
) {
  require evidence.has_all(chosen), evidence.allows(chosen, truth), 0 <= i <= j < chosen.size
  claim if outcome(evidence, chosen) returns found {
    found is :consistent(tally)
      and possible_positions(tally, truth[i]).has(i)
      and not is_definitely_earlier(tally, truth[j], truth[i])
  }

  each_consistent_order_counts_once(evidence, chosen, truth)
  if evidence.constraints(chosen) is some(constraints) { orders.allowed_sizes(constraints) }
  orders.never_before_an_earlier_one(truth, i, j)
}

// The harm to avoid: a wall that's hung against the clues, because of what was left out. Whatever
// is chosen, a picture is definitely earlier exactly when it's so in every timeline of the whole
// box.
pub proof fn choosing_changes_no_verdict(
  evidence: Evidence,
  chosen: Chosen,
  a: Picture,
  b: Picture,
) {
  require evidence.has_all(chosen), a < chosen.size, b < chosen.size
  claim if outcome(evidence, chosen) returns found {
    if found is :consistent(tally) {
      is_definitely_earlier(tally, a, b) == every timeline: Ordering {
        if evidence.allows_timeline(timeline.order) {
          is_before(timeline.order, chosen[a], chosen[b])
        }
      }
    }
  }

  if evidence.constraints(chosen) is none { return }
  definitely_means_in_every_order(evidence, chosen, a, b)
  prove every order in consistent_orders(evidence, chosen) { evidence.allows(chosen, order) } by {
    each_consistent_order_counts_once(evidence, chosen, order)
    prove consistent_orders(evidence, chosen).has(order)
  }

  prove every timeline: Ordering {
    if evidence.allows_timeline(timeline.order) {
      any order in consistent_orders(evidence, chosen) { agree_on(chosen, order, timeline.order) }
    }
  } by {
    spec order = precedence.order_of(chosen, timeline.order)
    precedence.order_of_agrees(evidence.subject_count(), chosen, timeline.order)
    each_consistent_order_counts_once(evidence, chosen, order)
  }
}

// The harm to avoid: sending a volunteer to look for a mistake among lines that are all right.
// However the pictures were really taken, each loop has a step that goes against it.
pub proof fn each_loop_has_a_wrong_step(found: Loop, truth: List<Int>) {
  require orders.has_no_repeats(truth)
  claim any link in found.links { not is_before(truth, link.earlier, link.later) }

  if every link in found.links { is_before(truth, link.earlier, link.later) } {
    true_steps_lead_on(found, truth, found.links.size - 1)

    // The steps would lead from the loop's start back to it.
    orders.never_before_itself(truth, found.links[0].earlier)
  }
}

// A loop's own lines are the whole contradiction: no order fits any clues that include them.
pub proof fn the_quoted_clues_allow_no_order(
  found: Loop,
  quoted: Evidence,
  chosen: Chosen,
  order: List<Int>,
) {
  require every link in found.links { quoted.supports(link) }
  claim not quoted.allows(chosen, order)

  prove every timeline: Ordering { not quoted.allows_timeline(timeline.order) } by {
    if orders.has_no_repeats(timeline.order) { each_loop_has_a_wrong_step(found, timeline.order) }
  }
}

proof fn true_steps_lead_on(found: Loop, truth: List<Int>, last: Int) {
  require orders.has_no_repeats(truth), 0 <= last < found.links.size
  require every link in found.links { is_before(truth, link.earlier, link.later) }
  decreases last
  claim is_before(truth, found.links[0].earlier, found.links[last].later)

  if last > 0 {
    step = found.links[last]
    true_steps_lead_on(found, truth, last - 1)
    orders.before_is_transitive(truth, found.links[0].earlier, step.earlier, step.later)
  }
}
