// The search as a whole. Its beam, its cures and its spare moves are tested beside their modules.
import ./draft { score_of }
import ./estimate
import ./helpers {
  Choice, DrawnFeeder, DrawnRoad, Load, circuit_of, is_surely_carried, one_span, sample_text,
  tempting_balance,
}
import ./search_helpers { DrawnOptions, a_moves_worth, all_drafts, count_moved, final_score }

fn find_one_span_plan(limits: Str, customers: [Str]) -> Plan {
  find_plan(circuit_of(one_span(limits, "dawn dusk", customers)), 4, 50)
}

// ---- Finding the balance ----

test "three equal loads on one phase are spread out in two moves" {
  plan = find_one_span_plan("216 253", ["x end A 1 2 2", "y end A 1 2 2", "z end A 1 2 2"])
  expect plan.moves.size == 2 and final_score(plan).imbalance < 1e-6
}

test "a balanced feeder is left alone" {
  expect find_one_span_plan("216 253", ["x end A 1 2 2", "y end B 1 2 2", "z end C 1 2 2"]).moves
    .is_empty()
}

test "loads that peak at different times are put together" {
  plan = find_one_span_plan("200 260", [
    "dairy1 end A 1 2 0",
    "dairy2 end A 1 2 0",
    "dairy3 end C 1 2 0",
    "home1 end B 1 0 2",
    "home2 end B 1 0 2",
    "home3 end C 1 0 2",
  ])
  expect plan.moves.size == 2 and final_score(plan).imbalance < 1e-6
}

test "the sample's customers are all brought inside the limits" {
  plan = find_plan(circuit_of(sample_text()), 4, 50)
  expect plan.stages[0].excess(plan.circuit.feeder.limits) > 0.0 and final_score(plan).excess == 0.0
}

const needs_a_swap: List<Text> = [
  "a1 end A 1 2 2",
  "a2 end A 1 2 2",
  "b1 end B 1 1.4 1.4",
  "b2 end B 1 1.4 1.4",
  "c end C 1 3.4 3.4",
]

test "a swap is found, though its first half makes the balance worse" {
  plan = find_one_span_plan("180 260", needs_a_swap)
  imbalances = plan.stages.map(stage => stage.imbalance(plan.circuit))
  expect plan.moves.size == 2 and imbalances[1] > imbalances[0] and imbalances[2] < 1e-6
}

test "a swap is given up if its first half would break the limits" {
  expect find_one_span_plan("214 260", needs_a_swap).moves.is_empty()
}

test "half of a swap isn't suggested when only one cut is allowed" {
  circuit = circuit_of(one_span("180 260", "dawn dusk", needs_a_swap))
  expect find_plan(circuit, 4, 50, Allowance { max_cuts: 1 }).moves.is_empty()
  expect find_plan(circuit, 4, 50, Allowance { max_cuts: 2 }).moves.size == 2
}

// ---- Which moves are worth a visit ----

test "a move that gains almost nothing isn't proposed" {
  expect find_one_span_plan("200 253", ["farm end A 1 3 3", "lamp end A 1 0.03 0.03"]).moves
    .is_empty()
}

test "a small move is proposed if it brings the last customer inside the limits" {
  // Together they get 210 V, and the farm alone gets 210.03 V.
  plan = find_one_span_plan("210.01 253", ["farm end A 1 4.195 0", "lamp end A 1 0.005 0"])
  expect plan.moves.size == 1 and final_score(plan).excess == 0.0
}

test "a lopsided feeder gets a plan even if each of its customers is small" {
  customers = List.filled_by(60, number => "house{number} end A 1 0.1 0.1")
  plan =
    find_plan(circuit_of(one_span("180 260", "dawn dusk", customers.map(line => line[..]))), 2, 5)
  expect plan.moves.size == 2
}

test "a spur isn't moved for a small gain, or for balance at the source's own pole" {
  (take_off, kilowatts) = each(("end", 0.03), ("tx", 3.0))
  spur = "span {take_off} track A w 0.1\ncustomer barn track A 1 {kilowatts}"
  circuit = circuit_of(one_span("200 253", "noon", ["farm end A 1 3"]) + spur)
  expect find_plan(circuit, 4, 50, Allowance { may_move_spurs: true }).moves.is_empty()
}

test "two moves that leave the least excess are passed over if the second visit isn't paid for" {
  // The shed to C and the farm to B would leave 0.09 V less, but gain too little over one move.
  circuit = circuit_of("""
    source tx 230
    limits 228 232
    times day night
    wire w 0.3 0.25 0.4 0.3
    span tx road ABC w 0.02
    span road end ABC w 0.14
    span road lane AC w 0.02
    customer barn end A 0.9 3 1
    customer house lane A 0.9 1 0
    customer mill road A 0.9 4 0
    customer shed end B 0.9 0 0
    customer farm end A 0.9 6 1
    """)
  expect find_plan(circuit, 2, 50).moves
    == [Move { target: :service(4), to: :c }, Move { target: :service(0), to: :b }]
}

test "what's left of a longer plan may give up a sliver of excess for a better balance" {
  // On A the barn would leave 0.4 V less excess, and 2.1 A more imbalance. A move needs 0.8 V or
  // 2.07 A, and moving the farm to A as well would gain neither.
  circuit = circuit_of("""
    source tx 230
    limits 226 234
    times day night
    wire w 0.3 0.25 0.4 0.3
    span tx end ABC w 0.22
    span tx lane BC w 0.04
    customer roof end C 0.9 -1 0
    customer barn end B 0.9 4 0
    customer farm end B 0.9 8 0
    """)
  expect find_plan(circuit, 2, 50).moves == [Move { target: :service(1), to: :c }]
}

// ---- Against trying every plan ----

fn best_of(drafts: [Draft]) -> Draft {
  drafts.min_by(draft => draft.rank()) else panic("there's always the plan with no moves")
}

fn compare_with_every_plan(circuit: Circuit, allowance: Allowance) {
  plan = find_plan(circuit, 2, 50, allowance) catch estimate.Unsolved { reason: :not_settled, .. } {
    expect not is_surely_carried(circuit)
    return
  }

  expect plan.moves.size <= 2
  if allowance.max_cuts is some(most) { expect count_moved(plan) <= most }
  found = draft_of_plan(plan)
  needed = gain_needed(circuit, score_of(circuit, plan.stages[0]))

  // A move isn't spare if the plan would be a move's worth behind that for one move without it.
  ceiling = final_score(find_plan(circuit, 1, 50, allowance)).excess + needed.excess
  pruner = Pruner { circuit, needed, ceiling }
  others = all_drafts(Plan(circuit), 2, allowance)
    .filter(other => pruner.without_spare_moves(other).moves == other.moves)
  for other in others {
    if other.moves.size > found.moves.size {
      expect not earns_its_extra_moves(other, found, needed)
    }
  }

  // Of the rest, one with two moves counts only if it's worth more than the best with fewer.
  short = best_of(others.filter(other => other.moves.size < 2))
  rivals =
    others.filter(other => other.moves.size < 2 or earns_its_extra_moves(other, short, needed))
  rival = best_of(rivals.filter(other => other.moves.size <= found.moves.size))

  // That plan is passed over only for a sliver of excess, and a real gain in balance or a cure.
  expect found.rank() <= rival.rank()
    or (found.score.excess - rival.score.excess < needed.excess
      and (rival.score.imbalance - found.score.imbalance >= needed.imbalance
        or found.score.outside < rival.score.outside))
}

test "on a small feeder, no safe plan is worth more than the one that's found" (
  drawn: DrawnFeeder,
) {
  compare_with_every_plan(circuit_of(drawn.text()), Allowance {})
}

test "spurs and services compete equally for a place in the plan" (drawn: DrawnRoad) {
  compare_with_every_plan(circuit_of(drawn.text()), Allowance { may_move_spurs: true })
}

test "no plan within the cuts allowed is worth more than the one that's found" (
  drawn: DrawnRoad,
  max_cuts: Choice,
) {
  compare_with_every_plan(circuit_of(drawn.text()), Allowance { may_move_spurs: true, max_cuts })
}

// ---- Against the plans with fewer moves allowed ----

test "allowing more moves costs less excess than the 0.35 V that a move has to gain" {
  circuit = circuit_of(tempting_balance)
  allowance = Allowance { may_move_spurs: true }
  two = final_score(find_plan(circuit, 2, 50, allowance))
  expect two.excess.is_near(2.72, 0.005)
  expect final_score(find_plan(circuit, each(3..=7), 50, allowance)).excess < two.excess + 0.35
}

fn check_more_moves_cost_little(text: Str, options: DrawnOptions) {
  circuit = circuit_of(text)
  var excesses = List<F64>()
  for max_moves in 0..=5 {
    plan = find_plan(circuit, max_moves, options.width(), options.allowance()) catch _unsolved {
      expect not is_surely_carried(circuit)
      return
    }

    excess = final_score(plan).excess
    for fewer in excesses { expect excess - fewer < a_moves_worth(excesses[0]) }
    excesses.push(excess)
  }
}

test "no plan is a move's worth of excess behind one with fewer moves allowed" (
  drawn: DrawnRoad,
  options: DrawnOptions,
) {
  check_more_moves_cost_little(drawn.text(), options)
}

// Few drawn feeders offer one trade after another, so these are variations on one that does.
test "trades for balance, one after another, cost less than a move's worth of excess in all" (
  changes: [Load; 14],
  options: DrawnOptions,
) {
  var text = "", unused = copy changes[..]
  for line in tempting_balance.lines() {
    for at, word in line.words().list() {
      if line.starts_with("customer") and at > 4 {
        load = word.to_float() else panic("that's a load")
        change = unused.pop() else panic("there are 14 loads")
        text.add("{load + F64(change) * 0.02} ")
      } else {
        text.add("{word} ")
      }
    }

    text.add("\n")
  }

  check_more_moves_cost_little(text, options)
}
