import ./draft { draft_of }
import ./helpers { circuit_of, one_span }

// search.tests compares plans by this module's word for what a move is worth. These tests take
// NOTES.md's.
test "a move has to gain 5%, or one load's share, and at least a tenth" {
  // Each mill counts as three loads.
  (mills, start, expected) =
    each((1, 100.0, 5.0), (6, 100.0, 5.0), (7, 210.0, 10.0), (1, 1.0, 0.1), (1, 0.0, 0.1))
  lines = List.filled_by(mills, number => "mill{number} end ABC 1 1")
  circuit = circuit_of(one_span("216 253", "noon", lines.map(line => line[..])))
  expect gain_needed(circuit, Score { excess: start, imbalance: 7.0, outside: 1 }).excess
    .is_near(expected, 1e-12)
  expect gain_needed(circuit, Score { excess: 7.0, imbalance: start, outside: 1 }).imbalance
    .is_near(expected, 1e-12)
}

// Against one move that leaves 10 V and 20 A, where each further move has to gain 1 V or 2 A.
fn is_chosen(move_count: Size, excess: F64, imbalance: F64) -> Bool {
  needed = Gain { excess: 1.0, imbalance: 2.0 }
  earns_its_extra_moves(draft_of(move_count, excess, imbalance), draft_of(1, 10.0, 20.0), needed)
}

test is_chosen {
  2, 9.0, 99.0  => true
  2, 9.1, 20.0  => false
  3, 8.0, 20.0  => true
  3, 8.1, 20.0  => false
  2, 10.0, 18.0 => true
  2, 10.0, 18.1 => false
  3, 10.0, 16.0 => true
  3, 10.0, 16.1 => false
  2, 10.1, 0.0  => false
  99, 0.0, 99.0 => true
  99, 0.1, 20.0 => false
}
