// A made-up draft, whose only cure is of the last customer.
pub fn draft_of(move_count: Size, excess: F64, imbalance: F64) -> Draft {
  Draft {
    moves: List.filled_by(move_count, tap => Move { target: :service(tap), to: :b }),
    score: Score { excess, imbalance, outside: Int(excess > 0.0) },
    cures: Int(excess == 0.0),
  }
}
