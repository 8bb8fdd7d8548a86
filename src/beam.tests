import ./helpers { DrawnRoad, circuit_of, one_span }
import ./search { find_plan }

test "a spur that uses up the cuts doesn't crowd out two services that do more" {
  customers = ["x end A 1 2", "y end A 1 2"]
  spur = "span end track A w 0.01\ncustomer farm track A 1 2.5\ncustomer shed track A 1 0"
  circuit = circuit_of(one_span("180 260", "noon", customers) + spur)
  allowance = Allowance { may_move_spurs: true, max_cuts: 2 }
  expect find_plan(circuit, 1, 1, allowance).moves.map(move => move.target) == [:spur(2)]
  expect find_plan(circuit, each(2, 1 << 56), 1, allowance).moves.map(move => move.target)
    == [:service(0), :service(1)]
}

test "a spur doesn't crowd out the services of a plan that's longer than usual" {
  // The spur is the best first move, but six cuts do more if each goes to a house.
  houses = List.filled_by(9, at => "house{at} end A 1 0.3")
  spur = "span end track A w 0.01\ncustomer farm track A 1 0.4\ncustomer shed track A 1 0"
  circuit = circuit_of(one_span("180 260", "noon", houses.map(line => line[..])) + spur)
  allowance = Allowance { may_move_spurs: true, max_cuts: 6 }
  expect find_plan(circuit, 1, 1, allowance).moves.map(move => move.target) == [:spur(2)]
  moves = find_plan(circuit, 6, 1, allowance).moves
  expect moves.size == 6 and moves.all(move => move.target is :service(_))
}

test "more cuts than any plan could use change nothing, even in a narrow search" (
  drawn: DrawnRoad,
) {
  circuit = circuit_of(drawn.text())
  free = find_plan(circuit, 3, 1, Allowance { may_move_spurs: true })
  expect find_plan(circuit, 3, 1, Allowance { may_move_spurs: true, max_cuts: 18 }).moves
    == free.moves
}
