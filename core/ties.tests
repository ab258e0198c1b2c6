import ./fixtures { RuleSketch, all_points, drawn_rules, is_covered, point_at, rectangle }
import ./rules { Demand }

fn strip(demand: Demand, x: (Int, Int), holes: [(Int, Int)] = []) -> Rule {
  area = Area { region: rectangle(x, (0, 0)), holes: holes.map(hole => rectangle(hole, (0, 0))) }
  Rule { id: "strip", demand, rank: 1, area }
}

test "an overlap is a tie until cancellations take up all of it" {
  partly = find_tie([strip(:requires(30), (0, 2), [(1, 1)]), strip(:requires(40), (1, 3))])
  expect partly?.point == point_at(2, 0)
  expect find_tie([strip(:requires(30), (0, 2), [(1, 1)]), strip(:requires(40), (1, 3), [(2, 2)])])
    is none
}

test "rules that agree may overlap" {
  expect find_tie([strip(:requires(30), (0, 2)), strip(:requires(30), (1, 3))]) is none
}

test "a rule that forbids agrees only with another that does" {
  expect find_tie([strip(:forbids, (0, 2)), strip(:forbids, (1, 3))]) is none
  expect find_tie([
    strip(:forbids, (0, 2)),
    strip(:requires(each(0, 999, Int.max_value())), (1, 3)),
  ]) is not none
}

test "a tie is found exactly when some point has one" (sketches: [RuleSketch]) {
  rules = drawn_rules(sketches)
  has_tie = all_points().any(point => {
    in_force = rules.filter(rule => is_covered(point, rule.area))
    in_force.any(a => in_force.any(b => a.rank == b.rank and a.demand != b.demand))
  })

  expect (find_tie(rules) is not none) == has_tie
}

test "of a rule's many ties, the one that begins first is reported" {
  narrow = List.filled_by(100, at => strip(:requires(40), (99 - at, 99 - at)))
  expect find_tie([strip(:requires(30), (0, 99))] + narrow)?.second == strip(:requires(40), (0, 0))
}
