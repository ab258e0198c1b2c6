import ./fixtures { RuleSketch, all_points, drawn_rules, is_covered, rectangle }

fn strip(minutes: Int?, x: (Int, Int), holes: [(Int, Int)] = []) -> Rule {
  area = Area { region: rectangle(x, (0, 0)), holes: holes.map(hole => rectangle(hole, (0, 0))) }
  Rule { id: "strip", minutes, rank: 1, area }
}

test "an overlap is a tie until cancellations take up all of it" {
  partly = find_tie([strip(30, (0, 2), [(1, 1)]), strip(40, (1, 3))])
  expect partly?.point == [2, 0, 0, 0, 0, 0, 0, 0, 0]
  expect find_tie([strip(30, (0, 2), [(1, 1)]), strip(40, (1, 3), [(2, 2)])]) is none
}

test "rules that agree may overlap" {
  expect find_tie([strip(30, (0, 2)), strip(30, (1, 3))]) is none
}

test "a ban agrees only with a ban" {
  expect find_tie([strip(none, (0, 2)), strip(none, (1, 3))]) is none
  expect find_tie([strip(none, (0, 2)), strip(each(0, 999, Int.max_value()), (1, 3))]) is not none
}

test "a tie is found exactly when some point has one" (sketches: [RuleSketch]) {
  rules = drawn_rules(sketches)
  has_tie = all_points().any(point => {
    in_force = rules.filter(rule => is_covered(point, rule.area))
    in_force.any(a => in_force.any(b => a.rank == b.rank and a.minutes != b.minutes))
  })

  expect (find_tie(rules) is not none) == has_tie
}

test "of a rule's many ties, the one that begins first is reported" {
  narrow = List.filled_by(100, at => strip(40, (99 - at, 99 - at)))
  expect find_tie([strip(30, (0, 99))] + narrow)?.second == strip(40, (0, 0))
}
