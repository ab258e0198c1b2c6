import ./fixtures {
  RuleSketch, Sketch, all_points, drawn, drawn_rules, is_covered, is_inside, rectangle,
}

fn strip(id: Str, minutes: Int, rank: Int, x: (Int, Int)) -> Rule {
  Rule { id, minutes, rank, area: Area { region: rectangle(x, (0, 3)) } }
}

fn RuleSet.extreme_ids(self, region: Region) -> (Text, Text)? {
  found = try @extremes(region)
  (@rules[found.shortest].id, @rules[found.longest].id)
}

test "a rule that others hide between them isn't a possibility" {
  set = RuleSet.new([
    strip("base", 90, 0, (0, 3)),
    strip("west", 30, 1, (0, 1)),
    strip("east", 40, 1, (2, 2)),
  ])
  expect set.extreme_ids(rectangle((0, 2), (0, 3))) == ("west", "east")
  expect set.extreme_ids(rectangle((0, 3), (0, 3))) == ("west", "base")
  expect set.extreme_ids(rectangle((0, 1), (0, 3))) == ("west", "west")
}

test "the extremes are those of trying every point" (sketches: [RuleSketch], query: Sketch) {
  rules = drawn_rules(sketches)
  var governing = List<Rule>()
  for point in all_points().filter(point => is_inside(point, drawn(query))) {
    in_force = rules.filter(rule => is_covered(point, rule.area))
    if in_force.min_by(rule => (-rule.rank, rule.id[..])) is some(rule) {
      governing.push_unique(rule)
    }
  }

  set = RuleSet.new(rules)
  found = set.extremes(drawn(query)) else {
    expect governing.is_empty()
    return
  }

  expect governing.has(set.rules[found.shortest]) and governing.has(set.rules[found.longest])
  expect set.rules[found.shortest].minutes == governing.map(rule => rule.minutes).min()
  expect set.rules[found.longest].minutes == governing.map(rule => rule.minutes).max()
  expect (found.shortest == found.longest) == (governing.size == 1)
}

test "a hidden rule is ruled out, whether the candidates are scanned or the index is searched" {
  count = max_scanned_candidates + each(-1, 0)
  strips = List.filled_by(count, x => strip("{x}", 30 + x, 1, (x, x)))
  set = RuleSet.new(strips + [strip("base", 10, 0, (0, count))])
  expect set.extreme_ids(rectangle((0, count - 1), (0, 3))) == ("0", "{count - 1}")
  expect set.extreme_ids(rectangle((0, count), (0, 3))) == ("base", "{count - 1}")
}
