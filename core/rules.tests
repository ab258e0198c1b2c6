import ./fixtures {
  RuleSketch, Sketch, all_points, drawn, drawn_rules, is_covered, is_inside, rectangle,
}

fn strip(id: Str, minutes: Int, rank: Int, x: (Int, Int)) -> Rule {
  Rule { id, demand: :requires(minutes), rank, area: Area { region: rectangle(x, (0, 3)) } }
}

fn forbidding_strip(id: Str, rank: Int, x: (Int, Int)) -> Rule {
  Rule { ..strip(id, 0, rank, x), demand: :forbids }
}

fn RuleSet.extreme_ids(self, region: Region) -> (Text, Text)? {
  :timed(found, none) = try @survey(region) else return none
  (@rules[found.shortest.at].id, @rules[found.longest.at].id)
}

test "a rule that others hide between them isn't a possibility" {
  set = RuleSet.new([
    strip("base", 90, 0, (0, 3)),
    strip("west", 30, 1, (0, 1)),
    strip("east", 40, 1, (2, 2)),
  ])
  expect set.extreme_ids(rectangle((0, 2), (0, 3))) == ("west", "east")
  expect set.extreme_ids(rectangle((0, 3), (0, 3))) == ("west", "base")
  expect set.extreme_ids(rectangle((0, 1), (0, 3))) == ("west", "west")
}

test "a rule that forbids counts only where it governs, and is never an extreme" {
  set = RuleSet.new([
    strip("open", 30, 3, (0, 0)),
    forbidding_strip("west", 2, (0, 1)),
    forbidding_strip("east", 1, (1, 2)),
    strip("base", 90, 0, (0, 3)),
  ])
  open = Timed { at: 0, minutes: 30 }
  base = Timed { at: 3, minutes: 90 }
  expect set.survey(rectangle((0, 0), (0, 3)))
    == :timed(Extremes { shortest: open, longest: open }, none)
  expect set.survey(rectangle((0, 2), (0, 3)))
    == :timed(Extremes { shortest: open, longest: open }, 1)
  expect set.survey(rectangle((2, 3), (0, 3)))
    == :timed(Extremes { shortest: base, longest: base }, 2)
  expect set.survey(rectangle((1, 1), (0, 3))) == :forbidden(1, true)
  expect set.survey(rectangle((1, 2), (0, 3))) == :forbidden(1, false)
}

test "a survey is that of trying every point" (sketches: [RuleSketch], query: Sketch) {
  rules = drawn_rules(sketches)
  var governing = List<Rule>()
  for point in all_points().filter(point => is_inside(point, drawn(query))) {
    in_force = rules.filter(rule => is_covered(point, rule.area))
    if in_force.min_by(rule => (-rule.rank, rule.id[..])) is some(rule) {
      governing.push_unique(rule)
    }
  }

  set = RuleSet.new(rules)
  times = governing.filter_map(rule => rule.minutes())
  first_forbidding =
    governing.filter(rule => rule.demand == :forbids).min_by(rule => (-rule.rank, rule.id[..]))?.id
  match set.survey(drawn(query)) {
    some(:timed(Extremes { shortest, longest }, forbidding)) => {
      for bound in [shortest, longest] {
        expect governing.has(set.rules[bound.at])
          and set.rules[bound.at].demand == :requires(bound.minutes)
      }

      expect shortest.minutes == times.min() and longest.minutes == times.max()
      expect (shortest == longest) == (times.size == 1)
      expect forbidding.map(at => set.rules[at].id) == first_forbidding
    }
    some(:forbidden(forbidding, is_alone)) => {
      expect times.is_empty() and set.rules[forbidding].id == first_forbidding
      expect is_alone == (governing.size == 1)
    }
    none => expect governing.is_empty()
  }
}

test "a hidden rule is ruled out, whether the candidates are scanned or the index is searched" {
  count = max_scanned_candidates + each(-1, 0)
  strips = List.filled_by(count, x => strip("{x}", 30 + x, 1, (x, x)))
  set = RuleSet.new(strips + [strip("base", 10, 0, (0, count))])
  expect set.extreme_ids(rectangle((0, count - 1), (0, 3))) == ("0", "{count - 1}")
  expect set.extreme_ids(rectangle((0, count), (0, 3))) == ("base", "{count - 1}")
}

test "a tiling hides what comes after it, unless a tile is missing or canceled" {
  size = tilings.max_few_candidates + each(-6, 0)
  world = rectangle((0, size - 1), (0, 3))
  tiles = List.filled_by(size, x => strip("{x.zero_pad(3)}", 30 + x, 1, (x, x)))
  lower = List.filled_by(4, x => strip("low", 500, 0, (x, x)))
  others = lower + [strip("top", 20, 2, (0, 0)), strip("base", 999, -1, (0, size))]
  expect RuleSet.new(tiles + others).extreme_ids(world) == ("top", "{size - 1}")
  expect RuleSet.new(tiles[..size - 1] + others).extreme_ids(world) == ("top", "base")

  var pierced = tiles
  pierced[7].area.holes.push(rectangle((7, 7), (3, 3)))
  expect RuleSet.new(pierced + others).extreme_ids(world) == ("top", "base")
}
