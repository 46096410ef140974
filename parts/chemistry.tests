fn with_rules(rules: [Rule]) -> Chemistry {
  Chemistry(["iron", "rust"], [Material { name: "brick" }, Material { name: "glass" }], rules)
}

test "a substance with no rules stays where it is" {
  expect with_rules([]).surfaces[0].contacts == [Contact {}, Contact {}]
}

test "a rule for a material wins over a general one, in either order" {
  general = Rule.dissolves("rust", 0.1, up_to: 7)
  on_glass = Rule.dissolves("rust", 0.9, up_to: 8, on: "glass")
  settles = Rule.settles("rust", 0.5)
  chemistry = with_rules(each([general, on_glass, settles], [settles, on_glass, general]))
  expect chemistry.surfaces[0].contacts[1] == Contact { dissolves: 0.1, up_to: 7, settles: 0.5 }
  expect chemistry.surfaces[1].contacts[1] == Contact { dissolves: 0.9, up_to: 8, settles: 0.5 }
}

test "each material lists the changes that happen on it" {
  chemistry = with_rules([
    Rule.changes("iron", "rust", 0.1),
    Rule.changes("iron", "rust", 0.2, dampness: 9, on: "glass"),
    Rule.changes("rust", "iron", 0.3, on: "brick"),
  ])

  expect chemistry.changes[1] == Change { from: 0, into: 1, rate: 0.2, dampness: 9 }
  expect chemistry.surfaces[0].changes == [0, 2]
  expect chemistry.surfaces[1].changes == [1]
}

test "a misspelled name is refused" {
  expect with_rules([Rule.settles("rost", 0.1)]) fails :unknown_substance("rost")
  expect with_rules([Rule.changes("iron", "rost", 0.1)]) fails :unknown_substance("rost")
  expect with_rules([Rule.settles("rust", 0.1, on: "wood")]) fails :unknown_material("wood")
}

test "a table that could mean two things is refused" {
  brick = Material { name: "brick" }
  expect Chemistry(["iron", "iron"], [brick], []) fails :repeated_name("iron")
  expect Chemistry([], [brick, brick], []) fails :repeated_name("brick")
  expect with_rules([Rule.settles("rust", 0.1), Rule.settles("rust", 0.2)]) fails :repeated_rule(1)
  on_glass = Rule.settles("rust", 0.1, on: "glass")
  expect with_rules([on_glass, Rule.settles("rust", 0.2), on_glass]) fails :repeated_rule(2)
  expect with_rules([Rule.changes("iron", "iron", 0.1)]) fails :changes_into_itself("iron")
}
