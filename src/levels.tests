test "any request gives known rules, and a question with the patterns that it named" (
  request: Request,
  seed: Int,
) {
  var rng = random.new(seed)
  plan = request.plan(edit rng)
  [shape, count, shading] = maker.start(edit rng, plan).finish().rules
  expect plan.all(rule => applies(rule.pattern, rule.feature))
  if request.named.shape is some(named) { expect shape.pattern.name == named.name }
  if request.named.count is some(pattern) { expect count.pattern == pattern }
  if request.named.shading is some(named) { expect shading.pattern.name == named.name }
}

// Returns the names of all the patterns and directions that turn up at a level.
fn seen_at(level: Level) -> Text {
  var rng = random.new(1), names = Set<Text>()
  for _ in 0..200 {
    for rule in (Request { level }).plan(edit rng) {
      names.add(rule.pattern.name)
      names.add(rule.direction.name)
    }
  }

  names.keys().sorted().join(" ")
}

test "each level has its own rules, and only hard ones run down the columns" {
  expect seen_at(:easy) == "decrease increase one_of_each rows same"
  expect seen_at(:medium) == "decrease increase one_of_each overlay rows same sum"
  expect seen_at(:hard)
    == "cancel columns common decrease difference erase increase one_of_each overlay rows sum turn"
}
