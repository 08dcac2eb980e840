import ./panels { pips }

const one = Panel { shape: :star, places: pips[2], shading: :white }
const other = Panel { shape: :square, places: pips[5], shading: :black }

test "half of the choices have each shape, each count and each shading" (seed: Int) {
  var rng = random.new(seed)
  panels = Choices.deal(edit rng, one, other).panels
  expect Set.of(panels).size == 8
  for feature in Feature.all {
    for source in [one, other] {
      expect panels.count(panel => panel.value(feature) == source.value(feature)) == 4
    }
  }
}

test "a panel can be dealt to any letter" {
  var rng = random.new(1), letters = Set<Text>()
  for _ in 0..100 {
    at = Choices.deal(edit rng, one, other).panels.find(one) else panic("it wasn't dealt")
    letters.add(letter(at))
  }

  expect letters.keys().sorted().join("") == "ABCDEFGH"
}
