import random
import ./panels { Panel, pips }
import ./squares { with_counts }

fn sample_sheet(name: Str) -> Text {
  var rng = random.new(1)
  offered = Choices.deal(
    edit rng,
    Panel { shape: :star, places: pips[2], shading: :dotted },
    Panel { shape: :square, places: pips[3], shading: :black },
  )
  draw(name, with_counts([1, 2, 3, 4, 5, 6, 7, 8]), offered)
}

test "the sheet has eight panels, a gap and eight lettered choices" {
  svg = sample_sheet("7-1")
  expect svg.count("class=\"panel\"") == 16
  expect svg.count("<circle r=") == 36
  expect svg.count("<polygon ") == 4 * 2 + 4 * 3
  expect svg.count(">?</text>") == 1
  for choice in 0..8 { expect svg.count(">{letter(choice)}</text>") == 1 }
}

test "the question's name is escaped" {
  expect sample_sheet("<&>").contains("<title>Question &lt;&amp;&gt;</title>")
}
