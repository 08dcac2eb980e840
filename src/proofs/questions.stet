// Why checking the tallies covers every other way to count the most common features.
part of questions

// If wrong choices keep up with the answer in these two tallies, one of them has a feature that's
// at least as common as the answer's. The mix that differs from the answer in just that is a match.
proof fn two_tallies_are_enough(
  visible: Visible,
  offered: Choices,
  answer: Panel,
  by_count: Panel,
  by_places: Panel,
) {
  require offered.panels.has(answer), offered.panels.has(by_count), offered.panels.has(by_places)
  require by_count != answer, score(:count, visible, by_count) >= score(:count, visible, answer)
  require by_places != answer, score(:places, visible, by_places) >= score(:places, visible, answer)
  claim has_match(visible, offered.panels, answer)

  if has_a_common_look(visible, by_count, answer) {
    look_gives_a_match(visible, offered, answer, by_count)
  } else if has_a_common_look(visible, by_places, answer) {
    // The same as above, with the other wrong choice.
    look_gives_a_match(visible, offered, answer, by_places)
  } else {
    // Both keep up by their figures alone, and there's only one wrong arrangement.
    features_are_apart(visible, by_count, answer)
    features_are_apart(visible, by_places, answer)
    prove by_count.places == by_places.places
    mix = Panel { ..answer, places: by_count.places }
    features_are_apart(visible, mix, answer)
    features_are_apart(visible, mix, by_count)
    prove offered.panels.has(mix) and is_as_common(visible, mix, answer)
  }
}

// Whether a panel has another shape or shading than the answer, and one that's at least as common.
spec fn has_a_common_look(visible: Visible, panel: Panel, answer: Panel) -> Bool {
  (panel.shape != answer.shape and alike(visible, panel, :shape) >= alike(visible, answer, :shape))
    or (panel.shading != answer.shading
      and alike(visible, panel, :shading) >= alike(visible, answer, :shading))
}

proof fn look_gives_a_match(visible: Visible, offered: Choices, answer: Panel, wrong: Panel) {
  require offered.panels.has(answer), offered.panels.has(wrong)
  require has_a_common_look(visible, wrong, answer)
  claim has_match(visible, offered.panels, answer)

  reshaped = Panel { ..answer, shape: wrong.shape }
  reshaded = Panel { ..answer, shading: wrong.shading }
  features_are_apart(visible, reshaped, answer)
  features_are_apart(visible, reshaped, wrong)
  features_are_apart(visible, reshaded, answer)
  prove offered.panels.has(reshaped) and offered.panels.has(reshaded)
}

// How common a panel is in one feature doesn't depend on its others.
proof fn features_are_apart(visible: Visible, a: Panel, b: Panel) {
  claim if a.shape == b.shape { alike(visible, a, :shape) == alike(visible, b, :shape) }
  claim if a.shading == b.shading { alike(visible, a, :shading) == alike(visible, b, :shading) }
  claim if a.places == b.places {
    alike(visible, a, :count) == alike(visible, b, :count)
      and alike(visible, a, :places) == alike(visible, b, :places)
  }
}
