// Settles which square each question of a set gets, so that those that tutors have handed out stay.
//
// Checks were added twice after sheets had gone out, and each time only the squares that failed
// were replaced. A set goes through the same three stages whenever it's made. One pass with every
// check would be simpler, but would give some questions other squares, whose old keys couldn't then
// be made again. No stage changes a question's choices, rules or letter.
//
// 1. The ORIGINAL square is the one that `maker.start` finds, with no reading tried and no regard
//    for repeats. Loose sheets were handed out with these.
// 2. The INTERIM square is the original, unless that repeats an earlier question's interim square
//    or fails one of `interim_readings`. A loose set's replacement spares the later questions'
//    originals, which were already out. Papers began at this stage, so theirs doesn't.
// 3. The FINAL square is the interim one, unless that fails one of the other readings. Its
//    replacement spares every interim square. This waits until stage 2 is done for the whole set,
//    or a repeat would go back to its original once the earlier question had given that up.
//
// A further check would need a fourth stage, for the same reasons.
import ./maker { Search }
import ./questions { Question }
import ./readings { Reading }
import ./rules { Visible }

const interim_readings: [Reading; 3] = [:same_total, :own_step, :same_steps]

// The earliest of a set's squares that a tutor may have.
pub type HandedOut = originals | interims

// Stage 2, for one question. `earlier` has the interim squares before it, and `spared` the
// originals that it has to leave for their own questions.
fn interim(original: Search, earlier: [Visible], spared: [Search]) -> Search {
  claim terminates
  claim original.is_same_question(result)
  claim result.draft.withstands(interim_readings) and not earlier.has(result.draft.visible)

  // It keeps its original square if it can.
  claim if original.draft.withstands(interim_readings) and not earlier.has(original.draft.visible) {
    result.draft.visible == original.draft.visible
  }

  // If it gets another, that isn't one that a spared question could keep.
  claim result.draft.visible == original.draft.visible or every other in spared {
    if other.draft.withstands(interim_readings) { other.draft.visible != result.draft.visible }
  }

  if passes_interim(original) and not earlier.has(original.draft.visible) { return original }

  var taken = copy earlier
  for at, other in spared {
    invariant every done in spared[..at] {
      if done.draft.withstands(interim_readings) { taken.has(done.draft.visible) }
    }

    if passes_interim(other) { taken.push(other.draft.visible) }
  }

  original.next(interim_readings, taken)
}

fn passes_interim(search: Search) -> Bool {
  claim result == search.draft.withstands(interim_readings)

  search.draft.rival_reading(interim_readings) is none
}

// Returns the originals that the question at this index has to spare in stage 2.
fn spared_by(index: Int, originals: [Search], handed_out: HandedOut) -> [Search] {
  match handed_out {
    :originals => originals[index + 1..]
    :interims => []
  }
}

// Stage 2, for a whole set.
fn interims(originals: [Search], handed_out: HandedOut) -> List<Search> {
  claim result.size == originals.size
  claim every i, search in result { originals[i].is_same_question(search) }
  claim every i in 0..result.size, j in 0..i { result[i].draft.visible != result[j].draft.visible }

  // Where originals were handed out, no replacement is one that a later question could keep.
  claim every i in 0..result.size, later in i + 1..result.size {
    if handed_out == :originals
        and result[i].draft.visible != originals[i].draft.visible
        and originals[later].draft.withstands(interim_readings) {
      result[i].draft.visible != originals[later].draft.visible
    }
  }

  // Each comes from its own original, and is given just the squares before it.
  claim every i, search in result {
    earlier = result[..i].map(other => other.draft.visible)
    search.draft == interim(originals[i], earlier, spared_by(i, originals, handed_out)).draft
  }

  var set = List<Search>()
  for i, original in originals {
    earlier = set.map(other => other.draft.visible)
    set.push(interim(original, earlier, spared_by(i, originals, handed_out)))
  }

  set
}

// Stage 3, for a whole set.
fn finals(set: [Search]) -> List<Question> {
  proved require every i in 0..set.size, j in 0..i { set[i].draft.visible != set[j].draft.visible }
  claim result.size == set.size
  claim every i, question in result { set[i].is_finished_as(question) }
  claim every i in 0..result.size, j in 0..i { result[i].visible != result[j].visible }

  var taken = set.map(search => search.draft.visible), finished = List<Question>()
  for at, search in set {
    invariant finished.size == at
    invariant every i in 0..at {
      set[i].is_finished_as(finished[i]) and taken.has(finished[i].visible)
    }

    invariant every i in 0..at, later in at..set.size {
      finished[i].visible != set[later].draft.visible
    }

    question = search.finish(taken)
    taken.push(question.visible)
    finished.push(question)
  }

  finished
}

// Takes a set's originals through the other two stages.
pub fn settle(originals: [Search], handed_out: HandedOut) -> List<Question> {
  claim terminates
  claim result.size == originals.size
  claim every i, question in result {
    original = originals[i].draft
    (question.choices.panels, question.rules, question.answer)
      == (original.choices.panels, original.rules, original.answer)
  }

  claim every i in 0..result.size, j in 0..i { result[i].visible != result[j].visible }
  claim every i, search in interims(originals, handed_out) { search.is_finished_as(result[i]) }

  finals(interims(originals, handed_out))
}
