// Makes the questions of a loose set, which has no end, and whose sheets are saved one by one.
import random { Rng }
import xxh
import ./history
import ./levels { Request }
import ./maker { Search }
import ./questions { Question }

// A set's first 200 questions all have different squares. After that, one may repeat.
pub const without_repeats = 200

// The questions that a request makes from one seed. `opening` has the first 200. They're made
// together, whichever are wanted, since the square that one gets depends on the others.
pub type LooseSet {
  pub readonly request: Request,
  pub readonly seed: Int,
  pub readonly opening: List<Question>,
}
  claim @opening.size == without_repeats
  claim every question in @opening { @request.is_met_by(question.rules) }
  claim every i in 0..@opening.size, j in 0..i { @opening[i].visible != @opening[j].visible }

// Each question has its own stream, so asking for more leaves the earlier ones as they were. It
// depends on the whole request, or one set's keys would give away the answers to another.
fn stream(request: Request, seed: Int, number: Int) -> Rng {
  // Tutors rely on this request keeping the questions that it has always made.
  if request == (Request { level: :medium }) { return random.stream(seed, number) }

  // Any change to this text gives every other request new questions.
  random.new(xxh.xxh64("{seed} {number} {request.level.name} {request.named.stream_text()}"))
}

// Starts the search for the question with this number, counting from 1.
pub fn original(request: Request, seed: Int, number: Int) -> Search {
  claim request.is_met_by(result.draft.rules)

  var rng = stream(request, seed, number)
  plan = request.plan(edit rng)
  maker.start(edit rng, plan)
}

pub fn originals(request: Request, seed: Int) -> List<Search> {
  claim result.size == without_repeats
  claim every search in result { request.is_met_by(search.draft.rules) }
  claim every i, search in result { search.draft == original(request, seed, i + 1).draft }

  List.filled_by(without_repeats, i => original(request, seed, i + 1))
}

pub fn LooseSet.new(request: Request, seed: Int) -> LooseSet uses nothing {
  claim terminates
  claim result.request == request and result.seed == seed
  claim result.opening == history.settle(originals(request, seed), handed_out: :originals)

  opening = history.settle(originals(request, seed), handed_out: :originals)
  LooseSet { request, seed, opening }
}

// Returns the question with this number.
pub fn LooseSet.question(self, number: Int) -> Question uses nothing {
  require number >= 1
  claim terminates
  claim @request.is_met_by(result.rules)
  claim if number <= without_repeats { result == @opening[number - 1] }

  // A later one is settled by itself, so it may be a repeat.
  claim if number > without_repeats {
    result == history.settle([original(@request, @seed, number)], handed_out: :originals)[0]
  }

  if number <= without_repeats { return @opening[number - 1] }
  history.settle([original(@request, @seed, number)], handed_out: :originals)[0]
}

pub fn LooseSet.name(self, number: Int) -> Text { "{@seed}-{number.zero_pad(3)}" }
