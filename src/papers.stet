// Makes the questions of a practice paper, which is one set that runs through the levels.
import random { Rng }
import xxh
import ./history
import ./levels { Level, Request, count_patterns }
import ./maker { Search }
import ./mixes { Mix }
import ./named_rules { NamedRules }
import ./questions { Question }
import ./rules { Pattern, Visible }

// What the tutor asks for. A named rule goes to every question.
pub data Paper { seed: Int, mix: Mix, named: NamedRules = NamedRules {} }

pub fn Paper.name(self) -> Text { "{@seed}-paper-{@mix.easy}-{@mix.medium}-{@mix.hard}" }

// Each question and each round has its own stream. It depends on all that was asked for, or one
// paper's key would give away the answers to another.
fn Paper.stream(self, purpose: Str) -> Rng {
  // Any change to this text gives every paper new questions.
  random.new(xxh.xxh64("{@name()} {@named.stream_text()} {purpose}"))
}

// Returns a level's count patterns in the order of one of its rounds, counting from 0.
fn Paper.round(self, level: Level, nth: Int) -> List<Pattern> {
  claim is_permutation(result, count_patterns(level))
  claim every i in 0..result.size, j in 0..i { result[i] != result[j] }

  var rng = @stream("{level.name} round {nth}"), patterns = count_patterns(level)
  rng.shuffle(edit patterns)
  patterns
}

// Returns the count pattern that a level deals to one of its own questions, counting from 0.
fn Paper.dealt(self, level: Level, nth: Int) -> Pattern {
  claim count_patterns(level).has(result)
  claim {
    size = count_patterns(level).size
    @round(level, nth / size).find(result) == nth % size
  }

  round_size = count_patterns(level).size
  @round(level, nth / round_size)[nth % round_size]
}

// A round has as many questions as its level has count patterns, so a whole one has them all.
pub proof fn a_round_repeats_no_pattern(paper: Paper, level: Level, earlier: Int, later: Int) {
  require 0 <= earlier < later
  require earlier / count_patterns(level).size == later / count_patterns(level).size
  claim if paper.dealt(level, earlier) returns one and paper.dealt(level, later) returns other {
    one != other
  }
}

// Returns what's asked of the question with this number, counting from 1.
fn Paper.request(self, number: Int) -> Request {
  claim result.level == @mix.level_of(number)
  claim (result.named.shape, result.named.shading) == (@named.shape, @named.shading)
  claim result.named.count
    == (@named.count else @dealt(result.level, number - 1 - @mix.before(result.level)))

  level = @mix.level_of(number)
  count = @named.count else @dealt(level, number - 1 - @mix.before(level))
  Request { level, named: NamedRules { ..@named, count } }
}

// Starts the search for the question with this number.
fn Paper.original(self, number: Int) -> Search {
  claim @request(number).is_met_by(result.draft.rules)

  var rng = @stream("question {number}")
  plan = @request(number).plan(edit rng)
  maker.start(edit rng, plan)
}

pub fn Paper.originals(self) -> List<Search> {
  claim result.size == @mix.total()
  claim every i, search in result { @request(i + 1).is_met_by(search.draft.rules) }

  List.filled_by(@mix.total(), i => @original(i + 1))
}

// Returns the questions in the order of their numbers.
pub fn Paper.questions(self) -> List<Question> uses nothing {
  claim terminates
  claim result.size == @mix.easy + @mix.medium + @mix.hard
  claim every i, question in result { @request(i + 1).is_met_by(question.rules) }

  // No square comes twice, even across levels.
  claim every i in 0..result.size, j in 0..i { result[i].visible != result[j].visible }

  // A paper that's been handed out only changes where it had a second answer.
  claim result == history.settle(@originals(), handed_out: :interims)

  history.settle(@originals(), handed_out: :interims)
}
