import ./chance { agreements }
import ./choices { ChoiceIndex }
import ./levels { Level }
import ./named_rules { BasicPattern, NamedRules }
import ./rules { Pattern }
import ./sets { set_of, three_increases }

fn answers(request: Request, seed: Int, count: Size) -> List<ChoiceIndex> {
  set_of(request, seed, count).map(question => question.answer)
}

fn unnamed_or<T: Copy>(patterns: [T]) -> List<T?> {
  var options: List<T?> = [none]
  for pattern in patterns { options.push(pattern) }
  options
}

fn all_requests() -> List<Request> {
  var requests = List<Request>()
  for level in Level.all {
    for shape in unnamed_or(BasicPattern.all) {
      for count in unnamed_or(Pattern.all) {
        for shading in unnamed_or(BasicPattern.all) {
          requests.push(Request { level, named: NamedRules { shape, count, shading } })
        }
      }
    }
  }

  requests
}

// The chance that any two of these sets agree in 20 of 32 answers is about one in 50,000.
test "of all the requests, no two share their answers, and they agree one time in eight" {
  set_time_limit(120s)
  sets = all_requests().map(request => answers(request, 7, 32))
  expect sets.size == 3 * 5 * 12 * 5

  by_pair = agreements(sets)
  expect by_pair.all(agreed => agreed < 20)
  expect 0.12 < F64(by_pair.sum()) / F64(32 * by_pair.size) < 0.13
}

// How many a student gets right who knows the best way to turn one set's letters into the other's.
fn best_score(known: [ChoiceIndex], wanted: [ChoiceIndex]) -> Int {
  var times = [[0; 8]; 8]
  for i, answer in known { times[answer][wanted[i]] += 1 }
  times.sum(row => row.max() else panic("a row has eight counts"))
}

// With hindsight, chance scores about 27 of 100, with a standard deviation of 2.
test "one set's keys don't help with another, even with the letters swapped or moved along" (
  one: Request,
  other: Request,
  seed: u32,
  is_next_seed: Bool,
) {
  set_time_limit(120s)
  if one == other and not is_next_seed { return }
  known = answers(one, seed, 100)
  wanted = answers(other, Int(seed) + (if is_next_seed { 1 } else { 0 }), 100)
  for shift in 0..20 {
    expect best_score(known[shift..], wanted) < 50
    expect best_score(wanted[shift..], known) < 50
  }
}

fn different_squares(set: [Question]) -> Int { Set.of(set.map(question => question.visible)).size }

test "no square comes twice in a set's first 200 questions" (request: Request, seed: Int) {
  set_time_limit(120s)
  expect different_squares(set_of(request, seed, 200)) == 200
  expect different_squares(set_of(three_increases, seed, 200)) == 200
}

test "question 200 gets another square if its original is taken, but question 201 doesn't" {
  (seed, number) = each((15, 200), (1, 201))
  set = set_of(three_increases, seed, number)
  alone = original(three_increases, seed, number).finish()
  after = set[number - 1]
  expect set[..number - 1].any(earlier => earlier.visible == alone.visible)
  expect (after.visible == alone.visible) == (number == 201)
  expect (after.choices.panels, after.rules, after.answer)
    == (alone.choices.panels, alone.rules, alone.answer)
}
