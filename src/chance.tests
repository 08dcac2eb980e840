// Counts how often things happen, for tests about chance.
import ./choices { ChoiceIndex }

// Whether something works ten times in no more than ten times `odds` tries.
pub fn is_at_least_one_in(odds: Int, works: fn() -> Bool) -> Bool {
  var wins = 0
  for _ in 0..10 * odds {
    if works() { wins += 1 }
    if wins == 10 { return true }
  }

  false
}

// How many questions have the same answer in both sets.
pub fn agreement<T: Equal>(one: [T], other: [T]) -> Int {
  require one.size == other.size

  var agreed = 0
  for i, answer in one {
    if answer == other[i] { agreed += 1 }
  }

  agreed
}

// Returns the agreement of every pair of these sets of answers.
pub fn agreements(sets: [List<ChoiceIndex>]) -> List<Int> {
  var all = List<Int>()
  for i, one in sets {
    for other in sets[..i] { all.push(agreement(one, other)) }
  }

  all
}
