// Sets of questions for tests, made as the command makes them.
import ./levels { Request }
import ./loose_sets { LooseSet }
import ./named_rules { NamedRules }
import ./questions { Question }

pub const three_increases = Request {
  level: :medium,
  named: NamedRules { shape: :increase, count: :increase, shading: :increase },
}

pub fn set_of(request: Request, seed: Int, count: Size) -> List<Question> {
  set = LooseSet(request, seed)
  List.filled_by(count, i => set.question(i + 1))
}
