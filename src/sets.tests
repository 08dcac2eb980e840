// Sets of questions for tests, made as the command makes them.
import ./levels { Request }
import ./questions { Question }
import ./rules { Visible }

pub const three_increases = Request {
  level: :medium,
  shape: :increase,
  count: :increase,
  shading: :increase,
}

pub fn set_of(request: Request, seed: Int, count: Size) -> List<Question> {
  var set = List<Question>(), squares = List<Visible>()
  for number in 1..=count {
    question = request.question(seed, number, squares)
    if number <= 200 { squares.push(question.visible) }
    set.push(question)
  }

  set
}
