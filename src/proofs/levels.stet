// Why runs that start at different questions still make one set.
part of levels

// Wherever two runs of a set started, they agree about its squares. So they make the same
// questions.
pub proof fn runs_agree(
  request: Request,
  seed: Int,
  number: Int,
  one: [Visible],
  other: [Visible],
) {
  require request.leads_up_to(seed, number, one), request.leads_up_to(seed, number, other)
  claim one == other
  decreases one.size

  if one.size > 0 {
    runs_agree(request, seed, one.size, one[..one.size - 1], other[..one.size - 1])
  }
}

// No square comes twice in a set's first 200 questions, even if different runs made them.
pub proof fn runs_repeat_no_square(
  request: Request,
  seed: Int,
  earlier: Int,
  before_earlier: [Visible],
  later: Int,
  before_later: [Visible],
) {
  require 1 <= earlier < later <= 200
  require request.leads_up_to(seed, earlier, before_earlier)
  require request.leads_up_to(seed, later, before_later)
  claim if request.question(seed, earlier, before_earlier) returns one
      and request.question(seed, later, before_later) returns other {
    one.visible != other.visible
  }

  // The later run made the earlier question's square too, and kept clear of it.
  begins_with_fewer(request, seed, before_later, earlier)
  prove before_later[..earlier][..earlier - 1] == before_later[..earlier - 1]
  runs_agree(request, seed, earlier, before_earlier, before_later[..earlier - 1])
}

proof fn begins_with_fewer(request: Request, seed: Int, squares: [Visible], count: Int) {
  require request.begins_with(seed, squares), 0 <= count <= squares.size
  claim request.begins_with(seed, squares[..count])
  decreases squares.size

  if count < squares.size {
    begins_with_fewer(request, seed, squares[..squares.size - 1], count)
  }
}
