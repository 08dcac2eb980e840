// Saves a paper's two files, and prints how long each is.
import ./booklet
import ./paper_key
import ./papers { Paper }
import ./saving { Kind }
import ./student_paper { Puzzle }

pub fn save(folder: Path, paper: Paper) {
  // There's one paper, and it's the one that was asked for.
  claim Paper.questions.calls.size == 1
  claim before Paper.questions(asked) { asked == paper }

  // Both files are drawn from its questions in the same order, and the student's from just what a
  // student may see.
  claim before student_paper.pages(puzzles) {
    last Paper.questions returned made
      and puzzles.size == made.size
      and every i, puzzle in puzzles {
        puzzle.visible == made[i].visible and puzzle.choices.panels == made[i].choices.panels
      }
  }

  claim before paper_key.pages(shares, keyed) {
    last Paper.questions returned made and shares == paper.mix and keyed == made
  }

  claim before saving.save_pair(_, saved_as, kind, questions_file, key_file) {
    last Paper.questions(asked) returned _
      and last student_paper.pages returned for_student
      and last paper_key.pages returned for_tutor
      and saved_as == asked.name()
      and kind == :paper
      and questions_file == booklet.bind(saved_as, "questions", for_student)
      and key_file == booklet.bind(saved_as, "key", for_tutor)
  }

  // Nothing is printed until both are saved.
  claim before Console.print(_) { saving.save_pair returned _ }
  claim if succeeds { Console.print.calls.size == 2 }

  name = paper.name()
  set = paper.questions()
  pages = student_paper.pages(set.map(question => Puzzle {
    visible: question.visible,
    choices: question.choices,
  }))

  key_pages = paper_key.pages(paper.mix, set)
  saving.save_pair(
    folder,
    name,
    :paper,
    booklet.bind(name, "questions", pages),
    booklet.bind(name, "key", key_pages),
  )

  how_many = set.size.with_noun("question", "questions")
  Console.print("{name}-{Kind.paper.sheet}: {how_many} on {pages.size} pages")
  Console.print("{name}-{Kind.paper.key}: {key_pages.size} pages")
}
