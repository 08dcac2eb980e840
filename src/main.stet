// pattern-square FOLDER [OPTIONS]
//
// Saves questions and their keys, and prints each one's answer. With --paper, saves a whole paper
// and its key instead.
import cli
import io
import system
import ./booklet
import ./choices { letter }
import ./key
import ./levels { Level, Request }
import ./loose_sets { LooseSet }
import ./mixes { Mix }
import ./named_rules { NamedRules }
import ./paper_key
import ./papers { Paper }
import ./saving { Kind, Taken }
import ./sheet
import ./student_paper { Puzzle }

// Makes three-by-three picture reasoning questions, and saves each one and its key as SVG.
data Options {
  folder: cli.File,      // where to save them
  questions: Positive?,  // how many to make (1 by default)
  from: Start?,          // start at this question of the set (1 by default, and needs --seed)
  paper: Mix?,           // make one paper in HTML instead, with this many questions at each level
  seed: Seed?,           // the same seed and options make the same questions (random by default)
  level: Level?,         // how hard the rules are (medium by default)
  named: NamedRules,
}
  where paper is none or questions is none, "--paper can't go with -n, since it says how many",
    paper is none or level is none, "--paper can't go with --level, since it gives the levels",
    paper is none or from is none, "--paper can't go with --from, since a paper is saved whole",
    from is none or seed is not none, "--from needs --seed, to say which set to carry on"

Options is cli.Cli {
  folder as "FOLDER",
  questions as "-n --questions",
  paper as "--paper EASY,MEDIUM,HARD",
  level as "--level"
}

type Positive = Int where it >= 1, "must be at least 1"
type Start = Int where 1 <= it <= 1_000_000, "must be from 1 to 1000000"
type Seed = Int where it >= 0, "can't be negative"

fn Options.choose_seed(self) -> Int { @seed else Random.below(1_000_000_000) }

const what_to_check = "Check the level and the named rules."

// Warns if the folder has a sheet with this number, and it isn't the set's.
fn warn_of_another_set(folder: Path, set: LooseSet, number: Int) {
  // It can't stop the run, change a file or print among the answers.
  claim succeeds
  claim never uses files except [files.read]
  claim never uses Console

  name = set.name(number)
  file = "{name}-{Kind.loose.sheet}"
  question = set.question(number)
  if saving.is_known_to_differ(folder, file, sheet.draw(name, question.visible, question.choices)) {
    io.print_error("pattern-square: warning: {file} may be from another set. {what_to_check}")
  }
}

fn save_loose(options: Options) {
  // A sheet and its key are drawn from one question, and the sheet from just what a student may
  // see.
  claim before saving.save_pair(_, name, kind, page, key_page) {
    last LooseSet.question returned question
      and kind == :loose
      and page == sheet.draw(name, question.visible, question.choices)
      and key_page == key.draw(name, question)
  }

  // A question depends on just its name and the rules that were asked for, and not on how many or
  // on where the run starts.
  claim before saving.save_pair(_, name, _, _, _) {
    last LooseSet.new(asked, from_seed) returned made
      and last LooseSet.question(source, nth) returned _
      and source == made
      and name == "{from_seed}-{nth.zero_pad(3)}"
      and (options.seed is none or options.seed == from_seed)
      and (asked.level, asked.named) == (options.level else :medium, options.named)
  }

  // No two of the first 200 sheets show the same square.
  claim before sheet.draw(_, visible, _) {
    last LooseSet.question(_, nth) returned _
      and (nth > 200 or every sheet.draw(_, earlier, _) returned _ { earlier != visible })
  }

  // A printed line has the name that was just saved, and that question's answer.
  claim before Console.print(line) {
    last saving.save_pair(_, name, _, _, _) returned _
      and last LooseSet.question returned question
      and line == "{name} {letter(question.answer)}"
  }

  // The questions are numbered on from the one that was asked for, and each is printed before the
  // next is saved. There are never too many, and it only succeeds if all were saved and printed.
  claim before saving.save_pair(_, _, _, _, _) {
    last LooseSet.question(_, nth) returned _
      and nth == (options.from else 1) + saving.save_pair.calls.size
      and Console.print.calls.size == saving.save_pair.calls.size
      and saving.save_pair.calls.size < (options.questions else 1)
  }

  claim if succeeds {
    saving.save_pair.calls.size == (options.questions else 1)
      and Console.print.calls.size == (options.questions else 1)
  }

  folder = options.folder.path()
  seed = options.choose_seed()
  request = Request { level: options.level else :medium, named: options.named }

  io.make_folders(folder)
  first = options.from else 1
  set = LooseSet(request, seed)
  if first > 1 { warn_of_another_set(folder, set, first - 1) }

  // This counts the questions, since the largest -n would make the last one's number overflow.
  for done in 0..(options.questions else 1) {
    invariant saving.save_pair.calls.size == done and Console.print.calls.size == done
    invariant first + done > 201 or every sheet.draw(_, shown, _) returned _ {
      any i in 0..first + done - 1 { set.opening[i].visible == shown }
    }

    number = first + done
    question = set.question(number)
    name = set.name(number)
    page = sheet.draw(name, question.visible, question.choices)
    saving.save_pair(folder, name, :loose, page, key.draw(name, question))
    Console.print("{name} {letter(question.answer)}")
  }
}

fn save_paper(options: Options, mix: Mix) {
  // There's one paper, and it's the one that was asked for.
  claim Paper.questions.calls.size == 1
  claim before Paper.questions(asked) {
    (options.seed is none or options.seed == asked.seed)
      and (asked.mix, asked.named) == (mix, options.named)
  }

  // Both files are drawn from its questions in the same order, and the student's from just what a
  // student may see.
  claim before student_paper.pages(puzzles) {
    last Paper.questions returned made
      and puzzles.size == made.size
      and every i, puzzle in puzzles {
        puzzle.visible == made[i].visible and puzzle.choices.panels == made[i].choices.panels
      }
  }

  claim before paper_key.pages(shares, keyed) {
    last Paper.questions returned made and shares == mix and keyed == made
  }

  claim before saving.save_pair(_, saved_as, kind, questions_file, key_file) {
    last Paper.questions(asked) returned _
      and last student_paper.pages returned for_student
      and last paper_key.pages returned for_tutor
      and saved_as == asked.name()
      and kind == :paper
      and questions_file == booklet.bind(saved_as, "questions", for_student)
      and key_file == booklet.bind(saved_as, "key", for_tutor)
  }

  // Nothing is printed until both are saved.
  claim before Console.print(_) { saving.save_pair returned _ }
  claim if succeeds { Console.print.calls.size == 2 }

  paper = Paper { seed: options.choose_seed(), mix, named: options.named }
  name = paper.name()
  set = paper.questions()
  pages = student_paper.pages(set.map(question => Puzzle {
    visible: question.visible,
    choices: question.choices,
  }))

  key_pages = paper_key.pages(mix, set)

  folder = options.folder.path()
  io.make_folders(folder)
  saving.save_pair(
    folder,
    name,
    :paper,
    booklet.bind(name, "questions", pages),
    booklet.bind(name, "key", key_pages),
  )

  how_many = set.size.with_noun("question", "questions")
  Console.print("{name}-{Kind.paper.sheet}: {how_many} on {pages.size} pages")
  Console.print("{name}-{Kind.paper.key}: {key_pages.size} pages")
}

fn run(options: Options) {
  if options.paper is some(mix) { save_paper(options, mix) } else { save_loose(options) }
}

fn main() -> u8 {
  // No file is ever replaced or removed.
  claim never uses files except [files.read, io.make_folders, io.save_new]

  // Nor is one saved but as half of a pair.
  claim never uses io.save_new except [saving.save_pair]
  claim never uses saving.save_pair except [save_loose, save_paper]

  options = cli.read<Options>("pattern-square", reject_repeats: true) catch e {
    return cli.report(e)
  }

  run(options) catch e {
    message: Text = match e {
      Taken(taken) => "{taken.file} is already there, and differs. {what_to_check} Another folder is only for a new set."
      io.Error(reason) => "{reason}"
    }

    return io.report(1, "pattern-square: {system.unquoted_line(message)}")
  }

  0
}
