// pattern-square FOLDER [OPTIONS]
//
// Saves questions and their keys, and prints each one's answer.
import cli
import io
import system
import ./choices { letter }
import ./key
import ./levels { BasicPattern, Level, Request, without_repeats }
import ./rules { Pattern, Visible }
import ./saving { Taken }
import ./sheet

// Makes three-by-three picture reasoning questions, and saves each one and its key as SVG.
data Options {
  folder: cli.File,         // where to save them
  questions: Positive = 1,  // how many to make
  seed: Seed?,              // the same seed and options make the same questions (random by default)
  level: Level = :medium,   // how hard the rules are
  shape: BasicPattern?,     // the shape's rule, in place of the level's
  count: Pattern?,          // the rule for the count or the places, in place of the level's
  shading: BasicPattern?,   // the shading's rule, in place of the level's
}

Options is cli.Cli {
  folder as "FOLDER",
  questions as "-n --questions",
  level as "--level",
  shape as "--shape",
  count as "--count",
  shading as "--shading"
}

type Positive = Int where it >= 1, "must be at least 1"
type Seed = Int where it >= 0, "can't be negative"

fn run(options: Options) {
  // A sheet and its key are drawn from one question, and the sheet from just what a student may
  // see.
  claim before saving.save_pair(_, name, page, key_page) {
    last Request.question returned question
      and page == sheet.draw(name, question.visible, question.choices)
      and key_page == key.draw(name, question)
  }

  // A question depends on just its name and the rules that were asked for, and not on how many.
  claim before saving.save_pair(_, name, _, _) {
    last Request.question(asked, from_seed, nth, _) returned _
      and name == "{from_seed}-{nth.zero_pad(3)}"
      and (options.seed is none or options.seed == from_seed)
      and (asked.level, asked.shape, asked.count, asked.shading)
        == (options.level, options.shape, options.count, options.shading)
  }

  // It's also given the squares of the questions before it, which depend on no more than that.
  claim before Request.question(_, _, nth, given) {
    if nth == 1 {
      given.is_empty()
    } else {
      last Request.question(_, _, _, before) returned previous
        and given == if nth - 1 <= without_repeats { before + [previous.visible] } else { before }
    }
  }

  // No two of the first 200 sheets show the same square.
  claim before sheet.draw(_, visible, _) {
    sheet.draw.calls.size >= 200
      or every sheet.draw(_, earlier, _) returned _ { earlier != visible }
  }

  // A printed line has the name that was just saved, and that question's answer.
  claim before Console.print(line) {
    last saving.save_pair(_, name, _, _) returned _
      and last Request.question returned question
      and line == "{name} {letter(question.answer)}"
  }

  // The questions are numbered from 1, and it only succeeds if all of them were saved and printed.
  claim before Request.question(_, _, nth, _) { nth == saving.save_pair.calls.size + 1 }
  claim if succeeds {
    saving.save_pair.calls.size == options.questions
      and Console.print.calls.size == options.questions
  }

  folder = options.folder.path()
  seed = options.seed else Random.below(1_000_000_000)
  request = Request {
    level: options.level,
    shape: options.shape,
    count: options.count,
    shading: options.shading,
  }

  io.make_folders(folder)
  var squares = List<Visible>()
  for number in 1..=options.questions {
    invariant number > without_repeats + 1
      or every sheet.draw(_, shown, _) returned _ { squares.has(shown) }

    question = request.question(seed, number, squares)
    if number <= without_repeats { squares.push(question.visible) }

    name = "{seed}-{number.zero_pad(3)}"
    page = sheet.draw(name, question.visible, question.choices)
    saving.save_pair(folder, name, page, key.draw(name, question))
    Console.print("{name} {letter(question.answer)}")
  }
}

fn main() -> u8 {
  // No file is ever replaced or removed.
  claim never uses files except [files.read, io.make_folders, io.save_new]

  // Nor is one saved but as half of a pair.
  claim never uses io.save_new except [saving.save_pair]
  claim never uses saving.save_pair except [run]

  options = cli.read<Options>("pattern-square") catch e { return cli.report(e) }
  run(options) catch e {
    message: Text = match e {
      Taken(taken) => "{taken.file} is already there, and differs. Use another seed or folder."
      io.Error(reason) => "{reason}"
    }

    return io.report(1, "pattern-square: {system.unquoted_line(message)}")
  }

  0
}
