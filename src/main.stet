// pattern-square FOLDER [OPTIONS]
//
// Saves questions and their keys, and prints each one's answer. With --paper, saves a whole paper
// and its key instead.
import cli
import io
import system
import ./levels { Level, Request }
import ./loose_files
import ./loose_sets { LooseSet }
import ./mixes { Mix }
import ./named_rules { NamedRules }
import ./paper_files
import ./papers { Paper }
import ./saving { Taken, what_to_check }

// Makes three-by-three picture reasoning questions, and saves each one and its key as SVG.
data Options {
  folder: cli.File,      // where to save them
  questions: Positive?,  // how many to make (1 by default)
  from: Start?,          // start at this question of the set (1 by default, and needs --seed)
  paper: Mix?,           // make one paper in HTML instead, with this many questions at each level
  seed: Seed?,           // the same seed and options make the same questions (random by default)
  level: Level?,         // how hard the rules are (medium by default)
  named: NamedRules,
}
  where paper is none or questions is none, "--paper can't go with -n, since it says how many",
    paper is none or level is none, "--paper can't go with --level, since it gives the levels",
    paper is none or from is none, "--paper can't go with --from, since a paper is saved whole",
    from is none or seed is not none, "--from needs --seed, to say which set to carry on"

Options is cli.Cli {
  folder as "FOLDER",
  questions as "-n --questions",
  paper as "--paper EASY,MEDIUM,HARD",
  level as "--level"
}

type Positive = Int where it >= 1, "must be at least 1"
type Start = Int where 1 <= it <= 1_000_000, "must be from 1 to 1000000"
type Seed = Int where it >= 0, "can't be negative"

fn run(options: Options) {
  // It saves the one paper, or the one run of loose questions, that was asked for.
  claim paper_files.save.calls.size + loose_files.save.calls.size <= 1
  claim if succeeds { paper_files.save returned _ or loose_files.save returned _ }
  claim before paper_files.save(_, paper) {
    (options.seed is none or options.seed == paper.seed)
      and options.paper == paper.mix
      and options.named == paper.named
  }

  claim before loose_files.save(_, saved, first, count) {
    last LooseSet.new(asked, from_seed) returned made
      and saved == made
      and options.paper is none
      and (options.seed is none or options.seed == from_seed)
      and (asked.level, asked.named) == (options.level else :medium, options.named)
      and (first, count) == (options.from else 1, options.questions else 1)
  }

  folder = options.folder.path()
  seed = options.seed else Random.below(1_000_000_000)
  io.make_folders(folder)
  if options.paper is some(mix) {
    paper_files.save(folder, Paper { seed, mix, named: options.named })
  } else {
    set = LooseSet(Request { level: options.level else :medium, named: options.named }, seed)
    loose_files.save(folder, set, first: options.from else 1, count: options.questions else 1)
  }
}

fn main() -> u8 {
  // No file is ever replaced or removed.
  claim never uses files except [files.read, io.make_folders, io.save_new]

  // Nor is one saved but as half of a pair.
  claim never uses io.save_new except [saving.save_pair]
  claim never uses saving.save_pair except [loose_files.save, paper_files.save]

  options = cli.read<Options>("pattern-square", reject_repeats: true) catch e {
    return cli.report(e)
  }

  run(options) catch e {
    message: Text = match e {
      Taken(taken) => "{taken.file} is already there, and differs. {what_to_check} Another folder is only for a new set."
      io.Error(reason) => "{reason}"
    }

    return io.report(1, "pattern-square: {system.unquoted_line(message)}")
  }

  0
}
