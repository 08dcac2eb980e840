// What the options do, and which command lines are refused.
import server/scenarios { CommandResult, read_file, run_command }
import ../chance { agreement }
import ../main { letters, saved, with_tool }

test "each question is saved beside its key, and its answer is printed" with scenarios {
  with_tool(() => {
    result = run_command("out -n 2 --seed 5")
    expect result == CommandResult { stdout: "5-001 F\n5-002 C\n" }
    expect saved("out/5-001-question.svg").contains("Question 5-001.")
    expect saved("out/5-001-key.svg").contains("The answer is F")
    expect saved("out/5-002-key.svg").contains("The answer is C")
    expect read_file("out/5-003-question.svg") is none
  })
}

test "a seed repeats its questions, and a longer run adds to them" with scenarios {
  with_tool(() => {
    expect run_command("a --seed 9 --level hard").exit_code == 0
    expect run_command("b --seed 9 --level hard -n 2").exit_code == 0
    expect run_command("a --seed 9 --level hard -n 2").exit_code == 0
    for file in ["9-001-question.svg", "9-001-key.svg", "9-002-question.svg", "9-002-key.svg"] {
      expect saved("a/{file}") == saved("b/{file}")
    }
  })
}

test "without a seed, each run makes a new question" with scenarios {
  with_tool(() => {
    first = run_command("out")
    second = run_command("out")
    expect first.exit_code == 0 and second.exit_code == 0
    expect first.stdout.cut('-').0 != second.stdout.cut('-').0
  })
}

test "each named rule goes to its own feature" with scenarios {
  with_tool(() => {
    expect run_command("out --seed 1 --shape increase --count sum --shading same").exit_code == 0
    svg = saved("out/1-001-key.svg")
    expect svg.contains("the shape gains") and svg.contains("the third count is the first")
    expect svg.contains("the shading stays the same")
  })
}

// By chance, 12 or more of 20 letters agree about once in a million times.
test "one seed gives other answers at another level, or with another rule" with scenarios {
  seed = each(7, 12)
  (one, other) = each(
    ("--level easy", "--level medium"),
    ("--count sum", "--count overlay"),
    ("--count sum", "--count turn"),
    ("--count sum", "--shape increase"),
    ("--count sum", "--shading same"),
  )
  with_tool(() => {
    known = letters("one -n 20 --seed {seed} {one}")
    answers = letters("other -n 20 --seed {seed} {other}")
    expect known.size == 20 and agreement(known.bytes, answers.bytes) < 12
  })
}

// The command has to exit with 2, say why, point to the help and leave the disk as it was.
fn expect_usage_error(arguments: Str, why: Str) {
  with_tool(() => {
    result = run_command(arguments)
    expect result.exit_code == 2 and result.stdout == ""
    expect result.stderr.contains(why) and result.stderr.contains("--help")
    scenarios.main_host().edit_disk(disk => { expect disk.files.keys() == ["plain"] })
  })
}

test "a wrong command line exits with 2, says why and saves nothing" with scenarios {
  (arguments, why) = each(
    ("", "FOLDER"),
    ("out -n 0", "must be at least 1"),
    ("out --seed -1", "can't be negative"),
    ("out --shape overlay", "--shape has to be one of"),
    ("out --level extreme", "--level has to be one of"),
  )
  expect_usage_error(arguments, why)
}

test "an option that's given twice exits with 2, is named and saves nothing" with scenarios {
  (arguments, option) = each(
    ("--seed 7 --count sum --count turn", "--count"),
    ("--seed 7 -n 2 --seed=7", "--seed"),
    ("--seed 7 --from 2 --from 3", "--from"),
    ("--level hard --level hard", "--level"),
    ("--shape same --shape increase", "--shape"),
    ("--shading same --shading same", "--shading"),
    ("--paper 1,0,0 --paper 1,0,0", "--paper"),
    ("-n 2 -n2", "--questions"),
    ("-n 2 --questions 2", "--questions"),
    ("--questions 2 -n 3", "--questions"),
  )
  expect_usage_error("out {arguments}", "{option} was given twice")
}

test "a wrong --from exits with 2, says why and saves nothing" with scenarios {
  (arguments, why) = each(
    ("--seed 7 --from 1000001", "--from: must be from 1 to 1000000"),
    ("--seed 7 --from 0", "--from: must be from 1 to 1000000"),
    ("--seed 7 --from -1", "--from: must be from 1 to 1000000"),
    ("--seed 7 --from 2.5", "--from has to be an integer"),
    ("--from 21 -n 20", "--from needs --seed"),
    ("--from 1", "--from needs --seed"),
    ("--seed 7 --paper 5,10,5 --from 1", "--paper can't go with --from"),
  )
  expect_usage_error("out {arguments}", why)
}

test "a wrong --paper exits with 2, says why and saves nothing" with scenarios {
  (arguments, why) = each(
    ("20,20,21", "total 1 to 60"),
    ("0,0,0", "total 1 to 60"),
    ("5,10", "three whole numbers"),
    ("-5,10,5", "three whole numbers"),
    ("5,10,5 --level medium", "can't go with --level"),
    ("5,10,5 -n 1", "can't go with -n"),
    ("5,10,5 --questions 20", "can't go with -n"),
  )
  expect_usage_error("out --seed 7 --paper {arguments}", why)
}
