// These tests run the real main on a simulated machine.
import server/scenarios { CommandResult, check_concurrent, read_file, remove_file, run_command }

pub fn with_tool(scene: fn()) {
  scenarios.run(main, autostart: false, files: [("plain", "text")], scene)
}

pub fn saved(path: Str) -> Text { read_file(path) else panic("the file wasn't saved") }

pub fn sheet_and_key(folder: Str, name: Str) -> (Text?, Text?) {
  (read_file("{folder}/{name}-question.svg"), read_file("{folder}/{name}-key.svg"))
}

// Runs the command, and returns the answer letters that it prints.
pub fn letters(arguments: Str) -> Text {
  result = run_command(arguments)
  expect result.exit_code == 0
  result.stdout.lines().map(line => line.last_bytes(1)).join("")
}

pub const increases = "--shape increase --count increase --shading increase"

pub const advice = "Check the level and the named rules."
pub const taken = "is already there, and differs. {advice} Another folder is only for a new set.\n"

test "each question is saved beside its key, and its answer is printed" with scenarios {
  with_tool(() => {
    result = run_command("out -n 2 --seed 5")
    expect result == CommandResult { stdout: "5-001 F\n5-002 C\n" }
    expect saved("out/5-001-question.svg").contains("Question 5-001.")
    expect saved("out/5-001-key.svg").contains("The answer is F")
    expect saved("out/5-002-key.svg").contains("The answer is C")
    expect read_file("out/5-003-question.svg") is none
  })
}

test "a seed repeats its questions, and a longer run adds to them" with scenarios {
  with_tool(() => {
    expect run_command("a --seed 9 --level hard").exit_code == 0
    expect run_command("b --seed 9 --level hard -n 2").exit_code == 0
    expect run_command("a --seed 9 --level hard -n 2").exit_code == 0
    for file in ["9-001-question.svg", "9-001-key.svg", "9-002-question.svg", "9-002-key.svg"] {
      expect saved("a/{file}") == saved("b/{file}")
    }
  })
}

test "without a seed, each run makes a new question" with scenarios {
  with_tool(() => {
    first = run_command("out")
    second = run_command("out")
    expect first.exit_code == 0 and second.exit_code == 0
    expect first.stdout.cut('-').0 != second.stdout.cut('-').0
  })
}

test "each named rule goes to its own feature" with scenarios {
  with_tool(() => {
    expect run_command("out --seed 1 --shape increase --count sum --shading same").exit_code == 0
    svg = saved("out/1-001-key.svg")
    expect svg.contains("the shape gains") and svg.contains("the third count is the first")
    expect svg.contains("the shading stays the same")
  })
}

test "another question of the same name replaces nothing, and leaves no wrong key" with scenarios {
  with_tool(() => {
    expect run_command("out --seed 5 --level easy").exit_code == 0
    before = (saved("out/5-001-question.svg"), saved("out/5-001-key.svg"))
    refusal = CommandResult { exit_code: 1, stderr: "pattern-square: 5-001-question.svg {taken}" }
    expect run_command("out --seed 5 --level hard") == refusal
    expect (saved("out/5-001-question.svg"), saved("out/5-001-key.svg")) == before

    remove_file("out/5-001-key.svg")
    expect run_command("out --seed 5 --level hard") == refusal
    expect read_file("out/5-001-key.svg") is none
  })
}

test "a question that can't be read isn't given another's key" with scenarios {
  with_tool(() => {
    expect run_command("out --seed 5 --level easy").exit_code == 0
    remove_file("out/5-001-key.svg")
    scenarios.main_host().edit_disk(disk => { disk.denied = ["out/5-001-question.svg"] })
    expect run_command("out --seed 5 --level hard") == CommandResult {
      exit_code: 1,
      stderr: "pattern-square: \"out/5-001-question.svg\": access is denied\n",
    }

    expect read_file("out/5-001-key.svg") is none
  })
}

test "a question isn't saved beside another question's key" with scenarios {
  with_tool(() => {
    expect run_command("out --seed 5 --level easy").exit_code == 0
    remove_file("out/5-001-question.svg")
    expect run_command("out --seed 5 --level hard")
      == CommandResult { exit_code: 1, stderr: "pattern-square: 5-001-key.svg {taken}" }
    expect read_file("out/5-001-question.svg") is none
  })
}

test "two runs that want the same name act as if one ran after the other" with scenarios {
  second = each("out --seed 5 --level easy", "out --seed 5 --level hard")
  with_tool(() => check_concurrent("out --seed 5 --level easy", second))
}

test "a run that's cut short leaves no question without its key" with scenarios {
  with_tool(() => {
    simulate(() => { _ = run_command("out --seed 5") })
    if read_file("out/5-001-question.svg") is some(svg) {
      expect svg.ends_with("</svg>\n") and saved("out/5-001-key.svg").ends_with("</svg>\n")
    }

    expect run_command("out --seed 5") == CommandResult { stdout: "5-001 F\n" }
  })
}

// Returns the first question of seed 5 and its key, if the question is there.
fn pair_in(folder: Str) -> (Text, Text?)? {
  (try read_file("{folder}/5-001-question.svg"), read_file("{folder}/5-001-key.svg"))
}

test "a run that's cut short, and then one at another level, never mix their files" with scenarios {
  with_tool(() => {
    expect run_command("easy --seed 5 --level easy").exit_code == 0
    expect run_command("hard --seed 5 --level hard").exit_code == 0
    simulate(() => { _ = run_command("out --seed 5 --level easy") })
    was_begun = read_file("out/5-001-key.svg") is not none
    expect run_command("out --seed 5 --level hard").exit_code == (if was_begun { 1 } else { 0 })
    if was_begun {
      expect pair_in("out") is none or pair_in("out") == pair_in("easy")
    } else {
      expect pair_in("out") == pair_in("hard")
    }
  })
}

// The command has to exit with 2, say why, point to the help and leave the disk as it was.
fn expect_usage_error(arguments: Str, why: Str) {
  with_tool(() => {
    result = run_command(arguments)
    expect result.exit_code == 2 and result.stdout == ""
    expect result.stderr.contains(why) and result.stderr.contains("--help")
    scenarios.main_host().edit_disk(disk => { expect disk.files.keys() == ["plain"] })
  })
}

test "a wrong command line exits with 2, says why and saves nothing" with scenarios {
  (arguments, why) = each(
    ("", "FOLDER"),
    ("out -n 0", "must be at least 1"),
    ("out --seed -1", "can't be negative"),
    ("out --shape overlay", "--shape has to be one of"),
    ("out --level extreme", "--level has to be one of"),
  )
  expect_usage_error(arguments, why)
}

test "an option that's given twice exits with 2, is named and saves nothing" with scenarios {
  (arguments, option) = each(
    ("--seed 7 --count sum --count turn", "--count"),
    ("--seed 7 -n 2 --seed=7", "--seed"),
    ("--seed 7 --from 2 --from 3", "--from"),
    ("--level hard --level hard", "--level"),
    ("--shape same --shape increase", "--shape"),
    ("--shading same --shading same", "--shading"),
    ("--paper 1,0,0 --paper 1,0,0", "--paper"),
    ("-n 2 -n2", "--questions"),
    ("-n 2 --questions 2", "--questions"),
    ("--questions 2 -n 3", "--questions"),
  )
  expect_usage_error("out {arguments}", "{option} was given twice")
}

test "a wrong --from exits with 2, says why and saves nothing" with scenarios {
  (arguments, why) = each(
    ("--seed 7 --from 1000001", "--from: must be from 1 to 1000000"),
    ("--seed 7 --from 0", "--from: must be from 1 to 1000000"),
    ("--seed 7 --from -1", "--from: must be from 1 to 1000000"),
    ("--seed 7 --from 2.5", "--from has to be an integer"),
    ("--from 21 -n 20", "--from needs --seed"),
    ("--from 1", "--from needs --seed"),
    ("--seed 7 --paper 5,10,5 --from 1", "--paper can't go with --from"),
  )
  expect_usage_error("out {arguments}", why)
}

test "a wrong --paper exits with 2, says why and saves nothing" with scenarios {
  (arguments, why) = each(
    ("20,20,21", "total 1 to 60"),
    ("0,0,0", "total 1 to 60"),
    ("5,10", "three whole numbers"),
    ("-5,10,5", "three whole numbers"),
    ("5,10,5 --level medium", "can't go with --level"),
    ("5,10,5 -n 1", "can't go with -n"),
    ("5,10,5 --questions 20", "can't go with -n"),
  )
  expect_usage_error("out --seed 7 --paper {arguments}", why)
}

test "a folder that can't be made exits with 1" with scenarios {
  with_tool(() => {
    expect run_command("plain")
      == CommandResult { exit_code: 1, stderr: "pattern-square: \"plain\": it isn't a folder\n" }
  })
}

// By chance, 12 or more of 20 letters agree about once in a million times.
test "one seed gives other answers at another level, or with another rule" with scenarios {
  seed = each(7, 12)
  (one, other) = each(
    ("--level easy", "--level medium"),
    ("--count sum", "--count overlay"),
    ("--count sum", "--count turn"),
    ("--count sum", "--shape increase"),
    ("--count sum", "--shading same"),
  )
  with_tool(() => {
    known = letters("one -n 20 --seed {seed} {one}")
    answers = letters("other -n 20 --seed {seed} {other}")
    expect List.filled_by(20, i => known[i] == answers[i]).count(agrees => agrees) < 12
  })
}

const mock_test = "--paper 5,10,5 --seed 7"
const mock_questions = "7-paper-5-10-5-questions.html"
const mock_key = "7-paper-5-10-5-key.html"

fn mock_is_saved() -> CommandResult {
  CommandResult { stdout: "{mock_questions}: 20 questions on 11 pages\n{mock_key}: 21 pages\n" }
}

fn mock_in(folder: Str) -> (Text?, Text?) {
  (read_file("{folder}/{mock_questions}"), read_file("{folder}/{mock_key}"))
}

test "a paper is saved with its key, and another of the same name is refused" with scenarios {
  with_tool(() => {
    expect run_command("out {mock_test}") == mock_is_saved()
    expect saved("out/{mock_questions}").contains(">Page 11 of 11<")
    expect saved("out/{mock_key}").contains(">Page 21 of 21<")

    before = mock_in("out")
    expect run_command("out {mock_test} --count overlay")
      == CommandResult { exit_code: 1, stderr: "pattern-square: {mock_questions} {taken}" }
    expect run_command("out --seed 7 --paper 5,10,5") == mock_is_saved()
    expect run_command("out --paper 0,0,1 --seed 7") == CommandResult {
      stdout: "7-paper-0-0-1-questions.html: 1 question on 2 pages\n7-paper-0-0-1-key.html: 2 pages\n",
    }

    expect mock_in("out") == before
  })
}

test "the longest paper can have the longest seed, and the rules with the fewest squares"
    with scenarios {
  name = "9223372036854775807-paper-20-20-20"
  with_tool(() => {
    expect run_command("out --paper 20,20,20 --seed 9223372036854775807 {increases}")
      == CommandResult {
        stdout: "{name}-questions.html: 60 questions on 31 pages\n{name}-key.html: 61 pages\n",
      }
  })
}

test "without a seed, each run makes a new paper, whose name says how to make it again"
    with scenarios {
  with_tool(() => {
    first = run_command("out --paper 1,1,1")
    expect first.exit_code == 0 and run_command("out --paper 1,1,1").stdout != first.stdout
    expect run_command("out --paper 1,1,1 --seed {first.stdout.cut('-').0}") == first
  })
}

test "if either of a paper's names holds a different file, neither is saved" with scenarios {
  (mine, other) = each(("key", "questions"), ("questions", "key"))
  file = "12-paper-3-4-0-{mine}.html"
  with_tool(() => {
    scenarios.write_file("out/{file}", "my own notes\n")
    expect run_command("out --paper 3,4,0 --seed 12")
      == CommandResult { exit_code: 1, stderr: "pattern-square: {file} {taken}" }
    expect saved("out/{file}") == "my own notes\n"
    expect read_file("out/12-paper-3-4-0-{other}.html") is none
  })
}

test "a paper's missing file is restored, but only by the same options" with scenarios {
  lost = each(mock_questions, mock_key)
  with_tool(() => {
    expect run_command("out {mock_test}") == mock_is_saved()
    before = mock_in("out")
    remove_file("out/{lost}")
    expect run_command("out {mock_test} --shape same").exit_code == 1
    expect read_file("out/{lost}") is none
    expect run_command("out {mock_test}") == mock_is_saved()
    expect mock_in("out") == before
  })
}

test "two papers that want the same name act as if one ran after the other" with scenarios {
  first = "out --paper 1,0,0 --seed 5"
  with_tool(() => check_concurrent(first, "{first} {each("", "--count turn")}"))
}

test "a run that's cut short leaves no paper without its key" with scenarios {
  with_tool(() => {
    whole = run_command("whole --paper 1,0,0 --seed 5")
    simulate(() => {
      result = run_command("out --paper 1,0,0 --seed 5")
      expect result.exit_code != 1 or result.stdout == ""
    })

    if read_file("out/5-paper-1-0-0-questions.html") is some(html) {
      expect html == saved("whole/5-paper-1-0-0-questions.html")
      expect saved("out/5-paper-1-0-0-key.html") == saved("whole/5-paper-1-0-0-key.html")
    }

    expect whole.exit_code == 0 and run_command("out --paper 1,0,0 --seed 5") == whole
  })
}
