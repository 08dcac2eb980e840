// These tests run the real main on a simulated machine.
import server/scenarios { CommandResult, check_concurrent, read_file, remove_file, run_command }

pub fn with_tool(scene: fn()) {
  scenarios.run(main, autostart: false, files: [("plain", "text")], scene)
}

pub fn saved(path: Str) -> Text { read_file(path) else panic("the file wasn't saved") }

fn sheet_and_key(folder: Str, name: Str) -> (Text?, Text?) {
  (read_file("{folder}/{name}-question.svg"), read_file("{folder}/{name}-key.svg"))
}

// Runs the command, and returns the answer letters that it prints.
pub fn letters(arguments: Str) -> Text {
  result = run_command(arguments)
  expect result.exit_code == 0
  result.stdout.lines().map(line => line.last_bytes(1)).join("")
}

pub const increases = "--shape increase --count increase --shading increase"

const advice = "Check the level and the named rules."
pub const taken = "is already there, and differs. {advice} Another folder is only for a new set.\n"

test "each question is saved beside its key, and its answer is printed" with scenarios {
  with_tool(() => {
    result = run_command("out -n 2 --seed 5")
    expect result == CommandResult { stdout: "5-001 F\n5-002 C\n" }
    expect saved("out/5-001-question.svg").contains("Question 5-001.")
    expect saved("out/5-001-key.svg").contains("The answer is F")
    expect saved("out/5-002-key.svg").contains("The answer is C")
    expect read_file("out/5-003-question.svg") is none
  })
}

test "a seed repeats its questions, and a longer run adds to them" with scenarios {
  with_tool(() => {
    expect run_command("a --seed 9 --level hard").exit_code == 0
    expect run_command("b --seed 9 --level hard -n 2").exit_code == 0
    expect run_command("a --seed 9 --level hard -n 2").exit_code == 0
    for file in ["9-001-question.svg", "9-001-key.svg", "9-002-question.svg", "9-002-key.svg"] {
      expect saved("a/{file}") == saved("b/{file}")
    }
  })
}

test "without a seed, each run makes a new question" with scenarios {
  with_tool(() => {
    first = run_command("out")
    second = run_command("out")
    expect first.exit_code == 0 and second.exit_code == 0
    expect first.stdout.cut('-').0 != second.stdout.cut('-').0
  })
}

test "each named rule goes to its own feature" with scenarios {
  with_tool(() => {
    expect run_command("out --seed 1 --shape increase --count sum --shading same").exit_code == 0
    svg = saved("out/1-001-key.svg")
    expect svg.contains("the shape gains") and svg.contains("the third count is the first")
    expect svg.contains("the shading stays the same")
  })
}

test "another question of the same name replaces nothing, and leaves no wrong key" with scenarios {
  with_tool(() => {
    expect run_command("out --seed 5 --level easy").exit_code == 0
    before = (saved("out/5-001-question.svg"), saved("out/5-001-key.svg"))
    refusal = CommandResult { exit_code: 1, stderr: "pattern-square: 5-001-question.svg {taken}" }
    expect run_command("out --seed 5 --level hard") == refusal
    expect (saved("out/5-001-question.svg"), saved("out/5-001-key.svg")) == before

    remove_file("out/5-001-key.svg")
    expect run_command("out --seed 5 --level hard") == refusal
    expect read_file("out/5-001-key.svg") is none
  })
}

test "a question that can't be read isn't given another's key" with scenarios {
  with_tool(() => {
    expect run_command("out --seed 5 --level easy").exit_code == 0
    remove_file("out/5-001-key.svg")
    scenarios.main_host().edit_disk(disk => { disk.denied = ["out/5-001-question.svg"] })
    expect run_command("out --seed 5 --level hard") == CommandResult {
      exit_code: 1,
      stderr: "pattern-square: \"out/5-001-question.svg\": access is denied\n",
    }

    expect read_file("out/5-001-key.svg") is none
  })
}

test "a question isn't saved beside another question's key" with scenarios {
  with_tool(() => {
    expect run_command("out --seed 5 --level easy").exit_code == 0
    remove_file("out/5-001-question.svg")
    expect run_command("out --seed 5 --level hard")
      == CommandResult { exit_code: 1, stderr: "pattern-square: 5-001-key.svg {taken}" }
    expect read_file("out/5-001-question.svg") is none
  })
}

test "two runs that want the same name act as if one ran after the other" with scenarios {
  second = each("out --seed 5 --level easy", "out --seed 5 --level hard")
  with_tool(() => check_concurrent("out --seed 5 --level easy", second))
}

test "a run that's cut short leaves no question without its key" with scenarios {
  with_tool(() => {
    simulate(() => { _ = run_command("out --seed 5") })
    if read_file("out/5-001-question.svg") is some(svg) {
      expect svg.ends_with("</svg>\n") and saved("out/5-001-key.svg").ends_with("</svg>\n")
    }

    expect run_command("out --seed 5") == CommandResult { stdout: "5-001 F\n" }
  })
}

// Returns the first question of seed 5 and its key, if the question is there.
fn pair_in(folder: Str) -> (Text, Text?)? {
  (try read_file("{folder}/5-001-question.svg"), read_file("{folder}/5-001-key.svg"))
}

test "a run that's cut short, and then one at another level, never mix their files" with scenarios {
  with_tool(() => {
    expect run_command("easy --seed 5 --level easy").exit_code == 0
    expect run_command("hard --seed 5 --level hard").exit_code == 0
    simulate(() => { _ = run_command("out --seed 5 --level easy") })
    was_begun = read_file("out/5-001-key.svg") is not none
    expect run_command("out --seed 5 --level hard").exit_code == (if was_begun { 1 } else { 0 })
    if was_begun {
      expect pair_in("out") is none or pair_in("out") == pair_in("easy")
    } else {
      expect pair_in("out") == pair_in("hard")
    }
  })
}

// The command has to exit with 2, say why, point to the help and leave the disk as it was.
fn expect_usage_error(arguments: Str, why: Str) {
  with_tool(() => {
    result = run_command(arguments)
    expect result.exit_code == 2 and result.stdout == ""
    expect result.stderr.contains(why) and result.stderr.contains("--help")
    scenarios.main_host().edit_disk(disk => { expect disk.files.keys() == ["plain"] })
  })
}

test "a wrong command line exits with 2, says why and saves nothing" with scenarios {
  (arguments, why) = each(
    ("", "FOLDER"),
    ("out -n 0", "must be at least 1"),
    ("out --seed -1", "can't be negative"),
    ("out --shape overlay", "--shape has to be one of"),
    ("out --level extreme", "--level has to be one of"),
  )
  expect_usage_error(arguments, why)
}

test "an option that's given twice exits with 2, is named and saves nothing" with scenarios {
  (arguments, option) = each(
    ("--seed 7 --count sum --count turn", "--count"),
    ("--seed 7 -n 2 --seed=7", "--seed"),
    ("--seed 7 --from 2 --from 3", "--from"),
    ("--level hard --level hard", "--level"),
    ("--shape same --shape increase", "--shape"),
    ("--shading same --shading same", "--shading"),
    ("--paper 1,0,0 --paper 1,0,0", "--paper"),
    ("-n 2 -n2", "--questions"),
    ("-n 2 --questions 2", "--questions"),
    ("--questions 2 -n 3", "--questions"),
  )
  expect_usage_error("out {arguments}", "{option} was given twice")
}

test "a wrong --from exits with 2, says why and saves nothing" with scenarios {
  (arguments, why) = each(
    ("--seed 7 --from 1000001", "--from: must be from 1 to 1000000"),
    ("--seed 7 --from 0", "--from: must be from 1 to 1000000"),
    ("--seed 7 --from -1", "--from: must be from 1 to 1000000"),
    ("--seed 7 --from 2.5", "--from has to be an integer"),
    ("--from 21 -n 20", "--from needs --seed"),
    ("--from 1", "--from needs --seed"),
    ("--seed 7 --paper 5,10,5 --from 1", "--paper can't go with --from"),
  )
  expect_usage_error("out {arguments}", why)
}

test "a wrong --paper exits with 2, says why and saves nothing" with scenarios {
  (arguments, why) = each(
    ("20,20,21", "total 1 to 60"),
    ("0,0,0", "total 1 to 60"),
    ("5,10", "three whole numbers"),
    ("-5,10,5", "three whole numbers"),
    ("5,10,5 --level medium", "can't go with --level"),
    ("5,10,5 -n 1", "can't go with -n"),
    ("5,10,5 --questions 20", "can't go with -n"),
  )
  expect_usage_error("out --seed 7 --paper {arguments}", why)
}

test "a folder that can't be made exits with 1" with scenarios {
  with_tool(() => {
    expect run_command("plain")
      == CommandResult { exit_code: 1, stderr: "pattern-square: \"plain\": it isn't a folder\n" }
  })
}

// By chance, 12 or more of 20 letters agree about once in a million times.
test "one seed gives other answers at another level, or with another rule" with scenarios {
  seed = each(7, 12)
  (one, other) = each(
    ("--level easy", "--level medium"),
    ("--count sum", "--count overlay"),
    ("--count sum", "--count turn"),
    ("--count sum", "--shape increase"),
    ("--count sum", "--shading same"),
  )
  with_tool(() => {
    known = letters("one -n 20 --seed {seed} {one}")
    answers = letters("other -n 20 --seed {seed} {other}")
    expect List.filled_by(20, i => known[i] == answers[i]).count(agrees => agrees) < 12
  })
}

test "--from starts at that question of the set" with scenarios {
  (arguments, stdout) = each(
    ("--seed 7 --from 4 -n 3", "7-004 D\n7-005 C\n7-006 A\n"),
    ("--seed 7 -n 6", "7-001 D\n7-002 C\n7-003 B\n7-004 D\n7-005 C\n7-006 A\n"),
    ("--seed 7 --from 021", "7-021 A\n"),
    ("--seed 12 --level hard --count overlay --from 42", "12-042 A\n"),
    ("--seed 7 --from 1000000 -n 2", "7-1000000 H\n7-1000001 A\n"),
  )
  with_tool(() => {
    expect run_command("out {arguments}") == CommandResult { stdout }
  })
}

test "--from saves just the files that were asked for, as a run from 1 makes them" with scenarios {
  set_time_limit(120s)
  (seed, options, first, last) = each(
    (7, "", 1, 3),
    (7, "--level easy", 21, 23),
    (12, "--level hard --count overlay", 42, 42),
    (2445, increases, 3, 3),    // Its original square is question 2's.
    (49, increases, 91, 126),   // Question 91's next square would be question 126's.
    (49, increases, 198, 230),  // Squares may repeat from question 201 on.
    (49, increases, 201, 230),
  )
  with_tool(() => {
    whole = run_command("whole --seed {seed} {options} -n {last}").stdout.lines()
    expect run_command("part --seed {seed} {options} --from {first} -n {last - first + 1}")
      == CommandResult { stdout: "{whole[first - 1..].join("\n")}\n" }
    for number in 1..=last + 1 {
      name = "{seed}-{number.zero_pad(3)}"
      expect sheet_and_key("part", name)
        == if number < first { (none, none) } else { sheet_and_key("whole", name) }
    }
  })
}

test "a lost key is made again by itself, even if its question has another square" with scenarios {
  with_tool(() => {
    expect letters("out -n 6 --seed 2445 {increases}") == "ADGHHH"
    before = sheet_and_key("out", "2445-003")
    remove_file("out/2445-003-key.svg")
    expect run_command("out --from 3 --seed 2445 {increases}")
      == CommandResult { stdout: "2445-003 G\n" }
    expect sheet_and_key("out", "2445-003") == before
  })
}

test "--from leaves earlier files alone, and stops at a wanted one that differs" with scenarios {
  count = each(3, Int.max_value())
  notes = "my own notes\n"
  with_tool(() => {
    scenarios.write_file("out/7-020-key.svg", notes)
    scenarios.write_file("out/7-023-key.svg", notes)
    expect run_command("out --seed 7 --from 21 -n {count}") == CommandResult {
      exit_code: 1,
      stdout: "7-021 A\n7-022 A\n",
      stderr: "pattern-square: 7-023-key.svg {taken}",
    }

    expect sheet_and_key("out", "7-020") == (none, notes)
    expect sheet_and_key("out", "7-023") == (none, notes)
    expect sheet_and_key("out", "7-024") == (none, none)
  })
}

test "a lost key isn't made again without its level, and the refusal says to check that"
    with scenarios {
  with_tool(() => {
    expect letters("out --seed 7 --level hard --from 21") == "F"
    remove_file("out/7-021-key.svg")
    expect run_command("out --seed 7 --from 21")
      == CommandResult { exit_code: 1, stderr: "pattern-square: 7-021-question.svg {taken}" }
  })
}

fn warning(name: Str) -> Text {
  "pattern-square: warning: {name}-question.svg may be from another set. {advice}\n"
}

test "carrying on a set without its level gives one warning" with scenarios {
  with_tool(() => {
    expect run_command("out --seed 7 --level hard -n 20").exit_code == 0
    expect run_command("out --seed 7 --from 21 -n 2")
      == CommandResult { stdout: "7-021 A\n7-022 A\n", stderr: warning("7-020") }
  })
}

// Carries on seed 49's set in "out", and returns any warning. In all else, the run has to do just
// what it does in an empty folder.
fn carry_on(options: Str, first: Int) -> Text {
  alone = run_command("empty --seed 49 {options} --from {first}")
  result = run_command("out --seed 49 {options} --from {first}")
  expect alone.exit_code == 0 and alone == CommandResult { ..result, stderr: "" }

  name = "49-{first.zero_pad(3)}"
  expect sheet_and_key("out", name) == sheet_and_key("empty", name)
  result.stderr
}

fn each_set() -> Str {
  each("", "--level hard", "--shape same", "--count sum", "--shading same", increases)
}

test "a run warns just if the sheet before it was made with other options" with scenarios {
  set_time_limit(120s)
  (before, now) = (each_set(), each_set())
  number = each(1, 91, 200, 201, 999_999)  // With three increases, 91 loses its original square.
  name = "49-{number.zero_pad(3)}"
  with_tool(() => {
    expect run_command("out --seed 49 {before} --from {number}").exit_code == 0
    files = sheet_and_key("out", name)
    expect carry_on(now, number + 1) == if now == before { "" } else { warning(name) }
    expect sheet_and_key("out", name) == files
  })
}

test "any change to the sheet before gives the warning" with scenarios {
  with_tool(() => {
    expect run_command("out --seed 49").exit_code == 0
    svg = saved("out/49-001-question.svg")
    changed: Text = each("", svg.first_bytes(svg.size - 1), svg + "\n", svg.replace("?", "!"))
    scenarios.write_file("out/49-001-question.svg", changed)
    expect carry_on("", 2) == warning("49-001")
  })
}

test "no other file gives the warning" with scenarios {
  (first, file) = each(
    (21, "49-019-question.svg"),
    (21, "49-020-key.svg"),
    (21, "48-020-question.svg"),
    (1, "49-000-question.svg"),
  )
  with_tool(() => {
    scenarios.write_file("out/{file}", "my own notes\n")
    expect carry_on("", first) == ""
  })
}

test "a sheet that can't be read gives no warning" with scenarios {
  with_tool(() => {
    expect run_command("out --seed 49 --level hard").exit_code == 0
    scenarios.main_host().edit_disk(disk => { disk.denied = ["out/49-001-question.svg"] })
    expect carry_on("", 2) == ""
  })
}

test "the warning comes first, even if the run is then refused" with scenarios {
  with_tool(() => {
    expect run_command("out --seed 7 --level hard -n 2").exit_code == 0
    expect run_command("out --seed 7 --from 2") == CommandResult {
      exit_code: 1,
      stderr: "{warning("7-001")}pattern-square: 7-002-question.svg {taken}",
    }
  })
}

test "two runs whose questions overlap act as if one ran after the other" with scenarios {
  second = "out --seed 5 --from 3 --level {each("easy", "hard")}"
  with_tool(() => check_concurrent("out --seed 5 --from 2 -n 2 --level easy", second))
}

const mock_test = "--paper 5,10,5 --seed 7"
const mock_questions = "7-paper-5-10-5-questions.html"
const mock_key = "7-paper-5-10-5-key.html"

fn mock_is_saved() -> CommandResult {
  CommandResult { stdout: "{mock_questions}: 20 questions on 11 pages\n{mock_key}: 21 pages\n" }
}

fn mock_in(folder: Str) -> (Text?, Text?) {
  (read_file("{folder}/{mock_questions}"), read_file("{folder}/{mock_key}"))
}

test "a paper is saved with its key, and another of the same name is refused" with scenarios {
  with_tool(() => {
    expect run_command("out {mock_test}") == mock_is_saved()
    expect saved("out/{mock_questions}").contains(">Page 11 of 11<")
    expect saved("out/{mock_key}").contains(">Page 21 of 21<")

    before = mock_in("out")
    expect run_command("out {mock_test} --count overlay")
      == CommandResult { exit_code: 1, stderr: "pattern-square: {mock_questions} {taken}" }
    expect run_command("out --seed 7 --paper 5,10,5") == mock_is_saved()
    expect run_command("out --paper 0,0,1 --seed 7") == CommandResult {
      stdout: "7-paper-0-0-1-questions.html: 1 question on 2 pages\n7-paper-0-0-1-key.html: 2 pages\n",
    }

    expect mock_in("out") == before
  })
}

test "the longest paper can have the longest seed, and the rules with the fewest squares"
    with scenarios {
  name = "9223372036854775807-paper-20-20-20"
  with_tool(() => {
    expect run_command("out --paper 20,20,20 --seed 9223372036854775807 {increases}")
      == CommandResult {
        stdout: "{name}-questions.html: 60 questions on 31 pages\n{name}-key.html: 61 pages\n",
      }
  })
}

test "without a seed, each run makes a new paper, whose name says how to make it again"
    with scenarios {
  with_tool(() => {
    first = run_command("out --paper 1,1,1")
    expect first.exit_code == 0 and run_command("out --paper 1,1,1").stdout != first.stdout
    expect run_command("out --paper 1,1,1 --seed {first.stdout.cut('-').0}") == first
  })
}

test "if either of a paper's names holds a different file, neither is saved" with scenarios {
  (mine, other) = each(("key", "questions"), ("questions", "key"))
  file = "12-paper-3-4-0-{mine}.html"
  with_tool(() => {
    scenarios.write_file("out/{file}", "my own notes\n")
    expect run_command("out --paper 3,4,0 --seed 12")
      == CommandResult { exit_code: 1, stderr: "pattern-square: {file} {taken}" }
    expect saved("out/{file}") == "my own notes\n"
    expect read_file("out/12-paper-3-4-0-{other}.html") is none
  })
}

test "a paper's missing file is restored, but only by the same options" with scenarios {
  lost = each(mock_questions, mock_key)
  with_tool(() => {
    expect run_command("out {mock_test}") == mock_is_saved()
    before = mock_in("out")
    remove_file("out/{lost}")
    expect run_command("out {mock_test} --shape same").exit_code == 1
    expect read_file("out/{lost}") is none
    expect run_command("out {mock_test}") == mock_is_saved()
    expect mock_in("out") == before
  })
}

test "two papers that want the same name act as if one ran after the other" with scenarios {
  first = "out --paper 1,0,0 --seed 5"
  with_tool(() => check_concurrent(first, "{first} {each("", "--count turn")}"))
}

test "a run that's cut short leaves no paper without its key" with scenarios {
  with_tool(() => {
    whole = run_command("whole --paper 1,0,0 --seed 5")
    simulate(() => {
      result = run_command("out --paper 1,0,0 --seed 5")
      expect result.exit_code != 1 or result.stdout == ""
    })

    if read_file("out/5-paper-1-0-0-questions.html") is some(html) {
      expect html == saved("whole/5-paper-1-0-0-questions.html")
      expect saved("out/5-paper-1-0-0-key.html") == saved("whole/5-paper-1-0-0-key.html")
    }

    expect whole.exit_code == 0 and run_command("out --paper 1,0,0 --seed 5") == whole
  })
}
