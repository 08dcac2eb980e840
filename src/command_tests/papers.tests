// Saving a paper with --paper.
import server/scenarios { CommandResult, check_concurrent, read_file, remove_file, run_command }
import ../main { increases, saved, taken, with_tool }

const mock_test = "--paper 5,10,5 --seed 7"
const mock_questions = "7-paper-5-10-5-questions.html"
const mock_key = "7-paper-5-10-5-key.html"

fn mock_is_saved() -> CommandResult {
  CommandResult { stdout: "{mock_questions}: 20 questions on 11 pages\n{mock_key}: 21 pages\n" }
}

fn mock_in(folder: Str) -> (Text?, Text?) {
  (read_file("{folder}/{mock_questions}"), read_file("{folder}/{mock_key}"))
}

test "a paper is saved with its key, and another of the same name is refused" with scenarios {
  with_tool(() => {
    expect run_command("out {mock_test}") == mock_is_saved()
    expect saved("out/{mock_questions}").contains(">Page 11 of 11<")
    expect saved("out/{mock_key}").contains(">Page 21 of 21<")

    before = mock_in("out")
    expect run_command("out {mock_test} --count overlay")
      == CommandResult { exit_code: 1, stderr: "pattern-square: {mock_questions} {taken}" }
    expect run_command("out --seed 7 --paper 5,10,5") == mock_is_saved()
    expect run_command("out --paper 0,0,1 --seed 7") == CommandResult {
      stdout: "7-paper-0-0-1-questions.html: 1 question on 2 pages\n7-paper-0-0-1-key.html: 2 pages\n",
    }

    expect mock_in("out") == before
  })
}

test "the longest paper can have the longest seed, and the rules with the fewest squares"
    with scenarios {
  name = "9223372036854775807-paper-20-20-20"
  with_tool(() => {
    expect run_command("out --paper 20,20,20 --seed 9223372036854775807 {increases}")
      == CommandResult {
        stdout: "{name}-questions.html: 60 questions on 31 pages\n{name}-key.html: 61 pages\n",
      }
  })
}

test "without a seed, each run makes a new paper, whose name says how to make it again"
    with scenarios {
  with_tool(() => {
    first = run_command("out --paper 1,1,1")
    expect first.exit_code == 0 and run_command("out --paper 1,1,1").stdout != first.stdout
    expect run_command("out --paper 1,1,1 --seed {first.stdout.cut('-').0}") == first
  })
}

test "if either of a paper's names holds a different file, neither is saved" with scenarios {
  (mine, other) = each(("key", "questions"), ("questions", "key"))
  file = "12-paper-3-4-0-{mine}.html"
  with_tool(() => {
    scenarios.write_file("out/{file}", "my own notes\n")
    expect run_command("out --paper 3,4,0 --seed 12")
      == CommandResult { exit_code: 1, stderr: "pattern-square: {file} {taken}" }
    expect saved("out/{file}") == "my own notes\n"
    expect read_file("out/12-paper-3-4-0-{other}.html") is none
  })
}

test "a paper's missing file is restored, but only by the same options" with scenarios {
  lost = each(mock_questions, mock_key)
  with_tool(() => {
    expect run_command("out {mock_test}") == mock_is_saved()
    before = mock_in("out")
    remove_file("out/{lost}")
    expect run_command("out {mock_test} --shape same").exit_code == 1
    expect read_file("out/{lost}") is none
    expect run_command("out {mock_test}") == mock_is_saved()
    expect mock_in("out") == before
  })
}

test "two papers that want the same name act as if one ran after the other" with scenarios {
  first = "out --paper 1,0,0 --seed 5"
  with_tool(() => check_concurrent(first, "{first} {each("", "--count turn")}"))
}

test "a run that's cut short leaves no paper without its key" with scenarios {
  with_tool(() => {
    whole = run_command("whole --paper 1,0,0 --seed 5")
    simulate(() => {
      result = run_command("out --paper 1,0,0 --seed 5")
      expect result.exit_code != 1 or result.stdout == ""
    })

    if read_file("out/5-paper-1-0-0-questions.html") is some(html) {
      expect html == saved("whole/5-paper-1-0-0-questions.html")
      expect saved("out/5-paper-1-0-0-key.html") == saved("whole/5-paper-1-0-0-key.html")
    }

    expect whole.exit_code == 0 and run_command("out --paper 1,0,0 --seed 5") == whole
  })
}
