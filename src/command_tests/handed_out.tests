// What becomes of the letters and the sheets that earlier versions made.
import server/scenarios { CommandResult, read_file, run_command }
import ../main { increases, letters, saved, taken, with_tool }
import ./old_sheets

test "medium with no named rule keeps the letters that tutors already have" with scenarios {
  level = each("", "--level medium")
  with_tool(() => {
    expect run_command("out -n 5 --seed 7")
      == CommandResult { stdout: "7-001 D\n7-002 C\n7-003 B\n7-004 D\n7-005 C\n" }
    expect letters("out -n 20 --seed 7 {level}") == "DCBDCAHBGBEAACGGHFEA"

    refusal = CommandResult { exit_code: 1, stderr: "pattern-square: 7-001-question.svg {taken}" }
    expect run_command("out -n 20 --seed 7 --level easy") == refusal
    expect run_command("out --seed 7 --count turn") == refusal

    expect letters("out -n 4 --seed 12 {level}") == "HEBF"
    expect run_command("out -n 1 --seed 9223372036854775807 {level}")
      == CommandResult { stdout: "9223372036854775807-001 D\n" }
  })
}

test "other requests keep their letters too, from one version to the next" with scenarios {
  with_tool(() => {
    expect letters("a -n 10 --seed 7 --level easy") == "FEEBEACGBA"
    expect letters("b -n 10 --seed 7 --shape increase --count sum --shading same") == "CCFHGBCCCA"
  })
}

test "a question with a second answer gets another square, and its old sheet is refused"
    with scenarios {
  (before, answer) = each(
    (old_sheets.same_totals, "G"),
    (old_sheets.own_steps, "C"),
    (old_sheets.same_steps, "D"),
    (old_sheets.same_column_totals, "F"),
    (old_sheets.second_plus_two, "D"),
    (old_sheets.first_plus_one, "B"),
    (old_sheets.first_mirrored, "D"),
    (old_sheets.second_mirrored, "H"),
  )
  options = before.options()
  name = before.name()
  with_tool(() => {
    svg = before.plant()
    expect run_command("out {options}")
      == CommandResult { exit_code: 1, stderr: "pattern-square: {name}-question.svg {taken}" }
    expect saved("out/{name}-question.svg") == svg and read_file("out/{name}-key.svg") is none
    expect run_command("new {options}") == CommandResult { stdout: "{name} {answer}\n" }
  })
}

test "the questions after one with a second answer keep their letters" with scenarios {
  with_tool(() => {
    expect run_command("out -n 3 --seed 50")
      == CommandResult { stdout: "50-001 G\n50-002 B\n50-003 E\n" }
  })
}

test "a square stays if another reading of its counts leads to no choice" with scenarios {
  with_tool(() => {
    _ = old_sheets.step_to_no_choice.plant()
    expect run_command("out -n 3 --seed 7")
      == CommandResult { stdout: "7-001 D\n7-002 C\n7-003 B\n" }
  })
}

test "a square stays unless a reading that's tried on it leads to a wrong choice" with scenarios {
  (before, answer) = each(
    (old_sheets.same_ends, "C"),
    (old_sheets.untried_difference, "C"),
    (old_sheets.difference_to_answer, "A"),
    (old_sheets.harmless_mirrors, "H"),
  )
  with_tool(() => {
    _ = before.plant()
    expect letters("out {before.options()}") == answer
  })
}

test "the earlier of two questions with one square keeps it, and no letter changes" with scenarios {
  with_tool(() => {
    _ = old_sheets.earlier_repeat.plant()
    expect letters("out -n 6 --seed 2445 {increases}") == "ADGHHH"
  })
}

test "the later of them gets another square, and its old sheet is refused" with scenarios {
  with_tool(() => {
    svg = old_sheets.later_repeat.plant()
    expect run_command("out -n 3 --seed 2445 {increases}") == CommandResult {
      exit_code: 1,
      stdout: "2445-001 A\n2445-002 D\n",
      stderr: "pattern-square: 2445-003-question.svg {taken}",
    }

    expect saved("out/2445-003-question.svg") == svg and read_file("out/2445-003-key.svg") is none
  })
}
