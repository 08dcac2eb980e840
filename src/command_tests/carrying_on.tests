// Carrying on a set with --from.
import server/scenarios { CommandResult, check_concurrent, remove_file, run_command }
import ../main { increases, letters, sheet_and_key, taken, with_tool }

test "--from starts at that question of the set" with scenarios {
  (arguments, stdout) = each(
    ("--seed 7 --from 4 -n 3", "7-004 D\n7-005 C\n7-006 A\n"),
    ("--seed 7 -n 6", "7-001 D\n7-002 C\n7-003 B\n7-004 D\n7-005 C\n7-006 A\n"),
    ("--seed 7 --from 021", "7-021 A\n"),
    ("--seed 12 --level hard --count overlay --from 42", "12-042 A\n"),
    ("--seed 7 --from 1000000 -n 2", "7-1000000 H\n7-1000001 A\n"),
  )
  with_tool(() => {
    expect run_command("out {arguments}") == CommandResult { stdout }
  })
}

test "--from saves just the files that were asked for, as a run from 1 makes them" with scenarios {
  set_time_limit(120s)
  (seed, options, first, last) = each(
    (7, "", 1, 3),
    (7, "--level easy", 21, 23),
    (12, "--level hard --count overlay", 42, 42),
    (2445, increases, 3, 3),    // Its original square is question 2's.
    (49, increases, 91, 126),   // Question 91's next square would be question 126's.
    (49, increases, 198, 230),  // Squares may repeat from question 201 on.
    (49, increases, 201, 230),
  )
  with_tool(() => {
    whole = run_command("whole --seed {seed} {options} -n {last}").stdout.lines()
    expect run_command("part --seed {seed} {options} --from {first} -n {last - first + 1}")
      == CommandResult { stdout: "{whole[first - 1..].join("\n")}\n" }
    for number in 1..=last + 1 {
      name = "{seed}-{number.zero_pad(3)}"
      expect sheet_and_key("part", name)
        == if number < first { (none, none) } else { sheet_and_key("whole", name) }
    }
  })
}

test "a lost key is made again by itself, even if its question has another square" with scenarios {
  with_tool(() => {
    expect letters("out -n 6 --seed 2445 {increases}") == "ADGHHH"
    before = sheet_and_key("out", "2445-003")
    remove_file("out/2445-003-key.svg")
    expect run_command("out --from 3 --seed 2445 {increases}")
      == CommandResult { stdout: "2445-003 G\n" }
    expect sheet_and_key("out", "2445-003") == before
  })
}

test "--from leaves earlier files alone, and stops at a wanted one that differs" with scenarios {
  count = each(3, Int.max_value())
  notes = "my own notes\n"
  with_tool(() => {
    scenarios.write_file("out/7-020-key.svg", notes)
    scenarios.write_file("out/7-023-key.svg", notes)
    expect run_command("out --seed 7 --from 21 -n {count}") == CommandResult {
      exit_code: 1,
      stdout: "7-021 A\n7-022 A\n",
      stderr: "pattern-square: 7-023-key.svg {taken}",
    }

    expect sheet_and_key("out", "7-020") == (none, notes)
    expect sheet_and_key("out", "7-023") == (none, notes)
    expect sheet_and_key("out", "7-024") == (none, none)
  })
}

test "a lost key isn't made again without its level, and the refusal says to check that"
    with scenarios {
  with_tool(() => {
    expect letters("out --seed 7 --level hard --from 21") == "F"
    remove_file("out/7-021-key.svg")
    expect run_command("out --seed 7 --from 21")
      == CommandResult { exit_code: 1, stderr: "pattern-square: 7-021-question.svg {taken}" }
  })
}

test "two runs whose questions overlap act as if one ran after the other" with scenarios {
  second = "out --seed 5 --from 3 --level {each("easy", "hard")}"
  with_tool(() => check_concurrent("out --seed 5 --from 2 -n 2 --level easy", second))
}
