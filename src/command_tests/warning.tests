// The warning that the sheet before --from may be from another set.
import server/scenarios { CommandResult, run_command }
import ../main { advice, increases, saved, sheet_and_key, taken, with_tool }

fn warning(name: Str) -> Text {
  "pattern-square: warning: {name}-question.svg may be from another set. {advice}\n"
}

test "carrying on a set without its level gives one warning" with scenarios {
  with_tool(() => {
    expect run_command("out --seed 7 --level hard -n 20").exit_code == 0
    expect run_command("out --seed 7 --from 21 -n 2")
      == CommandResult { stdout: "7-021 A\n7-022 A\n", stderr: warning("7-020") }
  })
}

// Carries on seed 49's set in "out", and returns any warning. In all else, the run has to do just
// what it does in an empty folder.
fn carry_on(options: Str, first: Int) -> Text {
  alone = run_command("empty --seed 49 {options} --from {first}")
  result = run_command("out --seed 49 {options} --from {first}")
  expect alone.exit_code == 0 and alone == CommandResult { ..result, stderr: "" }

  name = "49-{first.zero_pad(3)}"
  expect sheet_and_key("out", name) == sheet_and_key("empty", name)
  result.stderr
}

fn each_set() -> Str {
  each("", "--level hard", "--shape same", "--count sum", "--shading same", increases)
}

test "a run warns just if the sheet before it was made with other options" with scenarios {
  set_time_limit(120s)
  (before, now) = (each_set(), each_set())
  number = each(1, 91, 200, 201, 999_999)  // With three increases, 91 loses its original square.
  name = "49-{number.zero_pad(3)}"
  with_tool(() => {
    expect run_command("out --seed 49 {before} --from {number}").exit_code == 0
    files = sheet_and_key("out", name)
    expect carry_on(now, number + 1) == if now == before { "" } else { warning(name) }
    expect sheet_and_key("out", name) == files
  })
}

test "any change to the sheet before gives the warning" with scenarios {
  with_tool(() => {
    expect run_command("out --seed 49").exit_code == 0
    svg = saved("out/49-001-question.svg")
    changed: Text = each("", svg.first_bytes(svg.size - 1), svg + "\n", svg.replace("?", "!"))
    scenarios.write_file("out/49-001-question.svg", changed)
    expect carry_on("", 2) == warning("49-001")
  })
}

test "no other file gives the warning" with scenarios {
  (first, file) = each(
    (21, "49-019-question.svg"),
    (21, "49-020-key.svg"),
    (21, "48-020-question.svg"),
    (1, "49-000-question.svg"),
  )
  with_tool(() => {
    scenarios.write_file("out/{file}", "my own notes\n")
    expect carry_on("", first) == ""
  })
}

test "a sheet that can't be read gives no warning" with scenarios {
  with_tool(() => {
    expect run_command("out --seed 49 --level hard").exit_code == 0
    scenarios.main_host().edit_disk(disk => { disk.denied = ["out/49-001-question.svg"] })
    expect carry_on("", 2) == ""
  })
}

test "the warning comes first, even if the run is then refused" with scenarios {
  with_tool(() => {
    expect run_command("out --seed 7 --level hard -n 2").exit_code == 0
    expect run_command("out --seed 7 --from 2") == CommandResult {
      exit_code: 1,
      stderr: "{warning("7-001")}pattern-square: 7-002-question.svg {taken}",
    }
  })
}
