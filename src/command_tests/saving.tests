// Saving loose sheets when a file, another run or a failing disk is in the way.
import server/scenarios { CommandResult, check_concurrent, read_file, remove_file, run_command }
import ../main { saved, taken, with_tool }

test "another question of the same name replaces nothing, and leaves no wrong key" with scenarios {
  with_tool(() => {
    expect run_command("out --seed 5 --level easy").exit_code == 0
    before = (saved("out/5-001-question.svg"), saved("out/5-001-key.svg"))
    refusal = CommandResult { exit_code: 1, stderr: "pattern-square: 5-001-question.svg {taken}" }
    expect run_command("out --seed 5 --level hard") == refusal
    expect (saved("out/5-001-question.svg"), saved("out/5-001-key.svg")) == before

    remove_file("out/5-001-key.svg")
    expect run_command("out --seed 5 --level hard") == refusal
    expect read_file("out/5-001-key.svg") is none
  })
}

test "a question that can't be read isn't given another's key" with scenarios {
  with_tool(() => {
    expect run_command("out --seed 5 --level easy").exit_code == 0
    remove_file("out/5-001-key.svg")
    scenarios.main_host().edit_disk(disk => { disk.denied = ["out/5-001-question.svg"] })
    expect run_command("out --seed 5 --level hard") == CommandResult {
      exit_code: 1,
      stderr: "pattern-square: \"out/5-001-question.svg\": access is denied\n",
    }

    expect read_file("out/5-001-key.svg") is none
  })
}

test "a question isn't saved beside another question's key" with scenarios {
  with_tool(() => {
    expect run_command("out --seed 5 --level easy").exit_code == 0
    remove_file("out/5-001-question.svg")
    expect run_command("out --seed 5 --level hard")
      == CommandResult { exit_code: 1, stderr: "pattern-square: 5-001-key.svg {taken}" }
    expect read_file("out/5-001-question.svg") is none
  })
}

test "two runs that want the same name act as if one ran after the other" with scenarios {
  second = each("out --seed 5 --level easy", "out --seed 5 --level hard")
  with_tool(() => check_concurrent("out --seed 5 --level easy", second))
}

test "a run that's cut short leaves no question without its key" with scenarios {
  with_tool(() => {
    simulate(() => { _ = run_command("out --seed 5") })
    if read_file("out/5-001-question.svg") is some(svg) {
      expect svg.ends_with("</svg>\n") and saved("out/5-001-key.svg").ends_with("</svg>\n")
    }

    expect run_command("out --seed 5") == CommandResult { stdout: "5-001 F\n" }
  })
}

// Returns the first question of seed 5 and its key, if the question is there.
fn pair_in(folder: Str) -> (Text, Text?)? {
  (try read_file("{folder}/5-001-question.svg"), read_file("{folder}/5-001-key.svg"))
}

test "a run that's cut short, and then one at another level, never mix their files" with scenarios {
  with_tool(() => {
    expect run_command("easy --seed 5 --level easy").exit_code == 0
    expect run_command("hard --seed 5 --level hard").exit_code == 0
    simulate(() => { _ = run_command("out --seed 5 --level easy") })
    was_begun = read_file("out/5-001-key.svg") is not none
    expect run_command("out --seed 5 --level hard").exit_code == (if was_begun { 1 } else { 0 })
    if was_begun {
      expect pair_in("out") is none or pair_in("out") == pair_in("easy")
    } else {
      expect pair_in("out") == pair_in("hard")
    }
  })
}

test "a folder that can't be made exits with 1" with scenarios {
  with_tool(() => {
    expect run_command("plain")
      == CommandResult { exit_code: 1, stderr: "pattern-square: \"plain\": it isn't a folder\n" }
  })
}
