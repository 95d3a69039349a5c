// These tests run the real main on a simulated machine.
import server/scenarios { CommandResult, read_file, run_command }

fn with_tool(scene: fn()) { scenarios.run(main, autostart: false, scene) }

test "it saves the same drawing that it prints" with scenarios {
  with_tool(() => {
    printed = run_command("--seed 7").stdout
    expect printed.starts_with("<svg ") and printed.ends_with("</svg>\n")
    expect run_command("--seed 7 --out walk.svg") == CommandResult {}
    expect read_file("walk.svg") == printed
  })
}

test "a drawing that can't be saved is reported" with scenarios {
  with_tool(() => {
    expect run_command("--out missing/walk.svg") == CommandResult {
      exit_code: 1,
      stderr: "snowman: \"missing/walk.svg\": no such file or folder\n",
    }
  })
}

test "the seed and the weather each change the drawing, and nothing else does" with scenarios {
  with_tool(() => {
    drawing = run_command("--seed 7 --weather mild").stdout
    expect run_command("-w mild -s 7").stdout == drawing
    expect run_command("--seed 8 --weather mild").stdout != drawing
    expect run_command("--seed 7 --weather brisk").stdout != drawing
  })
}

test "without a seed, it draws a new walk each time" with scenarios {
  with_tool(() => {
    (first, second) = (run_command(""), run_command(""))
    expect first.exit_code == 0 and second.exit_code == 0 and first.stdout != second.stdout
  })
}

test "a bad option is refused, and nothing is drawn" with scenarios {
  with_tool(() => {
    for options in ["--weather drizzle", "--seed carrot", "--seed 9223372036854775808"] {
      outcome = run_command(options)
      expect outcome.exit_code == 2 and outcome.stdout == "" and outcome.stderr.contains("snowman")
    }
  })
}
