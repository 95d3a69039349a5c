// These tests run the real main on a simulated machine.
import server/scenarios { CommandResult, read_file, run_command }

fn with_tool(scene: fn()) { scenarios.run(main, autostart: false, scene) }

test "it saves the same drawing that it prints" with scenarios {
  with_tool(() => {
    printed = run_command("--seed 7").stdout
    expect printed.starts_with("<svg ") and printed.ends_with("</svg>\n")
    expect run_command("--seed 7 --out walk.svg") == CommandResult {}
    expect read_file("walk.svg") == printed
  })
}

test "a drawing that can't be saved is reported" with scenarios {
  with_tool(() => {
    expect run_command("--out missing/walk.svg") == CommandResult {
      exit_code: 1,
      stderr: "snowman: \"missing/walk.svg\": no such file or folder\n",
    }
  })
}
