// These tests run the real main on a simulated machine.
import server/scenarios { CommandResult, read_file, run_command }
import ./geometry { xy }
import ./reader { Page }

fn with_tool(scene: fn()) { scenarios.run(main, autostart: false, scene) }

test "it saves the same drawing that it prints" with scenarios {
  with_tool(() => {
    printed = run_command("--seed 7").stdout
    expect printed.starts_with("<svg ") and printed.ends_with("</svg>\n")
    expect run_command("--seed 7 --out walk.svg") == CommandResult {}
    expect read_file("walk.svg") == printed
  })
}

test "a drawing that can't be saved is reported" with scenarios {
  with_tool(() => {
    expect run_command("--out missing/walk.svg") == CommandResult {
      exit_code: 1,
      stderr: "snowman: \"missing/walk.svg\": no such file or folder\n",
    }
  })
}

test "the seed and the weather each change the drawing, and nothing else does" with scenarios {
  with_tool(() => {
    drawing = run_command("--seed 7 --weather mild").stdout
    expect run_command("-w mild -s 7").stdout == drawing
    expect run_command("--seed 8 --weather mild").stdout != drawing
    expect run_command("--seed 7 --weather brisk").stdout != drawing
  })
}

test "without a seed, it draws a new walk each time" with scenarios {
  with_tool(() => {
    (first, second) = (run_command(""), run_command(""))
    expect first.exit_code == 0 and second.exit_code == 0 and first.stdout != second.stdout
  })
}

fn read_lettering(drawing: Str) -> Page {
  group = drawing.cut_text("<g id=\"lettering\"").1 else panic("a drawing has lettering")
  reader.read_page(group.cut_text("</g>").0.lines().filter_map(row => {
    path = try (try row.strip_prefix("<path d=\"M")).strip_suffix("\"/>")
    path.split('L').map(pair => {
      [x, y] = pair.words().filter_map(word => word.to_float()) else panic("a point is two numbers")
      xy(x, y)
    })
  }))
}

test "what the title block says is enough to draw the same walk again" with scenarios {
  with_tool(() => {
    drawing = run_command(each("", "--weather scorching", "--seed=-9223372036854775808")).stdout
    page = read_lettering(drawing)
    (seed, weather) = (page.below(page.line("SEED")), page.below(page.line("WEATHER")))
    expect run_command("--seed={seed.text} --weather {weather.text.lower_ascii()}").stdout
      == drawing
  })
}

test "a bad option is refused, and nothing is drawn" with scenarios {
  with_tool(() => {
    for options in ["--weather drizzle", "--seed carrot", "--seed 9223372036854775808"] {
      outcome = run_command(options)
      expect outcome.exit_code == 2 and outcome.stdout == "" and outcome.stderr.contains("snowman")
    }
  })
}
