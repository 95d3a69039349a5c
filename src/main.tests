// These tests run the real main on a simulated machine, and are about the plain sheet. Those of
// --plot, its leftovers, --shortest and the pinned files are in main_*.tests.
import server/scenarios { CommandResult, read_file, run_command }
import ./geometry { xy }
import ./machine { expect_refusal, folders, group, saved_files }
import ./reader { Page }

pub fn with_tool(scene: fn()) { scenarios.run(main, autostart: false, scene) }

fn plot_blank_sheet() -> u8 {
  options = cli.read<Options>("snowman") catch e { return cli.report(e) }
  (some(size), some(out)) = (options.plot, options.out) else panic("it's a plot")
  save_pieces(pieces.cut_up([], size), piece_paths(out.setting()))
}

// The command plots a blank sheet here, which is quick enough to do hundreds of times.
pub fn with_blank_plot(scene: fn()) { scenarios.run(plot_blank_sheet, autostart: false, scene) }

test "there's a number for each piece of the size that has most, and no more" {
  expect pieces.PaperSize.all.map(size => pieces.cut_up([], size).size).max() == piece_numbers.size
}

test "it saves the same drawing that it prints" with scenarios {
  with_tool(() => {
    printed = run_command("--seed 7").stdout
    expect printed.starts_with("<svg ") and printed.ends_with("</svg>\n")
    expect run_command("--seed 7 --out walk.svg") == CommandResult {}
    expect read_file("walk.svg") == printed
  })
}

test "a drawing that can't be saved is reported" with scenarios {
  with_tool(() => {
    folders_before = folders()
    expect run_command("{each("", "--seed 7 ")}--out missing/walk.svg") == CommandResult {
      exit_code: 1,
      stderr: "snowman: \"missing/walk.svg\": no such file or folder\n",
    }

    expect saved_files() == [] and folders() == folders_before
  })
}

test "the seed and the weather each change the drawing, and nothing else does" with scenarios {
  with_tool(() => {
    drawing = run_command("--seed 7 --weather mild").stdout
    expect run_command("-w mild -s 7").stdout == drawing
    expect run_command("--seed 8 --weather mild").stdout != drawing
    expect run_command("--seed 7 --weather brisk").stdout != drawing
  })
}

test "without a seed, it draws a new walk each time" with scenarios {
  with_tool(() => {
    (first, second) = (run_command(""), run_command(""))
    expect first.exit_code == 0 and second.exit_code == 0 and first.stdout != second.stdout
  })
}

fn read_lettering(drawing: Str) -> Page {
  reader.read_page(group(drawing, "lettering").lines().filter_map(row => {
    path = try (try row.strip_prefix("<path d=\"M")).strip_suffix("\"/>")
    path.split('L').map(pair => {
      [x, y] = pair.words().filter_map(word => word.to_float()) else panic("a point is two numbers")
      xy(x, y)
    })
  }))
}

test "what the title block says is enough to draw the same walk again" with scenarios {
  with_tool(() => {
    drawing = run_command(each("", "--weather scorching", "--seed=-9223372036854775808")).stdout
    page = read_lettering(drawing)
    (seed, weather) = (page.below(page.line("SEED")), page.below(page.line("WEATHER")))
    expect run_command("--seed={seed.text} --weather {weather.text.lower_ascii()}").stdout
      == drawing
  })
}

test "a bad option is refused, and nothing is drawn" with scenarios {
  with_tool(() => {
    for options in ["--weather drizzle", "--seed carrot", "--seed 9223372036854775808"] {
      outcome = run_command(options)
      expect outcome.exit_code == 2 and outcome.stdout == "" and outcome.stderr.contains("snowman")
    }
  })
}

test "a refusal says what's wrong with the weather or the seed" with scenarios {
  with_tool(() => {
    expect_refusal("--seed 9 --weather drizzle --out walk.svg", ["brisk", "mild", "scorching"])
    expect_refusal("--seed 9223372036854775808 --out walk.svg", ["--seed"])
  })
}
