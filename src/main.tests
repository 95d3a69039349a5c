// These tests run the real main on a simulated machine.
import codec
import sha256
import server/scenarios {
  CommandResult, main_host, read_file, run_command, start_command, write_file,
}
import ./geometry { xy }
import ./reader { Page }

fn with_tool(scene: fn()) { scenarios.run(main, autostart: false, scene) }

test "it saves the same drawing that it prints" with scenarios {
  with_tool(() => {
    printed = run_command("--seed 7").stdout
    expect printed.starts_with("<svg ") and printed.ends_with("</svg>\n")
    expect run_command("--seed 7 --out walk.svg") == CommandResult {}
    expect read_file("walk.svg") == printed
  })
}

test "a drawing that can't be saved is reported" with scenarios {
  with_tool(() => {
    folders_before = folders()
    expect run_command("{each("", "--seed 7 ")}--out missing/walk.svg") == CommandResult {
      exit_code: 1,
      stderr: "snowman: \"missing/walk.svg\": no such file or folder\n",
    }

    expect saved_files() == [] and folders() == folders_before
  })
}

test "the seed and the weather each change the drawing, and nothing else does" with scenarios {
  with_tool(() => {
    drawing = run_command("--seed 7 --weather mild").stdout
    expect run_command("-w mild -s 7").stdout == drawing
    expect run_command("--seed 8 --weather mild").stdout != drawing
    expect run_command("--seed 7 --weather brisk").stdout != drawing
  })
}

test "without a seed, it draws a new walk each time" with scenarios {
  with_tool(() => {
    (first, second) = (run_command(""), run_command(""))
    expect first.exit_code == 0 and second.exit_code == 0 and first.stdout != second.stdout
  })
}

fn read_lettering(drawing: Str) -> Page {
  reader.read_page(group(drawing, "lettering").lines().filter_map(row => {
    path = try (try row.strip_prefix("<path d=\"M")).strip_suffix("\"/>")
    path.split('L').map(pair => {
      [x, y] = pair.words().filter_map(word => word.to_float()) else panic("a point is two numbers")
      xy(x, y)
    })
  }))
}

test "what the title block says is enough to draw the same walk again" with scenarios {
  with_tool(() => {
    drawing = run_command(each("", "--weather scorching", "--seed=-9223372036854775808")).stdout
    page = read_lettering(drawing)
    (seed, weather) = (page.below(page.line("SEED")), page.below(page.line("WEATHER")))
    expect run_command("--seed={seed.text} --weather {weather.text.lower_ascii()}").stdout
      == drawing
  })
}

test "a bad option is refused, and nothing is drawn" with scenarios {
  with_tool(() => {
    for options in ["--weather drizzle", "--seed carrot", "--seed 9223372036854775808"] {
      outcome = run_command(options)
      expect outcome.exit_code == 2 and outcome.stdout == "" and outcome.stderr.contains("snowman")
    }
  })
}

fn saved_files() -> List<Text> {
  var names = List<Text>()
  main_host().edit_disk(disk => { names = disk.files.keys() })
  names.sorted()
}

fn folders() -> List<Text> {
  var names = List<Text>()
  main_host().edit_disk(disk => { names = disk.folders.keys() })
  names
}

fn expect_plot(options: Str, lines: [Str]) {
  expect run_command(options) == CommandResult { stdout: lines.join("\n") + "\n" }
  expect saved_files() == lines.map(line => "{line.cut(':').0}")
}

test "at a2, it saves one numbered piece" with scenarios {
  with_tool(() => expect_plot("--seed 526 --weather mild --plot a2 --out walk.svg", [
    "walk-1.svg: whole, fine 16.1 m, medium 30.9 m, bold 5.4 m",
  ]))
}

test "at a3, it saves two pieces" with scenarios {
  with_tool(() => expect_plot("--seed 9 --weather brisk --plot a3 --out walk.svg", [
    "walk-1.svg: left, fine 11.2 m, medium 17.0 m, bold 1.6 m",
    "walk-2.svg: right, fine 6.8 m, medium 18.2 m, bold 3.7 m",
  ]))
}

test "at a4, it saves four pieces" with scenarios {
  with_tool(() => expect_plot("--seed 222 --weather scorching --plot a4 --out walk.svg", [
    "walk-1.svg: top left, fine 4.2 m, medium 8.3 m, bold 0.7 m",
    "walk-2.svg: top right, fine 3.6 m, medium 10.6 m, bold 1.0 m",
    "walk-3.svg: bottom left, fine 6.3 m, medium 6.8 m, bold 1.0 m",
    "walk-4.svg: bottom right, fine 3.5 m, medium 6.7 m, bold 2.9 m",
  ]))
}

test "--out needs no extension, and an old piece is replaced" with scenarios {
  with_tool(() => {
    write_file("plans.v2/monday-1.svg", "an old piece\n")
    expect_plot("-s 5 -w mild -p a3 -o plans.v2/monday", [
      "plans.v2/monday-1.svg: left, fine 7.5 m, medium 17.9 m, bold 3.1 m",
      "plans.v2/monday-2.svg: right, fine 10.3 m, medium 16.3 m, bold 2.5 m",
    ])
    expect read_file("plans.v2/monday-1.svg") is some(text) and text.starts_with("<svg ")
  })
}

test "only .svg is taken off --out, and other files are left alone" with scenarios {
  with_tool(() => {
    for name in ["walk.v2", "walk.v2-2.svg"] { write_file(name, "kept") }
    expect run_command("-s 9 -p a2 -o {each("walk.v2", "walk.v2.svg")}").exit_code == 0
    expect saved_files() == ["walk.v2", "walk.v2-1.svg", "walk.v2-2.svg"]
    expect read_file("walk.v2") == "kept" and read_file("walk.v2-2.svg") == "kept"
  })
}

test "any other extension stays in the pieces' names" with scenarios {
  with_tool(() => expect_plot("--seed 7 --plot a3 --out walk.v2", [
    "walk.v2-1.svg: left, fine 11.8 m, medium 14.5 m, bold 1.7 m",
    "walk.v2-2.svg: right, fine 7.1 m, medium 16.1 m, bold 4.0 m",
  ]))
}

test "the lowest seed can be plotted" with scenarios {
  with_tool(() => {
    expect_plot("--seed=-9223372036854775808 --weather scorching --plot a2 --out walk.svg", [
      "walk-1.svg: whole, fine 18.5 m, medium 32.5 m, bold 5.6 m",
    ])
  })
}

test "so can a seed whose first street has no room for the hat" with scenarios {
  with_tool(() => expect_plot("--seed 800248 --weather scorching --plot a3 --out walk.svg", [
    "walk-1.svg: left, fine 11.7 m, medium 15.7 m, bold 1.7 m",
    "walk-2.svg: right, fine 6.7 m, medium 17.4 m, bold 3.9 m",
  ]))
}

test "it stops at a piece that can't be saved, and the earlier ones stay" with scenarios {
  with_tool(() => {
    write_file("walk-2.svg/keep.txt", "a folder is in the way\n")
    outcome = run_command("--seed 526 --weather mild --plot a4 --out walk.svg")
    expect outcome.exit_code == 1 and outcome.stderr.contains("walk-2.svg")
    expect outcome.stdout == "walk-1.svg: top left, fine 3.7 m, medium 7.7 m, bold 0.7 m\n"
    expect saved_files() == ["walk-1.svg", "walk-2.svg/keep.txt"]
  })
}

const old_piece = "an old piece\n"

fn is_drawing(name: Str) -> Bool { saved(name).starts_with("<svg ") }

test "it warns of each piece that's left over from a larger plot" with scenarios {
  with_tool(() => {
    for name in ["walk-3.svg", "walk-4.svg"] { write_file(name, old_piece) }
    expect run_command("--seed 9 --weather brisk --plot a3 --out walk.svg") == CommandResult {
      stdout: "walk-1.svg: left, fine 11.2 m, medium 17.0 m, bold 1.6 m\n"
        + "walk-2.svg: right, fine 6.8 m, medium 18.2 m, bold 3.7 m\n",
      stderr: "snowman: walk-3.svg is left over from an earlier plot\n"
        + "snowman: walk-4.svg is left over from an earlier plot\n",
    }

    expect saved("walk-3.svg") == old_piece and saved("walk-4.svg") == old_piece
  })
}

test "a leftover is found past a gap, but not past the fourth piece" with scenarios {
  with_tool(() => {
    for name in ["plans/walk-1.svg", "plans/walk-4.svg"] { write_file(name, old_piece) }
    write_file("plans/walk-5.svg", "not a piece\n")
    expect run_command("--seed 526 --weather mild --plot a2 --out plans/walk") == CommandResult {
      stdout: "plans/walk-1.svg: whole, fine 16.1 m, medium 30.9 m, bold 5.4 m\n",
      stderr: "snowman: plans/walk-4.svg is left over from an earlier plot\n",
    }

    expect is_drawing("plans/walk-1.svg")
    expect saved("plans/walk-4.svg") == old_piece and saved("plans/walk-5.svg") == "not a piece\n"
  })
}

test "a folder with a piece's name is a leftover too" with scenarios {
  with_tool(() => {
    write_file("walk-3.svg/keep.txt", "a folder has a piece's name\n")
    outcome = run_command("--seed 77001 --weather scorching --plot a2 --out walk.svg")
    expect outcome == CommandResult {
      stdout: "walk-1.svg: whole, fine 18.0 m, medium 32.9 m, bold 5.6 m\n",
      stderr: "snowman: walk-3.svg is left over from an earlier plot\n",
    }

    expect saved_files() == ["walk-1.svg", "walk-3.svg/keep.txt"]
    expect saved("walk-3.svg/keep.txt") == "a folder has a piece's name\n"
  })
}

test "it warns of a leftover beyond a piece that can't be saved" with scenarios {
  with_tool(() => {
    write_file("walk-2.svg/keep.txt", "a folder is in the way\n")
    write_file("walk-4.svg", old_piece)
    outcome = run_command("--seed 526 --weather mild --plot a4 --out walk.svg")
    expect outcome.exit_code == 1
    expect outcome.stdout == "walk-1.svg: top left, fine 3.7 m, medium 7.7 m, bold 0.7 m\n"
    [failure, warning] = outcome.stderr.lines() else panic("there's an error and a warning")
    expect failure.starts_with("snowman: \"walk-2.svg\": ")
    expect warning == "snowman: walk-4.svg is left over from an earlier plot"
    expect saved("walk-4.svg") == old_piece
  })
}

const all_pieces = ["walk-1.svg", "walk-2.svg", "walk-3.svg", "walk-4.svg"]

test "there's no warning when every old piece is replaced" with scenarios {
  with_tool(() => {
    for name in all_pieces { write_file(name, old_piece) }
    expect_plot("--seed 222 --weather scorching --plot a4 --out walk.svg", [
      "walk-1.svg: top left, fine 4.2 m, medium 8.3 m, bold 0.7 m",
      "walk-2.svg: top right, fine 3.6 m, medium 10.6 m, bold 1.0 m",
      "walk-3.svg: bottom left, fine 6.3 m, medium 6.8 m, bold 1.0 m",
      "walk-4.svg: bottom right, fine 3.5 m, medium 6.7 m, bold 2.9 m",
    ])
    expect all_pieces.all(is_drawing)
  })
}

test "every piece is saved though standard output has closed" with scenarios {
  with_tool(() => {
    for name in all_pieces { write_file(name, old_piece) }
    tool = start_command("--seed 2 --plot a4 --out walk.svg")
    tool.close_output()
    expect tool.wait_for_exit(60s) == 141 and tool.stderr() == ""
    expect all_pieces.all(is_drawing)
  })
}

test "there's a number for each piece of the size that has most, and no more" {
  expect pieces.PaperSize.all.map(size => pieces.cut_up([], size).size).max() == piece_numbers.size
}

// Plots a blank sheet, which is quick enough to do hundreds of times.
fn plot_blank_sheet() -> u8 {
  options = cli.read<Options>("snowman") catch e { return cli.report(e) }
  (some(size), some(out)) = (options.plot, options.out) else panic("it's a plot")
  save_pieces(pieces.cut_up([], size), piece_paths(out.setting()))
}

// What has a piece's name before a run. A folder can't be saved over.
type Earlier = nothing | piece | folder

test "whatever was there, each piece's name is left free, saved or named on standard error"
    with scenarios {
  set_time_limit(120s)
  (size, count) = each(("a2", 1), ("a3", 2), ("a4", 4))
  earlier = all_pieces.list().map(_ => each(Earlier.all))
  is_closed = each(false, true)
  scenarios.run(plot_blank_sheet, autostart: false, () => {
    for at, name in all_pieces {
      if earlier[at] is :piece { write_file(name, old_piece) }
      if earlier[at] is :folder { write_file("{name}/keep.txt", old_piece) }
    }

    tool = start_command("--plot {size} --out walk.svg")
    if is_closed { tool.close_output() }
    exit_code = tool.wait_for_exit(60s)

    // Only a piece that can't be saved stops the saving.
    blocked = earlier[..count].find(:folder)
    saved_count = blocked else count
    var messages = ""
    for at, name in all_pieces {
      if at < saved_count {
        expect is_drawing(name)
      } else if earlier[at] is :nothing {
        expect read_file(name) is none
      } else {
        expect saved(if earlier[at] is :folder { "{name}/keep.txt" } else { "{name}" }) == old_piece
        messages.add(
          if blocked == at {
            "snowman: \"{name}\": it's a folder\n"
          } else {
            "snowman: {name} is left over from an earlier plot\n"
          }
        )
      }
    }

    expect tool.stderr() == messages
    if not is_closed {
      expect exit_code == if blocked is none { 0 } else { 1 }
      expect tool.stdout().lines().map(line => line.cut(':').0) == all_pieces[..saved_count]
    }
  })
}

test "a name that can't be looked at is reported, and the plot still succeeds" with scenarios {
  scenarios.run(plot_blank_sheet, autostart: false, () => {
    write_file("walk-3.svg", old_piece)
    main_host().edit_disk(disk => { disk.denied = ["walk-3.svg"] })
    expect run_command("--plot a2 --out walk.svg") == CommandResult {
      stdout: "walk-1.svg: whole, fine 0.0 m, medium 0.0 m, bold 0.0 m\n",
      stderr: "snowman: can't look for a leftover: \"walk-3.svg\": access is denied\n",
    }
  })
}

test "a name that's too long for any file gets just the one error" with scenarios {
  scenarios.run(plot_blank_sheet, autostart: false, () => {
    outcome = run_command("--plot a2 --out {"w".repeat(300)}")
    expect outcome.exit_code == 1 and outcome.stderr.lines().size == 1
  })
}

fn expect_refusal(options: Str, words: [Str]) {
  folders_before = folders()
  outcome = run_command(options)
  expect outcome.exit_code == 2 and outcome.stdout == ""
  expect saved_files() == [] and folders() == folders_before
  for word in words { expect outcome.stderr.contains(word) }
}

test "a refusal says what's wrong with the weather or the seed" with scenarios {
  with_tool(() => {
    expect_refusal("--seed 9 --weather drizzle --out walk.svg", ["brisk", "mild", "scorching"])
    expect_refusal("--seed 9223372036854775808 --out walk.svg", ["--seed"])
  })
}

test "--plot is refused without --out, or with an unknown size" with scenarios {
  with_tool(() => {
    expect_refusal("--seed 9 --plot a3", ["--out"])
    expect_refusal("--seed 9 --plot a5 --out walk.svg", ["a2", "a3", "a4"])
  })
}

test "the help gives --plot and its sizes" with scenarios {
  with_tool(() => {
    help = run_command("--help").stdout
    for word in ["-p, --plot SIZE", "a2", "a3", "a4"] { expect help.contains(word) }
  })
}

fn saved(name: Str) -> Text { read_file(name) else panic("{name} was saved") }

fn group(drawing: Str, id: Str) -> Str {
  (drawing.cut_text("<g id=\"{id}\"").1 else panic("there's a group {id}")).cut_text("</g>").0
}

fn strokes_in(drawing: Str) -> Int { drawing.count("<path ") }

// Counts the strokes in each saved file, apart from the trim marks.
fn saved_strokes() -> List<Int> {
  saved_files().map(name => {
    drawing = saved(name)
    marks = if drawing.contains("id=\"trim\"") { strokes_in(group(drawing, "trim")) } else { 0 }
    strokes_in(drawing) - marks
  })
}

test "--shortest 0.5 leaves out the specks" with scenarios {
  with_tool(() => {
    expect run_command("--seed 9 --weather brisk --shortest 0.5 --out walk.svg") == CommandResult {}
    expect saved_strokes() == [5119]
    drawing = saved("walk.svg")
    expect strokes_in(group(drawing, "shadows")) == 1232
    expect strokes_in(group(drawing, "furniture")) == 1086
    expect run_command("--seed 9 --weather brisk --shortest 0.5")
      == CommandResult { stdout: drawing }
  })
}

test "--shortest 2 leaves out the dashes too, but not their group" with scenarios {
  with_tool(() => {
    expect run_command("--seed 9 --weather brisk --shortest 2 --out walk.svg") == CommandResult {}
    expect saved_strokes() == [3421] and strokes_in(group(saved("walk.svg"), "lost-shadow")) == 0
  })
}

test "the parked van's shadow starts to go at --shortest 0.9, and is gone at 1" with scenarios {
  (shortest, dashes) = each(("0.8", 688), ("0.9", 294), ("1", 0))
  with_tool(() => {
    drawing = run_command("--seed 9 --weather brisk --shortest {shortest}").stdout
    expect strokes_in(group(drawing, "lost-shadow")) == dashes
  })
}

fn fingerprint(drawing: Str) -> Text { codec.hex(sha256.sha256(drawing)[..8]) }

// The fingerprints are of files from before there was a --shortest.
test "nothing changes without --shortest, or with 0" with scenarios {
  with_tool(() => {
    options = "--seed 9 --weather brisk{each("", " --shortest 0")}"
    expect fingerprint(run_command(options).stdout) == "564a18aa678a9e16"
    expect_plot("{options} --plot a3 --out walk.svg", [
      "walk-1.svg: left, fine 11.2 m, medium 17.0 m, bold 1.6 m",
      "walk-2.svg: right, fine 6.8 m, medium 18.2 m, bold 3.7 m",
    ])
    expect saved_files().map(name => fingerprint(saved(name)))
      == ["130b228a12778d6b", "3983091b48452931"]
  })
}

// The fingerprints are of files from before anything kept clear of signs or of his head.
test "a sheet that's just over 3 mm clear of a fault stays as it was" with scenarios {
  (options, as_it_was) = each(
    ("--seed 505 --weather brisk", "b706920f6362c3c2"),      // lettering is near a sign
    ("--seed 742 --weather brisk", "0770781590acc576"),      // a leader is
    ("--seed 28 --weather mild", "e30c7ca70e13ffad"),        // a dimension's own line crosses one
    ("--seed 436 --weather scorching", "e4af41e0119904a1"),  // the hat is nearly above him
  )
  with_tool(() => { expect fingerprint(run_command(options).stdout) == as_it_was })
}

test "a plot's ink is that of the strokes that stay" with scenarios {
  with_tool(() => {
    expect_plot("--seed 526 --weather mild --shortest 1 --plot a2 --out walk.svg", [
      "walk-1.svg: whole, fine 15.4 m, medium 30.6 m, bold 5.4 m",
    ])
    expect saved_strokes() == [3646]
  })
}

test "a stroke is measured whole, before any cut" with scenarios {
  with_tool(() => {
    expect_plot("--seed 313 --weather mild --shortest 1.5 --plot a4 --out walk.svg", [
      "walk-1.svg: top left, fine 5.1 m, medium 10.4 m, bold 0.6 m",
      "walk-2.svg: top right, fine 3.9 m, medium 9.6 m, bold 0.9 m",
      "walk-3.svg: bottom left, fine 7.5 m, medium 7.6 m, bold 0.9 m",
      "walk-4.svg: bottom right, fine 3.7 m, medium 6.9 m, bold 2.9 m",
    ])
    expect saved_strokes() == [700, 920, 1277, 1126]
  })
}

// test/pieces.py adds up his line over these four pieces.
test "a walk with spirals of 1 mm can be plotted at --shortest 2" with scenarios {
  with_tool(() => {
    expect_plot("--seed 332 --weather scorching --shortest 2 --plot a4 --out walk.svg", [
      "walk-1.svg: top left, fine 2.9 m, medium 10.4 m, bold 0.7 m",
      "walk-2.svg: top right, fine 4.6 m, medium 9.0 m, bold 0.6 m",
      "walk-3.svg: bottom left, fine 4.3 m, medium 6.1 m, bold 2.2 m",
      "walk-4.svg: bottom right, fine 5.6 m, medium 6.7 m, bold 1.7 m",
    ])
  })
}

test "--shortest is refused unless it's a number from 0 to 2" with scenarios {
  with_tool(() => {
    expect_refusal("--seed 9 --shortest 2.01 --out walk.svg", ["--shortest"])
    expect_refusal("--seed 9 --shortest=-0.5", ["--shortest"])
    expect_refusal("--seed 9 --shortest thin --plot a3 --out walk.svg", ["--shortest"])
    for value in [" -0.5", " 2.001", " nan", " inf", " 0,5", " 0.5mm", "=", ""] {
      expect_refusal("--out walk.svg --shortest{value}", ["--shortest"])
    }
  })
}

test "the help gives --shortest, which has no one-letter form" with scenarios {
  with_tool(() => {
    expect run_command("--help").stdout.lines().any(row => row.trim().starts_with("--shortest MM"))
  })
}
