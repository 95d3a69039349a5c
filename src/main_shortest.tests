// Runs the command with --shortest.
import server/scenarios { CommandResult, run_command }
import ./machine { expect_plot, expect_refusal, group, saved, saved_files }
import ./main { with_tool }

fn strokes_in(drawing: Str) -> Int { drawing.count("<path ") }

// Counts the strokes in each saved file, apart from the trim marks.
fn saved_strokes() -> List<Int> {
  saved_files().map(name => {
    drawing = saved(name)
    marks = if drawing.contains("id=\"trim\"") { strokes_in(group(drawing, "trim")) } else { 0 }
    strokes_in(drawing) - marks
  })
}

test "--shortest 0.5 leaves out the specks" with scenarios {
  with_tool(() => {
    expect run_command("--seed 9 --weather brisk --shortest 0.5 --out walk.svg") == CommandResult {}
    expect saved_strokes() == [5119]
    drawing = saved("walk.svg")
    expect strokes_in(group(drawing, "shadows")) == 1232
    expect strokes_in(group(drawing, "furniture")) == 1086
    expect run_command("--seed 9 --weather brisk --shortest 0.5")
      == CommandResult { stdout: drawing }
  })
}

test "--shortest 2 leaves out the dashes too, but not their group" with scenarios {
  with_tool(() => {
    expect run_command("--seed 9 --weather brisk --shortest 2 --out walk.svg") == CommandResult {}
    expect saved_strokes() == [3421] and strokes_in(group(saved("walk.svg"), "lost-shadow")) == 0
  })
}

test "the parked van's shadow starts to go at --shortest 0.9, and is gone at 1" with scenarios {
  (shortest, dashes) = each(("0.8", 688), ("0.9", 294), ("1", 0))
  with_tool(() => {
    drawing = run_command("--seed 9 --weather brisk --shortest {shortest}").stdout
    expect strokes_in(group(drawing, "lost-shadow")) == dashes
  })
}

test "a plot's ink is that of the strokes that stay" with scenarios {
  with_tool(() => {
    expect_plot("--seed 526 --weather mild --shortest 1 --plot a2 --out walk.svg", [
      "walk-1.svg: whole, fine 15.4 m, medium 30.6 m, bold 5.4 m",
    ])
    expect saved_strokes() == [3646]
  })
}

test "a stroke is measured whole, before any cut" with scenarios {
  with_tool(() => {
    expect_plot("--seed 313 --weather mild --shortest 1.5 --plot a4 --out walk.svg", [
      "walk-1.svg: top left, fine 5.1 m, medium 10.4 m, bold 0.6 m",
      "walk-2.svg: top right, fine 3.9 m, medium 9.6 m, bold 0.9 m",
      "walk-3.svg: bottom left, fine 7.5 m, medium 7.6 m, bold 0.9 m",
      "walk-4.svg: bottom right, fine 3.7 m, medium 6.9 m, bold 2.9 m",
    ])
    expect saved_strokes() == [700, 920, 1277, 1126]
  })
}

// test/pieces.py adds up his line over these four pieces.
test "a walk with spirals of 1 mm can be plotted at --shortest 2" with scenarios {
  with_tool(() => {
    expect_plot("--seed 332 --weather scorching --shortest 2 --plot a4 --out walk.svg", [
      "walk-1.svg: top left, fine 2.9 m, medium 10.4 m, bold 0.7 m",
      "walk-2.svg: top right, fine 4.6 m, medium 9.0 m, bold 0.6 m",
      "walk-3.svg: bottom left, fine 4.3 m, medium 6.1 m, bold 2.2 m",
      "walk-4.svg: bottom right, fine 5.6 m, medium 6.7 m, bold 1.7 m",
    ])
  })
}

test "--shortest is refused unless it's a number from 0 to 2" with scenarios {
  with_tool(() => {
    expect_refusal("--seed 9 --shortest 2.01 --out walk.svg", ["--shortest"])
    expect_refusal("--seed 9 --shortest=-0.5", ["--shortest"])
    expect_refusal("--seed 9 --shortest thin --plot a3 --out walk.svg", ["--shortest"])
    for value in [" -0.5", " 2.001", " nan", " inf", " 0,5", " 0.5mm", "=", ""] {
      expect_refusal("--out walk.svg --shortest{value}", ["--shortest"])
    }
  })
}

test "the help gives --shortest, which has no one-letter form" with scenarios {
  with_tool(() => {
    expect run_command("--help").stdout.lines().any(row => row.trim().starts_with("--shortest MM"))
  })
}
