// Runs the command with --plot.
import server/scenarios { read_file, run_command, write_file }
import ./machine { expect_plot, expect_refusal, saved_files }
import ./main { with_tool }

test "at a2, it saves one numbered piece" with scenarios {
  with_tool(() => expect_plot("--seed 526 --weather mild --plot a2 --out walk.svg", [
    "walk-1.svg: whole, fine 16.1 m, medium 30.9 m, bold 5.4 m",
  ]))
}

test "at a3, it saves two pieces" with scenarios {
  with_tool(() => expect_plot("--seed 9 --weather brisk --plot a3 --out walk.svg", [
    "walk-1.svg: left, fine 11.2 m, medium 17.0 m, bold 1.6 m",
    "walk-2.svg: right, fine 6.8 m, medium 18.2 m, bold 3.7 m",
  ]))
}

test "at a4, it saves four pieces" with scenarios {
  with_tool(() => expect_plot("--seed 222 --weather scorching --plot a4 --out walk.svg", [
    "walk-1.svg: top left, fine 4.2 m, medium 8.3 m, bold 0.7 m",
    "walk-2.svg: top right, fine 3.6 m, medium 10.6 m, bold 1.0 m",
    "walk-3.svg: bottom left, fine 6.3 m, medium 6.8 m, bold 1.0 m",
    "walk-4.svg: bottom right, fine 3.5 m, medium 6.7 m, bold 2.9 m",
  ]))
}

test "the lowest seed can be plotted" with scenarios {
  with_tool(() => {
    expect_plot("--seed=-9223372036854775808 --weather scorching --plot a2 --out walk.svg", [
      "walk-1.svg: whole, fine 18.5 m, medium 32.5 m, bold 5.6 m",
    ])
  })
}

test "so can a seed whose first street has no room for the hat" with scenarios {
  with_tool(() => expect_plot("--seed 800248 --weather scorching --plot a3 --out walk.svg", [
    "walk-1.svg: left, fine 11.7 m, medium 15.7 m, bold 1.7 m",
    "walk-2.svg: right, fine 6.7 m, medium 17.4 m, bold 3.9 m",
  ]))
}

test "--out needs no extension, and an old piece is replaced" with scenarios {
  with_tool(() => {
    write_file("plans.v2/monday-1.svg", "an old piece\n")
    expect_plot("-s 5 -w mild -p a3 -o plans.v2/monday", [
      "plans.v2/monday-1.svg: left, fine 7.5 m, medium 17.9 m, bold 3.1 m",
      "plans.v2/monday-2.svg: right, fine 10.3 m, medium 16.3 m, bold 2.5 m",
    ])
    expect read_file("plans.v2/monday-1.svg") is some(text) and text.starts_with("<svg ")
  })
}

test "only .svg is taken off --out, and other files are left alone" with scenarios {
  with_tool(() => {
    for name in ["walk.v2", "walk.v2-2.svg"] { write_file(name, "kept") }
    expect run_command("-s 9 -p a2 -o {each("walk.v2", "walk.v2.svg")}").exit_code == 0
    expect saved_files() == ["walk.v2", "walk.v2-1.svg", "walk.v2-2.svg"]
    expect read_file("walk.v2") == "kept" and read_file("walk.v2-2.svg") == "kept"
  })
}

test "any other extension stays in the pieces' names" with scenarios {
  with_tool(() => expect_plot("--seed 7 --plot a3 --out walk.v2", [
    "walk.v2-1.svg: left, fine 11.8 m, medium 14.5 m, bold 1.7 m",
    "walk.v2-2.svg: right, fine 7.1 m, medium 16.1 m, bold 4.0 m",
  ]))
}

test "it stops at a piece that can't be saved, and the earlier ones stay" with scenarios {
  with_tool(() => {
    write_file("walk-2.svg/keep.txt", "a folder is in the way\n")
    outcome = run_command("--seed 526 --weather mild --plot a4 --out walk.svg")
    expect outcome.exit_code == 1 and outcome.stderr.contains("walk-2.svg")
    expect outcome.stdout == "walk-1.svg: top left, fine 3.7 m, medium 7.7 m, bold 0.7 m\n"
    expect saved_files() == ["walk-1.svg", "walk-2.svg/keep.txt"]
  })
}

test "--plot is refused without --out, or with an unknown size" with scenarios {
  with_tool(() => {
    expect_refusal("--seed 9 --plot a3", ["--out"])
    expect_refusal("--seed 9 --plot a5 --out walk.svg", ["a2", "a3", "a4"])
  })
}

test "the help gives --plot and its sizes" with scenarios {
  with_tool(() => {
    help = run_command("--help").stdout
    for word in ["-p, --plot SIZE", "a2", "a3", "a4"] { expect help.contains(word) }
  })
}
