// Runs the command with --plot, where something already has a piece's name.
import server/scenarios {
  CommandResult, main_host, read_file, run_command, start_command, write_file,
}
import ./machine { expect_plot, saved, saved_files }
import ./main { with_blank_plot, with_tool }

const old_piece = "an old piece\n"
const all_pieces = ["walk-1.svg", "walk-2.svg", "walk-3.svg", "walk-4.svg"]

fn is_drawing(name: Str) -> Bool { saved(name).starts_with("<svg ") }

test "it warns of each piece that's left over from a larger plot" with scenarios {
  with_tool(() => {
    for name in ["walk-3.svg", "walk-4.svg"] { write_file(name, old_piece) }
    expect run_command("--seed 9 --weather brisk --plot a3 --out walk.svg") == CommandResult {
      stdout: "walk-1.svg: left, fine 11.2 m, medium 17.0 m, bold 1.6 m\n"
        + "walk-2.svg: right, fine 6.8 m, medium 18.2 m, bold 3.7 m\n",
      stderr: "snowman: walk-3.svg is left over from an earlier plot\n"
        + "snowman: walk-4.svg is left over from an earlier plot\n",
    }

    expect saved("walk-3.svg") == old_piece and saved("walk-4.svg") == old_piece
  })
}

test "a leftover is found past a gap, but not past the fourth piece" with scenarios {
  with_tool(() => {
    for name in ["plans/walk-1.svg", "plans/walk-4.svg"] { write_file(name, old_piece) }
    write_file("plans/walk-5.svg", "not a piece\n")
    expect run_command("--seed 526 --weather mild --plot a2 --out plans/walk") == CommandResult {
      stdout: "plans/walk-1.svg: whole, fine 16.1 m, medium 30.9 m, bold 5.4 m\n",
      stderr: "snowman: plans/walk-4.svg is left over from an earlier plot\n",
    }

    expect is_drawing("plans/walk-1.svg")
    expect saved("plans/walk-4.svg") == old_piece and saved("plans/walk-5.svg") == "not a piece\n"
  })
}

test "a folder with a piece's name is a leftover too" with scenarios {
  with_tool(() => {
    write_file("walk-3.svg/keep.txt", "a folder has a piece's name\n")
    outcome = run_command("--seed 77001 --weather scorching --plot a2 --out walk.svg")
    expect outcome == CommandResult {
      stdout: "walk-1.svg: whole, fine 18.0 m, medium 32.9 m, bold 5.6 m\n",
      stderr: "snowman: walk-3.svg is left over from an earlier plot\n",
    }

    expect saved_files() == ["walk-1.svg", "walk-3.svg/keep.txt"]
    expect saved("walk-3.svg/keep.txt") == "a folder has a piece's name\n"
  })
}

test "it warns of a leftover beyond a piece that can't be saved" with scenarios {
  with_tool(() => {
    write_file("walk-2.svg/keep.txt", "a folder is in the way\n")
    write_file("walk-4.svg", old_piece)
    outcome = run_command("--seed 526 --weather mild --plot a4 --out walk.svg")
    expect outcome.exit_code == 1
    expect outcome.stdout == "walk-1.svg: top left, fine 3.7 m, medium 7.7 m, bold 0.7 m\n"
    [failure, warning] = outcome.stderr.lines() else panic("there's an error and a warning")
    expect failure.starts_with("snowman: \"walk-2.svg\": ")
    expect warning == "snowman: walk-4.svg is left over from an earlier plot"
    expect saved("walk-4.svg") == old_piece
  })
}

test "there's no warning when every old piece is replaced" with scenarios {
  with_tool(() => {
    for name in all_pieces { write_file(name, old_piece) }
    expect_plot("--seed 222 --weather scorching --plot a4 --out walk.svg", [
      "walk-1.svg: top left, fine 4.2 m, medium 8.3 m, bold 0.7 m",
      "walk-2.svg: top right, fine 3.6 m, medium 10.6 m, bold 1.0 m",
      "walk-3.svg: bottom left, fine 6.3 m, medium 6.8 m, bold 1.0 m",
      "walk-4.svg: bottom right, fine 3.5 m, medium 6.7 m, bold 2.9 m",
    ])
    expect all_pieces.all(is_drawing)
  })
}

test "every piece is saved though standard output has closed" with scenarios {
  with_tool(() => {
    for name in all_pieces { write_file(name, old_piece) }
    tool = start_command("--seed 2 --plot a4 --out walk.svg")
    tool.close_output()
    expect tool.wait_for_exit(60s) == 141 and tool.stderr() == ""
    expect all_pieces.all(is_drawing)
  })
}

// What has a piece's name before a run. A folder can't be saved over.
type Earlier = nothing | piece | folder

test "whatever was there, each piece's name is left free, saved or named on standard error"
    with scenarios {
  set_time_limit(120s)
  (size, count) = each(("a2", 1), ("a3", 2), ("a4", 4))
  earlier = all_pieces.list().map(_ => each(Earlier.all))
  is_closed = each(false, true)
  with_blank_plot(() => {
    for at, name in all_pieces {
      if earlier[at] is :piece { write_file(name, old_piece) }
      if earlier[at] is :folder { write_file("{name}/keep.txt", old_piece) }
    }

    tool = start_command("--plot {size} --out walk.svg")
    if is_closed { tool.close_output() }
    exit_code = tool.wait_for_exit(60s)

    // Only a piece that can't be saved stops the saving.
    blocked = earlier[..count].find(:folder)
    saved_count = blocked else count
    var messages = ""
    for at, name in all_pieces {
      if at < saved_count {
        expect is_drawing(name)
      } else if earlier[at] is :nothing {
        expect read_file(name) is none
      } else {
        expect saved(if earlier[at] is :folder { "{name}/keep.txt" } else { "{name}" }) == old_piece
        messages.add(
          if blocked == at {
            "snowman: \"{name}\": it's a folder\n"
          } else {
            "snowman: {name} is left over from an earlier plot\n"
          }
        )
      }
    }

    expect tool.stderr() == messages
    if not is_closed {
      expect exit_code == if blocked is none { 0 } else { 1 }
      expect tool.stdout().lines().map(line => line.cut(':').0) == all_pieces[..saved_count]
    }
  })
}

test "a name that can't be looked at is reported, and the plot still succeeds" with scenarios {
  with_blank_plot(() => {
    write_file("walk-3.svg", old_piece)
    main_host().edit_disk(disk => { disk.denied = ["walk-3.svg"] })
    expect run_command("--plot a2 --out walk.svg") == CommandResult {
      stdout: "walk-1.svg: whole, fine 0.0 m, medium 0.0 m, bold 0.0 m\n",
      stderr: "snowman: can't look for a leftover: \"walk-3.svg\": access is denied\n",
    }
  })
}

test "a name that's too long for any file gets just the one error" with scenarios {
  with_blank_plot(() => {
    outcome = run_command("--plot a2 --out {"w".repeat(300)}")
    expect outcome.exit_code == 1 and outcome.stderr.lines().size == 1
  })
}
