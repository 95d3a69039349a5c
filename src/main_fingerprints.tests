// Pins some whole files, byte for byte. Any change to one of them fails its test, so replace a
// fingerprint only when that drawing was meant to change.
import codec
import sha256
import server/scenarios { run_command }
import ./machine { expect_plot, saved, saved_files }
import ./main { with_tool }

fn fingerprint(drawing: Str) -> Text { codec.hex(sha256.sha256(drawing)[..8]) }

test "a walk's sheet and pieces have these bytes, both without --shortest and with 0"
    with scenarios {
  with_tool(() => {
    options = "--seed 9 --weather brisk{each("", " --shortest 0")}"
    expect fingerprint(run_command(options).stdout) == "564a18aa678a9e16"
    expect_plot("{options} --plot a3 --out walk.svg", [
      "walk-1.svg: left, fine 11.2 m, medium 17.0 m, bold 1.6 m",
      "walk-2.svg: right, fine 6.8 m, medium 18.2 m, bold 3.7 m",
    ])
    expect saved_files().map(name => fingerprint(saved(name)))
      == ["130b228a12778d6b", "3983091b48452931"]
  })
}

// Each of these comes close to a rule about the signs or the hat, and keeps it. In the first two
// and the last, there's just over 3 mm to spare. A margin that grew too wide would redraw them.
test "nothing is moved that only comes near a sign, or near the space above him" with scenarios {
  (options, pinned) = each(
    ("--seed 505 --weather brisk", "b706920f6362c3c2"),      // lettering is near a sign
    ("--seed 742 --weather brisk", "0770781590acc576"),      // a leader is
    ("--seed 28 --weather mild", "e30c7ca70e13ffad"),        // a dimension's own line crosses one
    ("--seed 436 --weather scorching", "e4af41e0119904a1"),  // the hat is nearly above him
  )
  with_tool(() => { expect fingerprint(run_command(options).stdout) == pinned })
}
