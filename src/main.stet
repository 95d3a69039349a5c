import cli
import io
import system
import ./blueprint
import ./commute
import ./pieces { Piece }
import ./plot
import ./specks
import ./svg

// Draws a plotter blueprint of a snowman's walk to work, as SVG.
data Options {
  seed: Int?,                     // which walk to draw; without it, a new one each time
  weather: commute.Weather?,      // how much of him arrives; without it, the seed decides
  out: cli.File?,                 // save the drawing here instead of printing it
  plot: pieces.PaperSize?,        // save it for a plotter, in numbered pieces named after --out
  shortest: specks.Shortest = 0,  // leave out strokes shorter than MM millimetres, from 0 to 2
}

Options is cli.Cli {
  seed as "-s --seed",
  weather as "-w --weather",
  out as "-o --out",
  plot as "-p --plot SIZE",
  shortest as "--shortest MM"
}

// The numbers of `a4`'s four pieces, which is the most that any size has. They're written out
// because Stet doesn't trust a computed number in a path. It would print walk-1.svg as
// ./walk-1.svg, and wouldn't follow a link of that name to another folder, as --out does.
const piece_numbers: [Literal; 4] = ["1", "2", "3", "4"]

fn piece_paths(out: system.Setting) -> List<Path> {
  stem = if out.ends_with(".svg") and out.with_extension("") is some(bare) { bare } else { out }
  piece_numbers.map(number => "{stem}-{number}.svg")
}

fn warn_if_left_over(path: Path) {
  // It's silent only if it has found that nothing has this name, or that nothing could.
  claim io.print_error called
    or io.exists(path) returned false
    or io.exists(path) failed io.Error { reason: :invalid, .. }

  is_there = io.exists(path) catch e {
    if e.reason is not :invalid { io.print_error("snowman: can't look for a leftover: {e}") }
    return
  }

  if is_there {
    io.print_error("snowman: {path.display()} is left over from an earlier plot")
  }
}

fn list_piece(piece: Piece, path: Path) { Console.print("{path.display()}: {plot.summary(piece)}") }

// Stops saving at a piece that can't be saved. Returns the exit code.
fn save_pieces(cut: [Piece], paths: [Path]) -> u8 {
  // Nobody is told of a piece that isn't there.
  claim before list_piece(_, path) { io.save(path) returned _ }
  claim never uses Console except [list_piece]
  claim if result == 0 { io.save.calls.size == cut.size and io.save never failed }

  // No name is passed over, even if the first print ends the run.
  claim every path in paths { io.save(path) called or warn_if_left_over(path) called }
  claim before warn_if_left_over(_) { Console.print never called }

  var failed_at: Int? = none
  for at, piece in cut {
    io.save(paths[at], plot.document(piece)) catch e {
      Log.line("snowman: {e}")
      failed_at = at
      break
    }
  }

  // The piece that failed has been named already, so it's neither listed nor a leftover.
  first_untried = if failed_at is some(at) { at + 1 } else { cut.size }
  for path in paths[first_untried..] { warn_if_left_over(path) }
  for at in 0..(failed_at else cut.size) { list_piece(cut[at], paths[at]) }
  if failed_at is none { 0 } else { 1 }
}

fn draw(seed: Int, options: Options) -> List<svg.Layer> {
  specks.leave_out(blueprint.draw(seed, options.weather), options.shortest)
}

fn main() -> u8 {
  // All that one run saves is of one walk.
  claim blueprint.draw.calls.size <= 1

  // A print can end the run, or wait for ever, so none comes before a save.
  claim before io.save(_, _) { Console.print never called }

  // The limits allow any file, so this rules out doing anything but saving one, or seeing if it's
  // there.
  claim never uses files except [io.save, io.save_or_print, io.exists]

  options = cli.read<Options>("snowman") catch e { return cli.report(e) }
  seed = options.seed else Random.below(1_000_000)
  if options.plot is some(size) {
    out = options.out else return cli.report(cli.invalid("snowman", "--plot needs --out"))
    cut = pieces.cut_up(draw(seed, options), size)
    return save_pieces(cut, piece_paths(out.setting()))
  }

  drawing = svg.document(draw(seed, options))
  io.save_or_print(options.out?.path(), add => add(drawing)) catch e {
    return io.report(1, "snowman: {e}")
  }

  0
}
