import cli
import io
import system
import ./blueprint
import ./commute
import ./pieces { Piece }
import ./plot
import ./specks
import ./svg

// Draws a plotter blueprint of a snowman's walk to work, as SVG.
data Options {
  seed: Int?,                     // which walk to draw; without it, a new one each time
  weather: commute.Weather?,      // how much of him arrives; without it, the seed decides
  out: cli.File?,                 // save the drawing here instead of printing it
  plot: pieces.PaperSize?,        // save it for a plotter, in numbered pieces named after --out
  shortest: specks.Shortest = 0,  // leave out strokes shorter than MM millimetres, from 0 to 2
}

Options is cli.Cli {
  seed as "-s --seed",
  weather as "-w --weather",
  out as "-o --out",
  plot as "-p --plot SIZE",
  shortest as "--shortest MM"
}

// A path with data in it would be shown as ./walk-1.svg, and wouldn't follow a link as --out does.
const piece_numbers: [Literal; 4] = ["1", "2", "3", "4"]

fn save_pieces(cut: [Piece], out: system.Setting) {
  // Nobody is told of a piece that isn't there.
  claim before Console.print(_) { last io.save returned _ }
  claim if succeeds { io.save.calls.size == cut.size }

  stem = if out.ends_with(".svg") and out.with_extension("") is some(bare) { bare } else { out }
  for at, piece in cut {
    path: Path = "{stem}-{piece_numbers[at]}.svg"
    io.save(path, plot.document(piece))
    Console.print("{path.display()}: {plot.summary(piece)}")
  }
}

fn draw(seed: Int, options: Options) -> List<svg.Layer> {
  specks.leave_out(blueprint.draw(seed, options.weather), options.shortest)
}

fn main() -> u8 {
  // All that one run saves is of one walk.
  claim blueprint.draw.calls.size <= 1

  // A print can end the run, or wait for ever, so none comes before a save.
  claim before io.save(_, _) { Console.print never called }

  // The limits allow any file, so this rules out doing anything to one but saving it.
  claim never uses files except [io.save, io.save_or_print]

  options = cli.read<Options>("snowman") catch e { return cli.report(e) }
  seed = options.seed else Random.below(1_000_000)
  if options.plot is some(size) {
    out = options.out else return cli.report(cli.invalid("snowman", "--plot needs --out"))
    cut = pieces.cut_up(draw(seed, options), size)
    save_pieces(cut, out.setting()) catch e { return io.report(1, "snowman: {e}") }
    return 0
  }

  drawing = svg.document(draw(seed, options))
  io.save_or_print(options.out?.path(), add => add(drawing)) catch e {
    return io.report(1, "snowman: {e}")
  }

  0
}
