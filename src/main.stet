import cli
import io
import ./blueprint
import ./commute
import ./svg

// Draws a plotter blueprint of a snowman's walk to work, as SVG.
data Options {
  seed: Int?,                 // which walk to draw; without it, a new one each time
  weather: commute.Weather?,  // how much of him arrives; without it, the seed decides
  out: cli.File?,             // save the drawing here instead of printing it
}

Options is cli.Cli {
  seed as "-s --seed", weather as "-w --weather", out as "-o --out"
}

fn main() -> u8 {
  options = cli.read<Options>("snowman") catch e { return cli.report(e) }
  seed = options.seed else Random.below(1_000_000)
  drawing = svg.document(blueprint.draw(seed, options.weather))
  io.save_or_print(options.out?.path(), add => add(drawing)) catch e {
    return io.report(1, "snowman: {e}")
  }

  0
}
