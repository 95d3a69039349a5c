import ./blueprint
import ./commute { Weather }
import ./geometry { distance, line, xy }
import ./pieces { PaperSize }

fn dash(name: Str, pen: Pen, from: F64, to: F64) -> Layer {
  Layer { name, pen, strokes: [line(xy(from, 20), xy(to, 20))] }
}

test "a piece has a layer for each pen, and only his line and the trim marks keep their groups" {
  sheet = [
    dash("lettering", :medium, 70, 60),
    dash("body-4", :medium, 290, 300),
    dash("trail-4", :bold, 310, 320),
    dash("furniture", :medium, 40, 50),
  ]
  expect document(pieces.cut_up(sheet, :a3)[0]) == """
    <svg xmlns="http://www.w3.org/2000/svg" width="297mm" height="420mm"
     xmlns:inkscape="http://www.inkscape.org/namespaces/inkscape"
     viewBox="0 0 297 420" style="background-color:#123f82"
     fill="none" stroke="#fff" stroke-linecap="round" stroke-linejoin="round">
    <g id="fine" inkscape:groupmode="layer" inkscape:label="1 fine"
     stroke-width="0.18">
    <g id="trim" stroke-width="0.18">
    <path d="M292 7L292 9"/>
    <path d="M292 411L292 413"/>
    </g>
    </g>
    <g id="medium" inkscape:groupmode="layer" inkscape:label="2 medium"
     stroke-width="0.3">
    <g id="other-medium" stroke-width="0.3">
    <path d="M35 20L45 20"/>
    <path d="M55 20L65 20"/>
    </g>
    <g id="body-4" stroke-width="0.3">
    <path d="M285 20L292 20"/>
    </g>
    </g>
    <g id="bold" inkscape:groupmode="layer" inkscape:label="3 bold"
     stroke-width="0.5">
    </g>
    </svg>

    """
}

test "ink is given in metres, and always to one decimal place" {
  sheet = List.filled(4, dash("rules", :fine, 10, 510)) + [dash("border", :bold, 10, 170)]
  expect summary(pieces.cut_up(sheet, :a2)[0]) == "whole, fine 2.0 m, medium 0.0 m, bold 0.2 m"
}

fn pen_up_travel(piece: Piece, pen: Pen) -> F64 {
  var at = xy(0, 0), total = 0.0
  for stroke in groups(piece, pen).flat_map(group => group.strokes) {
    total += distance(at, stroke[0])
    at = stroke[stroke.size - 1]
  }

  total
}

test "a walk's pieces take at most 32 m of travel with the pen up" (
  seed: Int,
  weather: Weather,
  size: PaperSize,
) {
  set_time_limit(120s)
  cut = pieces.cut_up(blueprint.draw(seed, weather), size)
  expect cut.sum(piece => Pen.all.sum(pen => pen_up_travel(piece, pen))) <= 32_000
}
