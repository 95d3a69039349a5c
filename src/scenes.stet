// The episodes of a walk. Each is a prop, and the place beside it where he stops.
import random { Rng }
import ./furniture
import ./geometry { Point, xy }
import ./props { Prop, backward }
import ./snowman { Stance }
import ./sun { Sun }

// `tall` things stand on the far pavement, where they don't hide the road. A slash in a caption
// starts a new line.
pub table Episode | title: Str   | stance: Stance | caption: Str {
  home            | "HOME"       | :standing      | "LEAVES HOME,/FULLY WOUND"
  lamppost        | "LAMPPOST"   | :flattened     | "BREATHES IN"
  ladder          | "LADDER"     | :trotting      | "LADDER PROVES TO BE/MOSTLY HOLES"
  van             | "VAN"        | :standing      | "WAITS BESIDE VAN./VAN LOOKS PERMANENT"
  kerb            | "NO VAN"     | :alarmed       | "REACHES KERB,/SOMEWHAT REDUCED"
  overtaking      | "HEAD START" | :overtaken     | "IS OVERTAKEN/BY OWN HEAD"
  office          | "OFFICE"     | :standing      | "SOMETHING ARRIVES"
}

// `approach` and `exit` are points that he has to pass, straight before and after the stop.
pub data Stop {
  episode: Episode,
  feet: Point,
  facing: F64,
  approach: List<Point> = [],
  exit: List<Point> = [],
}

// The wording that's painted on things.
pub data Signs { house: Text, firm: Text, trade: Text, slogan: Text }

const houses: List<Text> = ["DUNMELTIN", "THE DRIFTS", "COLD COMFORT", "FROST END", "ZERO VILLA"]

const firms: List<Text> = [
  "LIQUID ASSETS LTD",
  "FROZEN ACCOUNTS DEPT",
  "SLUSH FUND MANAGERS",
  "THE WATER BOARD",
  "COLD CALLING & CO",
  "OFFICE OF DOWNSIZING",
  "WINDING-UP ORDERS",
]

const trades: List<(Text, Text)> = [
  ("REMOVALS", "WE NEVER HANG ABOUT"),
  ("AWNINGS", "SHADE YOU CAN RELY ON"),
  ("FREEZERS", "THERE WHEN YOU NEED US"),
  ("SUNBEDS", "WE COME TO YOU"),
  ("MOPS", "FOR ANY EVENTUALITY"),
]

pub fn pick<T: Copy>(edit rng: Rng, options: [T]) -> T {
  rng.choice(options) else panic("there's something to choose from")
}

pub fn Signs.choose(edit rng: Rng) -> Signs {
  (trade, slogan) = pick(edit rng, trades)
  Signs { house: pick(edit rng, houses), firm: pick(edit rng, firms), trade, slogan }
}

// Builds the episode's prop, and returns the point of it in whose shadow he stands.
fn build(episode: Episode, edit prop: Prop, signs: Signs) -> Point {
  match episode {
    :home => {
      furniture.house(edit prop, signs.house)
      xy(22, 54)
    }
    :lamppost => {
      furniture.lamppost(edit prop)
      xy(0, 21)
    }
    :ladder => {
      furniture.ladder(edit prop)
      xy(0, furniture.ladder_height)
    }
    :van => {
      furniture.van(edit prop, signs.trade, signs.slogan)
      xy(-42, 38)
    }
    :office => {
      furniture.office(edit prop, signs.firm)
      xy(4, 34)
    }
    :kerb | :overtaking => xy(0, 0)
  }
}

pub data Scene { prop: Prop, stop: Stop }

// Sets an episode up at `foot`, for a snowman who's facing right (1) or left (-1).
pub fn stage(episode: Episode, foot: Point, facing: F64, sun: Sun, signs: Signs) -> Scene {
  // What's on the move goes his way. The rest faces its shadow, so that he hides less of it.
  is_moving = episode is :ladder | :van
  var prop = Prop { foot, facing: if is_moving { facing } else { sun.reach.x.sign() } }
  shelter = build(episode, edit prop, signs)
  feet = sun.cast(foot + xy(shelter.x * prop.facing, 0), shelter.y)
  if episode is not :ladder { return Scene { prop, stop: Stop { episode, feet, facing } } }

  // He takes it rung by rung, and is drawn at one that appears to be between the two who carry it.
  middle = feet + backward * furniture.ladder_width / 2
  rung = xy(furniture.rung_gap, 0)
  under = middle - rung * ((middle.x - foot.x - 5) / furniture.rung_gap).round()
  reach = rung * 5 * facing
  Scene {
    prop,
    stop: Stop { episode, feet: under, facing, approach: [middle - reach], exit: [middle + reach] },
  }
}

test "he stands in the shadow of whatever he stops beside" {
  var rng = random.new(1)
  sun = Sun { reach: xy(each(-0.7, -0.45, 0.45, 0.7), each(0.36, 0.48)) }
  scene = stage(each(Episode.all), xy(300, 100), each(1.0, -1.0), sun, Signs.choose(edit rng))
  is_sheltered = sun.shadows(scene.prop).any(shadow => shadow.has(scene.stop.feet))
  expect is_sheltered == (scene.stop.episode is not :kerb | :overtaking)
}
