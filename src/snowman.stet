// Draws the snowman as he is at one stop. His three spirals are exactly as long as the ledger says.
// His hat, twigs and luggage aren't snow, so they're drawn apart and never shrink with him.
import math { pi, tau }
import ./geometry { Point, Stroke, circle, heading, length, xy }
import ./ledger { Ledger }
import ./props { Prop, points }

// The gap between one turn of a spiral and the next.
const pitch = 0.8

// `lean` is in radians. `width` and `height` stretch each ball, without changing its line.
pub table Stance | lean: F64 | width: F64 | height: F64 {
  standing       | 0         | 1          | 1
  flattened      | 0         | 0.5        | 1.17
  trotting       | 0.3       | 1          | 1
  alarmed        | -0.12     | 1          | 1
  overtaken      | 0.4       | 1          | 1
  misassembled   | 0.06      | 1          | 1
}

pub type Headgear = hat | nothing | pigeon

pub data Pose {
  feet: Point,
  facing: F64,
  stance: Stance = :standing,
  headgear: Headgear = :hat,
  has_carrot: Bool = true,
  head_start: F64 = 50,  // how far ahead his head is, if he's overtaken
}

// `spirals` is his body, and `prop` is the rest of the picture. `face` and `balls`, which has
// each ball's center and radius, are on the paper.
pub data Figure { spirals: List<Stroke>, prop: Prop, face: Point, balls: List<(Point, F64)> }

// The center is in the prop's terms, with y up from the ground.
data Ball { line: Int, center: Point, radii: Point }

fn radius(line: Int) -> F64 { (F64(line) * pitch / pi).sqrt() }

// Returns a spiral of this length around the origin, with y up. It starts at the bottom, which is
// where the trail joins it, and winds inward.
fn spiral(line: Int, stance: Stance) -> Stroke {
  mean_stretch = (stance.width + stance.height) / 2
  turns = max(radius(line) / pitch / mean_stretch, 1.25)
  count = (turns * 48).to_int() else panic("a ball has a finite number of turns")
  coil = List.filled_by(count + 1, i => {
    done = F64(i) / F64(count)
    heading(done * turns * tau - pi / 2) * xy(stance.width, stance.height) * (1 - done)
  })

  scale = F64(line) / length(coil)
  coil.map(point => point * scale)
}

// Piles up balls of these lengths from the ground. One that has melted away takes no room.
fn stack(lines: [Int], stance: Stance) -> List<Ball> {
  var balls = List<Ball>()
  for line in lines.filter(line => line > 0) {
    radius_y = -spiral(line, stance)[0].y
    center = match balls.last() {
      some(below) => below.center + heading(pi / 2 - stance.lean) * (below.radii.y + radius_y)
      none => xy(0, radius_y)
    }

    balls.push(Ball { line, center, radii: xy(radius_y * stance.width / stance.height, radius_y) })
  }

  balls
}

// Returns the balls, and which of them is the head.
fn arrange(ledger: Ledger, pose: Pose) -> (List<Ball>, Ball) {
  stance = pose.stance
  if stance is :overtaken {
    rolling = stack([ledger.head], stance)[0]
    head = Ball { ..rolling, center: rolling.center + xy(pose.head_start, 0) }
    return (stack([ledger.base, ledger.middle], stance) + [head], head)
  }

  if stance is :misassembled {
    balls = stack([ledger.head, ledger.middle, ledger.base], stance)
    return (balls, balls[0])
  }

  balls = stack([ledger.base, ledger.middle, ledger.head], stance)
  (balls, balls[balls.size - 1])
}

// Returns the points of `shape`, turned counterclockwise by `angle` and moved to `at`.
fn placed(shape: Str, at: Point, angle: F64) -> List<Point> {
  points(shape).map(point => at + point.rotate(heading(angle)))
}

pub fn add_hat(edit prop: Prop, at: Point, tilt: F64) {
  prop.solid(placed("-6,1 6,1 7,13 -7,13", at, tilt))
  prop.mark_through(placed("-6.2,4 6.2,4", at, tilt))
  prop.solid(placed("-10.5,0 10.5,0 11,1.4 -11,1.4", at, tilt))
}

pub fn add_carrot(edit prop: Prop, at: Point, tilt: F64) {
  prop.solid(placed("0,-1.7 11,0 0,1.7", at, tilt))
  for notch in ["3,1.2 3,0", "5.5,-0.8 5.5,0.2"] { prop.mark_through(placed(notch, at, tilt)) }
}

pub fn add_pigeon(edit prop: Prop, at: Point) {
  for leg in ["-1,0 -0.5,3", "1.5,0 1,3"] { prop.mark_through(placed(leg, at, 0)) }
  prop.solid(placed("-9,7 -8.5,5 -2,3.5 -2,7", at, 0))
  prop.oval(at + xy(0, 5.6), 4.8, 3.2)
  prop.solid(placed("5,9 8,9.3 5,10.6", at, 0))
  prop.disc(at + xy(3.8, 9.6), 2.1)
  prop.mark_through(circle(at + xy(4.3, 10), 0.3))
  prop.mark_through(placed("2,6 -1,4.4 -3.8,6.2", at, 0))
}

// The angles of his front and back arms, counterclockwise from straight ahead.
table arm_angles(stance: Stance) -> (F64, F64) {
  :standing or :misassembled => (-0.5, 3.5)
  :flattened                 => (-1.25, 4.4)
  :trotting                  => (0.4, 3.0)
  :alarmed                   => (0.7, 2.5)
  :overtaken                 => (-0.3, 2.7)
}

// Returns where the hand is.
fn add_arm(edit prop: Prop, chest: Ball, angle: F64) -> Point {
  shoulder = chest.center + heading(angle) * chest.radii
  reach = min(12, 2 * chest.radii.y)

  // An arm that would go into the ground lies along it.
  twig = (heading(angle) * reach).max(xy(-reach, -shoulder.y / 2))
  prop.rod_through([shoulder, shoulder + twig], 0.5)
  for spread in [-0.7, 0.7] {
    knuckle = shoulder + twig * 0.75
    prop.mark_through([knuckle, knuckle + heading(angle + spread) * reach * 0.3])
  }

  shoulder + twig
}

// Once he's too short to carry it, he drags it.
fn add_briefcase(edit prop: Prop, hand: Point) {
  at = if hand.y > 11 { hand } else { xy(hand.x - 8, 11) }
  prop.mark_through(placed("-2,-2 -2,0 2,0 2,-2", at, 0))
  prop.solid(placed("-6.5,-11 6.5,-11 6.5,-2 -6.5,-2", at, 0))
  prop.mark_through(placed("-6.5,-5 -1,-5 -1,-6.2 1,-6.2 1,-5 6.5,-5", at, 0))
}

// Coal has to be inked in solid, or it would be lost among the turns of a spiral.
fn add_coal(edit prop: Prop, at: Point, size: F64) {
  for ring in 1..=4 { prop.mark_through(circle(at, size * F64(ring) / 4)) }
}

fn add_motion_lines(edit prop: Prop, ball: Ball) {
  for rise in [-0.45, 0.0, 0.45] {
    from = ball.center + xy(-ball.radii.x - 2, ball.radii.y * rise)
    prop.mark_through([from, from - xy(7 - 5 * rise.abs(), 0)])
  }
}

pub fn draw(ledger: Ledger, pose: Pose) -> Figure {
  (balls, head) = arrange(ledger, pose)
  var prop = Prop { foot: pose.feet, facing: pose.facing }

  chest = balls[(balls.size - 1) / 2]
  (front_arm, back_arm) = arm_angles(pose.stance)
  _ = add_arm(edit prop, chest, front_arm)
  hand = add_arm(edit prop, chest, back_arm)
  add_briefcase(edit prop, hand)
  if pose.stance is :trotting { add_motion_lines(edit prop, balls[0]) }
  if pose.stance is :overtaken { add_motion_lines(edit prop, head) }
  if pose.has_carrot {
    add_carrot(edit prop, head.center + xy(head.radii.x - 0.5, 0), 0.08)
  }

  // The hat stays on top, whatever is under it.
  top = balls.max_by(ball => ball.center.y) else panic("he always has a head")
  tilt = 0.14 - pose.stance.lean
  crown = top.center + heading(pi / 2 + tilt) * (top.radii + 0.2)
  match pose.headgear {
    :hat => add_hat(edit prop, crown, tilt)
    :pigeon => add_pigeon(edit prop, top.center + xy(0, top.radii.y))
    :nothing => {}
  }

  // The balls hide things and cast shadows like any solid, but the spirals are their only outline.
  var snow = prop.beside(0)
  for ball in balls { snow.oval(ball.center, ball.radii.x, ball.radii.y) }

  snow.sketch.strokes.clear()
  prop.add(snow)

  for across in [0.05, 0.55] {
    add_coal(edit prop, head.center + head.radii * xy(across, 0.35), head.radii.y * 0.13)
  }

  spirals = balls.map(
    ball => spiral(ball.line, pose.stance).map(point => prop.on_paper(ball.center + point))
  )
  circles = balls.map(ball => (prop.on_paper(ball.center), ball.radii.x))
  Figure { spirals, face: prop.on_paper(head.center), balls: circles, prop }
}
