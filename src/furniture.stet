// The catalogue of street furniture. Each function builds one item into an empty prop.
import math { tau }
import ./geometry { Point, circle, closed, heading, xy }
import ./props { Prop, points }

pub fn house(edit prop: Prop, name: Str) {
  prop.box("-34,0 34,62", 22)
  var chimney = prop.beside(0, 10)
  chimney.box("-26,66 -17,86", 5)
  prop.add(chimney)
  prop.shape("-39,62 39,62 0,86", 22)
  prop.sign(name, xy(0, 66), 3.6)
  prop.mark_through(circle(xy(0, 77), 3))
  for at, drop in [5.0, 9.0, 4.0, 7.0, 11.0, 5.0, 8.0, 4.0, 10.0, 6.0, 8.0] {
    x = F64(at) * 6.8 - 34
    prop.solid([xy(x - 1.3, 62), xy(x + 1.3, 62), xy(x, 62 - drop)])
  }

  // The door is a refrigerator's.
  prop.mark("-29,0 -29,46 -27,48 -7,48 -5,46 -5,0 | -29,33 -5,33")
  prop.panel("-10,36 -8,44")
  prop.panel("-10,18 -8,30")
  prop.panel("4,22 28,46")
  prop.mark("16,22 16,46 | 4,34 28,34 | 2,22 30,22")
}

pub fn office(edit prop: Prop, firm: Str) {
  prop.box("-42,0 42,70", 20)
  prop.box("-44,70 44,73", 21)
  prop.panel("-39,56 39,66")
  prop.sign(firm, xy(0, 59), 4)
  for left in [-37.0, -17.0, 3.0, 23.0] {
    prop.panel("{left},39 {left + 14},52")
    prop.mark("{left + 7},39 {left + 7},52")
  }

  prop.panel("-36,12 -12,32")
  prop.mark("-24,12 -24,32 | 4,0 4,34 34,34 34,0 | 19,0 19,34 | 17,16 17,21 | 21,16 21,21")
  prop.mark_through(circle(xy(-4, 28), 4.5))
  prop.mark("-6.5,28 -4,28 -0.8,26")
}

pub fn lamppost(edit prop: Prop) {
  prop.shape("-1.9,14 1.9,14 1.4,78 -1.4,78")
  prop.shape("-3.6,0 3.6,0 3,13 1.9,16 -1.9,16 -3,13")
  prop.rod("-7,72 7,72", 1.2)
  prop.shape("-3.2,78 3.2,78 6,89 -6,89")
  prop.mark("-1,78 -2,89 | 1,78 2,89")
  prop.shape("-7.5,89 7.5,89 0,94")
}

// Adds someone in mid-stride, with one hand at `hand`.
fn walker(edit prop: Prop, across: F64, hand: Point) {
  var body = prop.beside(across)
  body.rod("0,28 -3,15 -9,3 -5,2", 3.6)
  body.rod("0,28 6,16 6,2 10,2", 3.6)
  body.shape("-6,26 6,26 6.5,44 4,51 -4,51 -6,47")
  body.mark("-6,30 6,30")
  body.shape("4,54 8,55 4,58")
  body.disc(xy(0, 56), 4.8)
  body.shape("-5,58 9,58 3,62 -3,62")
  body.mark_through(circle(xy(2.4, 56.4), 0.3))
  shoulder = xy(-1, 47)
  body.rod_through([shoulder, shoulder.mix(hand, 0.5) + xy(hand.x.sign() * 3, -2), hand], 3)
  prop.add(body)
}

pub const ladder_height = 68.0
pub const ladder_width = 24.0
pub const rung_gap = 12.0

// The ladder is carried flat, with a rung at its middle.
pub fn ladder(edit prop: Prop) {
  (low, high) = (ladder_height - 1.5, ladder_height + 1.5)
  var far_rail = prop.beside(0, ladder_width)
  far_rail.box("-66,{low} 66,{high}", 1.5)
  prop.add(far_rail)

  var middle = prop.beside(0, ladder_width / 2)
  for across in [-50.0, 50.0] { walker(edit middle, across, xy(-8, 65)) }
  prop.add(middle)

  for rung in -5..=5 {
    x = F64(rung) * rung_gap
    prop.box("{x - 1.5},{ladder_height - 0.5} {x + 1.5},{ladder_height + 0.5}", ladder_width)
  }

  prop.box("-66,{low} 66,{high}", 1.5)
}

pub fn van(edit prop: Prop, trade: Str, slogan: Str) {
  var far_side = prop.beside(0, 18)
  for across in [-30.0, 32.0] { far_side.disc(xy(across, 8), 8) }
  prop.add(far_side)

  prop.shape("-52,8 52,8 52,24 36,46 30,50 -52,50", 22)
  prop.mark("20,29 43,29 33,44 20,44 20,29 | 16,8 16,50 | 19,24 24,24 | 52,20 48,20 48,16 52,16")
  prop.sign(trade, xy(-18, 35), 6)
  prop.sign(slogan, xy(-18, 26), 3.2)
  for across in [-30.0, 32.0] {
    prop.disc(xy(across, 8), 8)
    prop.mark_through(circle(xy(across, 8), 3.2))
  }
}

pub fn exhaust(edit prop: Prop) {
  prop.mark("-56,44 -78,44 | -56,35 -86,35 | -56,26 -74,26")
  for puff, center in points("-57,10 -64,12 -74,14") {
    prop.mark_through(circle(center, 1.8 + 1.4 * F64(puff)))
  }
}

pub fn tree(edit prop: Prop) {
  prop.shape("-4.5,0 4.5,0 2.5,46 -2.5,46")
  prop.rod("0,30 10,46", 2.4)
  var crown = prop.beside(0)
  crown.oval(xy(0, 66), 25, 18)
  for tuft in 0..11 {
    crown.disc(xy(0, 66) + heading(F64(tuft) * tau / 11) * xy(25, 17), 9)
  }

  crown.fuse()
  for leaf in points("-18,70 -6,80 9,76 20,66 3,64 -12,58 12,55") {
    crown.mark_through([
      leaf + xy(-3, 1),
      leaf - xy(1.5, 0.5),
      leaf + xy(1, -0.5),
      leaf + xy(2.5, 1.5),
    ])
  }

  prop.add(crown)
}

pub fn hoarding(edit prop: Prop) {
  for across in [-26.0, 26.0] { prop.rod("{across},1 {across},30", 2.4) }
  prop.box("-38,28 38,82", 3)
  prop.panel("-35,31 35,79")
  prop.sign("TIRED OF WINTER?", xy(0, 70), 5)
  prop.sign("MELT AWAY", xy(-14, 60), 4)
  prop.sign("IN SPAIN", xy(-14, 53), 4)
  prop.mark("-35,42 -28,44 -21,42 -14,44 -7,42 0,44 7,42 14,44 21,42 28,44 35,42")
  prop.mark_through(circle(xy(20, 56), 5))
  for ray in 0..10 {
    outward = heading(F64(ray) * tau / 10)
    prop.mark_through([xy(20, 56) + outward * 6.5, xy(20, 56) + outward * 10])
  }
}

// It stands with its head away from its shadow, where he won't be in front of it.
pub fn giraffe(edit prop: Prop) {
  for leg in ["-12,38 -14,19 -13,1", "-7,38 -6,19 -8,1", "14,38 12,19 13,1", "19,38 22,19 21,1"] {
    prop.rod(leg, 2.6)
  }

  prop.rod("23,46 29,36 29,29", 0.8)
  for horn in ["-23,87 -22,93", "-20,86 -18,92"] { prop.rod(horn, 1.2) }
  var hide = prop.beside(0)
  hide.oval(xy(4, 43), 21, 11)
  hide.shape("-16,43 -2,50 -19,86 -25,84")
  hide.shape("-19,82 -18,87 -24,89 -35,83 -34,79")
  hide.fuse()
  hide.mark_through(circle(xy(-25, 85.5), 0.5))
  for spot in points("-20,76 -17,68 -14,60 -10,52 -8,42 0,47 3,38 10,46 17,41") {
    hide.mark_through(closed(points("-2,0 -1,2 1.6,1.5 2,-1 -0.5,-2").map(corner => spot + corner)))
  }

  prop.add(hide)
}

// The pane itself is only marks, since it stops no light.
pub fn glass(edit prop: Prop) {
  prop.panel("-27,16 27,72")
  prop.mark("-23,56 -11,68 | -23,50 -5,68 | 12,20 23,31 | 17,20 23,26")
  walker(edit prop, -40, xy(13, 34))
  var other = prop.beside(40)
  other.facing = -prop.facing
  walker(edit other, 0, xy(13, 34))
  prop.add(other)
}

pub fn balloons(edit prop: Prop) {
  walker(edit prop, -22, xy(15, 42))
  bunch = points("-3,82 11,84 23,76 -8,68 18,63 6,71")
  for center in bunch { prop.rod_through([xy(-7, 42), center - xy(0, 8)], 0.15) }
  for center in bunch { prop.oval(center, 7.5, 9) }
}

pub fn phone_box(edit prop: Prop) {
  prop.box("-17,0 17,72", 22)
  prop.shape("-18,72 18,72 15,78 6,81 -6,81 -15,78", 22)
  prop.panel("-14,63 14,70")
  prop.sign("TELEPHONE", xy(0, 64.8), 3.4)
  prop.panel("-13,6 13,60")
  prop.mark("-6,6 -6,60 | 6,6 6,60")
  for bar in 1..6 { prop.mark("-13,{6 + 9 * bar} 13,{6 + 9 * bar}") }
}

pub fn pillar_box(edit prop: Prop) {
  prop.box("-13,0 13,5", 12)
  prop.box("-12,5 12,42", 12)
  prop.shape("-14,42 14,42 11,47 4,49 -4,49 -11,47", 12)
  prop.panel("-7,34 7,37")
  prop.sign("POST", xy(0, 26), 4)
  prop.panel("-5,11 5,21")
}

pub fn dog(edit prop: Prop) {
  for leg in ["-24,12 -26,1.5 -23,1.5", "-18,12 -17,1.5 -14,1.5", "19,12 18,1.5 21,1.5"] {
    prop.rod(leg, 3)
  }

  prop.rod("-28,20 -34,24 -36,32", 1.8)
  var coat = prop.beside(0)
  coat.rod("-22,16 20,16", 16)
  coat.rod("21,18 26,29", 9)
  coat.shape("22,28 24,35 31,35 43,30 42,27 28,25")
  coat.fuse()
  prop.add(coat)
  prop.oval(xy(24, 28.5), 2.8, 6)
  prop.disc(xy(42.5, 29.5), 1.3)
  prop.mark_through(circle(xy(31, 32), 0.5))
}

pub fn parasol(edit prop: Prop) {
  prop.rod("0,1 0,46", 1.6)
  prop.shape("-7,0 7,0 3,3 -3,3")
  prop.box("-15,22 15,24")
  prop.shape("-11,24 -7,24 -6,29 -12,29")
  prop.mark("-9,30.5 -10,32.5 -8,34.5 -9,36.5")
  prop.shape("-30,40 30,40 30,44 17,54 0,58 -17,54 -30,44")
  prop.mark("-30,44 30,44 | -15,40 -15,44 0,58 15,44 15,40 | 0,40 0,58")
}

pub fn newspaper(edit prop: Prop) {
  for across in [-27.0, 27.0] { prop.rod("{across},1 {across},34", 2.4) }
  for slat in [14, 22, 29] { prop.box("-31,{slat} 31,{slat + 4}") }
  for leg in ["-12,20 -13,2 -17,2", "-4,20 -3,2 1,2"] { prop.rod(leg, 3.8) }
  prop.disc(xy(-8, 48), 5.5)
  prop.box("-17,47 1,48.4")
  prop.shape("-27,23 11,23 12,46 -28,46")
  prop.sign("THAW LATEST", xy(-8, 38.5), 4)
  for rule in [27, 30, 33] { prop.mark("-24,{rule} -10,{rule} | -6,{rule} 8,{rule}") }
}

pub fn salt_bin(edit prop: Prop) {
  prop.shape("-22,0 22,0 25,30 -25,30", 16)
  prop.shape("-27,30 27,30 24,35 -24,35", 17)
  prop.sign("ROAD SALT", xy(0, 18), 5)
}

pub fn hedge(edit prop: Prop) {
  var leaves = prop.beside(0)
  leaves.box("-32,0 32,26")
  for tuft in -4..=4 { leaves.disc(xy(7.2 * F64(tuft), 26), 5) }

  // The topiary is of someone he knows.
  for (height, radius) in [(35.0, 7.0), (45.0, 5.0), (52.5, 3.6)] {
    leaves.disc(xy(-18, height), radius)
  }

  leaves.fuse()
  for leaf in points("-24,8 -14,19 -5,9 4,22 13,12 24,19 -20,34") {
    leaves.mark_through([leaf + xy(-1.5, 1), leaf, leaf + xy(1.5, 1)])
  }

  prop.add(leaves)
}
