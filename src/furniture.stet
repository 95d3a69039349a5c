// The catalogue of street furniture. Each function builds one item into an empty prop.
import ./geometry { Point, circle, xy }
import ./props { Prop, points }

pub fn house(edit prop: Prop, name: Str) {
  prop.box("-34,0 34,62", 22)
  var chimney = prop.beside(0, 10)
  chimney.box("-26,66 -17,86", 5)
  prop.add(chimney)
  prop.shape("-39,62 39,62 0,86", 22)
  prop.sign(name, xy(0, 66), 3.6)
  prop.mark_through(circle(xy(0, 77), 3))
  for at, drop in [5.0, 9.0, 4.0, 7.0, 11.0, 5.0, 8.0, 4.0, 10.0, 6.0, 8.0] {
    x = F64(at) * 6.8 - 34
    prop.solid([xy(x - 1.3, 62), xy(x + 1.3, 62), xy(x, 62 - drop)])
  }

  // The door is a refrigerator's.
  prop.mark("-29,0 -29,46 -27,48 -7,48 -5,46 -5,0 | -29,33 -5,33")
  prop.panel("-10,36 -8,44")
  prop.panel("-10,18 -8,30")
  prop.panel("4,22 28,46")
  prop.mark("16,22 16,46 | 4,34 28,34 | 2,22 30,22")
}

pub fn office(edit prop: Prop, firm: Str) {
  prop.box("-42,0 42,70", 20)
  prop.box("-44,70 44,73", 21)
  prop.panel("-39,56 39,66")
  prop.sign(firm, xy(0, 59), 4)
  for left in [-37.0, -17.0, 3.0, 23.0] {
    prop.panel("{left},39 {left + 14},52")
    prop.mark("{left + 7},39 {left + 7},52")
  }

  prop.panel("-36,12 -12,32")
  prop.mark("-24,12 -24,32 | 4,0 4,34 34,34 34,0 | 19,0 19,34 | 17,16 17,21 | 21,16 21,21")
  prop.mark_through(circle(xy(-4, 28), 4.5))
  prop.mark("-6.5,28 -4,28 -0.8,26")
}

pub fn lamppost(edit prop: Prop) {
  prop.shape("-1.9,14 1.9,14 1.4,78 -1.4,78")
  prop.shape("-3.6,0 3.6,0 3,13 1.9,16 -1.9,16 -3,13")
  prop.rod("-7,72 7,72", 1.2)
  prop.shape("-3.2,78 3.2,78 6,89 -6,89")
  prop.mark("-1,78 -2,89 | 1,78 2,89")
  prop.shape("-7.5,89 7.5,89 0,94")
}

// Adds someone in mid-stride, with one hand at `hand`.
fn walker(edit prop: Prop, across: F64, hand: Point) {
  var body = prop.beside(across)
  body.rod("0,28 -3,15 -9,3 -5,2", 3.6)
  body.rod("0,28 6,16 6,2 10,2", 3.6)
  body.shape("-6,26 6,26 6.5,44 4,51 -4,51 -6,47")
  body.mark("-6,30 6,30")
  body.shape("4,54 8,55 4,58")
  body.disc(xy(0, 56), 4.8)
  body.shape("-5,58 9,58 3,62 -3,62")
  body.mark_through(circle(xy(2.4, 56.4), 0.3))
  shoulder = xy(-1, 47)
  body.rod_through([shoulder, shoulder.mix(hand, 0.5) + xy(hand.x.sign() * 3, -2), hand], 3)
  prop.add(body)
}

pub const ladder_height = 68.0
pub const ladder_width = 24.0
pub const rung_gap = 12.0

// The ladder is carried flat, with a rung at its middle.
pub fn ladder(edit prop: Prop) {
  (low, high) = (ladder_height - 1.5, ladder_height + 1.5)
  var far_rail = prop.beside(0, ladder_width)
  far_rail.box("-66,{low} 66,{high}", 1.5)
  prop.add(far_rail)

  var middle = prop.beside(0, ladder_width / 2)
  for across in [-50.0, 50.0] { walker(edit middle, across, xy(-8, 65)) }
  prop.add(middle)

  for rung in -5..=5 {
    x = F64(rung) * rung_gap
    prop.box("{x - 1.5},{ladder_height - 0.5} {x + 1.5},{ladder_height + 0.5}", ladder_width)
  }

  prop.box("-66,{low} 66,{high}", 1.5)
}

pub fn van(edit prop: Prop, trade: Str, slogan: Str) {
  var far_side = prop.beside(0, 18)
  for across in [-30.0, 32.0] { far_side.disc(xy(across, 8), 8) }
  prop.add(far_side)

  prop.shape("-52,8 52,8 52,24 36,46 30,50 -52,50", 22)
  prop.mark("20,29 43,29 33,44 20,44 20,29 | 16,8 16,50 | 19,24 24,24 | 52,20 48,20 48,16 52,16")
  prop.sign(trade, xy(-18, 35), 6)
  prop.sign(slogan, xy(-18, 26), 3.2)
  for across in [-30.0, 32.0] {
    prop.disc(xy(across, 8), 8)
    prop.mark_through(circle(xy(across, 8), 3.2))
  }
}

pub fn exhaust(edit prop: Prop) {
  prop.mark("-56,44 -78,44 | -56,35 -86,35 | -56,26 -74,26")
  for puff, center in points("-57,10 -64,12 -74,14") {
    prop.mark_through(circle(center, 1.8 + 1.4 * F64(puff)))
  }
}
