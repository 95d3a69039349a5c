// Finds his way from one stop to the next. He prefers shade, and keeps out from behind things,
// because a trail that was hidden there would be line that the drawing had lost.
import ./convex { Convex }
import ./geometry { Point, Rect, Stroke, distance, length, resample, steps_in, xy }

const cell_size = 2.0

// How far he'd like to stay from things, so that his trail has room to wriggle.
const elbow_room = 6.0

// A grid of what it costs to go a millimetre, which is never less than 1.
pub type Terrain { area: Rect, columns: Int, rows: Int, costs: List<F64> }

fn Terrain.center(self, cell: Int) -> Point {
  xy(@area.left, @area.top) + (xy(F64(cell % @columns), F64(cell / @columns)) + 0.5) * cell_size
}

// Returns the column and row of the cell that's nearest to the point.
fn Terrain.place(self, point: Point) -> (Int, Int) {
  (
    ((point.x - @area.left) / cell_size).to_int_clamped(0, @columns - 1),
    ((point.y - @area.top) / cell_size).to_int_clamped(0, @rows - 1),
  )
}

fn Terrain.cell(self, point: Point) -> Int {
  (column, row) = @place(point)
  row * @columns + column
}

// Returns each cell's distance from the shapes, up to `limit`.
fn Terrain.clearances(self, shapes: [Convex], limit: F64) -> List<F64> {
  var clearances = List.filled(@columns * @rows, limit)
  for at, shape in shapes {
    bounds = shape.bounds.grown(limit)
    (left, top) = @place(xy(bounds.left, bounds.top))
    (right, bottom) = @place(xy(bounds.right, bounds.bottom))
    for row in top..=bottom {
      for cell in row * @columns + left..=row * @columns + right {
        clearances[cell] = convex.clearance(@center(cell), shapes[at..at + 1], clearances[cell])
      }
    }
  }

  clearances
}

fn cost(to_shade: F64, to_obstacle: F64) -> F64 {
  // Skirting a shadow is dearest, since it's as sunny as anywhere and leaves the trail no room.
  light: F64 = if to_shade == 0 { 1 } else if to_shade < 2 { 4 } else { 2.5 }
  crowding = 1 - to_obstacle / elbow_room
  light * (1 + 30 * crowding.powi(4))
}

pub fn Terrain.survey(area: Rect, shade: [Convex], obstacles: [Convex]) -> Terrain {
  (columns, rows) = (steps_in(area.width(), cell_size), steps_in(area.height(), cell_size))
  grid = Terrain { area, columns, rows, costs: [] }
  (to_shade, to_obstacle) = (grid.clearances(shade, 2), grid.clearances(obstacles, elbow_room))
  Terrain {
    ..grid,
    costs: List.filled_by(columns * rows, cell => cost(to_shade[cell], to_obstacle[cell])),
  }
}

const moves = [(1, 0), (-1, 0), (0, 1), (0, -1), (1, 1), (1, -1), (-1, 1), (-1, -1)]

fn is_cheaper(a: (F64, Int), b: (F64, Int)) -> Bool { a.0 < b.0 }

// Returns the centers of the cells on the cheapest way, found by A*, without the first and the
// last.
fn Terrain.search(self, from: Point, to: Point) -> List<Point> {
  (start, goal) = (@cell(from), @cell(to))
  var spent = List.filled(@costs.size, F64.infinity()), came_from = List.filled(@costs.size, start)
  var frontier = Heap<(F64, Int)>()
  spent[start] = 0
  frontier.push((0.0, start), is_cheaper)
  while frontier.pop(is_cheaper) is some((_, cell)) and cell != goal {
    for (right, down) in moves {
      (column, row) = (cell % @columns + right, cell / @columns + down)
      if not (0 <= column < @columns and 0 <= row < @rows) { continue }

      next = row * @columns + column
      total = spent[cell] + @costs[next] * xy(F64(right), F64(down)).length() * cell_size
      if total < spent[next] {
        spent[next] = total
        came_from[next] = cell
        frontier.push((total + distance(@center(next), to), next), is_cheaper)
      }
    }
  }

  var way = List<Point>(), cell = came_from[goal]
  while cell != start {
    way.push(@center(cell))
    cell = came_from[cell]
  }

  way.reversed()
}

// Rounds off the corners, and leaves the ends where they are.
fn smoothed(path: [Point]) -> Stroke {
  var points = resample(path, steps_in(length(path), cell_size))
  for _ in 0..8 {
    for i in 1..points.size - 1 {
      points[i] = (points[i - 1] + points[i] * 2 + points[i + 1]) / 4
    }
  }

  points
}

// Returns a path that follows `opening`, finds its own way from there, and then follows `ending`.
pub fn Terrain.path(self, opening: [Point], ending: [Point]) -> Stroke {
  require opening.size > 0, ending.size > 0

  smoothed(opening + @search(opening[opening.size - 1], ending[0]) + ending)
}
