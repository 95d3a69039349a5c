// Finds his way from one stop to the next. He prefers shade, and keeps out from behind things,
// because a trail that was hidden there would be line that the drawing had lost.
import ./convex { Convex }
import ./geometry { Point, Rect, Stroke, distance, length, resample, steps_in, xy }
import ./grid { Grid }

const cell_size = 2.0

// How far he'd like to stay from things, so that his trail has room to wriggle.
const elbow_room = 6.0

// What it costs to go a millimetre in each cell, which is never less than 1.
pub type Terrain { grid: Grid, costs: List<F64> }

// Returns each cell's distance from the shapes, up to `limit`.
fn clearances(grid: Grid, shapes: [Convex], limit: F64) -> List<F64> {
  var nearest = List.filled(grid.cell_count(), limit)
  for at, shape in shapes {
    grid.for_each_cell_in(shape.bounds.grown(limit), cell => {
      nearest[cell] = convex.clearance(grid.center(cell), shapes[at..at + 1], nearest[cell])
    })
  }

  nearest
}

fn cost(to_shade: F64, to_obstacle: F64) -> F64 {
  // Skirting a shadow is dearest, since it's as sunny as anywhere and leaves the trail no room.
  light: F64 = if to_shade == 0 { 1 } else if to_shade < 2 { 4 } else { 2.5 }
  crowding = 1 - to_obstacle / elbow_room
  light * (1 + 30 * crowding.powi(4))
}

pub fn Terrain.survey(area: Rect, shade: [Convex], obstacles: [Convex]) -> Terrain {
  grid = Grid(area, cell_size)
  (to_shade, to_obstacle) = (clearances(grid, shade, 2), clearances(grid, obstacles, elbow_room))
  costs = List.filled_by(grid.cell_count(), cell => cost(to_shade[cell], to_obstacle[cell]))
  Terrain { grid, costs }
}

const moves = [(1, 0), (-1, 0), (0, 1), (0, -1), (1, 1), (1, -1), (-1, 1), (-1, -1)]

fn is_cheaper(a: (F64, Int), b: (F64, Int)) -> Bool { a.0 < b.0 }

// Returns the centers of the cells on the cheapest way, found by A*, without the first and the
// last.
fn Terrain.search(self, from: Point, to: Point) -> List<Point> {
  (columns, rows) = (@grid.columns, @grid.rows)
  (start, goal) = (@grid.cell_at(from), @grid.cell_at(to))
  var spent = List.filled(@costs.size, F64.infinity()), came_from = List.filled(@costs.size, start)
  var frontier = Heap<(F64, Int)>()
  spent[start] = 0
  frontier.push((0.0, start), is_cheaper)
  while frontier.pop(is_cheaper) is some((_, cell)) and cell != goal {
    for (right, down) in moves {
      (column, row) = (cell % columns + right, cell / columns + down)
      if not (0 <= column < columns and 0 <= row < rows) { continue }

      next = row * columns + column
      total = spent[cell] + @costs[next] * xy(F64(right), F64(down)).length() * cell_size
      if total < spent[next] {
        spent[next] = total
        came_from[next] = cell
        frontier.push((total + distance(@grid.center(next), to), next), is_cheaper)
      }
    }
  }

  var way = List<Point>(), cell = came_from[goal]
  while cell != start {
    way.push(@grid.center(cell))
    cell = came_from[cell]
  }

  way.reversed()
}

// Rounds off the corners, and leaves the ends where they are.
fn smoothed(path: [Point]) -> Stroke {
  var points = resample(path, steps_in(length(path), cell_size))
  for _ in 0..8 {
    for i in 1..points.size - 1 {
      points[i] = (points[i - 1] + points[i] * 2 + points[i + 1]) / 4
    }
  }

  points
}

// Returns a path that follows `opening`, finds its own way from there, and then follows `ending`.
pub fn Terrain.path(self, opening: [Point], ending: [Point]) -> Stroke {
  require opening.size > 0, ending.size > 0

  smoothed(opening + @search(opening[opening.size - 1], ending[0]) + ending)
}
