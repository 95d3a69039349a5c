// Divides an area into square cells, so that a list can hold something about each place in it.
import ./geometry { Point, Rect, steps_in, xy }

// Cells are numbered from 0, a row at a time, starting at the top left.
pub type Grid { area: Rect, cell_size: F64, pub readonly columns: Int, pub readonly rows: Int }

pub fn Grid.new(area: Rect, cell_size: F64) -> Grid {
  (columns, rows) = (steps_in(area.width(), cell_size), steps_in(area.height(), cell_size))
  Grid { area, cell_size, columns, rows }
}

pub fn Grid.cell_count(self) -> Int { @columns * @rows }

pub fn Grid.center(self, cell: Int) -> Point {
  xy(@area.left, @area.top) + (xy(F64(cell % @columns), F64(cell / @columns)) + 0.5) * @cell_size
}

// Returns the column and row of the cell that's nearest to the point.
fn Grid.place(self, point: Point) -> (Int, Int) {
  (
    ((point.x - @area.left) / @cell_size).to_int_clamped(0, @columns - 1),
    ((point.y - @area.top) / @cell_size).to_int_clamped(0, @rows - 1),
  )
}

pub fn Grid.cell_at(self, point: Point) -> Int {
  (column, row) = @place(point)
  row * @columns + column
}

pub fn Grid.for_each_cell_in(self, rect: Rect, visit: fn(Int)) {
  (left, top) = @place(xy(rect.left, rect.top))
  (right, bottom) = @place(xy(rect.right, rect.bottom))
  for row in top..=bottom {
    for cell in row * @columns + left..=row * @columns + right { visit(cell) }
  }
}

const three_by_two = Grid(Rect { left: 10, top: 20, right: 15, bottom: 23 }, 2)

test "a point is in the cell whose center is nearest, even if it's outside the area" {
  expect three_by_two.cell_count() == 6 and three_by_two.center(4) == xy(13, 23)
  expect [xy(12.1, 22.1), xy(0, 0), xy(99, 21), xy(99, 99)].map(
    point => three_by_two.cell_at(point)
  ) == [4, 0, 2, 5]
}

test "a rectangle has every cell that it reaches into" {
  var cells = List<Int>()
  three_by_two.for_each_cell_in(
    Rect.around([xy(13.9, 21.9), xy(99, 22.1)]),
    cell => cells.push(cell),
  )
  expect cells == [1, 2, 4, 5]
}
