// A coarse map of how much it would matter to draw over each place on the sheet.
import ./convex { Convex }
import ./geometry { Point, Rect, Stroke, length, resample, steps_in }
import ./grid { Grid }

const cell_size = 1.5

// The cost of writing over one cell. What's essential is never written over.
pub table Worth | cost: F64 {
  ground        | 0.25
  furniture     | 6
  essential     | 1000
}

pub type CostMap { grid: Grid, costs: List<F64> }

pub fn CostMap.new(area: Rect) -> CostMap {
  grid = Grid(area, cell_size)
  CostMap { grid, costs: List.filled(grid.cell_count(), 0.0) }
}

fn CostMap.cells_along(self, stroke: [Point]) -> List<Int> {
  resample(stroke, steps_in(length(stroke), cell_size / 2)).map(point => @grid.cell_at(point))
}

pub fn CostMap.mark_strokes(edit self, strokes: [Stroke], worth: Worth) {
  for stroke in strokes {
    for cell in @cells_along(stroke) { @costs[cell] = max(@costs[cell], worth.cost) }
  }
}

pub fn CostMap.mark_shapes(edit self, shapes: [Convex], worth: Worth) {
  for shape in shapes {
    @grid.for_each_cell_in(shape.bounds, cell => {
      if shape.has(@grid.center(cell)) { @costs[cell] = max(@costs[cell], worth.cost) }
    })
  }
}

// Visits the cost of each cell that lettering in this box would cover. The margin takes in any cell
// whose corner a stroke cuts without being sampled there.
fn CostMap.for_each_under(self, box: Rect, visit: fn(F64)) {
  @grid.for_each_cell_in(box.grown(cell_size / 2), cell => visit(@costs[cell]))
}

pub fn CostMap.has_essential_under(self, box: Rect) -> Bool {
  var dearest = 0.0
  @for_each_under(box, cost => { dearest = max(dearest, cost) })
  dearest == Worth.essential.cost
}

pub fn CostMap.lettering_cost(self, box: Rect) -> F64 {
  var total = 0.0
  @for_each_under(box, cost => { total += cost })
  total
}

// A thin line can cross nearly anything, but a short one is easier to follow.
pub fn CostMap.line_cost(self, lines: [Stroke]) -> F64 {
  lines.sum(stroke => @cells_along(stroke).sum(cell => 1 + min(@costs[cell], 30) / 4))
}
