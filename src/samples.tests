// Small values for the tests, on a grid that's small enough for them to overlap often.
import ./grid { Cell, Region, Run }

pub type Near = Int where -4 <= it <= 4
pub type Width = Int where 1 <= it <= 5
pub data SmallRun { y: Near, left: Near, width: Width }

pub fn runs_of(small: [SmallRun]) -> List<Run> {
  small.map(run => Run { y: run.y, left: run.left, right: run.left + run.width })
}

// Lists a cell once for each run that has it.
pub fn cells_of(runs: [Run]) -> List<Cell> {
  var cells = List<Cell>()
  for run in runs {
    for x in run.left..run.right { cells.push(Cell { x, y: run.y }) }
  }

  cells
}
