// The shape of every house's roof: a gable whose ridge runs from north to south.
import ./grid { Column, Direction }

// These are in millimeters.
pub const eave_height = 3300
const rise_per_square = 150

// Rows from one rafter to the next.
pub const rafter_spacing = 3

// Squares from the nearer eave.
pub fn rise(x: Column) -> Int { min(x, grid.width - 1 - x) }

pub fn uphill(x: Column) -> Direction {
  if x < grid.width / 2 { :east } else { :west }
}

pub fn height(x: Column) -> Int { eave_height + rise_per_square * rise(x) }

pub fn column_on(slope: Direction, from_eave: Int) -> Column {
  if slope is :west { from_eave } else { grid.width - 1 - from_eave }
}
