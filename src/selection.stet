// What indexes and parts mean, for claims to compare the code with. None of it runs.

import ./grid { Fault, Grid, filled, shape_within, size_of }
import ./matrix { Shape }
import ./ratio { Ratio }

// The positions that an index names, counted from 1, and the index's own shape.
pub spec data Selection { is_colon: Bool, shape: Shape, positions: List<Int> }

pub spec fn every_position(last: Size) -> Selection {
  Selection {
    is_colon: true,
    shape: Shape { rows: last, columns: 1 },
    positions: range_list(1, last + 1),
  }
}

pub spec fn selection_of(index: Grid, last: Int, indexed: Shape) -> Selection fails Fault {
  items = items_of(index) else fail :not_an_index(index.shape)
  if items.find_where(item => not is_position(item, last)) is some(first) {
    fail :no_such_position(items[first], indexed)
  }

  Selection { is_colon: false, shape: index.shape, positions: items.map(item => item.top) }
}

// The elements of a row, a column or [].
pub spec fn items_of(grid: Grid) -> List<Ratio>? {
  match grid.shape {
    Shape { rows: 1, columns } => range_list(0, columns).map(column => grid.at(0, column))
    Shape { rows, columns: 1 } => range_list(0, rows).map(row => grid.at(row, 0))
    Shape { rows: 0, columns: 0 } => []
    else => none
  }
}

pub spec fn is_position(value: Ratio, last: Int) -> Bool {
  value.bottom == 1 and 1 <= value.top <= last
}

pub spec fn Selection.at(self, offset: Int) -> Int { @positions.get(offset) else 0 }

// A part with two indexes.
pub spec fn crossed(grid: Grid, rows: Selection, columns: Selection, max_elements: Size) -> Grid
    fails Fault {
  filled(
    shape_within(rows.positions.size, columns.positions.size, max_elements),
    (row, column) => grid.at(rows.at(row) - 1, columns.at(column) - 1),
  )
}

// A part with one index.
pub spec fn picked(grid: Grid, index: Selection, max_elements: Size) -> Grid fails Fault {
  count = size_of(index.positions.size)
  shape = match grid.shape {
    _ if index.is_colon => Shape { rows: count, columns: 1 }
    _ if index.shape == Shape { rows: 0, columns: 0 } => index.shape
    Shape { rows: 1, columns } if columns >= 2 => Shape { rows: 1, columns: count }
    Shape { rows, columns: 1 } if rows >= 2 => Shape { rows: count, columns: 1 }
    else => index.shape
  }

  filled(
    shape_within(shape.rows, shape.columns, max_elements),
    (row, column) => element_at(grid, index.at(if shape.rows == 1 { column } else { row })),
  )
}

// One index counts from 1, down each column in turn.
pub spec fn element_at(grid: Grid, position: Int) -> Ratio {
  height = max(grid.shape.rows, 1)
  grid.at((position - 1) % height, (position - 1) / height)
}
