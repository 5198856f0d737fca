// What the model's operators, ranges and brackets come to. It's written from README.md and
// NOTES.md, and is slow and plain on purpose. It has no limit on work.

import big { Integer }
import ./fraction { Fraction, whole }

// The cells go a row at a time.
pub data Grid { height: Int, width: Int, cells: List<Fraction> }

// A grid, and the bytes of the text that it was read from.
pub data Piece { start: Int, end: Int, grid: Grid }

pub Piece is Shown {
  fn text(self) -> Text { "{@start}..{@end} {@grid.height}x{@grid.width}" }
}

pub data Refusal { reason: Text }

pub data Rules { max_elements: Size, max_bits: Size }

pub fn single(cell: Fraction) -> Grid { Grid { height: 1, width: 1, cells: [cell] } }

fn Grid.is_single(self) -> Bool { @height == 1 and @width == 1 }

fn Grid.at(self, row: Int, column: Int) -> Fraction { @cells[row * @width + column] }

pub fn Grid.rows(self) -> List<List<Fraction>> {
  List.filled_by(@height, row => List.filled_by(@width, column => @at(row, column)))
}

pub fn Grid.transposed(self) -> Grid {
  var cells = List<Fraction>()
  for column in 0..@width {
    for row in 0..@height { cells.push(@at(row, column)) }
  }

  Grid { height: @width, width: @height, cells }
}

pub fn Grid.negated(self) -> Grid {
  Grid { ..self, cells: @cells.map(cell => whole(0).minus(cell)) }
}

pub fn Piece.scalar(self) -> Fraction {
  if not @grid.is_single() { refuse("not_a_scalar {self}") }
  @grid.cells[0]
}

pub fn refuse(reason: Text) -> never fails Refusal { fail Refusal { reason } }

pub fn Rules.sized(self, grid: Grid) -> Grid {
  if max(grid.height * grid.width, max(grid.height, grid.width)) > @max_elements {
    refuse("too_many_elements {grid.height}x{grid.width}")
  }

  grid
}

pub fn Rules.short(self, number: Fraction) -> Fraction {
  if not number.fits_in(@max_bits) { refuse("number_too_long") }
  number
}

pub fn Rules.range(self, start: Fraction, step: Fraction, stop: Fraction) -> Grid {
  if step == whole(0) { refuse("zero_step") }

  var cells = List<Fraction>(), next = start
  while next.minus(stop).top.sign() != step.top.sign() {
    if cells.size == @max_elements { refuse("range_too_long") }
    cells.push(next)
    next = next.plus(step)
  }

  Grid { height: 1, width: cells.size, cells: cells.map(cell => @short(cell)) }
}

pub fn Rules.stacked(self, pieces: [Piece]) -> Grid {
  grids = fitting(pieces, "below", grid => grid.width)
  @sized(stack(grids))
}

pub fn Rules.side_by_side(self, pieces: [Piece]) -> Grid {
  grids = fitting(pieces, "beside", grid => grid.height)
  @sized(stack(grids.map(grid => grid.transposed())).transposed())
}

// Returns the grids that aren't 0x0, if they all have the same `edge`.
fn fitting(pieces: [Piece], direction: Str, edge: fn(Grid) -> Int) -> List<Grid> {
  kept = pieces.filter(piece => piece.grid.height > 0 or piece.grid.width > 0)
  for index in 1..kept.size {
    if edge(kept[index].grid) != edge(kept[0].grid) {
      refuse("blocks_disagree {direction} {kept[index - 1]} {kept[index]}")
    }
  }

  kept.map(piece => piece.grid)
}

fn stack(grids: [Grid]) -> Grid {
  Grid {
    height: grids.sum(grid => grid.height),
    width: grids.first()?.width else 0,
    cells: grids.flat_map(grid => grid.cells),
  }
}

pub fn Rules.apply(self, operator: Str, left: Piece, right: Piece) -> Grid {
  if operator == "^" { _ = left.scalar() }
  if operator is "^" | "/" { _ = right.scalar() }

  symbol = operator.trim_prefix(".")
  if left.grid.is_single() {
    cells = right.grid.cells.map(cell => @calculate(symbol, left.scalar(), cell))
    return Grid { ..right.grid, cells }
  }

  if right.grid.is_single() {
    cells = left.grid.cells.map(cell => @calculate(symbol, cell, right.scalar()))
    return Grid { ..left.grid, cells }
  }

  if operator == "*" and left.grid.width == right.grid.height {
    return @product(left.grid, right.grid)
  }

  if operator == "*"
      or left.grid.height != right.grid.height
      or left.grid.width != right.grid.width {
    refuse("operands_disagree {left} {right}")
  }

  cells = List.filled_by(
    left.grid.cells.size,
    index => @calculate(symbol, left.grid.cells[index], right.grid.cells[index]),
  )
  Grid { ..left.grid, cells }
}

fn Rules.product(self, left: Grid, right: Grid) -> Grid {
  var product = @sized(Grid { height: left.height, width: right.width, cells: [] })
  for row in left.rows() {
    for column in right.transposed().rows() {
      var total = whole(0)
      for index, cell in row {
        total = @short(total.plus(@short(cell.times(column[index]))))
      }

      product.cells.push(total)
    }
  }

  product
}

fn Rules.calculate(self, symbol: Str, left: Fraction, right: Fraction) -> Fraction {
  @short(match symbol {
    "+" => left.plus(right)
    "-" => left.minus(right)
    "*" => left.times(right)
    "/" => left.times(reciprocal(right))
    else => @power(left, right)
  })
}

fn reciprocal(number: Fraction) -> Fraction {
  if number == whole(0) { refuse("division_by_zero") }
  number.inverse()
}

fn Rules.power(self, base: Fraction, exponent: Fraction) -> Fraction {
  if exponent.bottom != Integer.from_int(1) { refuse("fractional_exponent") }
  if exponent == whole(0) { return whole(1) }

  factor = if exponent.top.negative { reciprocal(base) } else { base }
  if [whole(0), whole(1), whole(-1)].has(factor) {
    return if exponent.top.magnitude.is_odd() { factor } else { factor.times(factor) }
  }

  // Any other base outgrows the limit within `max_bits` steps.
  var power = whole(1), left = exponent.top.abs()
  while not left.is_zero() {
    power = @short(power.times(factor))
    left = left.sub_int(1)
  }

  power
}

pub fn Piece.as_index(self, indexed: Grid, last: Int) -> Grid {
  if @grid.height != 1 and @grid.width != 1 and @grid.height + @grid.width > 0 {
    refuse("not_an_index {self}")
  }

  for cell in @grid.cells {
    if not counting_to(last).has(cell) {
      refuse("no_such_position {@start}..{@end} {cell} {indexed.height}x{indexed.width}")
    }
  }

  @grid
}

fn counting_to(last: Int) -> List<Fraction> { List.filled_by(last, index => whole(index + 1)) }

// Returns the items that an index names. It's none for `:`.
fn named_by<T: Copy>(index: Grid?, items: List<T>) -> List<T> {
  positions = index else return items
  positions.cells.map(
    cell => items[counting_to(items.size).find(cell) else panic("it was checked")]
  )
}

pub fn Rules.part(self, grid: Grid, indexes: [Grid?]) -> Grid {
  if indexes is [row_index, column_index] {
    rows = named_by(row_index, grid.rows())
    return @made(Grid {
      height: rows.size,
      width: column_index?.cells.size else grid.width,
      cells: rows.flat_map(row => named_by(column_index, row)),
    })
  }

  cells = named_by(indexes[0], grid.transposed().cells)
  column = Grid { height: cells.size, width: 1, cells }
  index = indexes[0] else return @made(column)
  is_long = grid.cells.size >= 2 and index.height + index.width > 0
  if is_long and grid.width == 1 { return @made(column) }
  if is_long and grid.height == 1 { return @made(column.transposed()) }
  @made(Grid { ..index, cells })
}

fn Rules.made(self, grid: Grid) -> Grid {
  Grid { ..@sized(grid), cells: grid.cells.map(cell => @short(cell)) }
}

// Whether `grid` is a row of one size, or of up to `most`.
pub fn are_sizes(grid: Grid, most: Int) -> Bool {
  grid.height == 1
    and 1 <= grid.width <= most
    and grid.cells.all(cell => cell.bottom == Integer.from_int(1) and cell.top.sign() >= 0)
}

pub fn Rules.filler(self, name: Str, arguments: [Grid]) -> Grid {
  sizes = arguments.flat_map(argument => argument.cells)
  (rows, columns) = (sizes[0], sizes[sizes.size - 1])
  allowed = List.filled_by(@max_elements + 1, size => whole(size))
  height = allowed.find(rows) else refuse("too_many_elements {rows}x{columns}")
  width = allowed.find(columns) else refuse("too_many_elements {rows}x{columns}")

  var cells = List.filled(height * width, whole(if name == "ones" { 1 } else { 0 }))
  if name == "eye" {
    for step in 0..min(height, width) { cells[step * (width + 1)] = whole(1) }
  }

  @made(Grid { height, width, cells })
}

pub fn Rules.size(self, arguments: [Grid]) -> Grid {
  sizes = named_by(arguments.get(1).map(grid => grid), [arguments[0].height, arguments[0].width])
  @made(Grid { height: 1, width: sizes.size, cells: sizes.map(size => whole(size)) })
}
