// A plain model of the notation. Unlike the package, it has no tokens and no tree: it works out
// each value as it reads the characters, and looks at the spaces where it finds them.

import big { Integer }
import ./fraction { Fraction, fraction, whole }
import ./values { Grid, Piece, Refusal, Rules, are_sizes, refuse, single }

// Returns the shape and rows that `text` stands for, or why it's refused.
pub fn model_outcome(text: Str, names: Map<Text, Grid>, rules: Rules) -> Text {
  var reader = Reader { text, names, rules }
  piece = reader.whole_text() catch Malformed(_) { return "malformed" }
  reader.refusal else "{piece.grid.height}x{piece.grid.width} {piece.grid.rows()}"
}

data Malformed {}

// `at` is just past the last thing that was read. After a refusal the reader goes on, since text
// that's malformed anywhere is refused for that first.
data Reader {
  text: Str,
  names: Map<Text, Grid>,
  rules: Rules,
  at: Int = 0,
  is_in_brackets: Bool = false,
  refusal: Text? = none,
}

const blanks = ascii_set(" \t")
const digits = ascii_set("0123456789")
const letters = ascii_set_where(c => c is 'a'..='z' | 'A'..='Z' | '_')

fn Reader.whole_text(edit self) -> Piece {
  if @text.lines().any(line => line.trim_chars(blanks) == "...") { fail Malformed {} }

  piece = @range()
  if @after_space(@at) < @text.size { fail Malformed {} }
  piece
}

fn Reader.range(edit self) -> Piece {
  first = @sum()
  if not @eat(":") { return first }

  rules = @rules
  _ = @piece(first.start, () => single(first.scalar()))
  second = @sum()
  if not @eat(":") {
    return @piece(first.start, () => rules.range(first.scalar(), whole(1), second.scalar()))
  }

  _ = @piece(first.start, () => single(second.scalar()))
  third = @sum()
  @piece(first.start, () => rules.range(first.scalar(), second.scalar(), third.scalar()))
}

fn Reader.sum(edit self) -> Piece {
  var left = @product()
  while not @is_at_new_element() and @eat_any(["+", "-"]) is some(operator) {
    if @has_line_break_since(left.end) and not @is_enclosed() { fail Malformed {} }
    right = @product()
    left = @apply(operator, left, right)
  }

  left
}

// A line break that's continued doesn't count.
fn Reader.has_line_break_since(self, from: Int) -> Bool {
  lines = @text[from..@at].split('\n').list()
  lines[..lines.size - 1].any(line => not line.contains("..."))
}

fn Reader.is_enclosed(self) -> Bool {
  before = @text[..@at]
  before.count("[") + before.count("(") > before.count("]") + before.count(")")
}

// Inside brackets, a sign with a space before it and none after starts a new element.
fn Reader.is_at_new_element(self) -> Bool {
  sign = @after_space(@at)
  @is_in_brackets and sign > @at and @after_space(sign + 1) == sign + 1
}

fn Reader.product(edit self) -> Piece {
  var left = @signed(with_powers: true)
  while @eat_any(["*", "/", ".*", "./"]) is some(operator) {
    right = @signed(with_powers: true)
    left = @apply(operator, left, right)
  }

  left
}

fn Reader.signed(edit self, with_powers: Bool) -> Piece {
  start = @after_space(@at)
  sign = @eat_any(["+", "-"]) else return if with_powers { @powers() } else { @value() }
  operand = @signed(with_powers)
  @piece(start, () => if sign == "-" { operand.grid.negated() } else { operand.grid })
}

fn Reader.powers(edit self) -> Piece {
  var left = @value()
  while @eat_any(["'", ".'", "^", ".^"]) is some(operator) {
    if operator.ends_with("'") {
      left = @piece(left.start, () => left.grid.transposed())
    } else {
      right = @signed(with_powers: false)
      left = @apply(operator, left, right)
    }
  }

  left
}

fn Reader.value(edit self) -> Piece {
  start = @after_space(@at)
  if @eat_any(["(", "["]) is some(opener) {
    outside = replace(edit @is_in_brackets, opener == "[")
    inner = if opener == "[" { @rows(start) } else { @range() }
    if not @eat(if opener == "[" { "]" } else { ")" }) { fail Malformed {} }
    @is_in_brackets = outside
    return Piece { start, end: @at, grid: inner.grid }
  }

  @at = start
  if not @is_at(letters) { return @number() }

  while @is_at(letters) or @is_at(digits) { @at += 1 }
  name: Text = @text[start..@at]
  if (@has(@at, "(") or not @is_in_brackets) and @eat("(") { return @call(name, start) }

  rules = @rules
  named = @names.get(name).map(grid => grid)
  @piece(start, () => rules.sized(named else refuse("unknown_name")))
}

// Reads what follows a name and its (.
fn Reader.call(edit self, name: Str, start: Int) -> Piece {
  outside = replace(edit @is_in_brackets, false)
  (count, end) = @look_at_arguments()
  named = @names.get(name).map(grid => grid)
  _ = @piece(start, () => {
    if named is none and name is not "zeros" | "ones" | "eye" | "size" { refuse("unknown_name") }
    if count > 2 { refuse("too_many_arguments {start}..{end}") }
    single(whole(1))
  })

  var indexes = List<Grid?>(), arguments = List<Grid>()
  for which in 0..count {
    if named is some(grid) {
      side = if which == 0 { grid.height } else { grid.width }
      indexes.push(@index(grid, if count == 1 { grid.cells.size } else { side }))
    } else if name == "size" {
      arguments.push(@argument(grid => which == 0 or [1, 2].any(n => grid == single(whole(n)))))
    } else {
      arguments.push(@argument(grid => are_sizes(grid, most: if count == 1 { 2 } else { 1 })))
    }

    if not @eat(if which == count - 1 { ")" } else { "," }) { fail Malformed {} }
  }

  @is_in_brackets = outside
  rules = @rules
  is_refused = @refusal is not none
  @piece(start, () => {
    if is_refused { return single(whole(1)) }
    if named is some(grid) { return rules.part(grid, indexes) }
    if name == "size" { rules.size(arguments) } else { rules.filler(name, arguments) }
  })
}

// Reads an argument that isn't an index.
fn Reader.argument(edit self, is_allowed: fn(Grid) -> Bool) -> Grid {
  start = @after_space(@at)
  grid: Grid? = if @eat(":") { none } else { @range().grid }
  reason = "bad_argument {start}..{@at}"
  @piece(start, () => if grid is some(given) and is_allowed(given) {
    given
  } else {
    refuse(reason)
  }).grid
}

// Looks ahead for how many arguments there are, and where their ) ends.
fn Reader.look_at_arguments(self) -> (Int, Int) {
  var count = 1, depth = 0
  for at in @at..@text.size {
    match @text[at] {
      ',' if depth == 0 => count += 1
      ')' if depth == 0 => return (count, at + 1)
      '(' | '[' => depth += 1
      ')' | ']' => depth -= 1
      else => {}
    }
  }

  fail Malformed {}
}

// Returns none for `:`.
fn Reader.index(edit self, indexed: Grid, last: Int) -> Grid? {
  if @eat(":") { return none }
  outside = copy @names
  @names["end"] = single(whole(last))
  index = @range()
  @names = outside
  @piece(index.start, () => index.as_index(indexed, last)).grid
}

fn Reader.number(edit self) -> Piece {
  start = @at
  var all_digits = @digits(), exponent = 0
  if @has(@at, ".")
      and @after_space(@at) == @at
      and not [".*", "./", ".^"].any(other => @has(@at, other)) {
    @at += 1
    places = @digits()
    all_digits += places
    exponent -= places.size
  }

  significand = Integer.parse_decimal(all_digits) else fail Malformed {}
  for mark in ["e", "E", "e+", "E+", "e-", "E-"] {
    if @has(@at, mark) and @text.get(@at + mark.size) is some('0'..='9') {
      @at += mark.size

      // The tests' limits are so low that any exponent from 999 on is as bad as another.
      written = min(@digits().to_int() else 999, 999)
      exponent += if mark.ends_with("-") { -written } else { written }
      break
    }
  }

  rules = @rules
  ten = Integer.from_int(10)
  value = fraction(significand.mul(ten.pow(max(exponent, 0))), ten.pow(max(-exponent, 0)))
  @piece(start, () => single(rules.short(value)))
}

fn Reader.digits(edit self) -> Text {
  start = @at
  while @is_at(digits) { @at += 1 }
  @text[start..@at]
}

fn Reader.rows(edit self, start: Int) -> Piece {
  var rows = List<Piece>()
  while not @has(@after_space(@at), "]") {
    if @eat_any([";", "\n", "\r\n"]) is none { rows.push(@row()) }
  }

  rules = @rules
  @piece(start, () => rules.stacked(rows))
}

fn Reader.row(edit self) -> Piece {
  var blocks = List<Piece>()
  loop {
    blocks.push(@range())
    is_separated = @eat(",") or @after_space(@at) > @at
    if [";", "\n", "\r\n", "]"].any(ender => @has(@after_space(@at), ender)) { break }
    if not is_separated { fail Malformed {} }
  }

  rules = @rules
  @piece(blocks[0].start, () => rules.side_by_side(blocks))
}

fn Reader.apply(edit self, operator: Str, left: Piece, right: Piece) -> Piece {
  rules = @rules
  @piece(left.start, () => rules.apply(operator, left, right))
}

// Works out the text from `start` to here, and keeps the first refusal.
fn Reader.piece(edit self, start: Int, work_out: fn() -> Grid fails Refusal) -> Piece {
  grid = work_out() catch refusal {
    if @refusal is none { @refusal = refusal.reason }
    single(whole(1))
  }

  Piece { start, end: @at, grid }
}

// Returns where the space at `from` ends.
fn Reader.after_space(self, from: Int) -> Int {
  if @has(from, " ") or @has(from, "\t") { return @after_space(from + 1) }

  is_continued = @has(from, "...")
  line_end = if is_continued { @text.bytes.skip(from + 3, blanks) } else { from }
  if is_continued and line_end == @text.size { return line_end }
  if is_continued or not @is_in_brackets {
    for ending in ["\n", "\r\n"] {
      if @has(line_end, ending) { return @after_space(line_end + ending.size) }
    }
  }

  from
}

fn Reader.eat(edit self, word: Text) -> Bool { @eat_any([word]) is not none }

fn Reader.eat_any(edit self, words: List<Text>) -> Text? {
  start = @after_space(@at)
  word = try words.first_where(candidate => @has(start, candidate))
  @at = start + word.size
  word
}

fn Reader.has(self, at: Int, word: Str) -> Bool {
  at <= @text.size and @text.bytes[at..].starts_with(word)
}

fn Reader.is_at(self, set: AsciiSet) -> Bool { @text.get(@at) is some(byte) and set.has(byte) }
