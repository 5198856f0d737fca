import matrixlit { Block, Limits, Matrix, Number, ParseError, parse }
import sim { one_of }
import ./helpers { sample_names, text_at }

type Side = Int where 1 <= it <= 6

// A part of the grid whose elements `element` gives.
data Area { top: Int, left: Int, height: Int, width: Int, is_turned: Bool = false }

// No two are equal, and half are negative.
fn element(row: Int, column: Int) -> Int { (row * 10 + column + 1) * (1 - (row + column) % 2 * 2) }

// Writes an area as blocks within blocks, cut up and spelled at random.
fn spell(area: Area) -> Text {
  if Sim.below(6) == 1 {
    turned = Area {
      top: area.left,
      left: area.top,
      height: area.width,
      width: area.height,
      is_turned: not area.is_turned,
    }

    return "[{cut_up(turned)}]'"
  }

  cut_up(area)
}

fn cut_up(area: Area) -> Text {
  if area.height > 1 and (area.width == 1 or Sim.below(2) == 0) {
    cut = 1 + Sim.below(area.height - 1)
    upper = spell(Area { ..area, height: cut })
    lower = spell(Area { ..area, top: area.top + cut, height: area.height - cut })
    return "[{upper}{one_of([";", " ; ", "\n", ";\r\n", ",;[];"])}{lower}]"
  }

  if area.width > 1 {
    cut = 1 + Sim.below(area.width - 1)
    left = spell(Area { ..area, width: cut })
    right = spell(Area { ..area, left: area.left + cut, width: area.width - cut })
    return "{left}{one_of([" ", ",", " , ", "\t", "...\n", " [] "])}{right}"
  }

  value = if area.is_turned { element(area.left, area.top) } else { element(area.top, area.left) }
  one_of([
    "{value}",
    "+{value}",
    "-[{-value}]",
    "{value + 7} - 7",
    "{value + 7}-7",
    "{value - 7}- -7",
    "({value + 7} -7)",
    "{value * -3} / -3",
    "{value}0e-1",
    "{value}:-2:{value - 1}",
  ])
}

test "a matrix comes back whole, however it's cut up and spelled" (height: Side, width: Side) {
  expected = List.filled_by(
    height,
    row => List.filled_by(width, column => Number.from_int(element(row, column))),
  )
  expect parse("[{spell(Area { top: 0, left: 0, height, width })}]").rows == expected
}

test "rows are accepted just when they're all as long" (widths: List<Side>) {
  rows = widths.map(width => spell(Area { top: 0, left: 0, height: 1, width }))
  text = "[{rows.join("; ")}]"
  odd_one = widths.find_where(width => width != widths[0])

  matrix = parse(text) catch error {
    index = odd_one else panic("equal rows were refused")
    expect error.problem is :blocks_disagree(:below, _, _)
    expect error.spans().map(span => "{text_at(text, span)}") == rows[index - 1..index + 1]
    return
  }

  expect odd_one is none and matrix.rows.size == widths.size
}

type Depth = Int where 63 <= it <= 67

// Ways to open a level, and to close it. Each has just one [ or (.
const enclosures: List<(Text, Text)> = [
  ("[", "]"),
  ("(", ")"),
  ("[;", ";]"),
  ("[\n", "\n]"),
  ("-(", ")'"),
  ("(1+1*", ")"),
  ("[ ", " ]"),
]

test "nesting is refused just at the 65th opener, whatever is around it" (depth: Depth) {
  var before = "", after = "", openers = List<Int>()
  for _ in 1..depth {
    (open, close) = enclosures[Sim.below(enclosures.size)]
    openers.push(before.size + (open.find_in(ascii_set("[(")) else panic("it has an opener")))
    before += open
    after = close + after
  }

  openers.push(before.size)
  text = before + one_of(["[]", "[;]", "[1]", "(1)", "[;1]", "[\n1]", "(\n1)"]) + after
  if depth <= 64 {
    expect parse(text) succeeds
  } else {
    expect parse(text) fails ParseError { problem: :nested_too_deeply(64), span }
      and span.start == openers[64]
  }
}

const values: List<Text> = [
  "2", "2.", ".5", "2.5", "2e1", "2.e1", ".5E-1", "e", "e1", "[2.]", "(2.)", "2'", "2..'",
]

// This needs no model, so it can't share a mistake about where a token ends.
test "a continuation reads as a space does, whatever it touches" {
  names: Map<Text, Matrix> = Map.of_pairs([("e", parse("3")), ("e1", parse("4"))])
  continuation = each("...\n", "... \t\r\n")
  operator = each("", "+", "-", "*", "/", ".*", "./", ":", ",", ";")
  for left in values {
    for right in values {
      for text in ["[{left}~{operator}{right}~]", "[~{left}{operator}~{right}]"] {
        spaced = parse(text.replace("~", " "), names)
        expect parse(text.replace("~", continuation), names) == spaced
      }
    }
  }
}

const fragments: List<Text> = [
  "1", " 2", " -3", "0", ".5", "1e30", "S", " [1;2]", " [1 2]", " []", " 1:0", " ", "+", "-", "*",
  "/", "^", ".*", "./", ".^", "'", ":", ",", ";", "\n", "...\n", "[", "]", "(", ")", "é",
]

test "any three fragments give a rectangle, or a refusal that points into the text" {
  first = each(fragments)
  for second in fragments {
    for third in fragments { check_outcome("[{first}{second}{third}]", sample_names) }
  }
}

test "so does any longer run of fragments" (picks: List<u8>) {
  check_outcome("[{picks.map(index => fragments[Int(index) % fragments.size]).join("")}]", Map())
}

fn check_outcome(text: Str, names: Map<Text, Matrix>) {
  matrix = parse(text, names, Limits { max_elements: 100 }) catch error {
    expect error.spans().all(span => text.slice(span.start, span.end) is not none)
    expect error.underline(text).contains("^")
    if error.problem is :blocks_disagree(_, first, second) {
      expect first.span.end < second.span.start
      expect has_its_shape(first, text, names) and has_its_shape(second, text, names)
    }

    return
  }

  expect matrix.elements().size == matrix.shape().rows * matrix.shape().columns
}

// Whether a block's text, read by itself, has the shape that was reported for it.
fn has_its_shape(block: Block, text: Str, names: Map<Text, Matrix>) -> Bool {
  parse("[{text_at(text, block.span)}]", names).shape() == block.shape
}
