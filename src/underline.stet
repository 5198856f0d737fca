// Shows a refusal under the text that it's about.

part of errors

// Returns what to highlight: the two blocks if their sizes disagree, and otherwise one span.
pub fn ParseError.spans(self) -> List<Span> {
  match @problem {
    :blocks_disagree(_, first, second) | :operands_disagree(first, second) => [
      first.span,
      second.span,
    ]
    :not_a_scalar(block) => [block.span]
    else => [@span]
  }
}

// Returns the lines of the parsed `text` that the error points to, each with a line of marks below
// it. The marks are ^, apart from ~ for the first of two blocks.
pub fn ParseError.underline(self, text: Str) -> Text {
  spans = @spans()
  var output = List<Text>(), line_start = 0
  for line in text.split('\n') {
    visible = line.trim_suffix("\r")
    marks = marks_below(visible, line_start, spans)
    if not marks.is_empty() { output.push("{printable(visible)}\n{marks}") }
    line_start += line.size + 1
  }

  output.join("\n")
}

fn marks_below(line: Str, line_start: Size, spans: [Span]) -> Text {
  var marks = "", at = 0
  while line.bytes.decode_char(at) is some((character, size)) {
    // A tab is repeated, so that the marks after it line up however wide it's drawn.
    marks.push_char(if character == '\t' { '\t' } else { mark_at(line_start + at, spans) })
    at += size
  }

  // A line break, or the end of the text, is marked just past the last character.
  line_end = line_start + line.size
  if spans.any(span => span.start == line_end) { marks.push('^') }
  marks.trim_end()
}

fn mark_at(offset: Int, spans: [Span]) -> Char {
  index = spans.find_where(span => span.start <= offset < span.end) else return ' '
  if index == spans.size - 1 { '^' } else { '~' }
}

// The text may be a stranger's, so it mustn't be able to send commands to a terminal.
fn printable(line: Str) -> Text {
  var safe = ""
  for character in line.chars {
    safe.push_char(
      if character != '\t' and character.is_unsafe_to_print() { '?' } else { character }
    )
  }

  safe
}
