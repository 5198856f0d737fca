// Why a literal was refused, and where.

// A part of the text. `start` and `end` are byte offsets, and `end` is just past the last byte.
// `line` and `column` say where it starts, counted from 1.
pub data Span { start: Size, end: Size, line: Int, column: Int }

pub Span is Shown {
  fn text(self) -> LogLine { "line {@line}, column {@column}" }
}

pub data ParseError { problem: Problem, span: Span }

pub ParseError is Shown {
  fn text(self) -> LogLine { "{@span}: {@problem}" }
}

pub type Problem = unexpected_character | text_after_continuation

pub Problem is Shown {
  fn text(self) -> LogLine {
    match self {
      :unexpected_character => "this character isn't part of the notation"
      :text_after_continuation => "nothing may follow ... on its line"
    }
  }
}

pub fn refusal(span: Span, take problem: Problem) -> ParseError { ParseError { problem, span } }
