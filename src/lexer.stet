// Splits text into tokens. Spaces and line continuations show only as gaps between their spans.
//
// It also refuses a line of just `...`, in `Scanner.skip_continuation`.

import ./errors { ParseError, Problem, Span, refusal }

pub type Kind =
  | number
  | name
  | plus
  | minus
  | star
  | slash
  | caret
  | dot_star
  | dot_slash
  | dot_caret
  | quote
  | colon
  | comma
  | semicolon
  | line_break
  | open_bracket
  | close_bracket
  | open_parenthesis
  | close_parenthesis
  | end

pub data Token { kind: Kind, span: Span }

const blanks = ascii_set(" \t")
const digits = ascii_set("0123456789")
const name_characters = ascii_set_where(c => c is 'a'..='z' | 'A'..='Z' | '0'..='9' | '_')

// The last token is always `:end`.
pub fn tokenize(text: Str) -> List<Token> {
  // The tokens are all of the text but its spaces, so a gap between two means just that.
  claim if succeeds {
    are_cut_from(result, text)
      and result.last() is some(last)
      and last.kind is :end
      and last.span.start == text.size
  }

  claim if succeeds {
    every start in 0..text.size { not starts_line_of_dots(text, start) }
  }

  claim if fails ParseError { problem, span } { has_problem(text, span, problem) }

  var scanner = Scanner { text }, tokens = List<Token>()
  loop {
    decreases text.size - scanner.at
    invariant are_cut_from(tokens, text) and scanner.at == (tokens.last()?.span.end else 0)

    scanner.skip_space()
    token = scanner.cut_token()
    tokens.push(token)
    if token.kind is :end { return tokens }
  }
}

// `at` is the next byte to read. It's on line number `line`, which starts at `line_start`.
type Scanner { text: Str, at: Size = 0, line: Int = 1, line_start: Size = 0 }
  claim @line_start <= @at <= @text.size
  // There are no more line breaks than bytes, so counting them can't overflow.
  claim @line <= @line_start + 1
  // It has read only ASCII, so it's never within a character, and bytes and columns count alike.
  claim @at == 0 or @text[@at - 1] < 128
  claim every method { @text == old @text and @at >= old @at }

// It knows whether it's at the start of a line, and no line that it has gone into is just `...`.
spec fn Scanner.has_met_no_line_of_dots(self) -> Bool {
  (@at == @line_start) == (@at == 0 or @text.get(@at - 1) is some('\n'))
    and every start in 0..@at { not starts_line_of_dots(@text, start) }
}

// Skips spaces, tabs and line continuations.
fn Scanner.skip_space(edit self) {
  proved require @has_met_no_line_of_dots()
  claim if succeeds {
    @at == after_space(@text, old @at) and after_space(@text, @at) == @at
  }

  claim if succeeds {
    @has_met_no_line_of_dots() and not starts_line_of_dots(@text, @at)
  }

  claim if fails ParseError { problem, span } { has_problem(@text, span, problem) }

  loop {
    decreases @text.size - @at
    invariant after_space(@text, @at) == after_space(@text, old @at) and @has_met_no_line_of_dots()

    starts_line = @at == @line_start
    @skip_blanks()
    if not @text.bytes[@at..].starts_with("...") { return }
    @skip_continuation(starts_line)
  }
}

fn Scanner.skip_blanks(edit self) {
  claim @at == after_blanks(@text, old @at)

  @at = @text.bytes.skip(@at, blanks)
}

// Skips a `...` and the end of its line. `starts_line` says that only blanks come before it there.
fn Scanner.skip_continuation(edit self, starts_line: Bool) {
  proved require appears_at(@text, "...", @at)

  dots = @next_span(3)
  @at += 3
  @skip_blanks()
  line_break_size = match @text.bytes[@at..] {
    [] => 0
    ['\n', ..] => 1
    ['\r', '\n', ..] => 2
    // A carriage return by itself is out of place anywhere, and not just here.
    ['\r', ..] => fail refusal(@next_character(), :unexpected_character)
    else => fail refusal(@next_character(), :text_after_continuation)
  }

  // Other programs print a line of just `...` in place of rows, which would be lost unnoticed.
  if starts_line { fail refusal(dots, :rows_left_out) }

  @at += line_break_size
  if line_break_size > 0 { @start_line() }
}

fn Scanner.cut_token(edit self) -> Token {
  if @at == @text.size { return Token { kind: :end, span: @next_span(0) } }

  (kind, size) =
    first_token(@text.bytes[@at..]) else fail refusal(@next_character(), :unexpected_character)
  token = Token { kind, span: @next_span(size) }
  @at += size
  if kind is :line_break { @start_line() }
  token
}

// Counts the line break that was just read.
fn Scanner.start_line(edit self) {
  proved require @line_start < @at

  @line += 1
  @line_start = @at
}

// Returns the span of the next `size` bytes.
fn Scanner.next_span(self, size: Size) -> Span {
  proved require size <= @text.size - @at

  Span { start: @at, end: @at + size, line: @line, column: @at - @line_start + 1 }
}

fn Scanner.next_character(self) -> Span {
  proved require @at < @text.size

  proof utf8_rest(@text.bytes[@at..])
  (_, size) = @text.bytes.decode_char(@at) else never
  @next_span(size)
}

// Returns the kind and size of the token that `rest` starts with.
fn first_token(rest: [u8]) -> (Kind, Int)? {
  claim if result is some((_, size)) { 1 <= size <= rest.size }
  claim if result is some((kind, size)) { is_spelled(kind, rest[..size]) and rest[size - 1] < 128 }
  claim if result is some((kind, size)) { (kind is :line_break) == (rest[size - 1] == '\n') }
  claim (result is not none) == starts_token(rest, 0)

  match rest {
    ['0'..='9', ..] | ['.', '0'..='9', ..] => (:number, number_size(rest))
    ['a'..='z' | 'A'..='Z' | '_', ..] => (:name, rest.skip(1, name_characters))
    ['+', ..] => (:plus, 1)
    ['-', ..] => (:minus, 1)
    ['*', ..] => (:star, 1)
    ['/', ..] => (:slash, 1)
    ['^', ..] => (:caret, 1)
    ['.', '*', ..] => (:dot_star, 2)
    ['.', '/', ..] => (:dot_slash, 2)
    ['.', '^', ..] => (:dot_caret, 2)
    ['.', '\'', ..] => (:quote, 2)
    ['\'', ..] => (:quote, 1)
    [':', ..] => (:colon, 1)
    [',', ..] => (:comma, 1)
    [';', ..] => (:semicolon, 1)
    ['\n', ..] => (:line_break, 1)
    ['\r', '\n', ..] => (:line_break, 2)
    ['[', ..] => (:open_bracket, 1)
    [']', ..] => (:close_bracket, 1)
    ['(', ..] => (:open_parenthesis, 1)
    [')', ..] => (:close_parenthesis, 1)
    else => none
  }
}

fn number_size(rest: [u8]) -> Int {
  var size = rest.skip(0, digits)
  if starts_with_decimal_point(rest[size..]) { size = rest.skip(size + 1, digits) }

  match rest[size..] {
    ['e' | 'E', '0'..='9', ..] => rest.skip(size + 1, digits)
    ['e' | 'E', '+' | '-', '0'..='9', ..] => rest.skip(size + 2, digits)
    else => size
  }
}

// In `1./A` the dot belongs to the operator, and in `1...` to the continuation. `1....` has both
// a point and a continuation.
fn starts_with_decimal_point(rest: [u8]) -> Bool {
  match rest {
    ['.', '.', '.', '.', ..] => true
    ['.', '*' | '/' | '^', ..] | ['.', '.', '.', ..] => false
    ['.', ..] => true
    else => false
  }
}

// Each token starts where the space after the one before it ends, and is spelled as its kind is.
pub spec fn are_cut_from(tokens: [Token], text: [u8]) -> Bool {
  every index, token in tokens {
    token.span.start == after_space(text, if index == 0 { 0 } else { tokens[index - 1].span.end })
      and token.span.start <= token.span.end <= text.size
      and (token.kind is :end) == (token.span.start == text.size)
      and is_spelled(token.kind, text[token.span.start..token.span.end])
  }
}

// Whether `text` really has this problem at `span`.
spec fn has_problem(text: [u8], span: Span, problem: Problem) -> Bool {
  match problem {
    :unexpected_character =>
      not starts_token(text, span.start) and after_space(text, span.start) == span.start
    :text_after_continuation => follows_continuation(text, span.start)
    :rows_left_out => starts_line_of_dots(text, start_of_line(span))
    else => false
  }
}

// Columns are counted from 1, so `column - 1` bytes come before a span on its line.
spec fn start_of_line(span: Span) -> Int { span.start - (span.column - 1) }

// Where the spaces, tabs and line continuations at `from` end.
spec fn after_space(text: [u8], from: Int) -> Int {
  decreases text.size - from

  at = after_blanks(text, from)
  if not appears_at(text, "...", at) { return at }

  line_end = after_blanks(text, at + 3)
  if appears_at(text, "\n", line_end) { return after_space(text, line_end + 1) }
  if appears_at(text, "\r\n", line_end) { return after_space(text, line_end + 2) }
  if line_end == text.size { line_end } else { at }
}

spec fn after_blanks(text: [u8], from: Int) -> Int {
  decreases text.size - from
  claim from <= result and (result == from or result <= text.size)
  claim every at in from..result { text.get(at) is some(' ' | '\t') }
  claim text.get(result) is not some(' ' | '\t')

  if text.get(from) is some(' ' | '\t') { after_blanks(text, from + 1) } else { from }
}

spec fn is_spelled(kind: Kind, word: [u8]) -> Bool {
  match kind {
    // The only sign that's part of a number is its exponent's.
    :number => word.size > 0 and word[0] is '0'..='9' | '.' and every at in 1..word.size {
      word[at] is '0'..='9' | '.' | 'e' | 'E'
        or (word[at] is '+' | '-' and word[at - 1] is 'e' | 'E')
    }
    :name => word.size > 0
      and word[0] is not '0'..='9'
      and every byte in word { byte is 'a'..='z' | 'A'..='Z' | '0'..='9' | '_' }
    :plus => word == "+"
    :minus => word == "-"
    :star => word == "*"
    :slash => word == "/"
    :caret => word == "^"
    :dot_star => word == ".*"
    :dot_slash => word == "./"
    :dot_caret => word == ".^"
    :quote => word == "'" or word == ".'"
    :colon => word == ":"
    :comma => word == ","
    :semicolon => word == ";"
    :line_break => word == "\n" or word == "\r\n"
    :open_bracket => word == "["
    :close_bracket => word == "]"
    :open_parenthesis => word == "("
    :close_parenthesis => word == ")"
    :end => word.size == 0
  }
}

spec fn starts_token(text: [u8], at: Int) -> Bool {
  match text.get(at) else 0 {
    'a'..='z' | 'A'..='Z' | '0'..='9' | '_' | '+' | '-' | '*' | '/' | '^' | '\'' => true
    ':' | ',' | ';' | '\n' | '[' | ']' | '(' | ')' => true
    '.' => text.get(at + 1) is some('0'..='9' | '*' | '/' | '^' | '\'')
    '\r' => text.get(at + 1) is some('\n')
    else => false
  }
}

// Whether there's more than a line break at `at`, though `...` comes just before it.
spec fn follows_continuation(text: [u8], at: Int) -> Bool {
  text.get(at) is some(byte)
    and byte != '\n'
    and not appears_at(text, "\r\n", at)
    and any dots in 0..at {
      appears_at(text, "...", dots) and after_blanks(text, dots + 3) == at
    }
}

// Whether a line starts at `start`, and has `...` and otherwise only spaces or tabs.
pub spec fn starts_line_of_dots(text: [u8], start: Int) -> Bool {
  dots = after_blanks(text, start)
  end = after_blanks(text, dots + 3)
  (start == 0 or text.get(start - 1) is some('\n'))
    and appears_at(text, "...", dots)
    and (end == text.size or appears_at(text, "\n", end) or appears_at(text, "\r\n", end))
}
