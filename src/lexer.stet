// Splits text into tokens. Spaces and line continuations show only as gaps between their spans.

import ./errors { ParseError, Span, refusal }

pub type Kind =
  | number
  | name
  | plus
  | minus
  | star
  | slash
  | caret
  | dot_star
  | dot_slash
  | dot_caret
  | quote
  | colon
  | comma
  | semicolon
  | line_break
  | open_bracket
  | close_bracket
  | open_parenthesis
  | close_parenthesis
  | end

pub data Token { kind: Kind, span: Span }

const blanks = ascii_set(" \t")
const digits = ascii_set("0123456789")
const name_characters = ascii_set_where(c => c is 'a'..='z' | 'A'..='Z' | '0'..='9' | '_')

// The last token is always `:end`.
pub fn tokenize(text: Str) -> List<Token> {
  // The tokens are all of the text but its spaces, so a gap between two means just that.
  claim if succeeds {
    are_cut_from(result, text)
      and result.last() is some(last)
      and last.kind is :end
      and last.span.start == text.size
  }

  claim if succeeds {
    every start in 0..text.size { not starts_line_of_dots(text, start) }
  }

  claim if fails ParseError { problem, span } {
    (problem is :unexpected_character
        and not starts_token(text, span.start)
        and after_space(text, span.start) == span.start)
      or (problem is :text_after_continuation and follows_continuation(text, span.start))
      or (problem is :rows_left_out and starts_line_of_dots(text, span.start - span.column + 1))
  }

  var tokens = List<Token>(), at = 0, line = 1, line_start = 0
  loop {
    invariant are_cut_from(tokens, text)
    invariant after_space(text, at) == after_space(text, tokens.last()?.span.end else 0)
    invariant line_start <= at
    invariant (at == line_start) == (at == 0 or text.get(at - 1) is some('\n'))
    invariant every start in 0..at { not starts_line_of_dots(text, start) }

    from = at
    at = text.bytes.skip(at, blanks)
    prove at == after_blanks(text, from)
    dots = at
    is_continued = text.bytes[at..].starts_with("...")
    if is_continued { at = text.bytes.skip(at + 3, blanks) }
    prove if is_continued { at == after_blanks(text, dots + 3) }
    proof if at < text.size { utf8_rest(text.bytes[at..]) }

    // Only ASCII comes before this point, so bytes and columns count alike.
    here = Span { start: at, end: at, line, column: at - line_start + 1 }
    if is_continued and from == line_start and is_line_end(text.bytes[at..]) {
      span = Span { start: dots, end: dots + 3, line, column: dots - line_start + 1 }
      fail refusal(span, :rows_left_out)
    }

    (character, character_size) = text.bytes.decode_char(at) else {
      prove at == after_space(text, from)
      tokens.push(Token { kind: :end, span: here })
      return tokens
    }

    first_character = Span { ..here, end: at + character_size }
    if is_continued and character is not '\n' | '\r' {
      fail refusal(first_character, :text_after_continuation)
    }

    (kind, size) =
      first_token(text.bytes[at..]) else fail refusal(first_character, :unexpected_character)
    at += size
    if not is_continued { tokens.push(Token { kind, span: Span { ..here, end: at } }) }
    if kind is :line_break {
      line += 1
      line_start = at
    }
  }
}

fn is_line_end(rest: [u8]) -> Bool { rest is [] | ['\n', ..] | ['\r', '\n', ..] }

// Returns the kind and size of the token that `rest` starts with.
fn first_token(rest: [u8]) -> (Kind, Int)? {
  claim if result is some((_, size)) { 1 <= size <= rest.size }
  claim if result is some((kind, size)) { is_spelled(kind, rest[..size]) and rest[size - 1] < 128 }
  claim if result is some((kind, size)) { (kind is :line_break) == (rest[size - 1] == '\n') }
  claim (result is not none) == starts_token(rest, 0)

  match rest {
    ['0'..='9', ..] | ['.', '0'..='9', ..] => (:number, number_size(rest))
    ['a'..='z' | 'A'..='Z' | '_', ..] => (:name, rest.skip(1, name_characters))
    ['+', ..] => (:plus, 1)
    ['-', ..] => (:minus, 1)
    ['*', ..] => (:star, 1)
    ['/', ..] => (:slash, 1)
    ['^', ..] => (:caret, 1)
    ['.', '*', ..] => (:dot_star, 2)
    ['.', '/', ..] => (:dot_slash, 2)
    ['.', '^', ..] => (:dot_caret, 2)
    ['.', '\'', ..] => (:quote, 2)
    ['\'', ..] => (:quote, 1)
    [':', ..] => (:colon, 1)
    [',', ..] => (:comma, 1)
    [';', ..] => (:semicolon, 1)
    ['\n', ..] => (:line_break, 1)
    ['\r', '\n', ..] => (:line_break, 2)
    ['[', ..] => (:open_bracket, 1)
    [']', ..] => (:close_bracket, 1)
    ['(', ..] => (:open_parenthesis, 1)
    [')', ..] => (:close_parenthesis, 1)
    else => none
  }
}

fn number_size(rest: [u8]) -> Int {
  var size = rest.skip(0, digits)
  if starts_with_decimal_point(rest[size..]) { size = rest.skip(size + 1, digits) }

  match rest[size..] {
    ['e' | 'E', '0'..='9', ..] => rest.skip(size + 1, digits)
    ['e' | 'E', '+' | '-', '0'..='9', ..] => rest.skip(size + 2, digits)
    else => size
  }
}

// In `1./A` the dot belongs to the operator, and in `1...` to the continuation. `1....` has both
// a point and a continuation.
fn starts_with_decimal_point(rest: [u8]) -> Bool {
  match rest {
    ['.', '.', '.', '.', ..] => true
    ['.', '*' | '/' | '^', ..] | ['.', '.', '.', ..] => false
    ['.', ..] => true
    else => false
  }
}

// Each token starts where the space after the one before it ends, and is spelled as its kind is.
pub spec fn are_cut_from(tokens: [Token], text: [u8]) -> Bool {
  every index, token in tokens {
    token.span.start == after_space(text, if index == 0 { 0 } else { tokens[index - 1].span.end })
      and token.span.start <= token.span.end <= text.size
      and (token.kind is :end) == (token.span.start == text.size)
      and is_spelled(token.kind, text[token.span.start..token.span.end])
  }
}

// Where the spaces, tabs and line continuations at `from` end.
spec fn after_space(text: [u8], from: Int) -> Int {
  decreases text.size - from

  at = after_blanks(text, from)
  if not appears_at(text, "...", at) { return at }

  line_end = after_blanks(text, at + 3)
  if appears_at(text, "\n", line_end) { return after_space(text, line_end + 1) }
  if appears_at(text, "\r\n", line_end) { return after_space(text, line_end + 2) }
  if line_end == text.size { line_end } else { at }
}

spec fn after_blanks(text: [u8], from: Int) -> Int {
  decreases text.size - from
  claim from <= result and (result == from or result <= text.size)
  claim every at in from..result { text.get(at) is some(' ' | '\t') }
  claim text.get(result) is not some(' ' | '\t')

  if text.get(from) is some(' ' | '\t') { after_blanks(text, from + 1) } else { from }
}

spec fn is_spelled(kind: Kind, word: [u8]) -> Bool {
  match kind {
    // The only sign that's part of a number is its exponent's.
    :number => word.size > 0 and word[0] is '0'..='9' | '.' and every at in 1..word.size {
      word[at] is '0'..='9' | '.' | 'e' | 'E'
        or (word[at] is '+' | '-' and word[at - 1] is 'e' | 'E')
    }
    :name => word.size > 0
      and word[0] is not '0'..='9'
      and every byte in word { byte is 'a'..='z' | 'A'..='Z' | '0'..='9' | '_' }
    :plus => word == "+"
    :minus => word == "-"
    :star => word == "*"
    :slash => word == "/"
    :caret => word == "^"
    :dot_star => word == ".*"
    :dot_slash => word == "./"
    :dot_caret => word == ".^"
    :quote => word == "'" or word == ".'"
    :colon => word == ":"
    :comma => word == ","
    :semicolon => word == ";"
    :line_break => word == "\n" or word == "\r\n"
    :open_bracket => word == "["
    :close_bracket => word == "]"
    :open_parenthesis => word == "("
    :close_parenthesis => word == ")"
    :end => word.size == 0
  }
}

spec fn starts_token(text: [u8], at: Int) -> Bool {
  match text.get(at) else 0 {
    'a'..='z' | 'A'..='Z' | '0'..='9' | '_' | '+' | '-' | '*' | '/' | '^' | '\'' => true
    ':' | ',' | ';' | '\n' | '[' | ']' | '(' | ')' => true
    '.' => text.get(at + 1) is some('0'..='9' | '*' | '/' | '^' | '\'')
    '\r' => text.get(at + 1) is some('\n')
    else => false
  }
}

// Whether there's more than a line break at `at`, though `...` comes just before it.
spec fn follows_continuation(text: [u8], at: Int) -> Bool {
  text.get(at) is some(byte)
    and byte != '\n'
    and not appears_at(text, "\r\n", at)
    and any dots in 0..at {
      appears_at(text, "...", dots) and after_blanks(text, dots + 3) == at
    }
}

// Whether a line starts at `start`, and has `...` and otherwise only spaces or tabs.
pub spec fn starts_line_of_dots(text: [u8], start: Int) -> Bool {
  dots = after_blanks(text, start)
  end = after_blanks(text, dots + 3)
  (start == 0 or text.get(start - 1) is some('\n'))
    and appears_at(text, "...", dots)
    and (end == text.size or appears_at(text, "\n", end) or appears_at(text, "\r\n", end))
}
