// Splits text into tokens. Spaces and line continuations show only as gaps between their spans.

import ./errors { Span, refusal }

pub type Kind =
  | number
  | name
  | plus
  | minus
  | star
  | slash
  | caret
  | dot_star
  | dot_slash
  | dot_caret
  | quote
  | colon
  | comma
  | semicolon
  | line_break
  | open_bracket
  | close_bracket
  | open_parenthesis
  | close_parenthesis
  | end

pub data Token { kind: Kind, span: Span }

const blanks = ascii_set(" \t")
const digits = ascii_set("0123456789")
const name_characters = ascii_set_where(c => c is 'a'..='z' | 'A'..='Z' | '0'..='9' | '_')

// The last token is always `:end`.
pub fn tokenize(text: Str) -> List<Token> {
  var tokens = List<Token>(), at = 0, line = 1, line_start = 0
  loop {
    at = text.bytes.skip(at, blanks)
    is_continued = text.bytes[at..].starts_with("...")
    if is_continued { at = text.bytes.skip(at + 3, blanks) }

    // Only ASCII comes before this point, so bytes and columns count alike.
    here = Span { start: at, end: at, line, column: at - line_start + 1 }
    (character, character_size) = text.bytes.decode_char(at) else {
      tokens.push(Token { kind: :end, span: here })
      return tokens
    }

    first_character = Span { ..here, end: at + character_size }
    if is_continued and character is not '\n' | '\r' {
      fail refusal(first_character, :text_after_continuation)
    }

    (kind, size) =
      first_token(text.bytes[at..]) else fail refusal(first_character, :unexpected_character)
    at += size
    if not is_continued { tokens.push(Token { kind, span: Span { ..here, end: at } }) }
    if kind is :line_break {
      line += 1
      line_start = at
    }
  }
}

// Returns the kind and size of the token that `rest` starts with.
fn first_token(rest: [u8]) -> (Kind, Int)? {
  claim if result is some((_, size)) { 1 <= size <= rest.size }

  match rest {
    ['0'..='9', ..] | ['.', '0'..='9', ..] => (:number, number_size(rest))
    ['a'..='z' | 'A'..='Z' | '_', ..] => (:name, rest.skip(1, name_characters))
    ['+', ..] => (:plus, 1)
    ['-', ..] => (:minus, 1)
    ['*', ..] => (:star, 1)
    ['/', ..] => (:slash, 1)
    ['^', ..] => (:caret, 1)
    ['.', '*', ..] => (:dot_star, 2)
    ['.', '/', ..] => (:dot_slash, 2)
    ['.', '^', ..] => (:dot_caret, 2)
    ['.', '\'', ..] => (:quote, 2)
    ['\'', ..] => (:quote, 1)
    [':', ..] => (:colon, 1)
    [',', ..] => (:comma, 1)
    [';', ..] => (:semicolon, 1)
    ['\n', ..] => (:line_break, 1)
    ['\r', '\n', ..] => (:line_break, 2)
    ['[', ..] => (:open_bracket, 1)
    [']', ..] => (:close_bracket, 1)
    ['(', ..] => (:open_parenthesis, 1)
    [')', ..] => (:close_parenthesis, 1)
    else => none
  }
}

fn number_size(rest: [u8]) -> Int {
  var size = rest.skip(0, digits)
  if starts_with_decimal_point(rest[size..]) { size = rest.skip(size + 1, digits) }

  match rest[size..] {
    ['e' | 'E', '0'..='9', ..] => rest.skip(size + 1, digits)
    ['e' | 'E', '+' | '-', '0'..='9', ..] => rest.skip(size + 2, digits)
    else => size
  }
}

// In `1./A` the dot belongs to the operator, and in `1...` to the continuation.
fn starts_with_decimal_point(rest: [u8]) -> Bool {
  match rest {
    ['.', '*' | '/' | '^', ..] | ['.', '.', '.', ..] => false
    ['.', ..] => true
    else => false
  }
}
