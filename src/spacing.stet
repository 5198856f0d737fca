// Decides which spaces separate elements. It turns those into commas, so that the parser needn't
// know about spacing at all.

import ./errors { Span }
import ./lexer { Kind, Token }

// Also drops the line breaks that aren't directly inside brackets, where they're only spaces.
pub fn resolve_spacing(tokens: [Token]) -> List<Token> {
  var resolved = List<Token>(), openers = List<Kind>()
  for index, token in tokens {
    is_in_brackets = openers.last() is some(:open_bracket)
    if token.kind is :line_break and not is_in_brackets { continue }

    if is_in_brackets
        and tokens.get(index - 1) is some(previous)
        and tokens.get(index + 1) is some(next)
        and starts_element(previous, token, next) {
      resolved.push(Token { kind: :comma, span: Span { ..token.span, end: token.span.start } })
    }

    resolved.push(token)
    if token.kind is :open_bracket | :open_parenthesis { openers.push(token.kind) }
    if token.kind is :close_bracket | :close_parenthesis { _ = openers.pop() }
  }

  resolved
}

fn starts_element(previous: Token, token: Token, next: Token) -> Bool {
  if not ends_value(previous.kind) or not has_space_between(previous, token) { return false }

  match token.kind {
    :plus | :minus => not has_space_between(token, next)
    :number | :name | :open_bracket | :open_parenthesis => true
    else => false
  }
}

fn ends_value(kind: Kind) -> Bool {
  kind is :number | :name | :close_bracket | :close_parenthesis | :quote
}

fn has_space_between(first: Token, second: Token) -> Bool { first.span.end < second.span.start }
