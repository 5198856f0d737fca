// Decides which spaces separate elements. It turns those into commas, so that the parser needn't
// know about spacing at all.

part proofs/spacing

import ./errors { Span }
import ./grammar { depth_needed }
import ./lexer { Kind, Token, are_cut_from }

// Also drops the line breaks that are only spaces. One that ends a row is kept, even if the row has
// no brackets around it, so that the parser refuses that.
pub fn resolve_spacing(tokens: [Token]) -> List<Token> {
  claim result == spaced(tokens, tokens.size)

  var resolved = List<Token>(), openers = List<Kind>()
  for index, token in tokens {
    // The tokens so far have been resolved as the rule says.
    invariant resolved == spaced(tokens, index)

    // Each token that's left can close at most one more enclosure.
    invariant every outward in 0..=tokens.size - index {
      enclosure(tokens, index, outward) == openers.get(openers.size - 1 - outward)
    }

    // Outside all enclosures, the line breaks since the last value or operator were dropped.
    invariant if openers.is_empty() and not starts_bare_row(tokens, index) {
      is_after_value(tokens, index) == (resolved.last() is some(last) and ends_value(last.kind))
    }

    is_in_brackets = openers.last() is some(:open_bracket)
    if token.kind is :line_break and not is_in_brackets {
      ends_bare_row = openers.is_empty()
        and resolved.last() is some(above)
        and ends_value(above.kind)
        and tokens.get(index + 1)?.kind is some(:plus | :minus)
      if not ends_bare_row { continue }
    }

    if is_in_brackets
        and tokens.get(index - 1) is some(previous)
        and tokens.get(index + 1) is some(next)
        and starts_element(previous, token, next) {
      resolved.push(Token { kind: :comma, span: Span { ..token.span, end: token.span.start } })
    }

    resolved.push(token)
    if token.kind is :open_bracket | :open_parenthesis { openers.push(token.kind) }
    if token.kind is :close_bracket | :close_parenthesis { _ = openers.pop() }
  }

  resolved
}

fn starts_element(previous: Token, token: Token, next: Token) -> Bool {
  if not ends_value(previous.kind) or not has_space_between(previous, token) { return false }

  match token.kind {
    :plus | :minus => not has_space_between(token, next)
    :number | :name | :open_bracket | :open_parenthesis => true
    else => false
  }
}

fn ends_value(kind: Kind) -> Bool {
  kind is :number | :name | :close_bracket | :close_parenthesis | :quote
}

fn has_space_between(first: Token, second: Token) -> Bool { first.span.end < second.span.start }

// The first `count` tokens, with a comma before each one that starts a new element.
pub spec fn spaced(tokens: [Token], count: Int) -> [Token] {
  if not (0 < count <= tokens.size) { return [] }
  spaced(tokens, count - 1) + spaced_token(tokens, count - 1)
}

spec fn spaced_token(tokens: [Token], index: Int) -> [Token] {
  token = tokens.get(index) else return []
  if enclosure(tokens, index, 0) is not some(:open_bracket) {
    is_space = token.kind is :line_break and not starts_bare_row(tokens, index + 1)
    return if is_space { [] } else { [token] }
  }

  if not is_new_element(tokens, index) { return [token] }
  [Token { kind: :comma, span: Span { ..token.span, end: token.span.start } }, token]
}

// The spacing rule. After a complete value and a space, a new element starts at another value, or
// at a sign that has no space after it.
spec fn is_new_element(tokens: [Token], index: Int) -> Bool {
  if not (0 < index < tokens.size - 1) { return false }

  token = tokens[index]
  follows_value =
    tokens[index - 1].kind is :number | :name | :quote | :close_bracket | :close_parenthesis
  has_space_before = tokens[index - 1].span.end < token.span.start
  has_space_after = token.span.end < tokens[index + 1].span.start
  is_sign = token.kind is :plus | :minus
  is_value = token.kind is :number | :name | :open_bracket | :open_parenthesis
  follows_value and has_space_before and (is_value or (is_sign and not has_space_after))
}

// Whether the token at `index` is a sign that starts a line below a complete value, outside all
// brackets and parentheses. A line break that's continued isn't a token, so it doesn't count.
pub spec fn starts_bare_row(tokens: [Token], index: Int) -> Bool {
  0 < index < tokens.size
    and tokens[index].kind is :plus | :minus
    and tokens[index - 1].kind is :line_break
    and is_after_value(tokens, index)
    and enclosure(tokens, index, 0) is none
}

// Whether a complete value comes before `index`, with only line breaks between them.
spec fn is_after_value(tokens: [Token], index: Int) -> Bool {
  decreases index

  if not (0 < index <= tokens.size) { return false }
  match tokens[index - 1].kind {
    :number | :name | :quote | :close_bracket | :close_parenthesis => true
    :line_break => is_after_value(tokens, index - 1)
    else => false
  }
}

// Looks back from `index` for the [ or ( that's still open there, skipping the innermost `outward`.
spec fn enclosure(tokens: [Token], index: Int, outward: Int) -> Kind? {
  decreases index

  if not (0 < index <= tokens.size) { return none }
  kind = tokens[index - 1].kind
  match kind {
    :open_bracket | :open_parenthesis if outward == 0 => kind
    :open_bracket | :open_parenthesis => enclosure(tokens, index - 1, outward - 1)
    :close_bracket | :close_parenthesis => enclosure(tokens, index - 1, outward + 1)
    else => enclosure(tokens, index - 1, outward)
  }
}
