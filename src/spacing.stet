// Decides which spaces separate elements. It turns those into commas, so that the parser needn't
// know about spacing at all.
//
// A line break that isn't directly inside brackets is only a space, so it's dropped. But then the
// lines 1, -2 and -3 would be added up. So this also finds a bare row, which is one that was pasted
// without brackets, for `parse_tree` to refuse.

import ./errors { Span }
import ./lexer { Kind, Token }

// `bare_row` is the sign that starts the first bare row, if any. Then `tokens` end just above it.
pub data Resolved { tokens: List<Token>, bare_row: Span? = none }

pub fn resolve_spacing(tokens: [Token]) -> Resolved {
  claim match result.bare_row {
    none => not has_bare_row(tokens) and result.tokens == spaced(tokens, tokens.size)
    some(span) => any sign in 1..tokens.size {
      starts_bare_row(tokens, sign)
        and span == tokens[sign].span
        and result.tokens == spaced(tokens, sign - 1) + [Token { ..tokens[sign - 1], kind: :end }]
    }
  }

  var resolved = List<Token>(), openers = List<Kind>()
  for index, token in tokens {
    // The tokens so far have been resolved as the rule says.
    invariant resolved == spaced(tokens, index)
    invariant every sign in 0..=index { not starts_bare_row(tokens, sign) }

    // Each token that's left can close at most one more enclosure.
    invariant every outward in 0..=tokens.size - index {
      enclosure(tokens, index, outward) == openers.get(openers.size - 1 - outward)
    }

    // Outside all enclosures, the line breaks since the last value or operator were dropped.
    invariant if openers.is_empty() {
      is_after_value(tokens, index) == (resolved.last() is some(last) and ends_value(last.kind))
    }

    is_in_brackets = openers.last() is some(:open_bracket)
    if token.kind is :line_break and not is_in_brackets {
      if openers.is_empty()
          and resolved.last() is some(above)
          and tokens.get(index + 1) is some(below)
          and starts_row(above, below) {
        resolved.push(Token { ..token, kind: :end })
        return Resolved { tokens: resolved, bare_row: below.span }
      }

      continue
    }

    if is_in_brackets
        and tokens.get(index - 1) is some(previous)
        and tokens.get(index + 1) is some(next)
        and starts_element(previous, token, next) {
      resolved.push(Token { kind: :comma, span: Span { ..token.span, end: token.span.start } })
    }

    resolved.push(token)
    if token.kind is :open_bracket | :open_parenthesis { openers.push(token.kind) }
    if token.kind is :close_bracket | :close_parenthesis { _ = openers.pop() }
  }

  Resolved { tokens: resolved }
}

// A sign starts a row if it's first on its line, below a complete value.
fn starts_row(above: Token, below: Token) -> Bool {
  ends_value(above.kind) and below.kind is :plus | :minus
}

fn starts_element(previous: Token, token: Token, next: Token) -> Bool {
  if not ends_value(previous.kind) or not has_space_between(previous, token) { return false }

  match token.kind {
    :plus | :minus => not has_space_between(token, next)
    :number | :name | :open_bracket | :open_parenthesis => true
    else => false
  }
}

fn ends_value(kind: Kind) -> Bool {
  kind is :number | :name | :close_bracket | :close_parenthesis | :quote
}

fn has_space_between(first: Token, second: Token) -> Bool { first.span.end < second.span.start }

// The first `count` tokens, with a comma before each one that starts a new element, and without the
// line breaks that aren't directly inside brackets.
pub spec fn spaced(tokens: [Token], count: Int) -> [Token] {
  if not (0 < count <= tokens.size) { return [] }
  spaced(tokens, count - 1) + spaced_token(tokens, count - 1)
}

spec fn spaced_token(tokens: [Token], index: Int) -> [Token] {
  token = tokens.get(index) else return []
  if enclosure(tokens, index, 0) is not some(:open_bracket) {
    return if token.kind is :line_break { [] } else { [token] }
  }

  if not is_new_element(tokens, index) { return [token] }
  [Token { kind: :comma, span: Span { ..token.span, end: token.span.start } }, token]
}

// The spacing rule. After a complete value and a space, a new element starts at another value, or
// at a sign that has no space after it.
spec fn is_new_element(tokens: [Token], index: Int) -> Bool {
  if not (0 < index < tokens.size - 1) { return false }

  token = tokens[index]
  follows_value =
    tokens[index - 1].kind is :number | :name | :quote | :close_bracket | :close_parenthesis
  has_space_before = tokens[index - 1].span.end < token.span.start
  has_space_after = token.span.end < tokens[index + 1].span.start
  is_sign = token.kind is :plus | :minus
  is_value = token.kind is :number | :name | :open_bracket | :open_parenthesis
  follows_value and has_space_before and (is_value or (is_sign and not has_space_after))
}

pub spec fn has_bare_row(tokens: [Token]) -> Bool {
  any index in 0..tokens.size { starts_bare_row(tokens, index) }
}

// Whether the token at `index` is a sign that starts a line below a complete value, outside all
// brackets and parentheses. A line break that's continued isn't a token, so it doesn't count.
pub spec fn starts_bare_row(tokens: [Token], index: Int) -> Bool {
  0 < index < tokens.size
    and tokens[index].kind is :plus | :minus
    and tokens[index - 1].kind is :line_break
    and is_after_value(tokens, index)
    and enclosure(tokens, index, 0) is none
}

// Whether a complete value comes before `index`, with only line breaks between them.
spec fn is_after_value(tokens: [Token], index: Int) -> Bool {
  decreases index

  if not (0 < index <= tokens.size) { return false }
  match tokens[index - 1].kind {
    :number | :name | :quote | :close_bracket | :close_parenthesis => true
    :line_break => is_after_value(tokens, index - 1)
    else => false
  }
}

// Looks back from `index` for the [ or ( that's still open there, skipping the innermost `outward`.
spec fn enclosure(tokens: [Token], index: Int, outward: Int) -> Kind? {
  decreases index

  if not (0 < index <= tokens.size) { return none }
  kind = tokens[index - 1].kind
  match kind {
    :open_bracket | :open_parenthesis if outward == 0 => kind
    :open_bracket | :open_parenthesis => enclosure(tokens, index - 1, outward - 1)
    :close_bracket | :close_parenthesis => enclosure(tokens, index - 1, outward + 1)
    else => enclosure(tokens, index - 1, outward)
  }
}
