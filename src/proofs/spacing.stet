// Why a row without brackets leaves a line break that the grammar can't read.

part of spacing

pub proof fn bare_row_needs_brackets(text: Str, tokens: [Token], sign: Int) {
  require are_cut_from(tokens, text)
  claim if starts_bare_row(tokens, sign) { depth_needed(spaced(tokens, tokens.size)) > 0 }

  if starts_bare_row(tokens, sign) { line_break_stays(text, tokens, sign, tokens.size, []) }
}

proof fn line_break_stays(text: Str, tokens: [Token], sign: Int, count: Int, rest: [Token]) {
  decreases count
  require are_cut_from(tokens, text), starts_bare_row(tokens, sign), sign <= count <= tokens.size
  claim depth_needed(spaced(tokens, count) + rest) > 0

  longer = spaced_token(tokens, count - 1) + rest
  if count == sign {
    need_is_unmet(text, tokens, count - 1, 0, longer)
  } else {
    line_break_stays(text, tokens, sign, count - 1, longer)
  }
}

// The first `count` tokens leave at most `depth` enclosures open, and `rest` needs more.
proof fn need_is_unmet(text: Str, tokens: [Token], count: Int, depth: Int, rest: [Token]) {
  decreases count
  require are_cut_from(tokens, text), 0 <= count < tokens.size, tokens[count].kind is not :end
  require enclosure(tokens, count, depth) is none, 0 <= depth < depth_needed(rest)
  claim depth_needed(spaced(tokens, count) + rest) > 0

  if count == 0 { return }

  token = tokens[count - 1]
  longer = spaced_token(tokens, count - 1) + rest
  depth_before = match token.kind {
    :open_bracket | :open_parenthesis => depth - 1
    :close_bracket | :close_parenthesis => depth + 1
    else => depth
  }

  need_is_unmet(text, tokens, count - 1, depth_before, longer)
}
