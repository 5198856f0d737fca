// Which tree a list of tokens stands for, for the parser's claims. None of it runs.
//
//   expression = sum [":" sum [":" sum]]
//   sum        = product {("+" | "-") product}
//   product    = signed {("*" | "/" | ".*" | "./") signed}
//   signed     = {"+" | "-"} postfix
//   postfix    = primary {"'" | ("^" | ".^") {"+" | "-"} primary}
//   primary    = number | name | call | "(" expression ")" | "[" {row | ";" | line_break} "]"
//   call       = name "(" argument {"," argument} ")"
//   argument   = ":" | expression
//   row        = expression {"," expression} [","], before ";", a line break or "]"
//
// Each `decreases` says that a call either reads a token, or goes on to a tighter rule.
//
// The spacing rule has already put in its commas. Each function returns none if the tokens don't
// start with its part of the grammar, or if a list in the tree would be longer than any List can
// be.

import ./arithmetic { Operator }
import ./errors { Span }
import ./lexer { Kind, Token }
import ./parser { Argument, Call, Expression, Form, Link, Name }

// A tree, and the tokens that are left after it.
pub spec data Parsed { tree: Expression, rest: [Token] }

pub spec type Level = sum | product | postfix

pub spec fn expression(text: Str, tokens: [Token]) -> Parsed? {
  decreases (tokens.size, 6)
  claim if result is some(parsed) { parsed.rest.size < tokens.size }

  start = try chain(text, :sum, tokens)
  if first_kind(start.rest) is not :colon { return start }

  second = try chain(text, :sum, start.rest[1..])
  if first_kind(second.rest) is not :colon {
    return node(
      start.tree.span,
      second.tree.span,
      :range(start.tree, none, second.tree),
      second.rest,
    )
  }

  stop = try chain(text, :sum, second.rest[1..])
  if first_kind(stop.rest) is :colon { return none }
  node(start.tree.span, stop.tree.span, :range(start.tree, second.tree, stop.tree), stop.rest)
}

// Operands with the operators of one level between them.
pub spec fn chain(text: Str, level: Level, tokens: [Token]) -> Parsed? {
  decreases (
    tokens.size,
    match level {
      :sum => 5
      :product => 4
      :postfix => 2
    },
  )
  claim if result is some(parsed) { parsed.rest.size < tokens.size }

  first = try match level {
    :sum => chain(text, :product, tokens)
    :product => signed(text, false, tokens)
    :postfix => primary(text, tokens)
  }

  rest_of_chain(text, level, first.tree, [], first.rest)
}

pub spec fn rest_of_chain(
  text: Str,
  level: Level,
  first: Expression,
  links: [Link],
  tokens: [Token],
) -> Parsed? {
  decreases (tokens.size, 0)
  claim if result is some(parsed) { parsed.rest.size <= tokens.size }

  if level is :postfix and first_kind(tokens) is :quote {
    link = Link { span: reaching(first.span, tokens[0].span), action: :transpose }
    return rest_of_chain(text, level, first, links + [link], tokens[1..])
  }

  if operator_of(level, first_kind(tokens)) is some(operator) {
    right = try match level {
      :sum => chain(text, :product, tokens[1..])
      :product => signed(text, false, tokens[1..])
      :postfix => signed(text, true, tokens[1..])
    }

    link = Link {
      span: reaching(first.span, right.tree.span),
      action: :apply(operator, right.tree),
    }

    return rest_of_chain(text, level, first, links + [link], right.rest)
  }

  last = links.last() else return Parsed { tree: first, rest: tokens }
  if links.size > Size.max_items() { return none }
  Parsed { tree: Expression { span: last.span, form: :chain(first, links) }, rest: tokens }
}

spec fn operator_of(level: Level, kind: Kind) -> Operator? {
  match (level, kind) {
    (:sum, :plus) => :elementwise(:add)
    (:sum, :minus) => :elementwise(:subtract)
    (:product, :star) => :product
    (:product, :slash) => :quotient
    (:product, :dot_star) => :elementwise(:multiply)
    (:product, :dot_slash) => :elementwise(:divide)
    (:postfix, :caret) => :power
    (:postfix, :dot_caret) => :elementwise(:raise)
    else => none
  }
}

pub spec fn signed(text: Str, is_exponent: Bool, tokens: [Token]) -> Parsed? {
  decreases (tokens.size, 3)
  claim if result is some(parsed) { parsed.rest.size < tokens.size }

  rest = after_signs(tokens)
  operand = try if is_exponent { primary(text, rest) } else { chain(text, :postfix, rest) }
  form: Form = if has_odd_minuses(tokens) { :negated(operand.tree) } else { operand.tree.form }
  node(tokens[0].span, operand.tree.span, form, operand.rest)
}

pub spec fn after_signs(tokens: [Token]) -> [Token] {
  claim result.size <= tokens.size

  if first_kind(tokens) is :plus | :minus { after_signs(tokens[1..]) } else { tokens }
}

pub spec fn has_odd_minuses(tokens: [Token]) -> Bool {
  match first_kind(tokens) {
    :plus => has_odd_minuses(tokens[1..])
    :minus => not has_odd_minuses(tokens[1..])
    else => false
  }
}

pub spec fn primary(text: Str, tokens: [Token]) -> Parsed? {
  decreases (tokens.size, 1)
  claim if result is some(parsed) { parsed.rest.size < tokens.size }

  Token { kind, span } = try tokens.first()
  match kind {
    :number => node(span, span, :number(try text.slice(span.start, span.end)), tokens[1..])
    :name if first_kind(tokens[1..]) is :open_parenthesis =>
      rest_of_call(text, Name { span, text: try text.slice(span.start, span.end) }, [], tokens[2..])
    :name => node(span, span, :name(try text.slice(span.start, span.end)), tokens[1..])
    :open_bracket => rest_of_brackets(text, span, [], tokens[1..])
    :open_parenthesis => rest_of_parentheses(text, span, tokens[1..])
    else => none
  }
}

pub spec fn rest_of_parentheses(text: Str, start: Span, tokens: [Token]) -> Parsed? {
  decreases (tokens.size, 7)
  claim if result is some(parsed) { parsed.rest.size < tokens.size }

  inner = try expression(text, tokens)
  if first_kind(inner.rest) is not :close_parenthesis { return none }
  node(start, inner.rest[0].span, inner.tree.form, inner.rest[1..])
}

pub spec fn rest_of_call(text: Str, name: Name, earlier: [Argument], tokens: [Token]) -> Parsed? {
  decreases (tokens.size, 7)
  claim if result is some(parsed) { parsed.rest.size < tokens.size }

  (argument, rest) = if first_kind(tokens) is :colon {
    (Argument.colon(tokens[0].span), tokens[1..])
  } else {
    given = try expression(text, tokens)
    (Argument.given(given.tree), given.rest)
  }

  if earlier.size >= Size.max_items() { return none }
  arguments = earlier + [argument]
  match first_kind(rest) {
    :comma => rest_of_call(text, name, arguments, rest[1..])
    :close_parenthesis => {
      call = Call { span: reaching(name.span, rest[0].span), name, arguments }
      node(name.span, rest[0].span, :call(Box.of(call)), rest[1..])
    }
    else => none
  }
}

pub spec fn rest_of_brackets(
  text: Str,
  start: Span,
  rows: [Expression],
  tokens: [Token],
) -> Parsed? {
  decreases (tokens.size, 9)
  claim if result is some(parsed) { parsed.rest.size < tokens.size }

  if rows.size > Size.max_items() { return none }
  match first_kind(tokens) {
    :end => none
    :close_bracket => node(start, tokens[0].span, :joined(:below, rows), tokens[1..])
    :semicolon | :line_break => rest_of_brackets(text, start, rows, tokens[1..])
    else => {
      next = try row(text, tokens)
      rest_of_brackets(text, start, rows + [next.tree], next.rest)
    }
  }
}

pub spec fn row(text: Str, tokens: [Token]) -> Parsed? {
  decreases (tokens.size, 8)
  claim if result is some(parsed) { parsed.rest.size < tokens.size }

  rest_of_row(text, (try tokens.first()).span, [], tokens)
}

pub spec fn rest_of_row(text: Str, start: Span, blocks: [Expression], tokens: [Token]) -> Parsed? {
  decreases (tokens.size, 7)
  claim if result is some(parsed) { parsed.rest.size < tokens.size }

  block = try expression(text, tokens)
  has_comma = first_kind(block.rest) is :comma
  rest = if has_comma { block.rest[1..] } else { block.rest }
  if first_kind(rest) is :semicolon | :line_break | :close_bracket | :end {
    if blocks.size >= Size.max_items() { return none }
    end = if has_comma { block.rest[0].span } else { block.tree.span }
    return node(start, end, :joined(:beside, blocks + [block.tree]), rest)
  }

  if not has_comma { return none }
  rest_of_row(text, start, blocks + [block.tree], rest)
}

pub spec fn first_kind(tokens: [Token]) -> Kind { tokens.first()?.kind else :end }

spec fn node(first: Span, last: Span, form: Form, rest: [Token]) -> Parsed {
  Parsed { tree: Expression { span: reaching(first, last), form }, rest }
}

spec fn reaching(first: Span, last: Span) -> Span { Span { ..first, end: last.end } }
