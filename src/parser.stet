// Turns text into a tree, by recursive descent.

import ./arithmetic { Operator }
import ./errors { ParseError, Span, is_syntax, refusal }
import ./grammar { Parsed }
import ./lexer { Kind, Token, tokenize }
import ./matrix { Direction }
import ./spacing { Resolved, has_bare_row, resolve_spacing, spaced }

// How deep brackets and parentheses may nest. Each level takes room on the stack.
pub const max_nesting = 64

pub data Expression { span: Span, form: Form }

pub type Form =
  | number(Text)
  | name(Text)
  // It's boxed so that it doesn't make every other node of the tree larger.
  | call(Box<Call>)
  | negated(Expression)
  // The start, the step if one was written, and the stop.
  | range(Expression, Expression?, Expression)
  // Brackets hold rows that are joined `:below`, and a row holds blocks that are joined `:beside`.
  | joined(Direction, List<Expression>)
  // Operators of one precedence, from left to right. They're a list so that the tree stays shallow.
  | chain(Expression, List<Link>)

// `span` runs from the start of the chain to the end of this link.
pub data Link { span: Span, action: Action }

pub type Action = apply(Operator, Expression) | transpose

// A name and its arguments, of which there's at least one. `span` runs from the name to the ).
pub data Call { span: Span, name: Name, arguments: List<Argument> }

pub data Name { span: Span, text: Text }

pub type Argument = colon(Span) | given(Expression)

pub fn Argument.span(self) -> Span {
  match self {
    :colon(span) => span
    :given(expression) => expression.span
  }
}

// What a [ or a ( has opened.
type Enclosure = brackets | parentheses | arguments(Name)

table sum_operator(kind: Kind) -> Operator? {
  :plus  => :elementwise(:add)
  :minus => :elementwise(:subtract)
  else   => none
}

table product_operator(kind: Kind) -> Operator? {
  :star      => :product
  :slash     => :quotient
  :dot_star  => :elementwise(:multiply)
  :dot_slash => :elementwise(:divide)
  else       => none
}

table power_operator(kind: Kind) -> Operator? {
  :caret     => :power
  :dot_caret => :elementwise(:raise)
  else       => none
}

// `rest` is the tokens that are still to be read, and `last` is where the one before them was.
type Parser { text: Str, rest: [Token], last: Span }
  claim every method { @rest.size <= old @rest.size and @text == old @text }

// Whether the parser has just read `tree`, and stopped where the grammar does.
spec fn Parser.has_read(self, tree: Expression, expected: Parsed?) -> Bool {
  expected == Parsed { tree, rest: @rest } and @last.end == tree.span.end
}

// The tree that the spacing rule and the grammar give to `text`, if there's one.
pub spec fn tree_of(text: Str, tokens: [Token]) -> Expression? {
  if has_bare_row(tokens) { return none }

  parsed = try grammar.expression(text, spaced(tokens, tokens.size))
  if grammar.first_kind(parsed.rest) is :end { parsed.tree } else { none }
}

pub fn parse_tree(text: Str) -> Expression fails ParseError {
  claim if succeeds {
    tokenize(text) returns tokens and tree_of(text, tokens) == result
  }

  claim if fails ParseError { problem, .. } {
    problem is :nested_too_deeply(_)
      or (is_syntax(problem) and if tokenize(text) returns tokens { tree_of(text, tokens) is none })
  }

  Resolved { tokens, bare_row } = resolve_spacing(tokenize(text))
  var parser = Parser { text, rest: tokens, last: Span { start: 0, end: 0, line: 1, column: 1 } }
  tree = parser.expression() catch TooDeep(_) {
    fail refusal(parser.last, :nested_too_deeply(max_nesting))
  }

  if parser.next().kind is not :end { fail refusal(parser.next().span, :expected(:end)) }

  // The parser has read only the lines above a bare row, so any fault there was reported first.
  if bare_row is some(sign) { fail refusal(sign, :rows_need_brackets) }
  tree
}

fn Parser.expression(edit self) -> Expression {
  spec expected = grammar.expression(old @text, old @rest)

  claim if succeeds { @has_read(result, expected) }
  claim if fails ParseError { problem, .. } { expected is none and is_syntax(problem) }
  claim if succeeds { @rest.size < old @rest.size }

  first = @sum()
  if not @eat(:colon) { return first }

  start = first.span
  second = @sum()
  if not @eat(:colon) { return @finish(start, :range(first, none, second)) }

  third = @sum()
  if @next().kind is :colon { fail refusal(@next().span, :too_many_colons) }
  @finish(start, :range(first, second, third))
}

fn Parser.sum(edit self) -> Expression {
  spec expected = grammar.chain(old @text, :sum, old @rest)

  claim if succeeds { @has_read(result, expected) }
  claim if fails ParseError { problem, .. } { expected is none and is_syntax(problem) }
  claim if succeeds { @rest.size < old @rest.size }

  first = @product()
  var links = List<Link>()
  while sum_operator(@next().kind) is some(operator) {
    invariant expected == grammar.rest_of_chain(@text, :sum, first, links, @rest)
    invariant @last.end == (links.last()?.span else first.span).end

    @advance()
    operand = @product()
    links.push(Link { span: @span_from(first.span), action: :apply(operator, operand) })
  }

  chain(first, links)
}

fn Parser.product(edit self) -> Expression {
  spec expected = grammar.chain(old @text, :product, old @rest)

  claim if succeeds { @has_read(result, expected) }
  claim if fails ParseError { problem, .. } { expected is none and is_syntax(problem) }
  claim if succeeds { @rest.size < old @rest.size }

  first = @signed()
  var links = List<Link>()
  while product_operator(@next().kind) is some(operator) {
    invariant expected == grammar.rest_of_chain(@text, :product, first, links, @rest)
    invariant @last.end == (links.last()?.span else first.span).end

    @advance()
    operand = @signed()
    links.push(Link { span: @span_from(first.span), action: :apply(operator, operand) })
  }

  chain(first, links)
}

fn Parser.signed(edit self) -> Expression {
  spec expected = grammar.signed(old @text, false, old @rest)

  claim if succeeds { @has_read(result, expected) }
  claim if fails ParseError { problem, .. } { expected is none and is_syntax(problem) }
  claim if succeeds { @rest.size < old @rest.size }

  start = @next().span
  is_negative = @signs()
  operand = @postfix()
  @finish(start, with_sign(is_negative, operand))
}

// Reads any number of signs, and returns whether they come to a minus.
fn Parser.signs(edit self) -> Bool {
  claim @rest == grammar.after_signs(old @rest) and result == grammar.has_odd_minuses(old @rest)

  var is_negative = false
  loop {
    invariant grammar.after_signs(@rest) == grammar.after_signs(old @rest)
    invariant grammar.has_odd_minuses(old @rest) == (is_negative != grammar.has_odd_minuses(@rest))

    if @eat(:minus) { is_negative = not is_negative } else if not @eat(:plus) { return is_negative }
  }
}

fn Parser.postfix(edit self) -> Expression {
  spec expected = grammar.chain(old @text, :postfix, old @rest)

  claim if succeeds { @has_read(result, expected) }
  claim if fails ParseError { problem, .. } { expected is none and is_syntax(problem) }
  claim if succeeds { @rest.size < old @rest.size }

  first = @primary()
  var links = List<Link>()
  while @postfix_action() is some(action) {
    invariant expected == grammar.rest_of_chain(@text, :postfix, first, links, @rest)
    invariant @last.end == (links.last()?.span else first.span).end

    links.push(Link { span: @span_from(first.span), action })
  }

  chain(first, links)
}

fn Parser.postfix_action(edit self) -> Action? {
  spec kind = grammar.first_kind(old @rest)
  spec exponent = grammar.signed(old @text, true, (old @rest)[1..])

  claim if succeeds {
    match result {
      none => kind is not :quote | :caret | :dot_caret and @rest == old @rest and @last == old @last
      some(:transpose) =>
        kind is :quote and @rest == (old @rest)[1..] and @last == (old @rest)[0].span
      some(:apply(operator, right)) =>
        power_operator(kind) == operator and @has_read(right, exponent)
    }
  }

  claim if fails ParseError { problem, .. } {
    kind is :caret | :dot_caret and exponent is none and is_syntax(problem)
  }

  claim if succeeds and result is not none { @rest.size < old @rest.size }

  if @eat(:quote) { return :transpose }
  operator = try power_operator(@next().kind)
  @advance()
  :apply(operator, @exponent())
}

// An exponent may have signs, which apply to just the value after them.
fn Parser.exponent(edit self) -> Expression {
  spec expected = grammar.signed(old @text, true, old @rest)

  claim if succeeds { @has_read(result, expected) }
  claim if fails ParseError { problem, .. } { expected is none and is_syntax(problem) }

  start = @next().span
  is_negative = @signs()
  operand = @primary()
  @finish(start, with_sign(is_negative, operand))
}

fn Parser.primary(edit self) -> Expression {
  spec expected = grammar.primary(old @text, old @rest)

  claim if succeeds { @has_read(result, expected) }
  claim if fails ParseError { problem, .. } { expected is none and is_syntax(problem) }
  claim if succeeds { @rest.size < old @rest.size }

  start = @next().span
  if @eat(:number) { return @finish(start, :number(@last_text())) }

  if @eat(:name) {
    name = Name { span: start, text: @last_text() }
    if @eat(:open_parenthesis) { return @enclosed(:arguments(name), @last) }
    return @finish(start, :name(take name.text))
  }

  if @eat(:open_bracket) { return @enclosed(:brackets, start) }
  if @eat(:open_parenthesis) { return @enclosed(:parentheses, start) }
  fail refusal(start, :expected(:value))
}

// Reads what follows the opener at `start`. Each call is one level of nesting, so when there are
// too many, the last token that was read is the opener to blame.
fn Parser.enclosed(edit self, enclosure: Enclosure, start: Span) -> Expression {
  max_depth max_nesting

  spec expected = match enclosure {
    :brackets => grammar.rest_of_brackets(old @text, start, [], old @rest)
    :parentheses => grammar.rest_of_parentheses(old @text, start, old @rest)
    :arguments(name) => grammar.rest_of_call(old @text, name, [], old @rest)
  }

  claim if succeeds { @has_read(result, expected) }
  claim if fails ParseError { problem, .. } { expected is none and is_syntax(problem) }

  if enclosure is :brackets { return @brackets(start) }
  if enclosure is :arguments(name) { return @call(name, start) }

  inner = @expression()
  if @next().kind is :end { fail refusal(start, :unclosed) }
  if not @eat(:close_parenthesis) { fail refusal(@next().span, :expected(:closing_parenthesis)) }
  @finish(start, take inner.form)
}

// Reads the arguments of `name`, which follow the opening parenthesis at `start`.
fn Parser.call(edit self, name: Name, start: Span) -> Expression {
  spec expected = grammar.rest_of_call(old @text, name, [], old @rest)

  claim if succeeds { @has_read(result, expected) }
  claim if fails ParseError { problem, .. } { expected is none and is_syntax(problem) }

  var arguments = List<Argument>()
  loop {
    invariant expected == grammar.rest_of_call(@text, name, arguments, @rest)

    is_colon_alone =
      @next().kind is :colon and @rest.get(1)?.kind is some(:comma | :close_parenthesis | :end)
    if is_colon_alone {
      @advance()
      arguments.push(:colon(@last))
    } else {
      arguments.push(:given(@expression()))
    }

    if @eat(:close_parenthesis) {
      span = @span_from(name.span)
      return Expression { span, form: :call(Box.of(Call { span, name, arguments })) }
    }

    if @next().kind is :end { fail refusal(start, :unclosed) }
    if not @eat(:comma) { fail refusal(@next().span, :expected(:end_of_argument)) }
  }
}

// Reads what follows the opening bracket at `start`.
fn Parser.brackets(edit self, start: Span) -> Expression {
  spec expected = grammar.rest_of_brackets(old @text, start, [], old @rest)

  claim if succeeds { @has_read(result, expected) }
  claim if fails ParseError { problem, .. } { expected is none and is_syntax(problem) }

  var rows = List<Expression>()
  while not @eat(:close_bracket) {
    invariant expected == grammar.rest_of_brackets(@text, start, rows, @rest)

    if @next().kind is :end { fail refusal(start, :unclosed) }
    if @eat(:semicolon) or @eat(:line_break) { continue }
    rows.push(@row())
  }

  @finish(start, :joined(:below, rows))
}

fn Parser.row(edit self) -> Expression {
  spec expected = grammar.row(old @text, old @rest)

  claim if succeeds { @has_read(result, expected) }
  claim if fails ParseError { problem, .. } { expected is none and is_syntax(problem) }
  claim if succeeds { @rest.size < old @rest.size }

  start = @next().span
  var blocks = List<Expression>()
  loop {
    invariant expected == grammar.rest_of_row(@text, start, blocks, @rest)

    blocks.push(@expression())
    has_separator = @eat(:comma)
    if @next().kind is :semicolon | :line_break | :close_bracket | :end {
      return @finish(start, :joined(:beside, blocks))
    }

    if not has_separator { fail refusal(@next().span, :expected(:separator)) }
  }
}

fn Parser.next(self) -> Token {
  @rest.first() else panic("the token `:end` is never consumed")
}

fn Parser.advance(edit self) {
  @last = @next().span
  @rest = @rest[1..]
}

fn Parser.last_text(self) -> Str {
  @text.slice(@last.start, @last.end) else panic("a token is a part of the text")
}

fn Parser.eat(edit self, kind: Kind) -> Bool {
  if @next().kind != kind { return false }
  @advance()
  true
}

// Returns the span from `start` to the last token that was read.
fn Parser.span_from(self, start: Span) -> Span { Span { ..start, end: @last.end } }

fn Parser.finish(self, start: Span, take form: Form) -> Expression {
  Expression { span: @span_from(start), form }
}

fn chain(take first: Expression, take links: List<Link>) -> Expression {
  span = links.last()?.span else return first
  Expression { span, form: :chain(first, links) }
}

fn with_sign(is_negative: Bool, take operand: Expression) -> Form {
  if is_negative { :negated(operand) } else { take operand.form }
}
