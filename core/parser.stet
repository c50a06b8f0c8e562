// Reads a text in one style, and works out where its rules end.

// No text may crash a caller, so each index and conversion here has to be proved.
must only panic explicitly

import ./char_set { CharSet, Code }
import ./expr { Count, Expr }
import ./grammar { Grammar, Mention, Position, Role, Use }
import ./lexer { Kind, Natural, SyntaxError, Token, Tokenized }
import ./assembly { Definition }
import ./names { max_name_length }
import ./style { Mark, Style }

// Reading and rewriting are recursive, so this keeps them within the stack.
pub const max_nesting = 200

// This isn't a SyntaxError, since it's no sign that the text is in some other style.
pub data NestedTooDeeply { position: Position }

NestedTooDeeply is Shown {
  fn text(self) -> Text { "{@position}: brackets are nested {max_nesting} deep" }
}

type Parser {
  style: Style,
  tokens: List<Token>,
  at: Size = 0,
  rule_name: Text = "",
  parameters: Set<Text> = Set(),
  mentions: List<Mention> = [],
}
  // Nothing consumes the :end token, so there's always a current one.
  claim lexer.has_end(@tokens) and @at < @tokens.size
  claim every method { @at >= old @at and @mentions.size >= (old @mentions).size }

pub fn parse(text: Str, style: Style) -> Grammar {
  claim terminates

  Tokenized { tokens, error: token_error } = take lexer.tokenize(text, style)
  var parser = Parser { style, tokens }
  definitions = parser.definitions() catch failure {
    match failure {
      TooDeep(_) => fail NestedTooDeeply { position: parser.token().position }
      SyntaxError(error) => {
        if token_error is some(other) and other.position <= error.position { fail other }
        fail error
      }
    }
  }

  if token_error is some(error) { fail error }
  assembly.assemble(style, definitions, parser.mentions)
}

fn Parser.definitions(edit self) -> List<Definition> {
  // A first number that's out of place is an error anyway, but this says how to mend it.
  @check_stray_number()
  var definitions: List<Definition> = [@definition()]
  while @token().kind is not :end { definitions.push(@definition()) }
  definitions
}

fn Parser.token(self) -> read Token { @tokens[@at] }

fn Parser.error(self, message: Str) -> SyntaxError { @error_at(@token().position, message) }

fn Parser.error_at(self, position: Position, message: Str) -> SyntaxError {
  SyntaxError { style: @style, position, message }
}

fn Parser.is_mark_at(self, at: Int, mark: Mark) -> Bool {
  @tokens.get(at) is some(token) and token.kind == :mark(mark)
}

fn Parser.eat(edit self, mark: Mark) -> Bool {
  is_next = @is_mark_at(@at, mark)
  if is_next { @at += 1 }
  is_next
}

fn Parser.consume(edit self, mark: Mark) {
  if not @eat(mark) { fail @error("expected `{@style.spelling(mark)}`") }
}

fn Parser.name(edit self) -> Text {
  claim if succeeds { result.char_count() <= max_name_length }

  :name(name) = copy @token().kind else fail @error("expected a name")
  if name.char_count() > max_name_length {
    fail @error("this name has more than {max_name_length} characters")
  }

  @at += 1
  name
}

fn Parser.number(edit self) -> Natural {
  :number(number) = copy @token().kind else fail @error("expected a number")
  @at += 1
  number
}

// A rule without a terminator ends where the head of the next one begins.
fn Parser.is_at_rule_end(self) -> Bool {
  match @token().kind {
    :end | :mark(:terminator | :extend) => true
    :name(_) => @is_head_at(@at)
    else => @is_at_modifiers()
  }
}

fn Parser.is_head_at(self, at: Size) -> Bool {
  if @tokens.get(at)?.kind is not some(:name(_)) { return false }
  var after = @after_parameters(at + 1)
  if @is_mark_at(after, :priority) { after += 1 }
  @is_mark_at(after, :defines) or @is_mark_at(after, :adds)
}

// The signs of Lark's `?rule: …` and `!rule: …` only shape its parse trees. But a `?` that doesn't
// start its line makes an item optional.
fn Parser.is_at_modifiers(self) -> Bool {
  if @style is not :lark { return false }
  if not @token().starts_line and not @is_mark_at(@at, :keep_tokens) { return false }
  name_at = @after_modifiers()
  name_at > @at
    and @tokens[name_at].position.line == @token().position.line
    and @is_head_at(name_at)
}

// Returns where a `?`, `!`, `?!` or `!?` ends, or the current place if none begins there.
fn Parser.after_modifiers(self) -> Size {
  if @is_mark_at(@at, :optional) {
    if @is_mark_at(@at + 1, :keep_tokens) { @at + 2 } else { @at + 1 }
  } else if @is_mark_at(@at, :keep_tokens) {
    if @is_mark_at(@at + 1, :optional) { @at + 2 } else { @at + 1 }
  } else {
    @at
  }
}

// Returns where a list of parameters ends, or `start` if none begins there.
fn Parser.after_parameters(self, start: Int) -> Int {
  if not @is_mark_at(start, :open_arguments) { return start }
  var at = start + 1
  while @tokens[at].kind is :name(_) | :mark(:comma) { at += 1 }
  if @is_mark_at(at, :close_arguments) { at + 1 } else { start }
}

fn Parser.definition(edit self) -> Definition {
  first = @at
  is_extension = @eat(:extend)
  if is_extension or @is_at_modifiers() { @at = @after_modifiers() }
  position = @token().position
  @rule_name = @name()
  @read_parameters()
  _ = @eat(:priority)
  is_addition = @eat(:adds) or is_extension
  if is_extension or not is_addition { @consume(:defines) }
  if is_addition { @note_mention(@rule_name, position, :addition) }
  body = @body()
  if not @is_at_rule_end() { fail @error("expected the end of the rule `{@rule_name}`") }

  // ISO's names run on over spaces, so only a terminator can show where the next one starts.
  if @style is :iso { @consume(:terminator) } else { _ = @eat(:terminator) }
  if @style.notation().must_indent { @check_indentation(first) }
  Definition { name: @rule_name, parameters: @parameters.keys(), position, is_addition, body }
}

fn Parser.read_parameters(edit self) {
  @parameters = Set()
  if not @eat(:open_arguments) { return }
  loop {
    if @token().kind is :name(name) and @parameters.has(name) {
      fail @error("`{name}` is already a parameter")
    }

    name = @name()
    @parameters.add(name)
    if not @eat(:comma) { break }
  }

  @consume(:close_arguments)
}

fn Parser.note_mention(edit self, name: Str, position: Position, role: Role) {
  @mentions.push(Mention { use: Use { name, in_rule: @rule_name, position }, role })
}

// Without this check, a page heading or a sentence below a rule would be read as part of it.
fn Parser.check_indentation(self, first: Size) {
  require first < @at

  margin = @tokens[first].position.column
  for at, token in @tokens[first..@at] {
    is_outdented = at > 0 and token.starts_line and token.position.column <= margin
    if is_outdented and token.kind is not :mark(_) {
      message = "this line neither starts a rule nor is indented to continue one"
      fail @error_at(token.position, message)
    }

    if token.later_indent is some(indent) and indent < margin {
      message = "this runs on into a line that isn't indented, so its closing sign may be missing"
      fail @error_at(token.position, message)
    }
  }
}

fn Parser.check_stray_number(self) {
  if @token().is_stray_number {
    fail @error("put this number at the start of the rule's line, or this set in parentheses")
  }
}

fn Parser.body(edit self) -> Expr {
  if @style.notation().prose is some(:comment) and @is_at_rule_end() {
    if @token().comment is some(words) { return :prose(words) }
  }

  @choice()
}

fn Parser.choice(edit self) -> Expr {
  max_depth max_nesting

  if @style.notation().empty_alternative is :leading_bar_is_layout { _ = @eat(:bar) }
  var alternatives: List<Expr> = [@sequence()]
  while @eat(:bar) { alternatives.push(@sequence()) }
  expr.choice(alternatives)
}

fn Parser.sequence(edit self) -> Expr {
  var items = List<Expr>()
  if @style is :iso {
    loop {
      if @is_at_item() { items.push(@term()) }
      if not @eat(:comma) { break }
    }
  } else {
    while @is_at_item() { items.push(@term()) }
  }

  if items.is_empty() and @style.notation().empty_alternative is not :empty_text {
    fail @error("expected a name, a terminal or a bracket")
  }

  expr.sequence(items)
}

fn Parser.is_at_item(self) -> Bool {
  match @token().kind {
    :name(_) => not @is_at_rule_end()
    :terminal(_) | :count(_) => true
    :number(_) => @style is :iso
    :mark(mark) => mark is :open_group | :open_optional | :open_repeat
    :end => false
  }
}

fn Parser.term(edit self) -> Expr {
  claim if succeeds { @at > old @at }

  item = @factor()
  var exceptions = List<Expr>()
  while @eat(:minus) {
    // ISO has no plus sign, and writes `{ x }-` for one or more.
    if @style is :iso and not @is_at_item() and item is :repeat(inner, count) {
      if count == expr.zero_or_more and exceptions.is_empty() {
        return :repeat(inner, expr.one_or_more)
      }
    }

    exceptions.push(@factor())
  }

  if exceptions.is_empty() { item } else { :except(item, expr.choice(exceptions)) }
}

fn Parser.factor(edit self) -> Expr {
  claim if succeeds { @at > old @at }

  if @eat_prefix() is some(count) { return expr.repeat(@primary(), count) }
  is_in_braces = @is_mark_at(@at, :open_repeat)
  item = @primary()
  count = @eat_suffix() else return item

  // With a sign after them, as in `{ <digit> }+`, braces only group.
  if is_in_braces and item is :repeat(inner, _) { return expr.repeat(inner, count) }
  expr.repeat(item, count)
}

fn Parser.eat_prefix(edit self) -> Count? {
  match copy @token().kind {
    :count(count) => {
      @at += 1
      count
    }
    :number(_) => {
      times = @number()
      @consume(:times)
      Count { min: times, max: times }
    }
    else => none
  }
}

fn Parser.eat_suffix(edit self) -> Count? {
  if @is_at_modifiers() { return none }
  if @eat(:optional) { return expr.zero_or_one }
  if @eat(:zero_or_more) { return expr.zero_or_more }
  if @eat(:one_or_more) { return expr.one_or_more }
  if @style is not :lark or not @eat(:times) { return none }

  start = @token().position
  min = @number()
  max = if @eat(:range) { @number() } else { min }
  if max < min { fail @error_at(start, "this count runs backward") }
  Count { min, max }
}

fn Parser.primary(edit self) -> Expr {
  claim if succeeds { @at > old @at }

  if @eat(:open_group) { return @choice_until(:close_group) }
  if @eat(:open_optional) {
    return :repeat(@choice_until(:close_optional), expr.zero_or_one)
  }

  if @eat(:open_repeat) {
    return :repeat(@choice_until(:close_repeat), expr.zero_or_more)
  }

  if @is_mark_at(@at + 1, :range) { return @range() }

  match copy @token().kind {
    :terminal(terminal) => {
      @check_stray_number()
      @at += 1
      terminal
    }
    :name(_) if not @is_at_rule_end() => @reference()
    else => fail @error("expected a name, a terminal or a bracket")
  }
}

fn Parser.choice_until(edit self, close: Mark) -> Expr {
  inner = @choice()
  @consume(close)
  inner
}

fn Parser.range(edit self) -> Expr {
  require @is_mark_at(@at + 1, :range)

  first = @range_end()
  @at += 2
  last = @range_end()
  if first > last { fail @error("this range runs backward") }
  @at += 1
  expr.chars(CharSet.between(first, last))
}

fn Parser.range_end(self) -> Code {
  if @token().kind is :terminal(:text(text)) and text.char_list() is [char] { return Int(char) }
  fail @error("each end of a range has to be one character")
}

fn Parser.reference(edit self) -> Expr {
  claim if succeeds { @at > old @at }

  position = @token().position
  name = @name()
  if @parameters.has(name) {
    if @is_mark_at(@at, :open_arguments) { fail @error("a parameter can't take arguments") }
    return :parameter(name)
  }

  // The call is noted before those in its arguments, to keep them in the order of the text.
  noted_at = @mentions.size
  @note_mention(name, position, :call(0))
  var arguments = List<Expr>()
  if @eat(:open_arguments) {
    arguments.push(@choice())
    while @eat(:comma) { arguments.push(@choice()) }
    @consume(:close_arguments)
  }

  @mentions[noted_at].role = :call(arguments.size)
  :rule(name, arguments)
}
