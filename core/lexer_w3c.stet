// The W3C's style, in which square brackets may be a set of characters, a constraint such as
// `[ WFC: Legal Character ]`, or the number of a production, as in `[4a] NameChar ::=`.

part of lexer

// What a pair of square brackets looks like. A number is also a valid set, so its place has to
// decide. Both shapes of number are skipped at the start of a rule's line, where a set is unlikely.
type Bracket =
  | set
  | constraint
  // Digits with at most one final letter, such as `[12]` or `[4a]`. Few sets look like this, so it
  // may be refused as a number that's out of place.
  | usual_number
  // Any other digits and letters with a digit first, such as `[0ab]` or `[ 2 ]`. Real sets look
  // like this too, so it's never refused.
  | loose_number

// Consumes square brackets that are on one line. If it returns none, it may have consumed anything.
fn eat_bracket(edit input: Scanner) -> Bracket? {
  claim result is none or input.remaining() < old input.remaining()

  if not input.eat("[") { return none }
  inside = input.eat_until_one_of(ascii_set("]\n"))
  if input.eat("]") { bracket_around(inside) } else { none }
}

fn bracket_around(inside: Str) -> Bracket {
  label = unicode.trim(inside)
  if is_constraint(label) { return :constraint }

  is_number =
    label.get(0) is some('0'..='9') and label.bytes.all(byte => byte.is_digit() or byte.is_letter())
  if not is_number { return :set }

  is_usual = label == inside and label.bytes[..label.size - 1].all(byte => byte.is_digit())
  if is_usual { :usual_number } else { :loose_number }
}

fn is_constraint(label: Str) -> Bool {
  (kind, after_colon) = label.cut(':')
  after_colon?.chars.first() is some(next)
    and is_space(next)
    and ["wfc", "vc", "nsc"].any(each => kind.equals_no_case_ascii(each))
}

fn Lexer.skip_constraint(edit self) -> Bool {
  claim if result { @is_past(old self) }

  var ahead = @input
  if eat_bracket(edit ahead) is not some(:constraint) { return false }
  @input = ahead
  true
}

// Skips a number that's in its place: at the start of a line that goes on with a rule's name.
fn Lexer.skip_production_number(edit self) -> Bool {
  claim if result { @is_past(old self) }

  if not @starts_line { return false }
  var after = @input
  if eat_bracket(edit after) is not some(:usual_number | :loose_number) { return false }

  var ahead = Lexer { ..self, input: after }
  _ = ahead.input.eat_chars_while(is_space_in_line)
  if not ahead.eat_rule_head() { return false }

  if @is_first_token { @is_numbered = true }
  @input = after
  true
}

// Whether the token that was just read may be a number that's out of place. In
// `[1] a ::= b [2] c ::= d`, nothing shows whether `[2]` ends one rule or numbers the next. In a
// text whose first rule has no number it's a set, unless no rule has begun that it could be part
// of.
fn Lexer.is_stray_number(self, written: Str) -> Bool {
  if not @is_numbered and not @is_first_token { return false }
  var token = scan.new(written)
  if eat_bracket(edit token) is not some(:usual_number) { return false }

  var ahead = copy self
  ahead.skip_remarks()
  ahead.eat_rule_head()
}

fn Lexer.eat_rule_head(edit self) -> Bool {
  if @style.notation().names.eat(edit @input) is none { return false }
  @skip_remarks()
  @input.eat("::=")
}

// Skips spaces, comments and constraints while looking ahead. A comment that's left open runs to
// the end of the text, and is reported once the lexer really gets there.
fn Lexer.skip_remarks(edit self) {
  loop {
    decreases @input.remaining()

    _ = @input.eat_chars_while(is_space)
    is_comment = (@eat_block_comment() is not none) catch SyntaxError(_) { return }
    if not is_comment and not @skip_constraint() { return }
  }
}

// Reads `#x20`, or a set such as `[^a-z#x20]`.
fn Lexer.eat_w3c_terminal(edit self) -> Expr? {
  claim if succeeds { result is none or @is_past(old self) }

  if @eat_w3c_code() is some(code) { return expr.code(code) }
  if not @input.eat("[") { return none }

  is_negated = @input.eat("^")
  var ranges = List<CharRange>()
  while not @input.eat("]") {
    // No set needs two colons, and reading on would swallow a rule.
    if @input.rest.starts_with("::=") { fail @error("this has no closing `]` before `::=`") }
    first = @eat_w3c_member()
    is_range = not @input.rest.starts_with("-]") and @input.eat("-")
    last = if is_range { @eat_w3c_member() } else { first }
    ranges.push(@range_of(first, last))
  }

  if ranges.is_empty() { fail @error("this set lists no characters") }
  set = CharSet.of(ranges)
  expr.chars(if is_negated { set.complement() } else { set })
}

fn Lexer.eat_w3c_member(edit self) -> Code { @eat_w3c_code() else Int(@eat_char_before("]")) }

fn Lexer.eat_w3c_code(edit self) -> Code? {
  if @input.eat("#x") { @eat_code(16) } else { none }
}
