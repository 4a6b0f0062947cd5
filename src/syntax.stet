// Reads ICU MessageFormat into a tree. It knows nothing of tags, but makes each < and > a part of
// its own, so that tags.stet can find them.
import scan { Scanner }
import ./label { Label, other_label }
import ./language { PluralForm }
import ./placeholder { ValueType }

pub type Part =
  | literal(Str)  // as it's shown
  | angle(Angle)
  | value(name: Str, kind: ValueType?, style: Str?)
  | hash  // the # in a plural
  | choice(Choice)

// A < or a >, by its offset in the text. Those in a style follow their value, which shows them.
pub data Angle { at: Size, is_quoted: Bool = false, is_in_style: Bool = false }

pub data Choice { name: Str, is_plural: Bool, offset: u64, branches: List<Branch> }
pub data Branch { label: Label, written: Str, parts: List<Part> }

pub data Tree {
  parts: List<Part>,
  quotations: List<Text>,  // what each holds, as it's written
  flaw: scan.ParseError?,  // the first thing that ICU refuses, though its meaning is clear
}

const spaces = ascii_set(" \t\r\n")
const name_bytes = ascii_set_where(byte => byte.is_letter() or byte.is_digit() or byte == '_')
const braces = ascii_set("\{}")

// What ends a run of literal text in a quotation, directly in a plural, and anywhere else.
const quoted_stops = ascii_set("'<>")
const plural_stops = ascii_set("'<>\{}#")
const plain_stops = ascii_set("'<>\{}")

const max_nesting = 8

// The most placeholders in a message, not counting its tags, and the most branches. Checking an
// answer takes time in proportion to the two multiplied.
const max_parts = 500

data Parser {
  input: Scanner,
  quotations: List<Text> = [],
  flaw: scan.ParseError? = none,
  placeholder_count: Int = 0,
  branch_count: Int = 0,
}

pub fn parse(text: Str) -> Tree fails scan.ParseError {
  var parser = Parser { input: scan.new(text) }
  parts = parser.read_parts(depth: 0, has_count: false)
  if not parser.input.is_at_end() { fail parser.input.error("this } has no \{ before it") }
  if max(parser.placeholder_count, parser.branch_count) > max_parts {
    why = "a message may have {max_parts} placeholders and {max_parts} branches at most"
    fail parser.input.error(why)
  }

  Tree { parts, quotations: parser.quotations, flaw: parser.flaw }
}

// Returns the quotations that come before a text's first mistake, since one may be its cause.
pub fn quotations_in(text: Str) -> List<Text> {
  var parser = Parser { input: scan.new(text) }
  _ = parser.read_parts(depth: 0, has_count: false) catch _ {}
  parser.quotations
}

fn Parser.note_flaw(edit self, why: Str) {
  if @flaw is none { @flaw = @input.error(why) }
}

// Reads to the end of the text, or up to the } that ends the innermost branch. As in ICU, # is the
// count only directly inside a plural, and not in a select inside one.
fn Parser.read_parts(edit self, depth: Int, has_count: Bool) -> List<Part> {
  if depth > max_nesting {
    fail @input.error("plurals and selects are nested too deeply")
  }

  var parts = List<Part>()
  loop {
    @read_literal(edit parts, has_count)
    if @input.eat("\{") {
      // allow(may-not-terminate): each level adds to `depth`, which is limited to `max_nesting`.
      @read_argument(edit parts, depth)
    } else if has_count and @input.eat("#") {
      parts.push(:hash)
    } else {
      return parts
    }

    @placeholder_count += 1
  }
}

// Reads literal text, up to any syntax. An apostrophe starts a quotation only before a character
// that would otherwise be syntax, and two apostrophes stand for one.
fn Parser.read_literal(edit self, edit parts: List<Part>, has_count: Bool) {
  var quotation: Size? = none  // the offset of the ' that began one, until it ends
  loop {
    is_quoted = quotation is not none
    stops = if is_quoted { quoted_stops } else if has_count { plural_stops } else { plain_stops }
    literal = @input.eat_until_one_of(stops)
    if not literal.is_empty() { parts.push(:literal(literal)) }

    at = @input.offset()
    if @input.eat("<") or @input.eat(">") {
      parts.push(:angle(Angle { at, is_quoted }))
    } else if not @input.eat("'") {
      break
    } else if @input.eat("'") {
      parts.push(:literal("'"))
    } else if quotation.take() is some(start) {
      @quotations.push(@input.text[start + 1..at])
    } else if @input.peek() is some(char) and is_syntax(char, has_count) {
      quotation = at
    } else {
      parts.push(:literal("'"))
    }
  }

  if quotation is some(start) {
    @quotations.push(@input.text_since(start + 1))
    fail @input.error_at(start, "this ' starts a quotation that never ends. Write '' to show one")
  }
}

fn is_syntax(char: Char, has_count: Bool) -> Bool {
  char is '{' | '}' or (has_count and char == '#')
}

// Reads what follows a {, through its }.
fn Parser.read_argument(edit self, edit parts: List<Part>, depth: Int) {
  name = @read_name("a placeholder's name")
  if is_bad_position(name) {
    @note_flaw("a placeholder's number must be 0 to 32767, with no 0 in front")
  }

  kind = if @input.eat_token(",") { @read_name("a type") } else { "" }
  if kind == "" {
    parts.push(:value(name, none, none))
  } else if kind is "plural" | "select" {
    parts.push(:choice(@read_choice(name, is_plural: kind == "plural", depth)))
  } else {
    known = ValueType.from_name(kind) else fail @input.error("the type {kind} isn't supported")
    start = @input.offset()
    style: Str? = if @input.eat_token(",") { @read_style() } else { none }
    parts.push(:value(name, known, style))
    for at in start..@input.offset() {
      if @input.text[at] is '<' | '>' { parts.push(:angle(Angle { at, is_in_style: true })) }
    }
  }

  @input.expect_token("}")
}

// To ICU, a name that's all digits is a position in a list of arguments.
fn is_bad_position(name: Str) -> Bool {
  name.bytes.all(byte => byte.is_digit())
    and not (name.to_int() is some(position) and position <= 32_767 and name == "{position}")
}

// Reads what follows a choice's type, up to its }.
fn Parser.read_choice(edit self, name: Str, is_plural: Bool, depth: Int) -> Choice {
  @input.expect_token(",")
  offset = if is_plural and @input.eat_token("offset:") { @read_number() } else { 0 }
  var branches = List<Branch>()
  while @input.skip_to_token() is some(next) and next != '}' {
    label = @read_label(is_plural)
    if branches.any(it => it.label == label) { fail @input.error("the branch {label} is repeated") }
    @input.expect_token("\{")
    start = @input.offset()
    parts = @read_parts(depth + 1, has_count: is_plural)
    branches.push(Branch { label, written: @input.text_since(start), parts })
    @input.expect_token("}")
  }

  if not branches.any(it => it.label == other_label) {
    fail @input.error("the branch other is missing")
  }

  @branch_count += branches.size
  Choice { name, is_plural, offset, branches }
}

fn Parser.read_label(edit self, is_plural: Bool) -> Label {
  if is_plural and @input.eat("=") {
    if not @input.eat_while(spaces).is_empty() { @note_flaw("there can't be a space after =") }

    return :exact(@read_number())
  }

  name = @read_name("a branch's label")
  if is_plural and PluralForm.from_name(name) is none {
    fail @input.error("{name} isn't a plural form")
  }

  :named(name)
}

fn Parser.read_name(edit self, what: Str) -> Str {
  @input.skip_while(spaces)
  name = @input.eat_while(name_bytes)
  if name.is_empty() { fail @input.error("expected {what}") }
  name
}

fn Parser.read_number(edit self) -> u64 {
  @read_name("a whole number").to_u64() else fail @input.error("expected a whole number")
}

fn Parser.read_style(edit self) -> Str {
  style = @input.eat_until_one_of(braces).trim()
  if style.is_empty() { fail @input.error("expected a style") }

  // ICU would read on past the brace.
  if style.count("'") % 2 == 1 { fail @input.error("a style can't quote a brace") }
  style
}

// Returns what a browser would be given if every branch were taken. A value is shown as its style,
// or 0. `text` is what the parts were read from.
pub fn shown(text: Str, parts: [Part]) -> Text {
  var page = ""
  show(edit page, text, parts)
  page
}

fn show(edit page: Text, text: Str, parts: [Part]) {
  for part in parts {
    match part {
      :literal(literal) => page.add(literal)
      :angle(angle) => page.add(angle.shown(text))
      :value(_, _, some(style)) => page.add(unquoted(style))
      :value(_, _, none) | :hash => page.add("0")
      :choice(choice) => for branch in choice.branches { show(edit page, text, branch.parts) }
    }
  }
}

pub fn Angle.shown(self, text: Str) -> Str {
  if @is_in_style { "" } else { text[@at..@at + 1] }
}

// In a style, an apostrophe always starts or ends a quotation, unless it's doubled.
fn unquoted(style: Str) -> Text {
  style.split_text("''").map(part => part.replace("'", "")).join("'")
}
