// Parses a message in ICU MessageFormat, such as
//
//     {name} has {count, plural, =0 {no permits} one {# permit} other {# permits}}.
//
// The result is flat lists and not a tree, since the checks ask which placeholders and branches a
// message has, and never in what order they come.
import scan { Scanner }
import unicode
import ./language { PluralForm }

// `format` is what follows the name, such as "number, percent" or "plural", and is empty for a
// plain {name}. The # in a plural is a placeholder too, with the plural's name and the format "#",
// or "#, offset:1" if it has an offset.
pub data Placeholder { name: Text, format: Text = "" }

pub fn Placeholder.spelling(self) -> Text {
  if @format.strip_prefix("#") is some(offset) { return "the # of \{{@name}{offset}}" }
  if @format == "" { "\{{@name}}" } else { "\{{@name}, {@format}}" }
}

// A plural or a select, with the branches around it, and the label of each of its own. A plural
// takes its `offset` from the count to choose a form and to show #, but not to match an =N.
pub data Choice {
  name: Text,
  is_plural: Bool,
  offset: u64 = 0,
  within: List<Branch>,
  labels: List<Text> = [],
}

pub fn Choice.lacks(self, form: PluralForm) -> Bool { @is_plural and not @labels.has(form.name) }

// One branch of `Message.choices[choice]`.
pub data Branch { choice: Size, label: Text }

// A place where a placeholder appears, with the branches around it from the outermost in.
pub data Occurrence { placeholder: Placeholder, within: List<Branch> }

pub data Message {
  occurrences: List<Occurrence> = [],
  choices: List<Choice> = [],
  blank_branches: List<Branch> = [],
  prose: List<Text> = [],         // each run of literal text
  flaw: scan.ParseError? = none,  // the first thing that ICU refuses, though its meaning is clear
}

const spaces = ascii_set(" \t\r\n")
const name_bytes = ascii_set_where(byte => byte.is_letter() or byte.is_digit() or byte == '_')
const braces = ascii_set("\{}")
const value_types: List<Text> = ["number", "date", "time", "spellout", "ordinal", "duration"]
const max_nesting = 8

// The most placeholders in a message, and the most branches. Checking an answer takes time in
// proportion to the two multiplied.
const max_parts = 500

pub fn parse(text: Str) -> Message fails scan.ParseError {
  message = parse_despite_flaws(text)
  if message.flaw is some(flaw) { fail flaw }
  message
}

// A source that an earlier release saved may have a flaw, and still has to be read.
pub fn parse_despite_flaws(text: Str) -> Message fails scan.ParseError {
  var input = scan.new(text), message = Message {}
  message.read_parts(edit input, [])
  if not input.is_at_end() { fail input.error("this } has no \{ before it") }
  if max(message.occurrences.size, message.choices.sum(choice => choice.labels.size)) > max_parts {
    fail input.error("a message may have {max_parts} placeholders and {max_parts} branches at most")
  }

  message
}

fn Message.note_flaw(edit self, input: Scanner, why: Str) {
  if @flaw is none { @flaw = input.error(why) }
}

// Reads to the end of the text, or up to the } that ends the innermost branch.
fn Message.read_parts(edit self, edit input: Scanner, within: [Branch]) {
  if within.size > max_nesting {
    fail input.error("plurals and selects are nested too deeply")
  }

  // As in ICU, # is the count only directly inside a plural, and not in a select inside one.
  var count: Placeholder? = none
  if within.last() is some(branch) and @choices[branch.choice].is_plural {
    plural = @choices[branch.choice]
    count = Placeholder { name: plural.name, format: with_offset("#", plural.offset) }
  }

  loop {
    run = read_prose(edit input, has_count: count is not none)
    if not run.is_empty() { @prose.push(run) }
    if input.eat("\{") {
      // allow(may-not-terminate): each level adds to `within`, which is limited to `max_nesting`.
      @read_argument(edit input, within)
    } else if count is some(placeholder) and input.eat("#") {
      @occurrences.push(Occurrence { placeholder, within })
    } else {
      return
    }
  }
}

// An apostrophe starts a quotation only before a character that would otherwise be syntax, and two
// apostrophes stand for one.
fn read_prose(edit input: Scanner, has_count: Bool) -> Text {
  var prose = ""
  loop {
    prose.add(input.eat_chars_while(char => char != '\'' and not is_syntax(char, has_count)))
    start = input.offset()
    if not input.eat("'") { return prose }
    if input.eat("'") or not (input.peek() is some(char) and is_syntax(char, has_count)) {
      prose.add("'")
      continue
    }

    loop {
      prose.add(input.eat_until('\''))
      if not input.eat("'") {
        fail input.error_at(
          start,
          "this ' starts a quotation that never ends. Write '' to show one",
        )
      }

      if not input.eat("'") { break }
      prose.add("'")
    }
  }
}

fn is_syntax(char: Char, has_count: Bool) -> Bool {
  char is '{' | '}' or (has_count and char == '#')
}

// Reads what follows a {, through its }.
fn Message.read_argument(edit self, edit input: Scanner, within: [Branch]) {
  name = read_name(edit input, "a placeholder's name")
  if is_bad_position(name) {
    @note_flaw(input, "a placeholder's number must be 0 to 32767, with no 0 in front")
  }

  kind = if input.eat_token(",") { read_name(edit input, "a type") } else { "" }
  is_choice = kind is "plural" | "select"
  var format = copy kind, offset: u64 = 0
  if is_choice {
    input.expect_token(",")
    if kind == "plural" and input.eat_token("offset:") {
      offset = read_number(edit input)
      format = with_offset(kind, offset)
    }
  } else if value_types.has(kind) {
    if input.eat_token(",") { format.add(", {read_style(edit input)}") }
  } else if kind != "" {
    fail input.error("the type {kind} isn't supported")
  }

  @occurrences.push(Occurrence { placeholder: Placeholder { name, format }, within })
  if is_choice {
    @read_branches(edit input, Choice { name, is_plural: kind == "plural", offset, within })
  }

  input.expect_token("}")
}

// To ICU, a name that's all digits is a position in a list of arguments.
fn is_bad_position(name: Str) -> Bool {
  name.bytes.all(byte => byte.is_digit())
    and not (name.to_int() is some(position) and position <= 32_767 and name == "{position}")
}

fn with_offset(format: Str, offset: u64) -> Text {
  if offset == 0 { format } else { "{format}, offset:{offset}" }
}

// Reads the branches of a choice that has no labels yet, and adds it.
fn Message.read_branches(edit self, edit input: Scanner, opened: Choice) {
  choice = @choices.size
  @choices.push(opened)
  while input.skip_to_token() is some(next) and next != '}' {
    label = @read_label(edit input, opened.is_plural)
    if @choices[choice].labels.has(label) { fail input.error("the branch {label} is repeated") }
    @choices[choice].labels.push(label)
    input.expect_token("\{")
    (branch, start) = (Branch { choice, label }, input.offset())
    @read_parts(edit input, opened.within[..] + [branch])
    if unicode.trim(input.text_since(start)).is_empty() { @blank_branches.push(branch) }
    input.expect_token("}")
  }

  if not @choices[choice].labels.has("other") { fail input.error("the branch other is missing") }
}

fn Message.read_label(edit self, edit input: Scanner, is_plural: Bool) -> Text {
  if is_plural and input.eat("=") {
    if not input.eat_while(spaces).is_empty() {
      @note_flaw(input, "there can't be a space after =")
    }

    return "={read_number(edit input)}"
  }

  label = read_name(edit input, "a branch's label")
  if is_plural and PluralForm.from_name(label) is none {
    fail input.error("{label} isn't a plural form")
  }

  label
}

fn read_name(edit input: Scanner, what: Str) -> Text {
  input.skip_while(spaces)
  name = input.eat_while(name_bytes)
  if name.is_empty() { fail input.error("expected {what}") }
  name
}

fn read_number(edit input: Scanner) -> u64 {
  read_name(edit input, "a whole number").to_u64() else fail input.error("expected a whole number")
}

fn read_style(edit input: Scanner) -> Text {
  style = input.eat_until_one_of(braces).trim()
  if style.is_empty() { fail input.error("expected a style") }

  // ICU would read on past the brace.
  if style.count("'") % 2 == 1 { fail input.error("a style can't quote a brace") }
  style
}
