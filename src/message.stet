// Parses a message in ICU MessageFormat, such as
//
//     {name} has {count, plural, =0 {no permits} one {# permit} other {# permits}}.
//
// The result is flat lists and not a tree, since the checks ask which placeholders and branches a
// message has, and never in what order they come.
import scan { Scanner }
import unicode
import ./hazards { Hazard }
import ./language { PluralForm }
import ./texts { is_blank }
import ./placeholder { Count, MarkupTag, Placeholder, ValueType }

// A plural's =N, or else the name of a plural form or of a select's case. A count that's written
// fits in a u64, but the check of an answer also works out some from an offset.
pub type Label = exact(count: i128) | named(Text)

pub Label is Shown {
  fn text(self) -> Text {
    match self {
      :exact(count) => "={count}"
      :named(name) => name
    }
  }
}

pub const other_label = Label.named("other")

pub fn Label.is_named(self, name: Str) -> Bool { self is :named(own) and own == name }

// A plural or a select, with the branches around it, and the label of each of its own. A plural
// takes its `offset` from the count to choose a form and to show #, but not to match an =N.
pub data Choice {
  name: Text,
  is_plural: Bool,
  offset: u64 = 0,
  within: List<Branch>,
  labels: List<Label> = [],
}

pub fn Choice.lacks(self, form: PluralForm) -> Bool {
  @is_plural and not @labels.any(it => it.is_named(form.name))
}

// One branch of `Message.choices[choice]`.
pub data Branch { choice: Size, label: Label }

// A place where a placeholder appears, with the branches around it from the outermost in.
pub data Occurrence { placeholder: Placeholder, within: List<Branch> }

pub data Message {
  occurrences: List<Occurrence> = [],
  choices: List<Choice> = [],
  blank_branches: List<Branch> = [],
  prose: List<Text> = [],         // each run of literal text, outside any tag
  quotations: List<Text> = [],    // what each holds, as it's written
  stray_markup: Text? = none,     // an excerpt from the first < that's neither a tag nor harmless
  unsafe_markup: Hazard? = none,  // the first tag that a browser would read words into
  flaw: scan.ParseError? = none,  // the first thing that ICU refuses, though its meaning is clear
  // What a browser would be given if every branch were taken. A value is shown as its style, or 0.
  shown: Text = "",
}

const spaces = ascii_set(" \t\r\n")
const name_bytes = ascii_set_where(byte => byte.is_letter() or byte.is_digit() or byte == '_')
const braces = ascii_set("\{}")
const max_nesting = 8

// The most placeholders in a message, not counting its tags, and the most branches. Checking an
// answer takes time in proportion to the two multiplied.
const max_parts = 500

pub fn parse(text: Str) -> Message fails scan.ParseError {
  message = parse_despite_flaws(text)
  if message.flaw is some(flaw) { fail flaw }
  message
}

// A source that an earlier release saved may have a flaw, and still has to be read.
pub fn parse_despite_flaws(text: Str) -> Message fails scan.ParseError {
  var input = scan.new(text), message = Message {}
  message.read_parts(edit input, [])
  if not input.is_at_end() { fail input.error("this } has no \{ before it") }
  message.prose.retain(run => not run.is_empty())
  placeholder_count = message.occurrences.count(it => it.placeholder is not :tag(_))
  if max(placeholder_count, message.choices.sum(choice => choice.labels.size)) > max_parts {
    fail input.error("a message may have {max_parts} placeholders and {max_parts} branches at most")
  }

  // The two differ in their apostrophes, and a form may show a message without formatting it.
  message.unsafe_markup = hazards.first_in(text)
    else if message.shown == text { none } else { hazards.first_in(message.shown) }
  message
}

// Returns the quotations that come before a text's first mistake, since one may be its cause.
pub fn quotations_in(text: Str) -> List<Text> {
  var input = scan.new(text), message = Message {}
  message.read_parts(edit input, []) catch _ {}
  message.quotations
}

fn Message.note_flaw(edit self, input: Scanner, why: Str) {
  if @flaw is none { @flaw = input.error(why) }
}

// Where the parser is in one branch's text, or in the text outside all of them.
data Place {
  within: List<Branch>,
  count: Count? = none,     // what a # stands for
  quotation: Size? = none,  // the offset of the ' that began one, until it ends
  tag: OpenTag? = none,
}

// A tag that awaits its >, with how much of the Message had been read before it.
data OpenTag {
  start: Size,
  is_quoted: Bool,
  occurrence_count: Size,
  run_count: Size,
  run_size: Size,
  has_hash: Bool = false,  // not counting one in a placeholder's style, which no plural affects
}

fn Place.note_hash(edit self) {
  if edit @tag is some(tag) { tag.has_hash = true }
}

// Reads to the end of the text, or up to the } that ends the innermost branch.
fn Message.read_parts(edit self, edit input: Scanner, within: [Branch]) {
  if within.size > max_nesting {
    fail input.error("plurals and selects are nested too deeply")
  }

  var place = Place { within }

  // As in ICU, # is the count only directly inside a plural, and not in a select inside one.
  if within.last() is some(branch) and @choices[branch.choice].is_plural {
    plural = @choices[branch.choice]
    place.count = Count { name: plural.name, offset: plural.offset }
  }

  @prose.push("")
  loop {
    prose = @read_prose(edit input, edit place)
    if prose.has('#') { place.note_hash() }
    @add_prose(prose)
    @shown.add(prose)
    (start, choice_count) = (input.offset(), @choices.size)
    if input.eat("<") or input.eat(">") {
      ends_tag = place.tag is not none and input.text[start] == '>'
      @note_angles(input, start, edit place)
      if not ends_tag { @add_prose(input.text_since(start)) }
      @shown.add(input.text_since(start))
      continue
    }

    if input.eat("\{") {
      // allow(may-not-terminate): each level adds to `within`, which is limited to `max_nesting`.
      @read_argument(edit input, within)
    } else if place.count is some(count) and input.eat("#") {
      @occurrences.push(Occurrence { placeholder: :hash(count), within })
      @shown.add("0")
      place.note_hash()
    } else {
      return @abandon_tag(input.text, edit place)
    }

    @prose.push("")
    if @choices.size == choice_count {
      @note_angles(input, start, edit place)
    } else {
      @abandon_tag(input.text, edit place)
    }
  }
}

// Adds to the last run. Any that stay empty are dropped once the whole message has been read.
fn Message.add_prose(edit self, text: Str) { @prose[@prose.size - 1].add(text) }

// Reads literal text, up to any syntax, < or >. An apostrophe starts a quotation only before a
// character that would otherwise be syntax, and two apostrophes stand for one.
fn Message.read_prose(edit self, edit input: Scanner, edit place: Place) -> Text {
  var prose = ""
  has_count = place.count is not none
  loop {
    is_quoted = place.quotation is not none
    prose.add(input.eat_chars_while(char => {
      char is not '\'' | '<' | '>' and (is_quoted or not is_syntax(char, has_count))
    }))

    if input.is_at_end() and place.quotation is some(start) {
      @quotations.push(input.text_since(start + 1))
      fail input.error_at(start, "this ' starts a quotation that never ends. Write '' to show one")
    }

    if not input.eat("'") { return prose }
    if input.eat("'") {
      prose.add("'")
    } else if place.quotation.take() is some(start) {
      @quotations.push(input.text[start + 1..input.offset() - 1])
    } else if input.peek() is some(char) and is_syntax(char, has_count) {
      place.quotation = input.offset() - 1
    } else {
      prose.add("'")
    }
  }
}

fn is_syntax(char: Char, has_count: Bool) -> Bool {
  char is '{' | '}' or (has_count and char == '#')
}

// Reads what follows a {, through its }.
fn Message.read_argument(edit self, edit input: Scanner, within: [Branch]) {
  name = read_name(edit input, "a placeholder's name")
  if is_bad_position(name) {
    @note_flaw(input, "a placeholder's number must be 0 to 32767, with no 0 in front")
  }

  kind = if input.eat_token(",") { read_name(edit input, "a type") } else { "" }
  if kind is "plural" | "select" {
    input.expect_token(",")
    is_plural = kind == "plural"
    offset = if is_plural and input.eat_token("offset:") { read_number(edit input) } else { 0 }
    placeholder: Placeholder = if is_plural {
      :plural(Count { name, offset })
    } else {
      :select(name)
    }

    @occurrences.push(Occurrence { placeholder, within })
    @read_branches(edit input, Choice { name, is_plural, offset, within })
  } else {
    known = ValueType.from_name(kind)
    if known is none and kind != "" { fail input.error("the type {kind} isn't supported") }
    style: Text? = if known is not none and input.eat_token(",") {
      read_style(edit input)
    } else {
      none
    }

    @shown.add(style.map(written => unquoted(written)) else "0")
    @occurrences.push(Occurrence { placeholder: :value(name, known, style), within })
  }

  input.expect_token("}")
}

// In a style, an apostrophe always starts or ends a quotation, unless it's doubled.
fn unquoted(style: Str) -> Text {
  style.split_text("''").map(part => part.replace("'", "")).join("'")
}

// To ICU, a name that's all digits is a position in a list of arguments.
fn is_bad_position(name: Str) -> Bool {
  name.bytes.all(byte => byte.is_digit())
    and not (name.to_int() is some(position) and position <= 32_767 and name == "{position}")
}

// Reads the branches of a choice that has no labels yet, and adds it.
fn Message.read_branches(edit self, edit input: Scanner, opened: Choice) {
  choice = @choices.size
  @choices.push(opened)
  while input.skip_to_token() is some(next) and next != '}' {
    label = @read_label(edit input, opened.is_plural)
    if @choices[choice].labels.has(label) { fail input.error("the branch {label} is repeated") }
    @choices[choice].labels.push(label)
    input.expect_token("\{")
    (branch, start) = (Branch { choice, label }, input.offset())
    @read_parts(edit input, opened.within[..] + [branch])
    if is_blank(input.text_since(start)) { @blank_branches.push(branch) }
    input.expect_token("}")
  }

  if not @choices[choice].labels.has(other_label) {
    fail input.error("the branch other is missing")
  }
}

fn Message.read_label(edit self, edit input: Scanner, is_plural: Bool) -> Label {
  if is_plural and input.eat("=") {
    if not input.eat_while(spaces).is_empty() {
      @note_flaw(input, "there can't be a space after =")
    }

    return :exact(read_number(edit input))
  }

  name = read_name(edit input, "a branch's label")
  if is_plural and PluralForm.from_name(name) is none {
    fail input.error("{name} isn't a plural form")
  }

  :named(name)
}

fn read_name(edit input: Scanner, what: Str) -> Text {
  input.skip_while(spaces)
  name = input.eat_while(name_bytes)
  if name.is_empty() { fail input.error("expected {what}") }
  name
}

fn read_number(edit input: Scanner) -> u64 {
  read_name(edit input, "a whole number").to_u64() else fail input.error("expected a whole number")
}

fn read_style(edit input: Scanner) -> Text {
  style = input.eat_until_one_of(braces).trim()
  if style.is_empty() { fail input.error("expected a style") }

  // ICU would read on past the brace.
  if style.count("'") % 2 == 1 { fail input.error("a style can't quote a brace") }
  style
}

// Takes each < and > that has been read since `start` as the start or end of a tag, if it is one.
// Those in a quotation or a placeholder's style count too, since they're shown as they are.
fn Message.note_angles(edit self, input: Scanner, start: Size, edit place: Place) {
  for at in start..input.offset() {
    if input.text[at] == '<' { @open_tag(input.text, at, edit place) }
    if input.text[at] == '>' { @close_tag(input.text, at + 1, edit place) }
  }
}

fn Message.open_tag(edit self, text: Str, start: Size, edit place: Place) {
  @abandon_tag(text, edit place)
  if hazards.starts_tag(text[start..]) {
    place.tag = OpenTag {
      start,
      is_quoted: place.quotation is not none,
      occurrence_count: @occurrences.size,
      run_count: @prose.size,
      run_size: @prose[@prose.size - 1].size,
    }
  } else if not (text.decode_char(start + 1) is some((next, _)) and may_follow_less_than(next)) {
    @note_stray(text, start)
  }
}

fn may_follow_less_than(char: Char) -> Bool {
  char.is_space() or unicode.is_digit(char) or char == '='
}

// Adds the tag, ahead of any placeholders inside it, and takes its words back out of the prose.
fn Message.close_tag(edit self, text: Str, end: Size, edit place: Place) {
  opened = place.tag.take() else return
  written = text[opened.start..end]
  placeholder = Placeholder.tag(MarkupTag {
    written,
    is_quoted: opened.is_quoted and written.bytes.any(byte => byte is '{' | '}' | '#' | '\''),
    count: if opened.has_hash { place.count } else { none },
  })

  @occurrences.insert(opened.occurrence_count, Occurrence { placeholder, within: place.within })
  @prose.truncate(opened.run_count)
  @prose[opened.run_count - 1].truncate(opened.run_size)
  @prose.push("")
}

// A tag can't hold another <, or the start or end of a branch.
fn Message.abandon_tag(edit self, text: Str, edit place: Place) {
  if place.tag.take() is some(opened) { @note_stray(text, opened.start) }
}

fn Message.note_stray(edit self, text: Str, start: Size) {
  if @stray_markup is none { @stray_markup = text[start..].first_bytes(20) }
}
