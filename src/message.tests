import random { Rng }
import ./placeholder { ValueType }

fn as_shown(text: Str) -> Text { syntax.shown(text, syntax.parse(text).parts) }

fn placeholders(text: Str) -> List<Text> {
  parse(text).occurrences.map(occurrence => occurrence.placeholder.spelling())
}

test "placeholders are found with their types and styles, however they're spaced" {
  expect placeholders("No placeholders, and a # that's just a sign") == []
  expect placeholders(`{ name } owes {sum,number,  ::currency/EUR } by {0, date}`)
    == [`{name}`, `{sum, number, ::currency/EUR}`, `{0, date}`]
}

test "a plural has its labels, its offset and its #" {
  text = `{n, plural, offset:1 =00 {Nobody} one {{name}} other {{name} and # more}}`
  expect parse(text).choices == [
    Choice {
      name: "n",
      is_plural: true,
      offset: 1,
      within: [],
      labels: [:exact(0), :named("one"), :named("other")],
    },
  ]
  expect placeholders(text)
    == [`{n, plural, offset:1}`, `{name}`, `{name}`, `the # of {n, offset:1}`]
}

test "an occurrence knows the branches around it" {
  message = parse(`{role, select, agent {{n, plural, other {#}}} other {}}`)
  expect message.occurrences[2].within
    == [Branch { choice: 0, label: :named("agent") }, Branch { choice: 1, label: :named("other") }]
}

test "a # in a select is text, even inside a plural" {
  expect placeholders(`{n, plural, other {{role, select, other {#}}}}`)
    == [`{n, plural}`, `{role, select}`]
}

test "apostrophes quote as they do in ICU" {
  expect parse("It's l''eau, '#1'").prose == ["It's l'eau, '#1'"]
  expect parse(`'{it''s}' '}'`) == Message { prose: [`{it's} }`], quotations: [`{it''s}`, `}`] }
  expect as_shown(`'{it''s}' '}'`) == `{it's} }`
  expect parse(`{n, plural, other {'#'1}}`).prose == ["#1"]
  expect placeholders(`l''{name}`) == [`{name}`]
  expect placeholders(`l'{name} d'or`) == []
}

test "a tag is a placeholder, and so are those that it holds" {
  expect placeholders(`<a href="{url}">x</a><br/>`)
    == [`<a href="{url}">`, `{url}`, "</a>", "<br/>"]
  expect placeholders(`{n, plural, other {<a id=#>}}`)
    == [`{n, plural}`, "<a id=#>", `the # of {n}`]
  expect parse(`a < b<a href="{url}" c>d > e</a>`).prose == ["a < b", "d > e"]
}

test "a tag is found in a quotation or a style too" {
  expect placeholders(`'{<b>}' '{<i }' x>`) == ["<b>", `<i }' x>`]
  expect placeholders(`{d, date, '<b>'d}`) == [`{d, date, '<b>'d}`, "<b>"]
}

test "a < that starts no tag is stray, unless white space, a digit or = follows" {
  expect parse(each("a < b", "<\n", "<\u{202f}5", "<5", "<٥", "<= 5", "a > b", "<b>")).stray_markup
    is none
  for text in [
    "<",
    "<b",
    "</",
    "</>",
    "<//b>",
    "<!-- -->",
    "<?x>",
    "<é>",
    "<<b>",
    "<a <b>",
    `<{x}>`,
  ] {
    expect parse("a" + text).stray_markup == text
  }

  expect parse(each(`'{<'b>`, `{n, plural, other {<#}}`, `{n, number, #<}b>`)).stray_markup
    is not none
}

test "a tag can't hold the start or the end of a branch" {
  text =
    each(`<a {s, select, other {x}}>`, `{s, select, other {<a }}>`, `<a {s, select, other {>}}`)
  expect placeholders(text) == [`{s, select}`] and parse(text).stray_markup is not none
}

test "a script or a style is unsafe, however its tag is written" {
  text = each("<sCrIpT>", "</script>", "<script/>", "<style\nid=x>", `'{<style>'`, "<a <script>")
  expect parse(text).unsafe_markup is some(:code_tag(_))
}

test "a tag is unsafe if its first > is in a quoted value, as it's written or as it's shown" {
  text = each(
    `<a id = "x" title = "a > b">`,
    `</a title="a > b">`,
    `<a id="x"title='a "b" > c'>`,
    `<a title="never closed>`,
    `<a title=''a > b''>`,
    `<a title='{name} > b'>`,
    `<a title='on {d, date, d 'de' M} > b'>`,
    `<a title="<b>">`,
    `<a title="<b id=">`,
    `<a title="{s, select, other {a}} > b">`,
    `{n, plural, one {a} other {<a title="# > b">}}`,
  )
  expect parse(text).unsafe_markup is some(:open_value(_))
}

test "a quote that starts no value, or a tag whose name only begins like script or style, is safe" {
  text = each(
    `<a id=x"y> "b"`,
    `<a "b> c"`,
    `<a ="b> c"`,
    `<a id=x="b> c"`,
    `<a href='{url}'>`,
    `<a href=''{url}''>`,
    `<a href={url}"b>`,
    `a < b="c > d"`,
    "<script-box> <styles> <a style=x> script>",
  )
  expect parse(text).unsafe_markup is none
}

test "malformed messages are refused" {
  text = each(
    `{`,
    `}`,
    `{}`,
    `{name`,
    `{first name}`,
    `{name,}`,
    `{name, color}`,
    `{n, number,}`,
    `{n, number, {x}}`,
    `{d, date, 'a}'}`,
    `l'{name}`,
    `{n, plural}`,
    `{n, plural,}`,
    `{n, plural, one {a}}`,
    `{n, plural, other {a} other {b}}`,
    `{n, plural, once {a} other {b}}`,
    `{n, plural, =1 {a} =01 {b} other {c}}`,
    `{n, plural, = 1 {a} other {b}}`,
    `{01}`,
    `{32768}`,
    `{n, plural, =x {a} other {b}}`,
    `{n, plural, other {a}`,
    `{n, plural, other a}`,
    `{n, select, =1 {a} other {b}}`,
    `{n, selectordinal, other {#th}}`,
  )
  expect parse(text) fails scan.ParseError { .. }
}

test "an error says where it is" {
  expect parse("Dear\n\{name, color}") fails scan.ParseError { line: 2, column: 13, .. }
}

test "choices nest eight deep, and no deeper" {
  (open, close) = (`{a, select, other {`, `}}`)
  expect parse(open.repeat(8) + close.repeat(8)).choices.size == 8
  expect parse(open.repeat(9) + close.repeat(9)) fails scan.ParseError { .. }
}

test "a message has at most 500 placeholders and 500 branches" {
  expect parse(`{a}`.repeat(500)).occurrences.size == 500
  expect parse(`{a}`.repeat(501)) fails scan.ParseError { .. }
  expect parse(`<b>{a}`.repeat(500) + "<b>".repeat(300)).occurrences.size == 1_300
  two_branches = `{a, select, b {} other {}}`
  expect parse(two_branches.repeat(250)).choices.size == 250
  expect parse(two_branches.repeat(251)) fails scan.ParseError { .. }
}

const fragments: List<Text> = [
  `{`,
  `}`,
  `'`,
  `#`,
  `,`,
  ` `,
  `é`,
  `n`,
  `=1`,
  `one {`,
  `other {`,
  `{n, plural,`,
  `{n, select,`,
  `{n, number,`,
  `offset:`,
  `<b`,
  `<`,
  `>`,
]

test "no jumble of syntax makes the parser panic" (picks: List<u8>) {
  text = picks.map(pick => fragments[Int(pick) % fragments.size]).join("")
  message = parse(text) catch _ { return }
  expect message.choices.all(choice => choice.labels.has(:named("other")))
}

// These are ICU's. They're listed again here so that the parser can't lose one unnoticed.
const icu_types: List<Text> = ["number", "date", "time", "spellout", "ordinal", "duration"]

test "each type is known, with or without a style" {
  kind = each(icu_types)
  expect placeholders("\{x, {kind}} \{x, {kind}, short}") == ["\{x, {kind}}", "\{x, {kind}, short}"]
}

test "an offset and an exact count keep their numbers" (offset: u64, exact: u64) {
  parsed = parse("\{n, plural, offset:{offset} ={exact} \{a} other \{b}}")
  expect parsed.occurrences[0].placeholder.spelling()
    == if offset == 0 { `{n, plural}` } else { "\{n, plural, offset:{offset}}" }
  expect parsed.choices[0].labels == [:exact(exact), :named("other")]
}

// Writes a random message, and keeps the Message that it stands for. It calls none of the parser.
data Writer { rng: Rng, text: Text = "", shown: Text = "", expected: Message = Message {} }

fn Writer.pick(edit self, options: [Text]) -> Text { options[@rng.below(options.size)] }

// Writes a token, with any spacing before it.
fn Writer.token(edit self, token: Str) {
  spacing = @pick(["", "", " ", "\t", "\r\n  "])
  @text.add(spacing + token)
}

fn Writer.write(edit self, written: Str, shown: Str) {
  @text.add(written)
  @shown.add(shown)
}

fn Writer.parts(edit self, within: [Branch], count: Placeholder?) {
  for _ in 0..1 + @rng.below(2) {
    @prose(is_in_plural: count is not none)
    match @rng.below(if within.size < 3 { 4 } else { 2 }) {
      0 if count is some(placeholder) => {
        @write("#", shown: "0")
        @expected.occurrences.push(Occurrence { placeholder, within })
      }
      0 | 1 => if @rng.below(4) == 0 { @tag(within) } else { @value(within) }
      kind => @choice(within, is_plural: kind == 2)
    }
  }

  @prose(is_in_plural: count is not none)
}

// Each is a piece of literal text as it's written, and as it's shown. A quotation is always
// between an x and a y.
const literals: List<(Text, Text)> = [
  ("word", "word"),
  (" ", " "),
  ("é件", "é件"),
  ("a, =1", "a, =1"),
  ("< b", "< b"),
  ("b>", "b>"),
  ("it's", "it's"),
  ("l''", "l'"),
  (`x'{a}'y`, `x{a}y`),
  (`x'}'y`, `x}y`),
  (`x'{it''s'y`, `x{it'sy`),
]

fn Writer.prose(edit self, is_in_plural: Bool) {
  var shown = ""
  for _ in 0..@rng.below(3) {
    hash: (Text, Text) = (if is_in_plural { "x'#'y" } else { "x#y" }, "x#y")
    (written, literal) = literals.get(@rng.below(literals.size + 1)) else hash
    @write(written, shown: literal)
    shown.add(literal)
    if written.starts_with("x'") { @expected.quotations.push(written[2..written.size - 2]) }
  }

  if not shown.is_empty() { @expected.prose.push(shown) }
}

fn Writer.open(edit self) -> Text {
  name = @pick(["n", "N", "name", "0", "first_name2", "other"])
  @text.add("\{")
  @token(name)
  name
}

fn Writer.value(edit self, within: [Branch]) {
  name = @open()
  var format = List<Text>()
  if @rng.below(4) > 0 { format.push(@pick(icu_types)) }
  if format.size == 1 and @rng.below(2) > 0 {
    format.push(@pick(["short", "Short", "::currency/EUR .00", "#,##0.0", "d 'de'  MMMM"]))
  }

  for part in format {
    @token(",")
    @token(part)
  }

  @token("}")
  @shown.add(format.get(1)?.replace("'", "") else "0")
  kind = ValueType.all.first_where(it => format.first() == it.name)
  placeholder = Placeholder.value(name, kind, format.get(1))
  @expected.occurrences.push(Occurrence { placeholder, within })
}

fn Writer.tag(edit self, within: [Branch]) {
  (start, at) = (@text.size, @expected.occurrences.size)
  opening = @pick(["<b", "</B", "<a\n  title='é' ", `<a id='{x}' `])
  @write(opening, shown: opening.replace(`'{x}'`, `{x}`))
  if opening.contains(`'{x}'`) { @expected.quotations.push(`{x}`) }
  if @rng.below(2) == 0 { @value(within) }
  ending = @pick([">", " />"])
  @write(ending, shown: ending)
  placeholder = Placeholder.tag(MarkupTag { written: @text[start..] })
  @expected.occurrences.insert(at, Occurrence { placeholder, within })
}

fn Writer.choice(edit self, within: [Branch], is_plural: Bool) {
  name = @open()
  kind = if is_plural { "plural" } else { "select" }
  for token in [",", kind, ","] { @token(token) }
  var offset: u64 = 0
  if is_plural and @rng.below(2) == 0 {
    offset = u64(@rng.below(13))
    @token("offset:{offset} ")
  }

  forms: List<Text> = ["zero", "one", "two", "few", "many", "=0", "=1", "=12"]
  cases: List<Text> = ["yes", "Yes", "one", "7", "a_b", "offset"]
  var written = if is_plural { forms } else { cases }
  @rng.shuffle(edit written)
  written.truncate(@rng.below(3))
  written.insert(@rng.below(written.size + 1), "other")
  labels = written.map(it => {
    if it.strip_prefix("=")?.to_int() is some(number) { Label.exact(number) } else { :named(it) }
  })

  choice = @expected.choices.size
  count = Count { name, offset }
  placeholder: Placeholder = if is_plural { :plural(count) } else { :select(name) }
  @expected.occurrences.push(Occurrence { placeholder, within })
  @expected.choices.push(Choice { name, is_plural, offset, within, labels })
  for at, label in labels {
    @token(written[at])
    @token("\{")
    (branch, start) = (Branch { choice, label }, @text.size)
    if @rng.below(5) == 0 {
      @prose(is_in_plural: is_plural)
    } else {
      @parts(within + [branch], if is_plural { :hash(count) } else { none })
    }

    if @text[start..].is_blank() { @expected.blank_branches.push(branch) }
    @text.add("}")
  }

  @token("}")
}

test "a written message is parsed into just what it was written from" (seed: u64) {
  var writer = Writer { rng: random.new(seed) }
  writer.parts([], none)
  expect parse(writer.text) == writer.expected
  expect as_shown(writer.text) == writer.shown
}

test "if a damaged message is still parsed, each of its braces is accounted for" (seed: u64) {
  var writer = Writer { rng: random.new(seed) }
  writer.parts([], none)
  chars = writer.text.char_list().map(char => "{char}")
  start = writer.rng.below(chars.size + 1)
  end = min(start + writer.rng.below(3), chars.size)
  text = chars[..start].join("") + writer.pick(fragments) + chars[end..].join("")

  // Tags hide their quoted braces from the prose, and change nothing else.
  parsed = parse(text.replace("<", "(")) catch _ {
    expect parse(text) fails scan.ParseError { .. }
    return
  }

  expect parse(text).choices == parsed.choices
  expect parse(text).occurrences.count(it => it.placeholder is not :tag(_))
    == parsed.occurrences.size
  pairs = parsed.occurrences.count(it => it.placeholder is not :hash(_))
    + parsed.choices.sum(choice => choice.labels.size)
  for brace in [`{`, `}`] {
    expect text.count(brace) == pairs + parsed.prose.sum(run => run.count(brace))
  }
}
