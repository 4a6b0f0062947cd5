fn placeholders(text: Str) -> List<Text> {
  parse(text).occurrences.map(occurrence => occurrence.placeholder.spelling())
}

test "placeholders are found with their types and styles, however they're spaced" {
  expect placeholders("No placeholders, and a # that's just a sign") == []
  expect placeholders(`{ name } owes {sum,number,  ::currency/EUR } by {0, date}`)
    == [`{name}`, `{sum, number, ::currency/EUR}`, `{0, date}`]
}

test "a plural has its labels, its offset and its #" {
  text = `{n, plural, offset:1 =00 {Nobody} one {{name}} other {{name} and # more}}`
  expect parse(text).choices
    == [Choice { name: "n", is_plural: true, within: [], labels: ["=0", "one", "other"] }]
  expect placeholders(text) == [`{n, plural, offset:1}`, `{name}`, `{name}`, `the # of {n}`]
}

test "an occurrence knows the branches around it" {
  message = parse(`{role, select, agent {{n, plural, other {#}}} other {}}`)
  expect message.occurrences[2].within
    == [Branch { choice: 0, label: "agent" }, Branch { choice: 1, label: "other" }]
}

test "a # in a select is text, even inside a plural" {
  expect placeholders(`{n, plural, other {{role, select, other {#}}}}`)
    == [`{n, plural}`, `{role, select}`]
}

test "apostrophes quote as they do in ICU" {
  expect parse("It's l''eau, '#1'").prose == ["It's l'eau, '#1'"]
  expect parse(`'{it''s}' '}'`) == Message { prose: [`{it's} }`] }
  expect parse(`{n, plural, other {'#'1}}`).prose == ["#1"]
  expect placeholders(`l''{name}`) == [`{name}`]
  expect placeholders(`l'{name} d'or`) == []
}

test "malformed messages are refused" {
  text = each(
    `{`,
    `}`,
    `{}`,
    `{name`,
    `{first name}`,
    `{name,}`,
    `{name, color}`,
    `{n, number,}`,
    `{n, number, {x}}`,
    `{d, date, 'a}'}`,
    `l'{name}`,
    `{n, plural}`,
    `{n, plural,}`,
    `{n, plural, one {a}}`,
    `{n, plural, other {a} other {b}}`,
    `{n, plural, once {a} other {b}}`,
    `{n, plural, =1 {a} =01 {b} other {c}}`,
    `{n, plural, =x {a} other {b}}`,
    `{n, plural, other {a}`,
    `{n, plural, other a}`,
    `{n, select, =1 {a} other {b}}`,
    `{n, selectordinal, other {#th}}`,
  )
  expect parse(text) fails scan.ParseError { .. }
}

test "an error says where it is" {
  expect parse("Dear\n\{name, color}") fails scan.ParseError { line: 2, column: 13, .. }
}

test "choices nest eight deep, and no deeper" {
  (open, close) = (`{a, select, other {`, `}}`)
  expect parse(open.repeat(8) + close.repeat(8)).choices.size == 8
  expect parse(open.repeat(9) + close.repeat(9)) fails scan.ParseError { .. }
}

test "a message has at most 500 placeholders and 500 branches" {
  expect parse(`{a}`.repeat(500)).occurrences.size == 500
  expect parse(`{a}`.repeat(501)) fails scan.ParseError { .. }
  two_branches = `{a, select, b {} other {}}`
  expect parse(two_branches.repeat(250)).choices.size == 250
  expect parse(two_branches.repeat(251)) fails scan.ParseError { .. }
}

const fragments: List<Text> = [
  `{`,
  `}`,
  `'`,
  `#`,
  `,`,
  ` `,
  `é`,
  `n`,
  `=1`,
  `one {`,
  `other {`,
  `{n, plural,`,
  `{n, select,`,
  `{n, number,`,
  `offset:`,
]

test "no jumble of syntax makes the parser panic" (picks: List<u8>) {
  text = picks.map(pick => fragments[Int(pick) % fragments.size]).join("")
  message = parse(text) catch _ { return }
  expect message.choices.all(choice => choice.labels.has("other"))
}
