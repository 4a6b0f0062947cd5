const polish: List<PluralForm> = [:one, :few, :many, :other]
const permits = `{n, plural, one {# permit} other {# permits}}`

fn explain(source: Str, answer: Str, forms: [PluralForm] = [:other]) -> List<Text> {
  problems(message.parse(source), message.parse(answer), forms).map(it => it.explanation())
}

test "placeholders may move and repeat" {
  expect explain(`{a} then {b, number}`, `{ b,number } {a} {a}`) == []
}

test "a placeholder can't be dropped, added, renamed, quoted or given another format" {
  expect explain(`{a} {b} {b}`, `{a}`) == [`{b} is missing`]
  expect explain(`Hello`, `Salut {a}`) == [`{a} isn't in the source`]
  expect explain(`{name}`, `{Name}`) == [`{name} is missing`, `{Name} isn't in the source`]
  expect explain(`{name}`, `l'{name}'`) == [`{name} is missing`]
  expect explain(`{x, number, ::currency/EUR}`, `{x, number, ::currency/PLN}`)
    == [`{x, number, ::currency/EUR} is missing`, `{x, number, ::currency/PLN} isn't in the source`]
}

test "a plural stays a plural, with its count and its offset" {
  expect explain(permits, `{n, plural, other {#件}}`) == []
  expect explain(permits, `{n, plural, other {件}}`) == [`the # of {n} is missing`]
  expect explain(permits, `{n}件`).has(`{n, plural} is missing`)
  expect explain(permits, `{n, plural, offset:1 other {#}}`).has(`{n, plural} is missing`)
}

test "a plural needs every form of the language, and may have more" {
  complete = `{n, plural, one {# a} few {# b} many {# c} other {# d}}`
  expect explain(permits, complete, polish) == []
  expect explain(permits, complete, [:one, :other]) == []
  expect explain(permits, permits, polish)
    == [`the plural of {n} needs the branch few`, `the plural of {n} needs the branch many`]
}

test "an exact number doesn't stand in for a form" {
  expect explain(permits, `{n, plural, =1 {# a} other {# b}}`, [:one, :other])
    == [`the plural of {n} needs the branch one`]
}

test "each plural is checked by itself, however deep it is" {
  source = "\{who, select, me \{{permits}} other \{{permits}}}"
  answer = "\{who, select, me \{\{n, plural, other \{#}}} other \{{permits}}}"
  expect explain(source, answer, [:one, :other]) == [`the plural of {n} needs the branch one`]
}

test "a select keeps its source's cases" {
  expect explain(`{s, select, paid {a} other {b}}`, `{s, select, paye {a} other {b}}`)
    == [`the select of {s} needs the branch paid`, `the source's select of {s} has no branch paye`]
}
