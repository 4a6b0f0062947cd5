const polish: List<PluralForm> = [:one, :few, :many, :other]
const permits = `{n, plural, one {# permit} other {# permits}}`
const ukrainian = Language { plural_forms: polish, wide_forms: [:one] }
const latvian = Language { plural_forms: [:zero, :one, :other], wide_forms: [:zero, :one] }

fn explain_in(language: Language, source: Str, answer: Str) -> List<Text> {
  problems(message.parse(source), message.parse(answer), language).map(it => it.explanation())
}

fn explain(source: Str, answer: Str, forms: [PluralForm] = [:other]) -> List<Text> {
  explain_in(Language { plural_forms: forms }, source, answer)
}

test "placeholders may move and repeat" {
  expect explain(`{a} then {b, number}`, `{ b,number } {a} {a}`) == []
}

test "a placeholder can't be dropped, added, renamed, quoted or given another format" {
  expect explain(`{a} {b} {b}`, `{a}`) == [`{b} is missing`]
  expect explain(`Hello`, `Salut {a}`) == [`{a} isn't in the source`]
  expect explain(`{name}`, `{Name}`) == [`{name} is missing`, `{Name} isn't in the source`]
  expect explain(`{name}`, `l'{name}'`) == [
    `{name} is missing`,
    `the ' before "{name}" starts a quotation, so write '' to show an apostrophe there`,
  ]
  expect explain(`{x, number, ::currency/EUR}`, `{x, number, ::currency/PLN}`)
    == [`{x, number, ::currency/EUR} is missing`, `{x, number, ::currency/PLN} isn't in the source`]
}

test "a tag is compared byte for byte" {
  expect explain(`<a href="{url}">`, each(`<A href="{url}">`, `<a href="{ url }">`)).size == 2
  expect explain(`<a id='x'>`, `<a id=''x''>`)
    == [`<a id='x'> is missing`, `<a id=''x''> isn't in the source`]
}

test "a tag can't move to where its own characters would be read another way" {
  expect explain(`<a href="#top">{n, plural, other {#}}`, `{n, plural, other {<a href="#top">}}`)
    == [`<a href="#top"> is missing`, `<a href="#top"> with the # of {n} isn't in the source`]
  expect explain(`<a id='x'>`, `'{<a id='x'>`) == [
    `<a id='x'> is missing`,
    `<a id='x'> in a quotation isn't in the source`,
    `the ' before "{<a id=" starts a quotation, so write '' to show an apostrophe there`,
  ]
  expect explain(`'{<b>}'`, `'{'<b>'}'`) == []
  expect explain(`{n, plural, other {<a id="'#'">}}`, `<a id="'#'">{n, plural, other {x}}`).size
    == 2
}

test "a # in a style doesn't keep its tag out of a plural" {
  tag = `<a title="{sum, number, #,##0.0}">`
  expect explain(tag + `{n, plural, other {#}}`, "\{n, plural, other \{{tag}#}}") == []
}

test "a plural stays a plural, with its count and its offset" {
  expect explain(permits, `{n, plural, other {#件}}`) == []
  expect explain(permits, `{n, plural, other {件}}`) == [`the # of {n} is missing`]
  expect explain(permits, `{n}件`).has(`{n, plural} is missing`)
  expect explain(permits, `{n, plural, offset:1 other {#}}`).has(`{n, plural} is missing`)
  expect explain(`{n, plural, offset:2 other {#}}`, `{n, plural, offset:1 other {#}}`) == [
    `{n, plural, offset:2} is missing`,
    `the # of {n, offset:2} is missing`,
    `{n, plural, offset:1} isn't in the source`,
    `the # of {n, offset:1} isn't in the source`,
  ]
}

test "a plural needs every form of the language, and may have more" {
  complete = `{n, plural, one {# a} few {# b} many {# c} other {# d}}`
  expect explain(permits, complete, polish) == []
  expect explain(permits, complete, [:one, :other]) == []
  expect explain(permits, permits, polish)
    == [`the plural of {n} needs the branch few`, `the plural of {n} needs the branch many`]
}

test "an exact number doesn't stand in for a form" {
  expect explain(permits, `{n, plural, =1 {# a} other {# b}}`, [:one, :other])
    == [`the plural of {n} needs the branch one`]
}

test "each plural is checked by itself, however deep it is" {
  source = "\{who, select, me \{{permits}} other \{{permits}}}"
  answer = "\{who, select, me \{\{n, plural, other \{#}}} other \{{permits}}}"
  expect explain(source, answer, [:one, :other]) == [`the plural of {n} needs the branch one`]
}

test "a select keeps its source's cases" {
  expect explain(`{s, select, paid {a} other {b}}`, `{s, select, paye {a} other {b}}`)
    == [`the select of {s} needs the branch paid`, `the source's select of {s} has no branch paye`]
}

// Returns a select of {s} that has these cases and `other`.
fn select_of(cases: Str) -> Text {
  branches = cases.words().map(label => "{label} \{x} ").join("")
  "\{s, select, {branches}other \{x}}"
}

fn polish_plural(one: Str, few: Str, rest: Str) -> Text {
  "\{n, plural, one \{# {one}} few \{# {few}} many \{# {rest}} other \{# {rest}}}"
}

test "a select keeps its cases in each branch of a plural" {
  (whole, short) = (select_of("approved refused"), select_of("approved"))
  source = "\{n, plural, one \{# claim is {whole}} other \{# claims are {whole}}}"
  expect explain(source, polish_plural(whole, select_of("refused approved"), whole), polish) == []
  expect explain(source, polish_plural(whole, short, whole), polish)
    == [`the select of {s} needs the branch refused`]
}

test "each of two selects side by side keeps its cases" {
  (whole, short) = (select_of("a b"), select_of("a"))
  expect explain(whole + whole, whole + whole) == []
  expect explain(whole + whole, each(whole + short, short + whole))
    == [`the select of {s} needs the branch b`]
}

test "selects of one name that differ in the source may move, but not trade or merge their cases" {
  (a, b, both) = (select_of("a"), select_of("b"), select_of("a b"))
  expect explain(a + b, each(a + b, b + a, a + b + a)) == []
  expect explain(a + b, both + b) == [`the source's select of {s} has no branch b`]
  expect explain(a + both, both + both)[0]
    == `{s, select, a other} is missing from the branch a of {s}`
}

test "a select has the cases that the source has for the same count" {
  (whole, short) = (select_of("a b"), select_of("a"))
  source = "\{n, plural, one \{# {short}} other \{# {whole} {whole}}}"
  expect explain(source, polish_plural(short, whole + whole, whole), polish) == []
  expect explain(source, "\{n, plural, other \{# {whole}}}") == []
  expect explain(source, polish_plural(short, each(copy short, whole + short), whole), polish)
    == [`the select of {s} needs the branch b`]
  expect explain(source, polish_plural(whole, whole, whole), polish)
    == [`the source's select of {s} has no branch b`]
}

test "a branch can't drop one of two selects that differ" {
  (a, b) = (select_of("a"), select_of("b"))
  expect explain("\{n, plural, other \{# {a} {b}}}", polish_plural(a + b, a, a + b), polish)
    == ["few of \{n}", "a of \{s}", "other of \{s}"].map(
      branch => `{s, select, b other} is missing from the branch ` + branch
    )
}

test "a case that only one of the source's branches has can't be lost with that branch" {
  source = "\{n, plural, one \{{select_of("a b")}} other \{# {select_of("a")}}}"
  expect explain(source, "\{n, plural, other \{# {select_of("a")}}}")
    == [`the select of {s} needs the branch b`]
}

test "a placeholder that one branch loses is missing for that branch's readers" {
  source = `{name} has {n, plural, one {# permit} other {# permits}}`
  answer = `{n, plural, one {{name} #} few {{name} #} many {{name} #} other {{name} #}}`
  expect explain(source, answer, polish) == []
  expect explain(source, answer.replace(`few {{name} #}`, `few {#}`), polish)
    == [`{name} is missing from the branch few of {n}`]
  expect explain(source, answer.replace(`many {{name} #}`, `many {wiele}`), polish)
    == [`{name} is missing from the branch many of {n}`]
}

test "a placeholder that another choice only sometimes shows doesn't make up for a lost one" {
  source =
    `{n, plural, one {# for {name}} other {# for {name}}} {s, select, own {by {name}} other {x}}`
  expect explain(source, source) == []
  expect explain(source, source.replace(`one {# for {name}}`, `one {#}`))
    == [`{name} is missing for some who see it in the source's branch one of {n}`]
}

test "two choices that each show a placeholder sometimes don't show it to everyone" {
  choices = `{s, select, a {X} other {y}} {t, select, a {X} other {y}}`
  expect explain(`{name} ` + choices, choices.replace("X", `{name}`))
    == [`{name} is missing for some readers`]
}

test "a count that another choice only sometimes shows doesn't make up for a lost one" {
  shared = `{s, select, joint {{n, plural, one {#} few {#} many {#} other {#}}} other {x}}`
  source = permits + shared
  expect explain(source, polish_plural("a", "b", "c") + shared, polish) == []
  expect explain(source, polish_plural("a", "b", "c").replace("# b", "b") + shared, polish)
    == [`the # of {n} is missing for some who see it in the source's branch other of {n}`]
}

test "a count may be spelled out beside another choice" {
  select = `{s, select, own {x} other {y}}`
  expect explain(select + `{n} {n, plural, other {a}}`, select + `{n, plural, one {a} other {{n}}}`)
    == []
}

test "a branch may be blank only if one of the source's is" {
  expect explain(permits, `{n, plural, one { } other {#}}`) == [`the branch one of {n} is blank`]
  suffix = `day{n, plural, one {} other {s}}`
  expect explain(suffix, suffix.replace("day", "jour")) == []
}

test "a source that says nothing for 0 doesn't let other branches be blank" {
  source = `{n, plural, =0 {} one {# due} other {# due}} {s, select, late {Late} other {On time}}`
  expect explain(source, source.replace("=0", `zero {} =0`)) == []
  expect explain(source, source.replace(`one {# due}`, `one {}`))
    == [`the branch one of {n} is blank`]
  expect explain(source, source.replace("Late", "")) == [`the branch late of {s} is blank`]
}

// Which branches have words, for the counts 0, 1 and more, and for the two cases of a select.
data Worded { counts: [Bool; 3], cases: [Bool; 2] }

fn Worded.write(self) -> Text {
  counts = @counts.map(has_words => if has_words { `{words}` } else { `{}` })
  cases = @cases.map(has_words => if has_words { `{words}` } else { `{}` })
  "\{n, plural, =0 {counts[0]} one {counts[1]} other {counts[2]}}"
    + "\{s, select, a {cases[0]} other {cases[1]}}"
}

test "a choice that always has something to say doesn't fall silent in an accepted answer" (
  source: Worded,
  answer: Worded,
) {
  expect explain(source.write(), source.write()) == []
  if not explain(source.write(), answer.write()).is_empty() { return }
  expect answer.counts.all(it => it) or source.counts.has(false)
  expect answer.counts[1..].all(it => it) or source.counts[1..].has(false)
  expect answer.cases.all(it => it) or source.cases.has(false)
}

test "a choice that's only silent for 0 doesn't fall silent for the many readers of a wide zero" (
  source: Worded,
  answer: Worded,
) {
  written = source.write().replace("=0", each("=0", "zero"))
  if not explain_in(latvian, written, answer.write().replace("=0", "zero")).is_empty() { return }
  expect answer.counts[0] or source.counts[1..].has(false)
}

test "only a small or exact count may be spelled out" {
  expect explain(permits, `{n, plural, =0 {aucun} one {un} two {deux} other {#}}`) == []
  expect explain(permits, `{n, plural, few {kilka} other {#}}`)
    == [`the # of {n} is missing from the branch few of {n}`]
}

test "a branch that may spell out its count still needs every other placeholder" {
  label = each("zero", "one", "two", "=0", "=7")
  lost = each(`{name}`, `{m, number}`, `{nn}`)
  source = "{lost} \{n, plural, other \{# \{n, number}}}"
  answer = "\{n, plural, {label} \{a word X} other \{{lost} # \{n, number}}}"
  expect explain(source, answer.replace("X", lost)) == []
  expect explain(source, answer) == ["{lost} is missing from the branch {label} of \{n}"]
}

test "a branch can't spell out the count of a plural that's around it or inside it" {
  source = `{m} {n} {m, plural, other {{n, plural, other {a}}}}`
  expect explain(source, `{m, plural, other {{n, plural, one {{m}} other {{m} {n}}}}}`) == []
  expect explain(source, `{m, plural, other {{n, plural, one {{n}} other {{m} {n}}}}}`)
    == [`{m} is missing from the branch one of {n}`]
  expect explain(
    source,
    `{n, plural, one {{m, plural, other {{n}}}} other {{m, plural, other {{m} {n}}}}}`,
  ).has(`{m} is missing from the branch one of {n}`)
}

test "a select's case isn't a count, whatever it's called" {
  label = each("zero", "one", "two")
  source = "\{k, select, {label} \{Zone \{k}} other \{Area \{k}}}"
  expect explain(source, source.replace(`Zone {k}`, "Zone"))
    == ["\{k} is missing from the branch {label} of \{k}"]
}

test "a branch inside the other branch of a choice of the same name is checked" {
  source = `{name} {s, select, a {x} other {y}} {s, select, b {x} other {y}}`
  inner = `{s, select, b {X} other {{name}}}`
  answer = "\{s, select, a \{{inner.replace("X", "x")}} other \{{inner}}}"
  expect explain(source, answer.replace("X", `{name}`)) == []
  expect explain(source, answer) == [`{name} is missing from the branch b of {s}`]
}

test "a branch needs only what the source shows for the same count" {
  source = `{n, plural, =0 {None} one {Just {name}} other {# in {city}}}`
  expect explain(source, `{n, plural, =0 {なし} =1 {{name}} other {{city} #}}`) == []
}

test "the form one may stand in for the source's =1" {
  source = `{n, plural, =1 {Just {name}} other {# people}}`
  expect explain(source, `{n, plural, one {{name}} few {#} many {#} other {#}}`, polish) == []
}

test "an exact count's branch can be dropped only if its readers lose nothing" {
  source = `{n, plural, =0 {Apply at {url}} one {# permit, at {url}} other {# permits}}`
  lost = `{url} is missing for some who see it in the source's branch =0 of {n}`
  expect explain(source, polish_plural(`{url}`, "b", "c"), polish) == [lost]
  expect explain(source, polish_plural(`{url}`, `{url}`, `{url}`), polish) == []

  // In Polish, 0 is `many`.
  expect explain(source, `{n, plural, one {{url}} few {#} many {#} other {# {url}}}`, polish)
    == [lost]
}

test "a placeholder isn't shown by a form that the language doesn't have" {
  source = `{n, plural, one {{name} applied} other {# people applied}}`
  expect explain(source, `{n, plural, =1 {{name}} other {#人}}`) == []
  expect explain(source, `{n, plural, one {{name}} other {#人}}`)
    == [`{name} is missing for some who see it in the source's branch one of {n}`]
}

test "with an offset of 1, it's =2 that stands for the form one" {
  source = `{n, plural, offset:1 one {{a} and {b}} other {{a} and # from {town}}}`
  answer = source.replace("one", `=2 {{a} et X} one`)
  expect explain(source, answer.replace("X", `{b}`), [:one, :other]) == []
  expect explain(source, answer.replace("X", `{town}`), [:one, :other])
    == [`{b} is missing from the branch =2 of {n}`]
}

test "the # of a plural with an offset is another number than that of one without" {
  source = `{n, plural, offset:1 other {You and # more}}, {n, plural, other {# in all}}`
  expect explain(source, source.replace("# more", "more")) == [`the # of {n, offset:1} is missing`]
}

test "choices may swap their nesting, and each pair of branches is checked" {
  inner = `{n, plural, one {{name}} other {{name} #}}`
  source = "\{s, select, a \{{inner}} other \{{inner}}}"
  answer = `{n, plural, one {{s, select, a {{name}} other {{name}}}} other {# {s, select, a {X} other {{name}}}}}`
  expect explain(source, answer.replace("X", `{name}`)) == []
  expect explain(source, answer) == [`{name} is missing from the branch a of {s}`]
}

test "a wide form needs its count in any format, unless the answer shows it elsewhere" {
  (source, days) = (`{n} {n, plural, one {day} other {days}}`, `few {{n}} many {{n}} other {{n}}}`)
  expect explain_in(ukrainian, source, `{n, plural, one {a day} ` + days)
    == [`{n} is missing from the branch one of {n}`]
  expect explain_in(ukrainian, source, `{n} {n, plural, one {day} ` + days) == []
}

test "without an =1, a wide one shows what the source's one and other both do" {
  source = `{n, plural, one {Delete {file}?} other {Delete # files?}}`
  expect explain_in(ukrainian, source, polish_plural(`{file}`, "b", "c")) == []
  expect explain_in(ukrainian, source, polish_plural("a", `{file}`, "c"))
    == [`{file} is missing for some who see it in the source's branch one of {n}`]
}

test "an =1 may also be inside the wide one" {
  source = `{n, plural, one {Delete {file}?} other {Delete # files?}}`
  inner = polish_plural("a", "b", "c").replace("one", `=1 {{file}} one`)
  expect explain_in(ukrainian, source, polish_plural(inner, "b", "c").replace(`# {n`, `{n`)) == []
}

test "a wide form's selects are those that its readers have in the source" {
  (whole, short) = (select_of("a b"), select_of("a"))
  source = "\{n, plural, one \{{short}} other \{# {whole}}}"
  expect explain_in(ukrainian, source, polish_plural(short + whole, whole, whole)) == []
  expect explain_in(ukrainian, source, polish_plural(whole, whole, whole)) == []
  expect explain_in(ukrainian, source, polish_plural(short, whole, whole))
    == ["one of \{n}", "a of \{s}", "other of \{s}"].map(
      branch => `{s, select, a b other} is missing from the branch ` + branch
    )

  with_exact = polish_plural("X", whole, whole).replace("one", "=1 \{{short}} one")
  expect explain_in(ukrainian, source, with_exact.replace("X", whole)) == []
  expect explain_in(ukrainian, source, with_exact.replace("X", whole + short))
    == [`the select of {s} needs the branch b`]
}

test "a select's case isn't wide, whatever it's called" {
  source = `{k, select, zero {} one {{a}} other {{b}}}`
  expect explain_in(latvian, source, source) == []
}

test "a source's blank zero moves to the =N that it stands for" {
  source = `{n, plural, offset:1 zero {} other {and # more}}`
  answer = `{n, plural, offset:1 =1 {} zero {un #} one {un #} other {un #}}`
  expect explain_in(latvian, source, answer) == []
  expect explain_in(latvian, source, answer.replace(`zero {un #}`, `zero {}`))
    == [`the branch zero of {n} is blank`]
}

test "the largest offset leaves no count for a wide one to stand for" {
  source = `{n, plural, offset:18446744073709551615 one {#} few {#} many {#} other {#}}`
  expect explain_in(ukrainian, source, source) == []
}

type Argument = a | b | c

// A message as a tree, which is written out and not parsed.
type Part =
  | word
  | value(Argument)
  | plural(Argument, one: List<Part>, other: List<Part>)
  | select(Argument, yes: List<Part>, other: List<Part>)

// Writes the parts, and gives each plural these further forms as copies of its `other`.
fn write(parts: [Part], forms: [Str], depth: Int = 0) -> Text {
  var text = ""
  for part in parts.first_items(2) {
    text.add(match part {
      :value(name) => "\{{name.name}}"
      :plural(name, one, other) if depth < 2 => {
        rest = write(other, forms, depth + 1)
        copies = forms.map(form => "{form} \{# {rest}}").join(" ")
        "\{{name.name}, plural, one \{{write(one, forms, depth + 1)}} {copies} other \{# {rest}}}"
      }
      :select(name, yes, other) if depth < 2 => {
        (first, rest) = (write(yes, forms, depth + 1), write(other, forms, depth + 1))
        "\{{name.name}, select, yes \{{first}} other \{{rest}}}"
      }
      else => "it''s "
    })
  }

  text
}

test "every source has an answer that fits, and it's refused without one form or name" (
  parts: List<Part>,
) {
  (source, answer) = (write(parts, []), write(parts, ["few", "many"]))
  expect explain(source, answer, polish) == []
  expect explain(source, write(parts, ["few"]), polish).is_empty() == not source.contains("plural")
  expect explain(source, answer.replace(`{a}`, ""), polish).is_empty() == not source.contains(`{a}`)
}
