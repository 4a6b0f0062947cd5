// Shows a random English message and its answer to readers with real numbers, and compares the
// check with what they see. The model calls none of the check's code.
import random { Rng }
import ./checking
import ./language as settings { PluralForm }
import ./message

type Part = value(Text) | count | choice(Choice)

// m and n are counts, and s is selected on. The last branch is `other`.
data Choice { name: Text, offset: Int = 0, branches: List<(Text, List<Part>)> }

fn Choice.is_plural(self) -> Bool { @name != "s" }
fn Choice.has(self, label: Str) -> Bool { @branches.any(it => it.0 == label) }

fn Choice.branch(self, label: Str) -> List<Part> {
  (@branches.first_where(it => it.0 == label) else @branches[@branches.size - 1]).1
}

table Language | forms: List<PluralForm> {
  english      | [:one, :other]
  polish       | [:one, :few, :many, :other]
  arabic       | [:zero, :one, :two, :few, :many, :other]
  japanese     | [:other]
}

// These are Unicode's rules, for counts up to 10.
table form_of(language: Language, count: Int) -> Str {
  :japanese | _     => "other"
  _         | 1     => "one"
  :english  | _     => "other"
  :polish   | 2..=4 => "few"
  :polish   | _     => "many"
  :arabic   | 0     => "zero"
  :arabic   | 2     => "two"
  :arabic   | _     => "few"
}

fn Choice.label_for(self, number: Int, language: Language) -> Text {
  if @has("={number}") { "={number}" } else { form_of(language, number - @offset) }
}

fn draw_exact_labels(edit rng: Rng) -> List<Text> {
  var labels = List<Text>()
  for number in 0..4 {
    if rng.below(6) == 0 { labels.push("={number}") }
  }

  labels
}

// Returns a source whose choices are on the `names` that none around them has.
fn draw_source(edit rng: Rng, names: List<Text>, has_count: Bool = false) -> List<Part> {
  var parts = List<Part>()
  if has_count and rng.below(3) > 0 { parts.push(:count) }
  for _ in 0..rng.below(2) + names.size / 3 {
    if names.size == 1 or rng.below(3) == 0 {
      parts.push(:value(if rng.below(4) == 0 { "a" } else { "b" }))
      continue
    }

    var choice = Choice { name: names[rng.below(names.size)], branches: [] }
    if choice.is_plural() and rng.below(3) == 0 { choice.offset = 1 }
    var labels: List<Text> = if choice.is_plural() { draw_exact_labels(edit rng) } else { ["x"] }
    if choice.is_plural() and rng.below(4) > 0 { labels.push("one") }
    labels.push("other")
    rest = names.filter(it => it != choice.name)
    for label in labels {
      choice.branches.push((label, draw_source(edit rng, rest, choice.is_plural())))
    }

    parts.push(:choice(choice))
  }

  parts
}

// A translator, who makes a slip at the step at which `countdown` reaches 0, by leaving out a
// placeholder or an exact count's branch. They add the branches `added` to each plural.
data Translator { language: Language, added: List<Text>, countdown: Int = 0 }

fn Translator.slips(edit self) -> Bool {
  @countdown -= 1
  @countdown == 0
}

fn Translator.translate(edit self, parts: [Part]) -> List<Part> {
  var answer = List<Part>()
  for part in parts {
    if part is :choice(choice) {
      answer.push(:choice(@translate_choice(choice)))
    } else if not @slips() {
      answer.push(part)
    }
  }

  answer
}

fn Translator.translate_choice(edit self, source: Choice) -> Choice {
  var answer = Choice { ..source, branches: [] }
  var labels = source.branches.map(it => copy it.0).filter(label => label != "other")
  if source.is_plural() {
    if not @language.forms.has(:one) { labels.push_unique("={1 + source.offset}") }
    for label in @added + @language.forms.map(form => Text(form.name)) { labels.push_unique(label) }
  }

  labels.push_unique("other")
  for label in labels {
    var original = copy label
    if label.strip_prefix("=")?.to_int() is some(number) {
      if @slips() { continue }
      original = source.label_for(number, :english)
    }

    answer.branches.push((label, @translate(source.branch(original))))
  }

  answer
}

fn write(parts: [Part]) -> Text {
  written = parts.map(part => match part {
    :value(name) => "\{{name}}"
    :count => "#"
    :choice(choice) => {
      kind = if choice.is_plural() { "plural, offset:{choice.offset}" } else { "select," }
      inner = choice.branches.map(((label, inside)) => "{label} \{{write(inside)}}").join(" ")
      "\{{choice.name}, {kind} {inner}}"
    }
  })

  "word " + written.join("")
}

data Reader { m: Int, n: Int, s: Text }

// What a reader sees, each by its name and any offset, and the counts that may be in words there.
data Page { seen: Set<(Text, Int)> = Set(), in_words: Set<Text> = Set() }

fn Page.show(
  edit self,
  parts: [Part],
  reader: Reader,
  language: Language,
  count: (Text, Int) = ("", 0),
) {
  for part in parts {
    match part {
      :value(name) => @seen.add((name, 0))
      :count => @seen.add(count)
      :choice(choice) => {
        number = if choice.name == "m" { reader.m } else { reader.n }
        label = if choice.is_plural() { choice.label_for(number, language) } else { reader.s }
        if label is "zero" | "one" | "two" or label.starts_with("=") { @in_words.add(choice.name) }
        @show(choice.branch(label), reader, language, (choice.name, choice.offset))
      }
    }
  }
}

fn is_missed_by_anyone(source: [Part], answer: [Part], language: Language) -> Bool {
  numbers: List<Int> = [0, 1, 2, 3, 4, 6]
  numbers.any(m => numbers.any(n => ["x", "y"].any(s => {
    var original = Page {}, translated = Page {}
    original.show(source, Reader { m, n, s }, :english)
    translated.show(answer, Reader { m, n, s }, language)
    original.seen.any(it => not translated.seen.has(it) and not translated.in_words.has(it.0))
  })))
}

fn is_accepted(source: Str, answer: Str, language: Language) -> Bool {
  configured = settings.Language { plural_forms: language.forms }
  checking.problems(message.parse(source), message.parse(answer), configured).is_empty()
}

test "a careful answer is accepted, and none with a slip that a reader would notice" (seed: u64) {
  var rng = random.new(seed)
  source = draw_source(edit rng, ["m", "n", "s"])
  added = draw_exact_labels(edit rng)
  for language in Language.all {
    var careful = Translator { language, added }
    faithful = careful.translate(source)
    expect not is_missed_by_anyone(source, faithful, language)
    expect is_accepted(write(source), write(faithful), language)

    for _ in 0..5 {
      var careless = Translator { language, added, countdown: 1 + rng.below(1 - careful.countdown) }
      answer = careless.translate(source)
      if is_accepted(write(source), write(answer), language) {
        expect not is_missed_by_anyone(source, answer, language)
      }
    }
  }
}

test "nor is a slip accepted for choices that are added beside it, unless they make up for it" (
  seed: u64,
) {
  var rng = random.new(seed)
  source = draw_source(edit rng, ["m", "n", "s"])
  for language in Language.all {
    var translator = Translator { language, added: [], countdown: 1 + rng.below(8) }
    slipped = translator.translate(source)
    for _ in 0..10 {
      translator.added = draw_exact_labels(edit rng)
      translator.countdown = 1 + rng.below(8)
      more = if rng.below(2) == 0 { copy source } else { draw_source(edit rng, ["m", "n", "s"]) }
      answer = translator.translate(more) + slipped
      if is_accepted(write(source), write(answer), language) {
        expect not is_missed_by_anyone(source, answer, language)
      }
    }
  }
}
