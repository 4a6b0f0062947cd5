// Shows a random English message and its answer to readers with real numbers, and compares the
// check with what they see. The model calls none of the check's code.
import random { Rng }
import ./checking
import ./language as settings { PluralForm }
import ./message

// A value is a placeholder or a tag, as it's written.
type Part = value(Text) | count | choice(Choice)

// m and n are counts, and s is selected on. The last branch is `other`.
data Choice { name: Text, offset: Int = 0, branches: List<(Text, List<Part>)> }

fn Choice.is_plural(self) -> Bool { @name != "s" }
fn Choice.has(self, label: Str) -> Bool { @branches.any(it => it.0 == label) }

fn Choice.branch(self, label: Str) -> List<Part> {
  (@branches.first_where(it => it.0 == label) else @branches[@branches.size - 1]).1
}

// `larger` has the further counts that are tried, which reach its wide forms at either offset.
table Language | forms: List<PluralForm>                  | wide: List<PluralForm> | larger: List<Int> {
  english      | [:one, :other]                           | []                     | []
  polish       | [:one, :few, :many, :other]              | []                     | []
  arabic       | [:zero, :one, :two, :few, :many, :other] | []                     | []
  japanese     | [:other]                                 | []                     | []
  french       | [:one, :other]                           | [:one]                 | []
  ukrainian    | [:one, :few, :many, :other]              | [:one]                 | [21, 22]
  latvian      | [:zero, :one, :other]                    | [:zero, :one]          | [11, 21, 22]
  slovenian    | [:one, :two, :few, :other]               | [:one, :two]           | [101, 102, 103]
}

fn Language.is_wide(self, label: Str) -> Bool { @wide.any(form => form.name == label) }

// These are Unicode's rules, for the counts that are tried.
table form_of(language: Language, count: Int) -> Str {
  :japanese              | _             => "other"
  _                      | 1             => "one"
  :french                | 0             => "one"
  :english or :french    | _             => "other"
  :ukrainian or :latvian | 21            => "one"
  :polish or :ukrainian  | 2..=4 or 22   => "few"
  :polish or :ukrainian  | _             => "many"
  :latvian               | 0 or 10..=20  => "zero"
  :slovenian             | 101           => "one"
  :slovenian             | 2 or 102      => "two"
  :slovenian             | 3 or 4 or 103 => "few"
  :latvian or :slovenian | _             => "other"
  :arabic                | 0             => "zero"
  :arabic                | 2             => "two"
  :arabic                | _             => "few"
}

const small_forms: List<Text> = ["zero", "one", "two"]

// With no language, this is a source, whose `zero`, `one` and `two` are for just those numbers.
fn Choice.label_for(self, number: Int, language: Language?) -> Text {
  if @has("={number}") { return "={number}" }
  if language is some(spoken) { return form_of(spoken, number - @offset) }
  small_forms.get(number - @offset) else "other"
}

const values: List<Text> = [`{a}`, `{b}`, `{b}`, `{b}`, "<b>"]

fn draw_exact_labels(edit rng: Rng) -> List<Text> {
  var labels = List<Text>()
  for number in 0..4 {
    if rng.below(6) == 0 { labels.push("={number}") }
  }

  labels
}

// Returns a source whose choices are on the `names` that none around them has. It only has a `zero`
// or a `two` if that's wide in the language that it's for.
fn draw_source(
  edit rng: Rng,
  language: Language,
  names: List<Text> = ["m", "n", "s"],
  has_count: Bool = false,
) -> List<Part> {
  var parts = List<Part>()
  if has_count and rng.below(3) > 0 { parts.push(:count) }
  for _ in 0..rng.below(2) + names.size / 3 {
    if names.size == 1 or rng.below(3) == 0 {
      parts.push(:value(values[rng.below(values.size)]))
      continue
    }

    var choice = Choice { name: names[rng.below(names.size)], branches: [] }
    if choice.is_plural() and rng.below(3) == 0 { choice.offset = 1 }
    var labels: List<Text> = if choice.is_plural() { draw_exact_labels(edit rng) } else { ["x"] }
    for form in small_forms.filter(it => it == "one" or language.is_wide(it)) {
      if choice.is_plural() and rng.below(4) > 0 { labels.push(form) }
    }

    labels.push("other")
    rest = names.filter(it => it != choice.name)
    for label in labels {
      choice.branches.push((label, draw_source(edit rng, language, rest, choice.is_plural())))
    }

    parts.push(:choice(choice))
  }

  parts
}

// Where a form is wide, the source's branch of that name can go in an =N, or be merged with the
// source's `other`. It's a mistake just to copy it.
type Habit = adds_exact | merges | copies

// A translator, who makes a slip at the step at which `countdown` reaches 0, by leaving out a
// placeholder or an exact count's branch. They add the branches `added` to each plural.
data Translator { language: Language, added: List<Text>, habit: Habit, countdown: Int = 0 }

fn Translator.slips(edit self) -> Bool {
  @countdown -= 1
  @countdown == 0
}

fn Translator.translate(edit self, parts: [Part]) -> List<Part> {
  var answer = List<Part>()
  for part in parts {
    if part is :choice(choice) {
      answer.push(:choice(@translate_choice(choice)))
    } else if not @slips() {
      answer.push(part)
    }
  }

  answer
}

fn Translator.translate_choice(edit self, source: Choice) -> Choice {
  var answer = Choice { ..source, branches: [] }
  var labels = source.branches.map(it => copy it.0).filter(label => label != "other")
  if source.is_plural() {
    if not @language.forms.has(:one) { labels.push_unique("={1 + source.offset}") }
    for number, form in small_forms {
      if @habit is :adds_exact and @language.is_wide(form) and source.has(form) {
        labels.push_unique("={number + source.offset}")
      }
    }

    for label in @added + @language.forms.map(form => Text(form.name)) { labels.push_unique(label) }
  }

  labels.push_unique("other")
  for label in labels {
    var original = source.branch(label)
    if label.strip_prefix("=")?.to_int() is some(number) {
      if @slips() { continue }
      original = source.branch(source.label_for(number, none))
    } else if @language.is_wide(label) and source.has(label) and @habit is not :copies {
      // If the source has that =N already, its placeholders have nowhere else to go.
      exact = "={(small_forms.find(label) else panic("only a small form is wide")) + source.offset}"
      if @habit is :adds_exact and not source.has(exact) { original.clear() }
      original.append(source.branch("other"))
    }

    answer.branches.push((label, @translate(original)))
  }

  answer
}

fn write(parts: [Part]) -> Text {
  written = parts.map(part => match part {
    :value(text) => copy text
    :count => "#"
    :choice(choice) => {
      kind = if choice.is_plural() { "plural, offset:{choice.offset}" } else { "select," }
      inner = choice.branches.map(((label, inside)) => "{label} \{{write(inside)}}").join(" ")
      "\{{choice.name}, {kind} {inner}}"
    }
  })

  "word " + written.join("")
}

data Reader { m: Int, n: Int, s: Text }

// What a reader sees, each by its name and any offset, and the counts that may be in words there.
data Page { seen: Set<(Text, Int)> = Set(), in_words: Set<Text> = Set() }

fn Page.show(
  edit self,
  parts: [Part],
  reader: Reader,
  language: Language?,
  count: (Text, Int) = ("", 0),
) {
  for part in parts {
    match part {
      :value(text) => @seen.add((text, 0))
      :count => @seen.add(count)
      :choice(choice) => {
        number = if choice.name == "m" { reader.m } else { reader.n }
        label = if choice.is_plural() { choice.label_for(number, language) } else { reader.s }
        is_narrow = small_forms.has(label) and language?.is_wide(label) != true
        if is_narrow or label.starts_with("=") { @in_words.add(choice.name) }
        @show(choice.branch(label), reader, language, (choice.name, choice.offset))
      }
    }
  }
}

fn is_missed_by_anyone(source: [Part], answer: [Part], language: Language) -> Bool {
  numbers = language.larger + [0, 1, 2, 3, 4, 6]
  numbers.any(m => numbers.any(n => ["x", "y"].any(s => {
    var original = Page {}, translated = Page {}
    original.show(source, Reader { m, n, s }, none)
    translated.show(answer, Reader { m, n, s }, language)
    original.seen.any(it => not translated.seen.has(it) and not translated.in_words.has(it.0))
  })))
}

fn is_accepted(source: Str, answer: Str, language: Language) -> Bool {
  configured = settings.Language { plural_forms: language.forms, wide_forms: language.wide }
  checking.problems(message.parse(source), message.parse(answer), configured).is_empty()
}

test "a careful answer is accepted, and none with a slip that a reader would notice" (seed: u64) {
  var rng = random.new(seed)
  added = draw_exact_labels(edit rng)
  for language in Language.all {
    source = draw_source(edit rng, language)
    var careful = Translator { language, added, habit: Habit.all[rng.below(2)] }
    faithful = careful.translate(source)
    expect not is_missed_by_anyone(source, faithful, language)
    expect is_accepted(write(source), write(faithful), language)

    for _ in 0..5 {
      countdown = 1 + rng.below(1 - careful.countdown)
      var careless = Translator { language, added, habit: Habit.all[rng.below(3)], countdown }
      answer = careless.translate(source)
      if is_accepted(write(source), write(answer), language) {
        expect not is_missed_by_anyone(source, answer, language)
      }
    }
  }
}

test "choices that are added beside a slip don't get it accepted, unless they make up for it" (
  seed: u64,
) {
  var rng = random.new(seed)
  for language in Language.all {
    (source, habit) = (draw_source(edit rng, language), Habit.all[rng.below(3)])
    var translator = Translator { language, added: [], habit, countdown: 1 + rng.below(8) }
    slipped = translator.translate(source)
    for _ in 0..10 {
      translator.added = draw_exact_labels(edit rng)
      translator.countdown = 1 + rng.below(8)
      more = if rng.below(2) == 0 { copy source } else { draw_source(edit rng, language) }
      answer = translator.translate(more) + slipped
      if is_accepted(write(source), write(answer), language) {
        expect not is_missed_by_anyone(source, answer, language)
      }
    }
  }
}
