// Makes one slip in a faithful Polish answer, and compares the check with what each reader would
// see. The model shows a message to every reader in turn, and calls none of the check's code.
import random { Rng }
import ./checking
import ./language { Language }
import ./message

type Part = value(Text) | choice(Text, List<(Text, List<Part>)>)

// m and n are counts, and s and t are selected on.
fn is_count(name: Str) -> Bool { name is "m" | "n" }

fn labels_of(name: Str) -> List<Text> {
  if is_count(name) { ["one", "few", "many", "other"] } else { ["x", "y", "other"] }
}

// Returns an English source, whose choices are on the `names` that none around them has. Unless
// `may_repeat`, two side by side don't share a name either.
fn draw_source(
  edit rng: Rng,
  may_repeat: Bool,
  names: List<Text> = ["m", "n", "s", "t"],
  depth: Int = 0,
) -> List<Part> {
  var parts = List<Part>(), free = copy names
  for _ in 0..1 + rng.below(2) {
    if depth == 2 or free.is_empty() or rng.below(3) == 0 {
      parts.push(:value(if rng.below(4) == 0 { "a" } else { "b" }))
      continue
    }

    name = free[rng.below(free.size)]
    labels = labels_of(name).filter(label => label is not "few" | "many")
    rest = free.filter(it => it != name)
    parts.push(
      :choice(
        name,
        labels.map(label => (copy label, draw_source(edit rng, may_repeat, rest, depth + 1))),
      )
    )
    if not may_repeat { free.retain(it => not write(parts).contains("\{{it},")) }
  }

  parts
}

fn branch_for(branches: [(Text, List<Part>)], label: Str) -> List<Part> {
  (branches.first_where(it => it.0 == label) else branches[branches.size - 1]).1
}

// Gives each plural every form, and leaves out the placeholder at which `countdown` reaches 0.
fn translate(parts: [Part], edit countdown: Int) -> List<Part> {
  var answer = List<Part>()
  for part in parts {
    match part {
      :value(_) => {
        countdown -= 1
        if countdown != 0 { answer.push(part) }
      }
      :choice(name, branches) => answer.push(:choice(name, labels_of(name).map(label => {
        (copy label, translate(branch_for(branches, label), edit countdown))
      })))
    }
  }

  answer
}

fn write(parts: [Part]) -> Text {
  written = parts.map(part => match part {
    :value(name) => "\{{name}}"
    :choice(name, branches) => {
      kind = if is_count(name) { "plural" } else { "select" }
      inner = branches.map(((label, inside)) => "{label} \{{write(inside)}}").join(" ")
      "\{{name}, {kind}, {inner}}"
    }
  })

  "word " + written.join("")
}

type Reader = Map<Text, Text>

fn every_reader() -> List<Reader> {
  var readers: List<Reader> = [Map()]
  for name in ["m", "n", "s", "t"] {
    readers = readers.flat_map(reader => labels_of(name).map(label => {
      var extended = copy reader
      extended[name] = label
      extended
    }))
  }

  readers
}

fn sees(reader: Reader, parts: [Part], placeholder: Str) -> Bool {
  parts.any(part => match part {
    :value(name) => name == placeholder
    :choice(name, branches) => sees(reader, branch_for(branches, reader[name]), placeholder)
  })
}

fn is_accepted(source: Str, answer: Str) -> Bool {
  polish = Language { plural_forms: [:one, :few, :many, :other] }
  checking.problems(message.parse(source), message.parse(answer), polish).is_empty()
}

test "an answer with one placeholder left out is refused if some reader would miss it" (
  seed: u64,
  may_repeat: Bool,
) {
  var rng = random.new(seed)
  source = draw_source(edit rng, may_repeat)
  var countdown = 0
  faithful = translate(source, edit countdown)
  expect is_accepted(write(source), write(faithful))

  countdown = 1 + rng.below(-countdown)
  answer = translate(source, edit countdown)
  is_missed = every_reader().any(reader => {
    ["a", "b"].any(name => sees(reader, source, name) and not sees(reader, answer, name))
  })

  // Where two choices of one name only show it to everyone between them, it may be refused anyway.
  if is_missed or not may_repeat {
    expect is_accepted(write(source), write(answer)) == not is_missed
  }
}

test "an answer is refused if any one of its selects renames a case" (seed: u64) {
  var rng = random.new(seed), countdown = 0
  source = draw_source(edit rng, may_repeat: true)
  pieces = write(translate(source, edit countdown)).split_text("select, x ").list()
  if pieces.size == 1 { return }

  at = 1 + rng.below(pieces.size - 1)
  answer = "{pieces[..at].join("select, x ")}select, z {pieces[at..].join("select, x ")}"
  expect not is_accepted(write(source), answer)
}
