// Decides whether an answer fits its source and its language.
import ./language { PluralForm }
import ./message { Branch, Choice, Message, Placeholder }

// Each `name` is that of a plural or a select.
pub type Problem =
  | missing_placeholder(Placeholder)
  | extra_placeholder(Placeholder)
  | missing_plural_form(name: Text, form: PluralForm)
  | missing_case(name: Text, label: Text)
  | extra_case(name: Text, label: Text)
  | blank_branch(name: Text, label: Text)
  | missing_in_branch(name: Text, label: Text, placeholder: Placeholder)

pub fn Problem.code(self) -> Str {
  match self {
    :missing_placeholder(_) => "missing_placeholder"
    :extra_placeholder(_) => "extra_placeholder"
    :missing_plural_form(_, _) => "missing_plural_form"
    :missing_case(_, _) => "missing_case"
    :extra_case(_, _) => "extra_case"
    :blank_branch(_, _) => "blank_branch"
    :missing_in_branch(_, _, _) => "missing_in_branch"
  }
}

pub fn Problem.explanation(self) -> Text {
  match self {
    :missing_placeholder(placeholder) => "{placeholder.spelling()} is missing"
    :extra_placeholder(placeholder) => "{placeholder.spelling()} isn't in the source"
    :missing_plural_form(name, form) => "the plural of \{{name}} needs the branch {form.name}"
    :missing_case(name, label) => "the select of \{{name}} needs the branch {label}"
    :extra_case(name, label) => "the source's select of \{{name}} has no branch {label}"
    :blank_branch(name, label) => "the branch {label} of \{{name}} is blank"
    :missing_in_branch(name, label, placeholder) =>
      "{placeholder.spelling()} is missing from the branch {label} of \{{name}}"
  }
}

pub spec fn has_same_placeholders(source: Message, answer: Message) -> Bool {
  source.occurrences.all(a => answer.occurrences.any(b => a.placeholder == b.placeholder))
    and answer.occurrences.all(a => source.occurrences.any(b => a.placeholder == b.placeholder))
}

pub spec fn has_every_form(answer: Message, forms: [PluralForm]) -> Bool {
  every choice in answer.choices {
    every form in forms {
      if choice.is_plural { choice.labels.has(form.name) }
    }
  }
}

// Returns what's wrong with an answer, in a language that has these plural forms.
pub fn problems(source: Message, answer: Message, forms: [PluralForm]) -> List<Problem> {
  claim if result.is_empty() { has_same_placeholders(source, answer) }
  claim if result.is_empty() { has_every_form(answer, forms) }

  found = placeholder_problems(source, answer)
    + plural_problems(answer, forms)
    + case_problems(source, answer)
    + blank_problems(source, answer)

  // A placeholder that's missing altogether would be reported again for each branch.
  if found.is_empty() { branch_problems(source, answer) } else { found }
}

fn placeholder_problems(source: Message, answer: Message) -> List<Problem> {
  claim result.is_empty() == has_same_placeholders(source, answer)

  missing = placeholders_only_in(source, answer).map(it => Problem.missing_placeholder(it))
  extra = placeholders_only_in(answer, source).map(it => Problem.extra_placeholder(it))
  missing + extra
}

fn placeholders_only_in(this: Message, that: Message) -> List<Placeholder> {
  claim result.is_empty()
    == this.occurrences.all(a => that.occurrences.any(b => a.placeholder == b.placeholder))

  var found = List<Placeholder>()
  for occurrence in this.occurrences {
    if not that.occurrences.any(other => other.placeholder == occurrence.placeholder) {
      found.push_unique(occurrence.placeholder)
    }
  }

  found
}

// A branch that the language doesn't need is allowed, so that translators can add a form before
// it's configured.
fn plural_problems(answer: Message, forms: [PluralForm]) -> List<Problem> {
  claim result.is_empty() == has_every_form(answer, forms)

  var found = List<Problem>()
  for choice in answer.choices {
    for form in forms {
      if choice.lacks(form) { found.push_unique(:missing_plural_form(choice.name, form)) }
    }
  }

  found
}

// A select's cases are values that the team's program passes, so they aren't the translator's to
// add, drop or translate.
fn case_problems(source: Message, answer: Message) -> List<Problem> {
  (wanted, given) = (select_cases(source), select_cases(answer))
  missing = wanted.difference(given).map(((name, label)) => Problem.missing_case(name, label))
  extra = given.difference(wanted).map(((name, label)) => Problem.extra_case(name, label))
  missing + extra
}

fn select_cases(parsed: Message) -> Set<(Text, Text)> {
  var cases = Set<(Text, Text)>()
  for choice in parsed.choices {
    if choice.is_plural { continue }
    for label in choice.labels { cases.add((choice.name, label)) }
  }

  cases
}

// A branch that's there but blank is as good as missing, unless the source has blank ones too.
fn blank_problems(source: Message, answer: Message) -> List<Problem> {
  if not source.blank_branches.is_empty() { return [] }
  answer.blank_branches.map(it => Problem.blank_branch(answer.choices[it.choice].name, it.label))
}

// A reader sees just one branch of each choice, so a placeholder that's only in the others is lost
// to them. This reports the first one that each branch has lost.
fn branch_problems(source: Message, answer: Message) -> List<Problem> {
  var found = List<Problem>()
  for index, choice in answer.choices {
    for label in choice.labels {
      path = (copy choice.within) + [Branch { choice: index, label }]
      values =
        path.map(branch => Value { name: answer.choices[branch.choice].name, label: branch.label })
      lost = shown_for(source, values).difference(shown_for(answer, values))
      for placeholder in lost {
        if values.any(value => value.may_be_spelled_out(placeholder)) { continue }
        found.push_unique(:missing_in_branch(choice.name, label, placeholder))
        break
      }
    }
  }

  found
}

// What's known of an argument's value inside a branch with this label.
data Value { name: Str, label: Str }

// A branch for a small or exact count may give it in words, as in "un permis".
fn Value.may_be_spelled_out(self, placeholder: Placeholder) -> Bool {
  placeholder.name == @name and (@label is "zero" | "one" | "two" or @label.starts_with("="))
}

// Returns the placeholders that a reader may see when the arguments have these values.
fn shown_for(parsed: Message, values: [Value]) -> Set<Placeholder> {
  taken = parsed.choices.map(choice => label_taken(choice, values))
  var shown = Set<Placeholder>()
  for occurrence in parsed.occurrences {
    is_hidden =
      occurrence.within.any(branch => taken[branch.choice] is some(label) and label != branch.label)
    if not is_hidden { shown.add(occurrence.placeholder) }
  }

  shown
}

// Returns none if the values don't decide this choice.
fn label_taken(choice: Choice, values: [Value]) -> Text? {
  value = try values.first_where(it => it.name == choice.name)
  if choice.labels.has(value.label) { return value.label }
  if value.label == "=1" and choice.labels.has("one") { "one" } else { "other" }
}
