// Decides whether an answer fits its source and its language. The checks here take each message as
// a whole, and their claims are proved. The proofs stop at the calls to `branching` and `losses`,
// which ask what each reader sees, and are only tested.
import ./branching
import ./label { Label, other_label }
import ./language { Language, PluralForm }
import ./losses
import ./message { Choice, Message }
import ./placeholder { Placeholder }
import ./problem { Problem }

pub spec fn has_same_placeholders(source: Message, answer: Message) -> Bool {
  source.occurrences.all(a => answer.occurrences.any(b => a.placeholder == b.placeholder))
    and answer.occurrences.all(a => source.occurrences.any(b => a.placeholder == b.placeholder))
}

pub spec fn has_every_form(answer: Message, forms: [PluralForm]) -> Bool {
  every choice in answer.choices {
    every form in forms {
      if choice.is_plural { choice.labels.has(:named(form.name)) }
    }
  }
}

spec fn has_same_cases(wanted: Choice, given: Choice) -> Bool {
  wanted.labels.all(label => given.labels.has(label))
    and given.labels.all(label => wanted.labels.has(label))
}

spec fn is_select_of(source: Message, given: Choice) -> Bool {
  any wanted in source.choices {
    not wanted.is_plural and wanted.name == given.name and has_same_cases(wanted, given)
  }
}

// Each of the answer's selects has just the cases of a select of that name in the source.
pub spec fn keeps_cases(source: Message, answer: Message) -> Bool {
  every given in answer.choices { given.is_plural or is_select_of(source, given) }
}

// Each quotation holds only braces and #, or is one of those that are allowed.
pub spec fn quotes_only(quotations: [Text], allowed: [Text]) -> Bool {
  every quoted in quotations {
    allowed.has(quoted) or quoted.bytes.all(byte => byte is '{' | '}' | '#')
  }
}

// Returns what's wrong with an answer in this language.
pub fn problems(source: Message, answer: Message, language: Language) -> List<Problem> {
  claim if result.is_empty() { has_same_placeholders(source, answer) }
  claim if result.is_empty() { has_every_form(answer, language.plural_forms) }
  claim if result.is_empty() { keeps_cases(source, answer) }
  claim if result.is_empty() { answer.stray_markup is none }
  claim if result.is_empty() { source.unsafe_markup is none }
  claim if result.is_empty() { quotes_only(answer.quotations, source.quotations) }

  // A catalog with such a source is refused, but an earlier release may have saved one.
  if source.unsafe_markup is some(hazard) { return [:unsafe_markup(hazard)] }

  found = placeholder_problems(source, answer)
    + markup_problems(answer)
    + quotation_problems(answer.quotations, source.quotations)
    + plural_problems(answer, language.plural_forms)
    + case_problems(source, answer, language)
    + losses.blank_problems(source, answer, language)

  // A placeholder that's missing altogether would be reported again for each branch.
  if found.is_empty() { losses.branch_problems(source, answer, language) } else { found }
}

fn placeholder_problems(source: Message, answer: Message) -> List<Problem> {
  claim result.is_empty() == has_same_placeholders(source, answer)

  missing = placeholders_only_in(source, answer).map(it => Problem.missing_placeholder(it))
  extra = placeholders_only_in(answer, source).map(it => Problem.extra_placeholder(it))
  missing + extra
}

fn placeholders_only_in(this: Message, that: Message) -> List<Placeholder> {
  claim result.is_empty()
    == this.occurrences.all(a => that.occurrences.any(b => a.placeholder == b.placeholder))

  these = Set.of(this.occurrences.map(it => it.placeholder))
  those = Set.of(that.occurrences.map(it => it.placeholder))
  these.difference(those).keys()
}

// Tags are checked as placeholders. Any other < could make one with whatever is shown after it.
fn markup_problems(answer: Message) -> List<Problem> {
  if answer.stray_markup is some(excerpt) { [:stray_markup(excerpt)] } else { [] }
}

// In d'{name} n'est, the first apostrophe quotes everything up to the second, and neither is shown.
pub fn quotation_problems(quotations: [Text], allowed: [Text]) -> List<Problem> {
  claim result.is_empty() == quotes_only(quotations, allowed)

  with_words = quotations.filter(it => it.bytes.any(byte => byte is not '{' | '}' | '#'))
  Set.of(with_words)
    .difference(Set.of(allowed))
    .map(it => Problem.stray_quotation(it.first_bytes(20)))
}

// A branch that the language doesn't need is allowed, so that translators can add a form before
// it's configured.
fn plural_problems(answer: Message, forms: [PluralForm]) -> List<Problem> {
  claim result.is_empty() == has_every_form(answer, forms)

  var found = List<Problem>()
  for choice in answer.choices {
    for form in forms {
      if choice.lacks(form) { found.push_unique(:missing_plural_form(choice.name, form)) }
    }
  }

  found
}

// A select's cases are values that the team's program passes, so they aren't the translator's to
// add, drop or translate.
fn case_problems(source: Message, answer: Message, language: Language) -> List<Problem> {
  claim if result.is_empty() { keeps_cases(source, answer) }

  (wanted, given) = (select_cases(source), select_cases(answer))
  missing = wanted.difference(given).map(((name, label)) => Problem.missing_case(name, label))
  extra = given.difference(wanted).map(((name, label)) => Problem.extra_case(name, label))

  // Those only cover the message as a whole, which may have several selects of one name.
  var found = Set.of(missing + extra)
  for at, choice in answer.choices {
    invariant if found.is_empty() {
      every done in answer.choices[..at] { done.is_plural or is_select_of(source, done) }
    }

    if not choice.is_plural {
      found.extend(select_problems(source, answer, choice, language))
    }
  }

  found.keys()
}

// Compares one of the answer's selects with the most similar of those that it may stand for.
fn select_problems(
  source: Message,
  answer: Message,
  given: Choice,
  language: Language,
) -> List<Problem> {
  claim if result.is_empty() { is_select_of(source, given) }

  differences =
    counterparts(source, answer, given, language).map(wanted => case_differences(wanted, given))
  differences.min_by(it => it.size) else [Problem.extra_case(given.name, other_label)]
}

// Returns the source's selects of this name that the same readers may see. If there are none, or no
// reader can reach the answer's, it returns all of that name.
fn counterparts(
  source: Message,
  answer: Message,
  given: Choice,
  language: Language,
) -> List<Choice> {
  claim every it in result {
    source.choices.has(it) and not it.is_plural and it.name == given.name
  }

  namesakes = source.choices.filter(it => not it.is_plural and it.name == given.name)
  values = branching.values_in(answer, given.within)
  routes = branching.routes_in_source(source, answer, given.within, language)
  seen =
    namesakes.filter(it => it.within.all(branch => routes.any(route => route.may_take(branch))))
  if seen.is_empty() { return namesakes }
  is_reached = branching.route_for(answer, values, language).may_reach(given.within.last())
  if is_reached { seen } else { namesakes }
}

fn case_differences(wanted: Choice, given: Choice) -> List<Problem> {
  claim result.is_empty() == has_same_cases(wanted, given)

  missing = wanted.labels.filter(label => not given.labels.has(label))
  extra = given.labels.filter(label => not wanted.labels.has(label))
  missing.map(label => Problem.missing_case(given.name, label))
    + extra.map(label => Problem.extra_case(given.name, label))
}

fn select_cases(parsed: Message) -> Set<(Text, Label)> {
  var cases = Set<(Text, Label)>()
  for choice in parsed.choices {
    if choice.is_plural { continue }
    for label in choice.labels { cases.add((choice.name, label)) }
  }

  cases
}
