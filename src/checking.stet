// Decides whether an answer fits its source and its language.
import ./branching { has_readers, narrow, route_for, routes_in_source, Value, value_in, values_in }
import ./language { Language, PluralForm }
import ./message { Branch, Choice, Label, Message, Occurrence, other_label, Placeholder }
import ./problem { Problem }

pub spec fn has_same_placeholders(source: Message, answer: Message) -> Bool {
  source.occurrences.all(a => answer.occurrences.any(b => a.placeholder == b.placeholder))
    and answer.occurrences.all(a => source.occurrences.any(b => a.placeholder == b.placeholder))
}

pub spec fn has_every_form(answer: Message, forms: [PluralForm]) -> Bool {
  every choice in answer.choices {
    every form in forms {
      if choice.is_plural { choice.labels.has(:named(form.name)) }
    }
  }
}

spec fn has_same_cases(wanted: Choice, given: Choice) -> Bool {
  wanted.labels.all(label => given.labels.has(label))
    and given.labels.all(label => wanted.labels.has(label))
}

spec fn is_select_of(source: Message, given: Choice) -> Bool {
  any wanted in source.choices {
    not wanted.is_plural and wanted.name == given.name and has_same_cases(wanted, given)
  }
}

// Each of the answer's selects has just the cases of a select of that name in the source.
pub spec fn keeps_cases(source: Message, answer: Message) -> Bool {
  every given in answer.choices { given.is_plural or is_select_of(source, given) }
}

// Each quotation holds only braces and #, or is one of those that are allowed.
pub spec fn quotes_only(quotations: [Text], allowed: [Text]) -> Bool {
  every quoted in quotations {
    allowed.has(quoted) or quoted.bytes.all(byte => byte is '{' | '}' | '#')
  }
}

// Returns what's wrong with an answer in this language.
pub fn problems(source: Message, answer: Message, language: Language) -> List<Problem> {
  claim if result.is_empty() { has_same_placeholders(source, answer) }
  claim if result.is_empty() { has_every_form(answer, language.plural_forms) }
  claim if result.is_empty() { keeps_cases(source, answer) }
  claim if result.is_empty() { answer.stray_markup is none }
  claim if result.is_empty() { source.unsafe_markup is none }
  claim if result.is_empty() { quotes_only(answer.quotations, source.quotations) }

  // A catalog with such a source is refused, but an earlier release may have saved one.
  if source.unsafe_markup is some(hazard) { return [:unsafe_markup(hazard)] }

  found = placeholder_problems(source, answer)
    + markup_problems(answer)
    + quotation_problems(answer.quotations, source.quotations)
    + plural_problems(answer, language.plural_forms)
    + case_problems(source, answer, language)
    + blank_problems(source, answer, language)

  // A placeholder that's missing altogether would be reported again for each branch.
  if found.is_empty() { branch_problems(source, answer, language) } else { found }
}

fn placeholder_problems(source: Message, answer: Message) -> List<Problem> {
  claim result.is_empty() == has_same_placeholders(source, answer)

  missing = placeholders_only_in(source, answer).map(it => Problem.missing_placeholder(it))
  extra = placeholders_only_in(answer, source).map(it => Problem.extra_placeholder(it))
  missing + extra
}

fn placeholders_only_in(this: Message, that: Message) -> List<Placeholder> {
  claim result.is_empty()
    == this.occurrences.all(a => that.occurrences.any(b => a.placeholder == b.placeholder))

  these = Set.of(this.occurrences.map(it => it.placeholder))
  those = Set.of(that.occurrences.map(it => it.placeholder))
  these.difference(those).keys()
}

// Tags are checked as placeholders. Any other < could make one with whatever is shown after it.
fn markup_problems(answer: Message) -> List<Problem> {
  if answer.stray_markup is some(excerpt) { [:stray_markup(excerpt)] } else { [] }
}

// In d'{name} n'est, the first apostrophe quotes everything up to the second, and neither is shown.
pub fn quotation_problems(quotations: [Text], allowed: [Text]) -> List<Problem> {
  claim result.is_empty() == quotes_only(quotations, allowed)

  with_words = quotations.filter(it => it.bytes.any(byte => byte is not '{' | '}' | '#'))
  Set.of(with_words)
    .difference(Set.of(allowed))
    .map(it => Problem.stray_quotation(it.first_bytes(20)))
}

// A branch that the language doesn't need is allowed, so that translators can add a form before
// it's configured.
fn plural_problems(answer: Message, forms: [PluralForm]) -> List<Problem> {
  claim result.is_empty() == has_every_form(answer, forms)

  var found = List<Problem>()
  for choice in answer.choices {
    for form in forms {
      if choice.lacks(form) { found.push_unique(:missing_plural_form(choice.name, form)) }
    }
  }

  found
}

// A select's cases are values that the team's program passes, so they aren't the translator's to
// add, drop or translate.
fn case_problems(source: Message, answer: Message, language: Language) -> List<Problem> {
  claim if result.is_empty() { keeps_cases(source, answer) }

  (wanted, given) = (select_cases(source), select_cases(answer))
  missing = wanted.difference(given).map(((name, label)) => Problem.missing_case(name, label))
  extra = given.difference(wanted).map(((name, label)) => Problem.extra_case(name, label))

  // Those only cover the message as a whole, which may have several selects of one name.
  var found = Set.of(missing + extra)
  for at, choice in answer.choices {
    invariant if found.is_empty() {
      every done in answer.choices[..at] { done.is_plural or is_select_of(source, done) }
    }

    if not choice.is_plural {
      found.extend(select_problems(source, answer, choice, language))
    }
  }

  found.keys()
}

// Compares one of the answer's selects with the most similar of those that it may stand for.
fn select_problems(
  source: Message,
  answer: Message,
  given: Choice,
  language: Language,
) -> List<Problem> {
  claim if result.is_empty() { is_select_of(source, given) }

  differences =
    counterparts(source, answer, given, language).map(wanted => case_differences(wanted, given))
  differences.min_by(it => it.size) else [Problem.extra_case(given.name, other_label)]
}

// Returns the source's selects of this name that the same readers may see. If there are none, or no
// reader can reach the answer's, it returns all of that name.
fn counterparts(
  source: Message,
  answer: Message,
  given: Choice,
  language: Language,
) -> List<Choice> {
  claim every it in result {
    source.choices.has(it) and not it.is_plural and it.name == given.name
  }

  namesakes = source.choices.filter(it => not it.is_plural and it.name == given.name)
  values = values_in(answer, given.within)
  routes = routes_in_source(source, answer, given.within, language)
  seen =
    namesakes.filter(it => it.within.all(branch => routes.any(route => route.may_take(branch))))
  if seen.is_empty() or not route_for(answer, values, language).may_reach(given.within.last()) {
    namesakes
  } else {
    seen
  }
}

fn case_differences(wanted: Choice, given: Choice) -> List<Problem> {
  claim result.is_empty() == has_same_cases(wanted, given)

  missing = wanted.labels.filter(label => not given.labels.has(label))
  extra = given.labels.filter(label => not wanted.labels.has(label))
  missing.map(label => Problem.missing_case(given.name, label))
    + extra.map(label => Problem.extra_case(given.name, label))
}

fn select_cases(parsed: Message) -> Set<(Text, Label)> {
  var cases = Set<(Text, Label)>()
  for choice in parsed.choices {
    if choice.is_plural { continue }
    for label in choice.labels { cases.add((choice.name, label)) }
  }

  cases
}

// A branch that's there but blank is as good as missing. But a choice with a blank one in the
// source may be a word's ending, and languages differ in which forms have one.
fn blank_problems(source: Message, answer: Message, language: Language) -> List<Problem> {
  blank_in_source = values_in(source, source.blank_branches)
  values_in(answer, answer.blank_branches)
    .filter(given => not blank_in_source.any(wanted => excuses_blank(wanted, given, language)))
    .map(given => Problem.blank_branch(given.name, given.label))
}

// A source that only says nothing for 0 has something to say to everyone else.
fn excuses_blank(wanted: Value, given: Value, language: Language) -> Bool {
  if wanted.name != given.name { return false }
  not wanted.is_zero()
    or (given.is_zero() and not given.is_wide(language))
    or given == wanted.as_exact(language)
}

// A reader sees just one branch of each choice, so a placeholder that's only in the others is lost
// to them.
fn branch_problems(source: Message, answer: Message, language: Language) -> List<Problem> {
  // The first search can name the answer's branch that's at fault, but the second finds more.
  found =
    lost_from_branches(with_cases(source, all_together), with_cases(answer, all_together), language)
  if not found.is_empty() { return found }
  lost_to_some(with_cases(source, one_by_one), with_cases(answer, one_by_one), language)
}

// Reports each of the answer's branches whose readers never see something that the source has for
// them.
fn lost_from_branches(source: Message, answer: Message, language: Language) -> List<Problem> {
  places = places_in(answer)
  var found = List<Problem>()
  for index, choice in answer.choices {
    for label in choice.labels {
      values = values_in(answer, (copy choice.within) + [Branch { choice: index, label }])
      wanted = route_for(source, values.map(it => it.as_other(language)), language)
      given = route_for(answer, values, language)
      lost = source.occurrences.first_where(it => {
        wanted.may_reach(it.within.last())
          and places.get(it.placeholder)?.any(place => given.may_reach(place)) != true
          and not values.any(value => value.may_spell_out(it.placeholder.name, language))
      })

      if lost is some(it) {
        found.push_unique(:missing_in_branch(choice.name, label, it.placeholder))
      }
    }
  }

  found
}

// Reports each of the source's placeholders that some of its readers may not see in the answer.
fn lost_to_some(source: Message, answer: Message, language: Language) -> List<Problem> {
  // A select inside another of its name can't take all of its cases.
  possible = answer.choices.map(it => {
    if it.is_plural { copy it.labels } else { narrow(it.labels, it, answer, it.within, language) }
  })

  places = places_in(answer)
  var found = List<Problem>()
  for _, neighbors in source.occurrences.group_by(it => it.within.last()) {
    within = neighbors[0].within
    if not has_readers(source, within, language) { continue }

    labels = List.filled_by(
      possible.size,
      at => narrow(possible[at], answer.choices[at], source, within, language),
    )
    branch = within.last().map(it => (copy source.choices[it.choice].name, copy it.label))
    for placeholder in Set.of(neighbors.map(it => it.placeholder)) {
      showing = copy (places.get(placeholder) else Set())
      if not is_always_shown(answer, labels, placeholder, showing, language) {
        found.push_unique(:missing_for_some(placeholder, branch))
      }
    }
  }

  found
}

// Returns whether every reader sees a placeholder, or a branch that may spell it out. `labels` has
// those that each choice may take, and `showing` has the places that show it to all their readers.
fn is_always_shown(
  parsed: Message,
  labels: [List<Label>],
  placeholder: Placeholder,
  take showing: Set<Branch?>,
  language: Language,
) -> Bool {
  // A choice is listed before those inside it.
  for index, choice in reverse parsed.choices {
    is_shown = labels[index].all(label => {
      showing.has(Branch { choice: index, label })
        or value_in(choice, label).may_spell_out(placeholder.name, language)
    })

    if is_shown { showing.add(choice.within.last()) }
  }

  showing.has(none)
}

// Gives each select further placeholders that name its cases, so that a select with other cases
// can't stand in for it.
fn with_cases(take parsed: Message, group: fn([Text]) -> List<Text>) -> Message {
  for choice in parsed.choices {
    if choice.is_plural { continue }
    for cases in group(choice.labels.map(label => "{label}")) {
      placeholder = Placeholder { name: choice.name, format: "select, {cases}" }
      parsed.occurrences.push(Occurrence { placeholder, within: choice.within })
    }
  }

  parsed
}

fn all_together(labels: [Text]) -> List<Text> { [labels.sorted().join(" ")] }
fn one_by_one(labels: [Text]) -> List<Text> { labels.filter(label => label != "other") }

// Returns the innermost branch around each use of each placeholder. None stands for the whole
// message.
fn places_in(parsed: Message) -> Map<Placeholder, Set<Branch?>> {
  var places = Map<Placeholder, Set<Branch?>>()
  for occurrence in parsed.occurrences {
    places.get_or_insert(occurrence.placeholder, Set()).add(occurrence.within.last())
  }

  places
}
