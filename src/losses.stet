// Searches an answer for what some of its readers would lose, though it has all of its source's
// placeholders somewhere.
//
// Nothing here is proved. checking.tests has examples, and readers.tests, counts.tests and
// markup.tests compare it with what real readers see.
import ./branching { has_readers, narrow, route_for, Value, value_in, values_in }
import ./language { Language }
import ./message { Branch, Label, Message, Occurrence, Placeholder }
import ./problem { Problem }

// A branch that's there but blank is as good as missing. But a choice with a blank one in the
// source may be a word's ending, and languages differ in which forms have one.
pub fn blank_problems(source: Message, answer: Message, language: Language) -> List<Problem> {
  blank_in_source = values_in(source, source.blank_branches)
  values_in(answer, answer.blank_branches)
    .filter(given => not blank_in_source.any(wanted => excuses_blank(wanted, given, language)))
    .map(given => Problem.blank_branch(given.name, given.label))
}

// A source that only says nothing for 0 has something to say to everyone else.
fn excuses_blank(wanted: Value, given: Value, language: Language) -> Bool {
  if wanted.name != given.name { return false }
  not wanted.is_zero()
    or (given.is_zero() and not given.is_wide(language))
    or given == wanted.as_exact(language)
}

// A reader sees just one branch of each choice, so a placeholder that's only in the others is lost
// to them.
pub fn branch_problems(source: Message, answer: Message, language: Language) -> List<Problem> {
  // The first search can name the answer's branch that's at fault, but the second finds more.
  found =
    lost_from_branches(with_cases(source, all_together), with_cases(answer, all_together), language)
  if not found.is_empty() { return found }
  lost_to_some(with_cases(source, one_by_one), with_cases(answer, one_by_one), language)
}

// Gives each select further placeholders that name its cases, so that a select with other cases
// can't stand in for it.
fn with_cases(take parsed: Message, group: fn([Text]) -> List<Text>) -> Message {
  for choice in parsed.choices {
    if choice.is_plural { continue }
    for cases in group(choice.labels.map(label => "{label}")) {
      placeholder = Placeholder { name: choice.name, format: "select, {cases}" }
      parsed.occurrences.push(Occurrence { placeholder, within: choice.within })
    }
  }

  parsed
}

fn all_together(labels: [Text]) -> List<Text> { [labels.sorted().join(" ")] }

fn one_by_one(labels: [Text]) -> List<Text> { labels.filter(label => label != "other") }

// Returns the innermost branch around each use of each placeholder. None stands for the whole
// message.
fn places_in(parsed: Message) -> Map<Placeholder, Set<Branch?>> {
  var places = Map<Placeholder, Set<Branch?>>()
  for occurrence in parsed.occurrences {
    places.get_or_insert(occurrence.placeholder, Set()).add(occurrence.within.last())
  }

  places
}

// Reports each of the answer's branches whose readers never see something that the source has for
// them.
fn lost_from_branches(source: Message, answer: Message, language: Language) -> List<Problem> {
  places = places_in(answer)
  var found = List<Problem>()
  for index, choice in answer.choices {
    for label in choice.labels {
      values = values_in(answer, (copy choice.within) + [Branch { choice: index, label }])
      wanted = route_for(source, values.map(it => it.as_other(language)), language)
      given = route_for(answer, values, language)
      lost = source.occurrences.first_where(it => {
        wanted.may_reach(it.within.last())
          and places.get(it.placeholder)?.any(place => given.may_reach(place)) != true
          and not values.any(value => value.may_spell_out(it.placeholder.name, language))
      })

      if lost is some(it) {
        found.push_unique(:missing_in_branch(choice.name, label, it.placeholder))
      }
    }
  }

  found
}

// Reports each of the source's placeholders that some of its readers may not see in the answer.
fn lost_to_some(source: Message, answer: Message, language: Language) -> List<Problem> {
  // A select inside another of its name can't take all of its cases.
  possible = answer.choices.map(it => {
    if it.is_plural { copy it.labels } else { narrow(it.labels, it, answer, it.within, language) }
  })

  places = places_in(answer)
  var found = List<Problem>()
  for _, neighbors in source.occurrences.group_by(it => it.within.last()) {
    within = neighbors[0].within
    if not has_readers(source, within, language) { continue }

    labels = List.filled_by(
      possible.size,
      at => narrow(possible[at], answer.choices[at], source, within, language),
    )
    branch = within.last().map(it => (copy source.choices[it.choice].name, copy it.label))
    for placeholder in Set.of(neighbors.map(it => it.placeholder)) {
      showing = copy (places.get(placeholder) else Set())
      if not is_always_shown(answer, labels, placeholder, showing, language) {
        found.push_unique(:missing_for_some(placeholder, branch))
      }
    }
  }

  found
}

// Returns whether every reader sees a placeholder, or a branch that may spell it out. `labels` has
// those that each choice may take, and `showing` has the places that show it to all their readers.
fn is_always_shown(
  parsed: Message,
  labels: [List<Label>],
  placeholder: Placeholder,
  take showing: Set<Branch?>,
  language: Language,
) -> Bool {
  // A choice is listed before those inside it.
  for index, choice in reverse parsed.choices {
    is_shown = labels[index].all(label => {
      showing.has(Branch { choice: index, label })
        or value_in(choice, label).may_spell_out(placeholder.name, language)
    })

    if is_shown { showing.add(choice.within.last()) }
  }

  showing.has(none)
}
