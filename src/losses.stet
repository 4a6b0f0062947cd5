// Searches an answer for what some of its readers would lose, though it has all of its source's
// placeholders somewhere.
//
// Nothing here is proved. checking.tests has examples, and readers.tests, counts.tests and
// markup.tests compare it with what real readers see.
import ./branching { has_readers, narrow, route_for, Value, value_in, values_in }
import ./label { Label }
import ./language { Language }
import ./message { Branch, Message }
import ./problem { Content, Problem }

// A branch that's there but blank is as good as missing. But a choice with a blank one in the
// source may be a word's ending, and languages differ in which forms have one.
pub fn blank_problems(source: Message, answer: Message, language: Language) -> List<Problem> {
  blank_in_source = values_in(source, source.blank_branches)
  values_in(answer, answer.blank_branches)
    .filter(given => not blank_in_source.any(wanted => excuses_blank(wanted, given, language)))
    .map(given => Problem.blank_branch(given.name, given.label))
}

// A source that only says nothing for 0 has something to say to everyone else.
fn excuses_blank(wanted: Value, given: Value, language: Language) -> Bool {
  if wanted.name != given.name { return false }
  not wanted.is_zero()
    or (given.is_zero() and not given.is_wide(language))
    or given == wanted.as_exact(language)
}

// A reader sees just one branch of each choice, so a placeholder that's only in the others is lost
// to them.
pub fn branch_problems(source: Message, answer: Message, language: Language) -> List<Problem> {
  if source.choices.is_empty() and answer.choices.is_empty() { return [] }

  // The first search can name the answer's branch that's at fault, but the second finds more.
  found = lost_from_branches(source, answer, language)
  if found.is_empty() { lost_to_some(source, answer, language) } else { found }
}

data Use { content: Content, within: [Branch] }

// Returns each use of a placeholder, and then each group of a select's cases, so that a select with
// other cases can't stand in for it.
fn uses_in(parsed: Message, group: fn([Text]) -> List<Text>) -> List<Use> {
  var found = List<Use>()
  for it in parsed.occurrences {
    found.push(Use { content: :placeholder(it.placeholder), within: it.within })
  }

  for choice in parsed.choices {
    if choice.is_plural { continue }
    for labels in group(choice.labels.map(label => "{label}")) {
      found.push(Use { content: :cases(choice.name, labels), within: choice.within })
    }
  }

  found
}

fn all_together(labels: [Text]) -> List<Text> { [labels.sorted().join(" ")] }

fn one_by_one(labels: [Text]) -> List<Text> { labels.filter(label => label != "other") }

// Returns the innermost branch around each use. None stands for the whole message.
fn places_of(found: [Use]) -> Map<Content, Set<Branch?>> {
  var places = Map<Content, Set<Branch?>>()
  for it in found {
    places.get_or_insert(it.content, Set()).add(it.within.last())
  }

  places
}

// A branch for just one count may give it in words, as in "ein Tag".
fn may_spell_out(value: Value, content: Content, language: Language) -> Bool {
  content.is_of(value.name) and value.is_single_count(language)
}

// A use in the source, and the places where the answer has the same content.
data Sought { use: read Use, places: read Set<Branch?>? }

// Reports each of the answer's branches whose readers never see something that the source has for
// them.
fn lost_from_branches(source: Message, answer: Message, language: Language) -> List<Problem> {
  (in_source, places) = (uses_in(source, all_together), places_of(uses_in(answer, all_together)))

  // Each use is looked up once, and not for every branch.
  var sought = List<Sought>()
  for it in in_source {
    sought.push(Sought { use: it, places: places.get(it.content) })
  }

  var found = List<Problem>()
  for index, choice in answer.choices {
    for label in choice.labels {
      values = values_in(answer, (copy choice.within) + [Branch { choice: index, label }])
      wanted = route_for(source, values.map(it => it.as_other(language)), language)
      given = route_for(answer, values, language)
      lost = sought.first_where(it => {
        wanted.may_reach(it.use.within.last())
          and it.places?.any(place => given.may_reach(place)) != true
          and not values.any(value => may_spell_out(value, it.use.content, language))
      })

      if lost is some(it) {
        found.push_unique(:missing_in_branch(choice.name, label, it.use.content))
      }
    }
  }

  found
}

// Reports each of the source's placeholders that some of its readers may not see in the answer.
fn lost_to_some(source: Message, answer: Message, language: Language) -> List<Problem> {
  // A select inside another of its name can't take all of its cases.
  possible = answer.choices.map(it => {
    if it.is_plural { copy it.labels } else { narrow(it.labels, it, answer, it.within, language) }
  })

  (in_source, places) = (uses_in(source, one_by_one), places_of(uses_in(answer, one_by_one)))
  var found = List<Problem>()
  for _, neighbors in in_source.group_by(it => it.within.last()) {
    within = neighbors[0].within
    if not has_readers(source, within, language) { continue }

    labels = List.filled_by(
      possible.size,
      at => narrow(possible[at], answer.choices[at], source, within, language),
    )
    branch = within.last().map(it => (copy source.choices[it.choice].name, copy it.label))
    for content in Set.of(neighbors.map(it => it.content)) {
      showing = copy (places.get(content) else Set())
      if not is_always_shown(answer, labels, content, showing, language) {
        found.push_unique(:missing_for_some(content, branch))
      }
    }
  }

  found
}

// Returns whether every reader sees the content, or a branch that may spell it out. `labels` has
// those that each choice may take, and `showing` has the places that show it to all their readers.
fn is_always_shown(
  parsed: Message,
  labels: [List<Label>],
  content: Content,
  take showing: Set<Branch?>,
  language: Language,
) -> Bool {
  // A choice is listed before those inside it.
  for index, choice in reverse parsed.choices {
    is_shown = labels[index].all(label => {
      showing.has(Branch { choice: index, label })
        or may_spell_out(value_in(choice, label), content, language)
    })

    if is_shown { showing.add(choice.within.last()) }
  }

  showing.has(none)
}
