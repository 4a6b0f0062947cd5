// Works out which branches of a message a reader takes, given those that they take in another. A
// reader is anyone who's shown the message, with some value for each of its arguments.
//
// Nothing here is proved. readers.tests and counts.tests compare it with what real readers see.
import ./label { Label, other_label }
import ./language { Language, PluralForm, small_forms }
import ./message { Branch, Choice, Message }

// What's known of an argument's value inside a branch with this label. Inside the `one` of
// {n, plural, offset:1 …}, n is a count that takes `one` once 1 is taken from it.
pub data Value { name: Text, label: Label, is_count: Bool, offset: u64 }

pub fn value_in(choice: Choice, label: Label) -> Value {
  Value { name: choice.name, label, is_count: choice.is_plural, offset: choice.offset }
}

pub fn values_in(parsed: Message, branches: [Branch]) -> List<Value> {
  branches.map(branch => value_in(parsed.choices[branch.choice], branch.label))
}

pub fn Value.is_zero(self) -> Bool { @is_count and @label is :named("zero") | :exact(0) }

pub fn Value.is_wide(self, language: Language) -> Bool {
  @is_count and language.wide_forms.any(form => @label.is_named(form.name))
}

// Returns whether an answer's branch is for just one count.
pub fn Value.is_single_count(self, language: Language) -> Bool {
  @is_count
    and (small_forms.any(form => @label.is_named(form.name)) or @label is :exact(_))
    and not @is_wide(language)
}

// In a source, the branch that's named after a wide form counts as the =N for its one count.
pub fn Value.as_exact(self, language: Language) -> Value {
  if not @is_wide(language) { return self }
  count =
    small_forms.find_where(form => @label.is_named(form.name)) else panic("a wide form is small")
  Value { ..self, label: :exact(i128(@offset) + count) }
}

// In an answer, a wide form also has counts such as 21, which take the source's `other`.
pub fn Value.as_other(self, language: Language) -> Value {
  if @is_wide(language) { Value { ..self, label: other_label } } else { self }
}

fn Value.exact_count(self) -> u64? {
  :exact(count) = @label else return none
  u64.of(count)
}

// Returns the count, if the source's branch is for just one. In a language without `one`, the
// source's is taken to be for 1, as in English.
fn Value.only_count(self, language: Language) -> u64? {
  lacks_one = not language.plural_forms.has(:one)
  if @is_count and @label.is_named("one") and lacks_one { return @offset.checked_add(1) }
  @as_exact(language).exact_count()
}

// A form says nothing of the branch that a plural with another offset takes.
fn Value.decides(self, choice: Choice) -> Bool {
  @name == choice.name and (@offset == choice.offset or @label is :exact(_))
}

fn small_form_for(plural: Choice, count: u64) -> PluralForm? {
  small_forms.get(try Int.of(try count.checked_sub(plural.offset)))
}

// Returns none if the values don't decide this choice.
fn label_taken(choice: Choice, values: [Value], language: Language) -> Label? {
  // Inside `other` or a wide form, a second choice of the same name may say more.
  value =
    try values.min_by(it => (not it.decides(choice), it.label == other_label, it.is_wide(language)))
  if not value.decides(choice) { return none }
  if choice.labels.has(value.label) { return value.label }
  count = value.exact_count() else return other_label
  form = small_form_for(choice, count) else return other_label
  is_known = form is :one or language.wide_forms.has(form)
  label = Label.named(form.name)
  if is_known and choice.labels.has(label) { label } else { other_label }
}

// The way through a message for the readers who have some Values. For each of its choices, it has
// the label that they take, or none where that isn't known, and whether they may come to it.
pub data Route { taken: List<Label?> = [], is_reached: List<Bool> = [] }

pub fn Route.may_take(self, branch: Branch) -> Bool {
  @taken[branch.choice] is not some(label) or label == branch.label
}

pub fn Route.may_reach(self, place: Branch?) -> Bool {
  place is not some(branch) or (@is_reached[branch.choice] and @may_take(branch))
}

pub fn route_for(parsed: Message, values: [Value], language: Language) -> Route {
  var route = Route {}

  // A choice is listed before those inside it.
  for choice in parsed.choices {
    route.is_reached.push(route.may_reach(choice.within.last()))
    route.taken.push(label_taken(choice, values, language))
  }

  route
}

// Returns the ways through the source that the readers of a place in the answer take. Most readers
// of a wide form take `other`, but it also has those of its =N, unless that's beside it.
pub fn routes_in_source(
  source: Message,
  answer: Message,
  within: [Branch],
  language: Language,
) -> List<Route> {
  most = values_in(answer, within).map(it => it.as_other(language))
  rest = within.map(branch => {
    choice = answer.choices[branch.choice]
    value = value_in(choice, branch.label)
    exact = value.as_exact(language)
    if choice.labels.has(exact.label) { value.as_other(language) } else { exact }
  })

  var routes: List<Route> = [route_for(source, most, language)]
  if rest != most { routes.push(route_for(source, rest, language)) }
  routes
}

// Nobody gets a branch that contradicts one around it, or a `one` whose only count has a branch.
pub fn has_readers(source: Message, within: [Branch], language: Language) -> Bool {
  values = values_in(source, within).map(it => it.as_exact(language))
  route_for(source, values, language).may_reach(within.last()) and within.all(branch => {
    choice = source.choices[branch.choice]
    count = value_in(choice, branch.label).only_count(language) else return true
    not branch.label.is_named("one") or not choice.labels.has(:exact(count))
  })
}

fn labels_for_count(plural: Choice, count: u64, forms: [PluralForm]) -> List<Label> {
  if plural.labels.has(:exact(count)) { return [:exact(count)] }
  if small_form_for(plural, count) is some(form) and forms.has(form) { return [:named(form.name)] }

  // This includes any that the language doesn't have yet.
  plural.labels.filter(label => label is :named(_))
}

// Returns those of a choice's `labels` that it may take, for the readers who take `label` in
// `outer`, which has the same name.
fn narrow_by(
  labels: [Label],
  choice: Choice,
  outer: Choice,
  label: Label,
  language: Language,
) -> List<Label> {
  if choice.is_plural and value_in(outer, label).only_count(language) is some(count) {
    taken = labels_for_count(choice, count, language.plural_forms)
    both = labels.filter(it => taken.has(it))
    return if both.is_empty() { taken } else { both }
  }

  kept = if not outer.is_plural and label != other_label {
    labels.filter(it => it == label)
  } else {
    labels.filter(it => {
      value = value_in(choice, it).as_other(language)
      label_taken(outer, [value], language) is not some(taken) or taken == label
    })
  }

  if kept.is_empty() { [other_label] } else { kept }
}

// Returns those of a choice's `labels` that it may take, for the readers who are `within` these
// branches of `parsed`. The choice may belong to another message.
pub fn narrow(
  labels: [Label],
  choice: Choice,
  parsed: Message,
  within: [Branch],
  language: Language,
) -> List<Label> {
  var narrowed: List<Label>? = none  // so that a long list isn't copied just to be cut down
  for branch in within {
    outer = parsed.choices[branch.choice]
    if outer.name != choice.name { continue }
    left = if narrowed is some(it) { it[..] } else { labels }
    narrowed = narrow_by(left, choice, outer, branch.label, language)
  }

  narrowed else labels
}
