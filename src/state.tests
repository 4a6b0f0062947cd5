// These tests break each rule in `State.rules` on purpose. The routes never do, so nothing else
// would notice if a rule were weakened or removed.
import ./texts { SavedSourceText }

const japanese = Language { plural_forms: [:other] }
const name_source = Source { text: "Name" }

fn job(text: SavedSourceText) -> Job {
  Job { language: "fr", source: Source { text }, queued_at: Moment.epoch() }
}

fn lease_for(translator: Str) -> Lease { Lease { translator, until: Moment.epoch() + 1h } }

fn sample_state() -> State {
  var state = State {}
  state.languages.put("fr", Language { plural_forms: [:one, :other] })
  state.rights.put("ann", Rights { teams: ["tax"] })
  state.catalogs.put(("tax", "form"), Catalog {})
  for name in ["tim", "uma"] { state.rights.put(name, Rights { languages: ["fr"] }) }
  state.jobs.put("free", job("Age"))
  state.jobs.put("held", Job { ..job(`Hello {name}`), lease: lease_for("tim") })
  state.translations.put(
    ("fr", name_source),
    translation.accept(name_source, "Nom", japanese, "tim", Moment.epoch()),
  )
  state
}

// Returns whether the rules let `user_id` make this edit to the sample state.
fn is_allowed(
  user_id: Str,
  make_edit: fn(edit State),
  now: Moment = Moment.epoch(),
  before: State = sample_state(),
) -> Bool {
  role = if user_id == "admin" { admin_role } else { 0 }
  var after = copy before, tx = saved_state.fake_tx(user_id, now, role)
  make_edit(edit after)
  saved_state.run_rules(before, after, edit tx)
  tx.broken_rule is none
}

test "only an admin configures a language" {
  user = each("admin", "ann")
  expect is_allowed(user, state => state.languages.put("ja", japanese)) == (user == "admin")
}

test "only an admin edits a glossary" {
  user = each("admin", "tim")
  term = Term { spelling: "tax", translations: ["impôt"] }
  expect is_allowed(user, state => state.glossary.put(("fr", "tax"), term)) == (user == "admin")
}

test "only an admin gives rights" {
  user = each("admin", "ann")
  rights = Rights { teams: ["housing"] }
  expect is_allowed(user, state => state.rights.put("ann", rights)) == (user == "admin")
}

test "only a team's members change its catalogs" {
  user = each("admin", "ann", "bo")
  expect is_allowed(user, state => state.catalogs.put(("tax", "new"), Catalog {}))
    == (user == "ann")
  expect is_allowed(user, state => state.catalogs.remove(("tax", "form"))) == (user == "ann")
}

test "a team has at most 1,000 catalogs" {
  more = each(999, 1_000)
  expect is_allowed(
    "ann",
    state => for i in 0..more { state.catalogs.put(("tax", "{i}"), Catalog {}) },
  ) == (more == 999)
}

fn may_set_lease(user: Str, id: Str, lease: Lease?) -> Bool {
  is_allowed(user, state => _ = state.jobs.update(id, row => row.lease = lease))
}

test "a job is claimed only when it's free, by one of its language's translators for themselves" {
  expect may_set_lease("uma", "free", lease_for("uma"))
  expect not may_set_lease("uma", "held", lease_for("uma"))
  expect not may_set_lease("ann", "free", lease_for("ann"))
  expect not may_set_lease("tim", "free", lease_for("uma"))
}

test "a job can be taken over from the moment that its lease ends" {
  elapsed = each(1h - 1ms, 1h)
  expect is_allowed(
    "uma",
    state => _ = state.jobs.update("held", row => row.lease = lease_for("uma")),
    now: Moment.epoch() + elapsed,
  ) == (elapsed == 1h)
}

test "a new job has no translator" {
  expect is_allowed("tim", state => state.jobs.put("new", job("Town")))
  expect not is_allowed("uma", state => state.jobs.put("new", Job {
    ..job("Town"),
    lease: lease_for("uma"),
  }))
}

test "a job is released only by its holder or an admin" {
  user = each("tim", "admin", "uma")
  expect may_set_lease(user, "held", none) == (user != "uma")
}

test "a job's wording doesn't change under its translator" {
  expect not is_allowed(
    "tim",
    state => _ = state.jobs.update("held", row => row.source.text = "Hi"),
  )
}

// Returns whether `user` may save, for `source`, a translation that was accepted for `checked_as`.
fn may_translate(user: Str, source: SavedSourceText, checked_as: SavedSourceText) -> Bool {
  row = translation.accept(Source { text: checked_as }, checked_as, japanese, user, Moment.epoch())
  is_allowed(user, state => state.translations.put(("fr", Source { text: source }), row))
}

test "a new translation is saved only by its job's holder, and only if it fits that job" {
  hello = `Hello {name}`
  expect may_translate("tim", hello, checked_as: hello)
  expect not may_translate("tim", hello, checked_as: "Hello")
  expect not may_translate(each("uma", "admin"), hello, checked_as: hello)
  expect not may_translate("tim", "Age", checked_as: "Age")
  expect not may_translate("tim", "No job", checked_as: "No job")
}

// Returns whether `user` may give the translation of "Name" a text that was checked for another
// source.
fn may_edit(user: Str, checked_as: SavedSourceText, before: State = sample_state()) -> Bool {
  row = translation.accept(Source { text: checked_as }, checked_as, japanese, "tim", Moment.epoch())
  is_allowed(user, state => state.translations.put(("fr", name_source), row), before: before)
}

test "only an admin edits a translation, and only so that it still fits, and never under review" {
  expect may_edit("admin", "Prénom")
  expect not may_edit(each("tim", "ann"), "Prénom")
  expect not may_edit("admin", `Prénom {name}`)
  expect not may_edit("admin", "Prénom", before: under_review(none))
}

fn draft_by(author: Str, text: SavedAnswerText = `Salut {name}`) -> Draft {
  Draft { author, text, waived_terms: [] }
}

// Tim holds the job `held`, which has this draft, and French needs review.
fn under_review(draft: Draft?) -> State {
  var state = sample_state()
  state.languages.put("fr", Language { plural_forms: [:one, :other], needs_review: true })
  _ = state.jobs.update("held", row => row.draft = draft)
  state
}

fn may_set_draft(user: Str, draft: Draft?) -> Bool {
  is_allowed(
    user,
    state => _ = state.jobs.update("held", row => {
      row.draft = draft
      row.lease = none
    }),
    before: under_review(draft_by("val")),
  )
}

test "a draft is changed only by its job's holder, and never in another's name" {
  expect may_set_draft("tim", each(some(draft_by("tim")), none))
  expect not may_set_draft("tim", each(draft_by("uma"), draft_by("val", `Bonjour {name}`)))
  expect not may_set_draft("admin", each(some(draft_by("admin")), none))
  expect may_set_draft("admin", draft_by("val"))
  expect not is_allowed("tim", state => state.jobs.put("new", Job {
    ..job("Town"),
    draft: draft_by("tim"),
  }))
}

test "under review, a translation is saved only over another translator's draft of that text" {
  source = Source { text: `Hello {name}` }
  row = translation.accept(source, `Salut {name}`, japanese, "tim", Moment.epoch())
  draft = each(some(draft_by("uma")), draft_by("tim"), draft_by("uma", `Salut  {name}`), none)
  expect is_allowed(
    "tim",
    state => state.translations.put(("fr", source), row),
    before: under_review(draft),
  ) == (draft == draft_by("uma"))
}

test "only an admin takes back a translation that no team is served" {
  user = each("admin", "ann", "tim")
  expect is_allowed(user, state => state.translations.remove(("fr", name_source)))
    == (user == "admin")
}

// Returns whether `user` may remove a French translation, while the team tax has this catalog and
// French has these forms.
fn may_take_back(user: Str, catalog: Catalog, forms: List<PluralForm> = [:other]) -> Bool {
  var before = sample_state()
  before.rights.put("bo", Rights { teams: ["housing"] })
  before.languages.put("fr", Language { plural_forms: forms })
  before.catalogs.put(("tax", "form"), catalog)
  saved = translation.accept(days, days.text, japanese, "tim", Moment.epoch())
  before.translations.put(("fr", days), saved)
  is_allowed(user, state => state.translations.remove(("fr", days)), before: before)
}

const days = Source { text: `{n, plural, other {# days}}` }

fn catalog_of(source: Source, language: Str) -> Catalog {
  var catalog = Catalog { languages: [language] }
  catalog.messages["a"] = source
  catalog
}

test "a team's member takes back a translation only while their team is served it" {
  expect may_take_back(each("ann", "admin"), catalog_of(days, "fr"))
  expect not may_take_back(each("bo", "tim"), catalog_of(days, "fr"))
  expect not may_take_back("ann", catalog_of(days, "pl"))
  expect not may_take_back("ann", catalog_of(Source { ..days, context: "other" }, "fr"))
  expect not may_take_back("ann", catalog_of(days, "fr"), forms: [:one, :other])
}
