// Keeps the queue in step with the catalogs. There's a job for a source in a language exactly when
// some catalog needs that translation and there isn't one to serve.
//
// A change opens all of its jobs before it removes any. The proof that a job keeps its source
// relies on that, since it can't tell that a new id isn't that of a job just removed.
import server/saved_state { Tx }
import ./access { HeldJob, TeamMember }
import ./catalog { Catalog, Source }
import ./language { Language, PluralForm }
import ./state { Job, State }
import ./translation { Translation }

// Adds or replaces a catalog, and returns how many jobs that opened.
pub fn save_catalog(
  edit state: State,
  edit tx: Tx,
  member: TeamMember,
  name: Str,
  after: Catalog,
) -> Int {
  before = state.catalogs.get(member.key(name)) else Catalog {}
  state.catalogs.put(member.key(name), after)

  (old_sources, new_sources) = (before.sources(), after.sources())
  var opened = 0
  for source in new_sources {
    for language in after.languages {
      if open_job(edit state, edit tx, language, source) { opened += 1 }
    }
  }

  dropped_languages = before.languages.filter(tag => not after.languages.has(tag))
  for source in old_sources {
    dropped = if new_sources.has(source) { dropped_languages[..] } else { before.languages[..] }
    withdraw_unneeded(edit state, source, dropped)
  }

  opened
}

pub fn remove_catalog(edit state: State, member: TeamMember, name: Str) {
  removed = member.catalog(state, name)
  state.catalogs.remove(member.key(name))
  for source in removed.sources() { withdraw_unneeded(edit state, source, removed.languages) }
}

pub fn finish_job(edit state: State, held: HeldJob, take accepted: Translation) {
  state.translations.put((held.job.language, held.job.source), accepted)
  state.jobs.remove(held.id)
}

// Removes a translation that's wrong. Returns false if there's none.
pub fn retract(edit state: State, edit tx: Tx, language: Str, source: Source) -> Bool {
  if not state.translations.has((language, source)) { return false }
  state.translations.remove((language, source))
  reopen_job(edit state, edit tx, language, source)
  true
}

// Adds a language or changes its forms. A translation that lacks a new form is kept, to be offered
// to whoever redoes it, and is served again if the form is taken away first.
pub fn set_plural_forms(edit state: State, edit tx: Tx, language: Str, forms: [PluralForm]) {
  old_forms = state.languages.get(language)?.plural_forms else []
  state.languages.put(language, Language { plural_forms: forms })
  for form in forms {
    if old_forms.has(form) { continue }
    for (_, source) in keys_lacking(state, language, form) {
      reopen_job(edit state, edit tx, language, source)
    }
  }

  for form in old_forms {
    if forms.has(form) { continue }
    for (_, source) in keys_lacking(state, language, form) {
      if state.current_translation(language, source) is not none {
        remove_job(edit state, language, source)
      }
    }
  }
}

fn keys_lacking(state: State, language: Str, form: PluralForm) -> List<(Text, Source)> {
  state.translations.all_with_key(it => it.lacking_form, (language, form.name)).keys()
}

// Call this when a source's translation has stopped being current.
fn reopen_job(edit state: State, edit tx: Tx, language: Text, source: Source) {
  if unneeded_languages(state, source, [language]).is_empty() {
    _ = open_job(edit state, edit tx, language, source)
  }
}

// Returns false if no new job is called for.
fn open_job(edit state: State, edit tx: Tx, language: Str, source: Source) -> Bool {
  if state.job_id(language, source) is not none { return false }
  if state.current_translation(language, source) is not none { return false }
  state.jobs.insert(tx.new_id(), Job { language, source, queued_at: tx.now })
  true
}

// Removes the source's jobs in these languages, unless a catalog still needs them.
fn withdraw_unneeded(edit state: State, source: Source, languages: [Text]) {
  queued = languages.filter(language => state.job_id(language, source) is not none)
  for language in unneeded_languages(state, source, queued) {
    remove_job(edit state, language, source)
  }
}

fn remove_job(edit state: State, language: Str, source: Source) {
  if state.job_id(language, source) is some(id) { state.jobs.remove(id) }
}

// Returns those of `languages` in which no catalog needs the source.
fn unneeded_languages(state: State, source: Source, languages: [Text]) -> List<Text> {
  var unneeded = copy languages
  for row in state.catalogs.all_with_key(it => it.source, source) {
    if unneeded.is_empty() { break }
    _ = state.catalogs.read(row.key(), user => unneeded.retain(tag => not user.languages.has(tag)))
  }

  unneeded
}
