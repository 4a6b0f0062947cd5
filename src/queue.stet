// Keeps the queue in step with the catalogs. There's a job for a source in a language exactly when
// some catalog needs that translation and there isn't one to serve.
//
// A change opens all of its jobs before it removes any. The proof that a job keeps its source
// relies on that, since it can't tell that a new id isn't that of a job just removed.
import server/saved_state { Tx }
import server/store
import ./access { HeldJob, Served, TeamMember }
import ./catalog { Catalog, Source }
import ./invariants {
  asks_for, has_job, has_no_twin_jobs, is_needed, is_translated, is_valid, Task,
}
import ./language { Language, PluralForm }
import ./state { Feedback, Job, State }
import ./texts { SavedReason }
import ./translation { Translation }

// Adds or replaces a catalog, and returns how many jobs that opened.
pub fn save_catalog(
  edit state: State,
  edit tx: Tx,
  member: TeamMember,
  name: Str,
  after: Catalog,
) -> Int {
  claim if old is_valid(state)
      and after.languages.all(tag => state.languages.row(tag) is not none) {
    is_valid(state)
  }

  // It walks no table, so its work doesn't grow with what else is stored.
  claim never uses store.Table.all
  claim never uses store.Table.all_by
  claim never uses store.Table.all_with_key

  before = state.catalogs.get(member.key(name)) else Catalog {}
  state.put_catalog(member.key(name), after)
  opened = open_jobs(edit state, edit tx, after)
  withdraw_dropped(edit state, before, after)
  opened
}

pub fn remove_catalog(edit state: State, member: TeamMember, name: Str) {
  claim if old is_valid(state) { is_valid(state) }

  // As in `save_catalog`.
  claim never uses store.Table.all
  claim never uses store.Table.all_by
  claim never uses store.Table.all_with_key

  removed = member.catalog(state, name)
  state.remove_catalog(member.key(name))
  withdraw_dropped(edit state, removed, Catalog {})
}

// Opens the jobs that a catalog calls for, and returns how many.
fn open_jobs(edit state: State, edit tx: Tx, catalog: Catalog) -> Int {
  claim if old has_no_twin_jobs(state) { has_no_twin_jobs(state) }
  claim every task: Task {
    has_job(state, task)
      == (has_job(old state, task) or (asks_for(catalog, task) and not is_translated(state, task)))
  }

  var opened = 0
  sources = catalog.sources()
  for source in sources {
    invariant if old has_no_twin_jobs(state) { has_no_twin_jobs(state) }
    invariant every task: Task {
      has_job(state, task)
        == (has_job(old state, task)
          or (asks_for(catalog, task) and not _rest.has(task.1) and not is_translated(state, task)))
    }

    spec start = state
    for at, language in catalog.languages {
      invariant if old has_no_twin_jobs(state) { has_no_twin_jobs(state) }
      invariant every task: Task {
        has_job(state, task)
          == (has_job(start, task)
            or (catalog.languages[..at].has(task.0)
              and task.1 == source
              and not is_translated(state, task)))
      }

      if open_job(edit state, edit tx, language, source) { opened += 1 }
    }
  }

  opened
}

// Removes the jobs that a catalog no longer calls for, unless another still does.
fn withdraw_dropped(edit state: State, before: Catalog, after: Catalog) {
  claim if old has_no_twin_jobs(state) { has_no_twin_jobs(state) }
  claim every task: Task {
    has_job(state, task)
      == (has_job(old state, task)
        and not (asks_for(before, task)
          and not asks_for(after, task)
          and not is_needed(state, task)))
  }

  (old_sources, kept_sources) = (before.sources(), after.sources())
  dropped_languages = before.languages.filter(tag => not after.languages.has(tag))
  for source in old_sources {
    invariant if old has_no_twin_jobs(state) { has_no_twin_jobs(state) }
    invariant every task: Task {
      has_job(state, task)
        == (has_job(old state, task)
          and not (asks_for(before, task)
            and not _rest.has(task.1)
            and not asks_for(after, task)
            and not is_needed(state, task)))
    }

    dropped = if kept_sources.has(source) { dropped_languages[..] } else { before.languages[..] }
    withdraw_unneeded(edit state, source, dropped)
  }
}

pub fn finish_job(edit state: State, held: HeldJob, take accepted: Translation) {
  claim if old is_valid(state)
      and (old state).jobs.row(held.id) == held.job
      and state.languages.row(held.job.language) is some(configured)
      and accepted.suits(configured.plural_forms) {
    is_valid(state)
  }

  state.translations.put((held.job.language, held.job.source), accepted)
  state.jobs.remove(held.id)
}

// Removes a translation that's wrong. Returns false if there's none.
pub fn retract(edit state: State, edit tx: Tx, language: Str, source: Source) -> Bool {
  claim if old is_valid(state) { is_valid(state) }

  if not state.translations.has((language, source)) { return false }
  state.translations.remove((language, source))
  reopen_jobs(edit state, edit tx, [(Text(language), source)])
  true
}

// Jobs that are queued at the same time go by id, so reported ones keep the order of their reports.
const front_of_queue = Moment.epoch()

// Removes a translation that a team found wrong. Forms are waiting on its job, so that goes first.
pub fn report(edit state: State, edit tx: Tx, served: Served, reason: SavedReason) {
  (language, source) = (served.language, served.source)
  feedback = Feedback { text: served.text, reason }
  state.translations.remove((language, source))
  state.jobs.insert(tx.new_id(), Job { language, source, queued_at: front_of_queue, feedback })
}

// Adds a language or changes its forms. A translation that lacks a new form is kept, to be offered
// to whoever redoes it, and is served again if the form is taken away first.
pub fn set_language(edit state: State, edit tx: Tx, language: Str, configured: Language) {
  claim if old is_valid(state) { is_valid(state) }

  old_forms = state.languages.get(language)?.plural_forms else []
  forms = configured.plural_forms
  state.languages.put(language, configured)
  added = forms.filter(form => not old_forms.has(form))
  removed = old_forms.filter(form => not forms.has(form))
  reopen_jobs(edit state, edit tx, tasks_lacking(state, language, added))
  withdraw_translated(edit state, tasks_lacking(state, language, removed))
}

// Returns the tasks whose translations lack one of these forms.
fn tasks_lacking(state: State, language: Str, forms: [PluralForm]) -> List<Task> {
  claim every task: Task {
    result.has(task)
      == (task.0 == language
        and state.translations.row(task) is some(saved)
        and not saved.suits(forms))
  }

  var tasks = List<Task>()
  for form in forms {
    tasks.append(
      state.translations.all_with_key(it => it.lacking_form, (language, form.name)).keys()
    )
  }

  tasks
}

// Call this for tasks whose translations have stopped being current.
fn reopen_jobs(edit state: State, edit tx: Tx, tasks: [Task]) {
  claim if old has_no_twin_jobs(state) { has_no_twin_jobs(state) }
  claim every task: Task {
    has_job(state, task)
      == (has_job(old state, task)
        or (tasks.has(task) and is_needed(state, task) and not is_translated(state, task)))
  }

  for (language, source) in tasks {
    if state.needs(language, source) { _ = open_job(edit state, edit tx, language, source) }
  }
}

// Call this for tasks whose translations may have become current again.
fn withdraw_translated(edit state: State, tasks: [Task]) {
  claim if old has_no_twin_jobs(state) { has_no_twin_jobs(state) }
  claim every task: Task {
    has_job(state, task)
      == (has_job(old state, task) and not (tasks.has(task) and is_translated(state, task)))
  }

  for (language, source) in tasks {
    if state.current_translation(language, source) is not none {
      remove_job(edit state, language, source)
    }
  }
}

// Returns false if no new job is called for.
fn open_job(edit state: State, edit tx: Tx, language: Str, source: Source) -> Bool {
  claim if old has_no_twin_jobs(state) { has_no_twin_jobs(state) }
  claim every task: Task {
    has_job(state, task)
      == (has_job(old state, task)
        or (task == (language, source) and not is_translated(state, task)))
  }

  if state.job_id(language, source) is not none { return false }
  if state.current_translation(language, source) is not none { return false }
  state.jobs.insert(tx.new_id(), Job { language, source, queued_at: tx.now })
  true
}

// Removes the source's jobs in these languages, unless a catalog still needs them.
fn withdraw_unneeded(edit state: State, source: Source, languages: [Text]) {
  claim if old has_no_twin_jobs(state) { has_no_twin_jobs(state) }
  claim every task: Task {
    has_job(state, task)
      == (has_job(old state, task)
        and not (languages.has(task.0) and task.1 == source and not is_needed(state, task)))
  }

  for language in languages {
    if not state.needs(language, source) { remove_job(edit state, language, source) }
  }
}

fn remove_job(edit state: State, language: Str, source: Source) {
  claim if old has_no_twin_jobs(state) { has_no_twin_jobs(state) }
  claim every task: Task {
    has_job(state, task) == (has_job(old state, task) and not (task == (language, source)))
  }

  if state.job_id(language, source) is some(id) { state.jobs.remove(id) }
}
