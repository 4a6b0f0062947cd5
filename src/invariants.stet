// What's true of the stored data between changes. A new server starts out this way, and
// `State.rules` has every route prove that it keeps it so. None of this runs.
import ./catalog { Catalog, Source }
import ./state { State }

// A language, and a source to put into it.
pub type Task = (Text, Source)

// Whether a translator's work on exactly this wording and context is there, and suits the language.
pub spec fn is_translated(state: State, task: Task) -> Bool {
  state.translations.row(task) is some(saved)
    and state.languages.row(task.0) is some(configured)
    and saved.suits(configured.plural_forms)
}

pub spec fn asks_for(catalog: Catalog, task: Task) -> Bool {
  catalog.languages.has(task.0) and catalog.has_source(task.1)
}

pub spec fn is_needed_by(state: State, key: (Text, Text), task: Task) -> Bool {
  state.catalogs.row(key) is some(catalog) and asks_for(catalog, task)
}

pub spec fn is_needed(state: State, task: Task) -> Bool {
  any key: (Text, Text) { is_needed_by(state, key, task) }
}

pub spec fn is_job_for(state: State, id: Str, task: Task) -> Bool {
  state.jobs.row(id) is some(job) and (job.language, job.source) == task
}

pub spec fn has_job(state: State, task: Task) -> Bool {
  any id: Text { is_job_for(state, id, task) }
}

pub spec fn is_drafted(state: State, task: Task) -> Bool {
  any id: Text {
    is_job_for(state, id, task) and state.jobs.row(id)?.draft is not none
  }
}

// No message is forgotten, and no job is for one that's translated or that nobody needs.
pub spec fn has_right_jobs(state: State) -> Bool {
  every task: Task {
    has_job(state, task) == (is_needed(state, task) and not is_translated(state, task))
  }
}

pub spec fn has_no_twin_jobs(state: State) -> Bool {
  every id: Text {
    every other: Text {
      if state.jobs.row(id) is some(job) and is_job_for(state, other, (job.language, job.source)) {
        id == other
      }
    }
  }
}

pub spec fn has_known_languages(state: State) -> Bool {
  every key: (Text, Text) {
    if state.catalogs.row(key) is some(catalog) {
      every language in catalog.languages { state.languages.row(language) is not none }
    }
  }
}

// Whoever holds a job still translates into its language.
pub spec fn has_qualified_holders(state: State) -> Bool {
  every id: Text {
    if state.jobs.row(id) is some(job) and job.lease is some(lease) {
      state.rights.row(lease.translator) is some(rights) and rights.languages.has(job.language)
    }
  }
}

pub spec fn is_valid(state: State) -> Bool {
  has_right_jobs(state) and has_no_twin_jobs(state) and has_known_languages(state)
}
