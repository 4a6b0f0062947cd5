// Gives each job to one translator at a time.
import ./access { HeldJob, Translator }
import ./state { Draft, Job, Lease, State }

pub const lease_time = 1h

// Returns the job that the translator already has in their language, so that a retry can't take a
// second one, or else the longest-waiting job that's free. Either way, it's theirs for
// `lease_time`.
pub fn assign(edit state: State, translator: Translator, now: Moment) -> (Text, Job)? {
  id = try (state.job_held_by(translator.id, translator.language)
    else first_free(state, translator.language, now))
  var job = state.jobs.get(id) else panic("an index names a job that doesn't exist")
  job.lease = Lease { translator: translator.id, until: now + lease_time }
  state.jobs.put(id, job)
  (id, job)
}

// This passes over at most one job for each of the language's translators.
fn first_free(state: State, language: Str, now: Moment) -> Text? {
  for row in state.jobs.all_by(it => it.queue).under(language) {
    if not row.value().is_leased(now) { return row.key() }
  }

  none
}

// Puts a job at the back of the queue, so that whoever gave it up is offered another next.
pub fn release(edit state: State, id: Str, now: Moment) {
  _ = state.jobs.update(id, job => {
    job.lease = none
    job.queued_at = now
  })
}

// Frees a job for another translator to review, in the same place in the queue.
pub fn leave_draft(edit state: State, held: HeldJob, take draft: Draft) {
  state.jobs.put(held.id, Job { ..held.job, lease: none, draft })
}

// Releases what a person holds in the languages that they no longer translate into.
pub fn release_revoked(edit state: State, member_id: Str, now: Moment) {
  claim every id: Text {
    if state.jobs.row(id) is some(job) and job.lease is some(lease) {
      (old state).jobs.row(id) == job
        and (lease.translator != member_id
          or state.languages.row(job.language) is none
          or state.rights_of(member_id).languages.has(job.language))
    }
  }

  rights = state.rights_of(member_id)
  languages = state.languages.all().keys()
  for at, language in languages {
    invariant every id: Text {
      if state.jobs.row(id) is some(job) and job.lease is some(lease) {
        (old state).jobs.row(id) == job
          and (lease.translator != member_id
            or not languages[..at].has(job.language)
            or rights.languages.has(job.language))
      }
    }

    if rights.languages.has(language) { continue }
    if state.job_held_by(member_id, language) is some(id) { release(edit state, id, now) }
  }
}
