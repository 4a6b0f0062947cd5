// Gives each job to one translator at a time.
import ./access { HeldJob, Translator }
import ./state { Draft, Job, Lease, State }

pub const lease_time = 1h

// Returns the job that the translator already has in their language, so that a retry can't take a
// second one, or else the first in the queue that they may take. Either way, it's theirs for
// `lease_time`.
pub fn assign(edit state: State, translator: Translator, now: Moment) -> (Text, Job)? {
  id = try (state.job_held_by(translator.id, translator.language)
    else first_available(state, translator, now))
  var job = state.jobs.get(id) else panic("an index names a job that doesn't exist")
  job.lease = Lease { translator: translator.id, until: now + lease_time }
  state.jobs.put(id, job)
  (id, job)
}

// Nobody reviews their own draft. Comparing the first free job of each author leaves the
// translator's out without reading them, however many there are.
fn first_available(state: State, translator: Translator, now: Moment) -> Text? {
  claim if result is some(id) {
    state.jobs.row(id) is some(job)
      and job.language == translator.language
      and not job.is_leased(now)
      and not (state.languages.row(job.language)?.needs_review == true
        and job.draft?.author == translator.id)
  }

  language = translator.language
  needs_review = state.language(language).needs_review
  (_, id) = try authors(state, language)
    .filter(author => not (needs_review and author == translator.id))
    .filter_map(author => first_free(state, language, author, now))
    .min()
  id
}

// Returns each author in `queue_by_author`, and makes one lookup for each.
fn authors(state: State, language: Str) -> List<Text> {
  var found = List<Text>()
  loop {
    var rest = state.jobs.all_by(it => it.queue_by_author).under(language)
    if found.last() is some(author) { rest = rest.after((language, author)) }
    row = rest.next() else return found
    found.push(row.walk_key().1)
  }
}

// Returns the job's place in the queue, which ends with its id. This passes over at most one job
// for each of the language's translators.
fn first_free(state: State, language: Str, author: Str, now: Moment) -> (Moment, Text)? {
  claim if result is some((_, id)) {
    state.jobs.row(id) is some(job)
      and job.language == language
      and (job.draft?.author else "") == author
      and not job.is_leased(now)
  }

  for row in state.jobs.all_by(it => it.queue_by_author).under((language, author)) {
    job = row.value()
    if not job.is_leased(now) { return (job.queued_at, row.key()) }
  }

  none
}

// Puts a job at the back of the queue, so that whoever gave it up is offered another next.
pub fn release(edit state: State, id: Str, now: Moment) {
  _ = state.jobs.update(id, job => {
    job.lease = none
    job.queued_at = now
  })
}

// Frees a job for another translator to review, in the same place in the queue.
pub fn leave_draft(edit state: State, held: HeldJob, take draft: Draft) {
  state.jobs.put(held.id, Job { ..held.job, lease: none, draft })
}

// Releases what a person holds in the languages that they no longer translate into.
pub fn release_revoked(edit state: State, member_id: Str, now: Moment) {
  claim every id: Text {
    if state.jobs.row(id) is some(job) and job.lease is some(lease) {
      (old state).jobs.row(id) == job
        and (lease.translator != member_id
          or state.languages.row(job.language) is none
          or state.rights_of(member_id).languages.has(job.language))
    }
  }

  rights = state.rights_of(member_id)
  languages = state.languages.all().keys()
  for at, language in languages {
    invariant every id: Text {
      if state.jobs.row(id) is some(job) and job.lease is some(lease) {
        (old state).jobs.row(id) == job
          and (lease.translator != member_id
            or not languages[..at].has(job.language)
            or rights.languages.has(job.language))
      }
    }

    if rights.languages.has(language) { continue }
    if state.job_held_by(member_id, language) is some(id) { release(edit state, id, now) }
  }
}
