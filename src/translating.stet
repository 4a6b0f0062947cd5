// The routes by which translators find and claim their work, or give it back.
import error
import json { Json }
import server/http { Request, Response, SignedIn }
import server/verbs { Verbs }
import ./access
import ./glossary { TermView }
import ./language { PluralForm, Tag }
import ./leases
import ./paging { Paging }
import ./state { database, Feedback, Job, State }
import ./suggestions { Suggestion }
import ./texts { SentReason }

pub fn add_routes(edit router: http.Router<Text>) {
  router.read("GET /languages/:language/jobs", list)
  router.write("POST /languages/:language/claim", claim_job)
  router.write("POST /languages/:language/jobs/:id/release", release)
  router.write("POST /languages/:language/jobs/:id/reject", reject)
}

data JobSummary is Json { id: Text, context: Text, text: Text, is_claimed: Bool, has_draft: Bool }

data JobPage { total: Int, jobs: List<JobSummary>, next: Text? }
JobPage is Json { writes_null = true }

fn list(caller: SignedIn<Text>, request: Request, language: Tag, paging: Paging) -> JobPage {
  now = Clock.now()
  database.read(request, state => {
    translator = access.translator(state, caller.id, language)
    rows = state.jobs.all_by(it => it.queue).under(translator.language)
    page = rows.page(paging.from, paging.limit, (id, job) => {
      JobSummary {
        id,
        context: job.source.context,
        text: job.source.text,
        is_claimed: job.is_leased(now),
        has_draft: job.draft is not none,
      }
    })

    total = state.jobs.all_by(it => it.queue).under(translator.language).count()
    JobPage { total, jobs: page.items, next: page.next }
  })
}

data DraftView is Json { text: Text, waived_terms: List<Text> }
data FeedbackView is Json { text: Text, reason: Text }

// All that a translator needs to do a job.
data Brief {
  id: Text,
  context: Text,
  text: Text,
  claimed_until: Moment,
  placeholders: List<Text>,
  plural_forms: List<PluralForm>,
  wide_forms: List<PluralForm>,
  needs_review: Bool,
  glossary: List<TermView>,
  suggestions: List<Suggestion>,
  draft: DraftView?,
  feedback: FeedbackView?,
}

Brief is Json { writes_null = true }

// Claiming again returns the same job, so this needs no idempotency key. The brief is put together
// after the change, so that other writers don't wait for the search for suggestions.
fn claim_job(caller: SignedIn<Text>, request: Request, language: Tag) -> Response {
  claimed = database.change(caller, (state, tx) => {
    translator = access.translator(state, tx.user_id, language)
    leases.assign(edit state, translator, tx.now)
  })

  (id, job) = claimed else return http.empty(204)
  http.json_of(200, database.read(request, state => brief(state, id, job)))
}

fn brief(state: State, id: Str, job: Job) -> Brief {
  (source, language) = (job.source.parsed(), state.language(job.language))
  Brief {
    id,
    context: job.source.context,
    text: job.source.text,
    claimed_until: job.lease?.until else panic("a claimed job has no lease"),
    placeholders: Set.of(source.occurrences.map(it => it.placeholder.spelling())).keys(),
    plural_forms: language.plural_forms,
    wide_forms: language.wide_forms,
    needs_review: language.needs_review,
    glossary: glossary.required_terms(state, job.language, source).map(glossary.view),
    suggestions: suggestions.closest(state, job.language, job.source),
    draft: job.draft.map(draft => DraftView { text: draft.text, waived_terms: draft.waived_terms }),
    feedback: job.feedback.map(given => FeedbackView { text: given.text, reason: given.reason }),
  }
}

fn release(caller: SignedIn<Text>, request: Request, language: Tag, id: Str) -> Response {
  database.write(request, caller, (state, tx) => {
    held = access.translator(state, tx.user_id, language).held_job(state, id)
    leases.release(edit state, held.id, tx.now)
    http.empty(204)
  })
}

data Rejection is Json { reason: SentReason }

// Drops the job's draft, and leaves it with the reason for whoever takes the job next.
fn reject(
  caller: SignedIn<Text>,
  request: Request,
  language: Tag,
  id: Str,
  sent: Rejection,
) -> Response {
  database.write(request, caller, (state, tx) => {
    held = access.translator(state, tx.user_id, language).held_job(state, id)
    draft = held.job.draft else fail error.conflict("that job has no draft", code: "no_draft")
    feedback = Feedback { text: draft.text, reason: sent.reason }
    state.jobs.put(held.id, Job { ..held.job, draft: none, feedback })
    leases.release(edit state, held.id, tx.now)
    http.empty(204)
  })
}
