// The routes by which a translator answers a job, and an admin or a team takes a wrong answer back.
import error
import json { Json }
import scan
import server/http { Request, Response, SignedIn, Staff }
import server/verbs { Verbs }
import ./access
import ./catalog { SentSource, Source }
import ./checking
import ./glossary
import ./invariants
import ./language { Tag }
import ./leases
import ./message
import ./problem { Problem }
import ./queue
import ./refusal { Mistake }
import ./state { database, Draft, Job, Name, Term }
import ./syntax
import ./texts { Context, SavedSourceText, SentAnswerText, SentReason }
import ./translation { Rejected }

pub fn add_routes(edit router: http.Router<Text>) {
  router.write("POST /languages/:language/retractions", retract)

  // JSON's escapes can make the longest answer six times its size.
  router.with(http.Options { max_body: 256 << 10 }, group => {
    group.write("POST /languages/:language/jobs/:id/answer", answer)
    group.write("POST /teams/:team/catalogs/:name/:language/reports", report)
  })
}

// `waived_terms` are the glossary's terms that don't apply here, as when "permit" is a verb.
data Answer is Json { text: SentAnswerText, waived_terms: List<Text> = [] }

// A refused answer changes nothing, so the translator still holds the job and can try again. One
// that still needs another translator's approval gets 202.
fn answer(
  caller: SignedIn<Text>,
  request: Request,
  language: Tag,
  id: Str,
  sent: Answer,
) -> Response {
  database.write(request, caller, (state, tx) => {
    // After a 202, the text that was sent is that job's draft, and no translation has changed.
    claim if succeeds and result.status == 202 {
      state.jobs.row(id)?.draft is some(draft)
        and draft.text == sent.text
        and identical(state.translations, (old state).translations)
    }

    // Otherwise, unless it's refused, that text is now the translation of the job's source.
    claim if succeeds and result.status < 400 and result.status != 202 {
      (old state).jobs.row(id) is some(job)
        and state.translations.row((language, job.source)) is some(saved)
        and saved.text == sent.text
    }

    held = access.translator(state, tx.user_id, language).held_job(state, id)
    (source, configured) = (held.job.source, state.language(language))
    accepted = translation.accept(source, sent.text, configured, tx.user_id, tx.now) catch e {
      return refuse(match e {
        scan.ParseError(failure) => syntax_mistakes(source, sent.text, failure)
        Rejected(rejected) => rejected.problems.map(as_mistake)
      })
    }

    parsed = message.parse(sent.text) catch _ { panic("an accepted answer can be parsed") }
    required = glossary.required_terms(state, language, source.parsed())
    unused = glossary.unused_terms(required, parsed, sent.waived_terms)
    if not unused.is_empty() { return refuse(unused.map(missing_term)) }

    if configured.needs_review and not is_approval(held.job, tx.user_id, sent.text) {
      waived_terms = glossary.unused_terms(required, parsed, []).map(term => term.spelling)
      draft = Draft { author: tx.user_id, text: sent.text, waived_terms }
      leases.leave_draft(edit state, held, draft)
      return http.empty(202)
    }

    queue.finish_job(edit state, held, accepted)
    http.empty(204)
  })
}

fn is_approval(job: Job, member_id: Str, text: Str) -> Bool {
  job.draft is some(draft) and draft.author != member_id and draft.text == text
}

fn as_mistake(problem: Problem) -> Mistake {
  Mistake { code: problem.code(), message: problem.explanation() }
}

// A stray quotation can swallow the end of a branch, and the parser then blames something else.
fn syntax_mistakes(source: Source, text: Str, failure: scan.ParseError) -> List<Mistake> {
  stray = checking.quotation_problems(syntax.quotations_in(text), source.parsed().quotations)
  [Mistake { code: "syntax", message: "{failure}" }] + stray.map(as_mistake)
}

fn missing_term(term: Term) -> Mistake {
  Mistake {
    code: "missing_term",
    message: "translate \"{term.spelling}\" as \"{term.translations[0]}\", or waive it",
  }
}

fn refuse(mistakes: List<Mistake>) -> Response {
  refusal.respond("invalid_answer", "the answer doesn't fit its source", mistakes)
}

data Retraction is Json { context: Context = "", text: SavedSourceText }

// Without this, one translator's slip would be reused by every team for good.
fn retract(
  admin: Staff<Text>,
  request: Request,
  language: Tag,
  sent: Retraction,
  strictly: http.Later<SentSource>,
) -> Response {
  source = Source { context: sent.context, text: sent.text }
  database.write(request, admin, (state, tx) => {
    if queue.retract(edit state, edit tx, language, source) { return http.empty(204) }

    // A blank source is only refused now, so that one from an earlier release can be retracted.
    _ = strictly.read()
    fail error.not_found()
  })
}

data Report is Json { key: Text, translation: Text, reason: SentReason }

// Takes the translation back from every team, and not just the caller's.
fn report(
  caller: SignedIn<Text>,
  request: Request,
  team: Name,
  name: Name,
  language: Tag,
  sent: Report,
) -> Response {
  database.write(request, caller, (state, tx) => {
    // It's accepted exactly when the caller's team would fetch that very text for that key.
    claim succeeds
      == ((old state).rights_of(old tx.user_id).teams.has(team)
        and (old state).catalogs.row((team, name)) is some(saved)
        and saved.languages.has(language)
        and saved.messages.get(sent.key) is some(source)
        and invariants.is_translated(old state, (language, source))
        and (old state).translations.row((language, source))?.text == sent.translation)

    // That translation is then gone, and no other.
    claim if succeeds {
      state.catalogs.row((team, name)) is some(saved)
        and saved.messages.get(sent.key) is some(source)
        and state.translations.row((language, source)) is none
        and state.translations.differs_only_at((old state).translations, (language, source))
    }

    member = access.team_member(state, tx.user_id, team)
    served = member.served(state, name, language, sent.key, sent.translation)
    queue.report(edit state, edit tx, served, sent.reason)
    http.empty(204)
  })
}
