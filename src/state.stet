// The stored data, and the rules that every change to it follows.
import error
import server/saved_state { Tx }
import server/store
import ./catalog { Catalog, Source }
import ./invariants { asks_for, has_job, is_drafted, is_job_for, is_needed, is_translated }
import ./language { Language, PluralForm, Tag }
import ./texts { SavedAnswerText, SavedReason }
import ./translation { Translation }

pub const admin_role = 1

// The name of a team or a catalog. It has no capitals, so that it has just one spelling.
pub type Name = Text
  where is_name(it), "must be 1 to 64 lower-case letters, digits, hyphens or underscores"

pub fn is_name(text: Str) -> Bool {
  1 <= text.size <= 64 and text.bytes.all(byte => byte is 'a'..='z' | '0'..='9' | '-' | '_')
}

// The teams that a person is in, and the languages that they translate into.
pub data Rights { teams: List<Text> = [], languages: List<Text> = [] }

pub data CatalogIndexes { need: store.Index<(Source, Text)> }

pub CatalogIndexes is store.Indexes<(Text, Text), Catalog> {
  fn add_keys(edit self, _key: (Text, Text), row: Catalog) {
    claim every wanted: (Source, Text) {
      @need.has(wanted) == ((old @need).has(wanted) or asks_for(row, (wanted.1, wanted.0)))
    }

    sources = row.sources()
    for source in sources {
      invariant every wanted: (Source, Text) {
        @need.has(wanted)
          == ((old @need).has(wanted)
            or (asks_for(row, (wanted.1, wanted.0)) and not _rest.has(wanted.0)))
      }

      spec start = @need
      for at, language in row.languages {
        invariant every wanted: (Source, Text) {
          @need.has(wanted)
            == (start.has(wanted) or (wanted.0 == source and row.languages[..at].has(wanted.1)))
        }

        @need.add((source, language))
      }
    }
  }
}

// A translator's claim on a job. After `until` another may take the job, but till one does, it's
// still theirs to answer.
pub data Lease { translator: Text, until: Moment }

// An answer that passed its checks, and waits for a second translator to send the same text.
// `waived_terms` are the required terms that it lacked.
pub data Draft { author: Text, text: SavedAnswerText, waived_terms: List<Text> }

// The text that was last rejected or reported, and why.
pub data Feedback { text: SavedAnswerText, reason: SavedReason }

// A translation that's waiting to be made. The row is removed when it's done or no longer needed.
pub data Job {
  language: Text,
  source: Source,
  queued_at: Moment,
  lease: Lease? = none,
  draft: Draft? = none,
  feedback: Feedback? = none,
}

pub fn Job.is_leased(self, now: Moment) -> Bool { @lease is some(lease) and now < lease.until }

pub fn Job.is_held_by(self, member_id: Str) -> Bool {
  @lease is some(lease) and lease.translator == member_id
}

pub data JobIndexes {
  source: store.Index<(Text, Source)>,
  queue: store.Index<(Text, Moment)>,
  // The queue again, split by who wrote each job's draft. Jobs without one are under "".
  queue_by_author: store.Index<(Text, Text, Moment)>,
  holder: store.Index<(Text, Text)>,
  drafted: store.Index<(Text, Source)>,
  drafted_language: store.Index<Text>,
}

pub JobIndexes is store.Indexes<Text, Job> {
  fn add_keys(edit self, _id: Text, job: Job) {
    @source.add_unique((job.language, job.source))
    @queue.add((job.language, job.queued_at))
    @queue_by_author.add((job.language, job.draft?.author else "", job.queued_at))
    if job.lease is some(lease) { @holder.add_unique((lease.translator, job.language)) }
    if job.draft is not none {
      @drafted.add((job.language, job.source))
      @drafted_language.add(job.language)
    }
  }
}

pub data TranslationIndexes { lacking_form: store.Index<(Text, Text)> }

pub TranslationIndexes is store.Indexes<(Text, Source), Translation> {
  fn add_keys(edit self, key: (Text, Source), row: Translation) {
    claim every wanted: (Text, Text) {
      @lacking_form.has(wanted)
        == ((old @lacking_form).has(wanted)
          or (wanted.0 == key.0 and row.lacking_forms.any(form => form.name == wanted.1)))
    }

    for form in row.lacking_forms { @lacking_form.add((key.0, form.name)) }
  }
}

// A glossary's entry. Any one of `translations` will do, so they can list a word's inflections.
pub data Term { spelling: Text, translations: List<Text> }

pub type State {
  // By tag.
  pub languages: store.Table<Text, Language> = store.Table(),
  // By language, and the term as `words.normalize` gives it.
  pub glossary: store.Table<(Text, Text), Term> = store.Table(),
  // By member id.
  pub rights: store.Table<Text, Rights> = store.Table(),
  // By team and name. queue.stet makes every edit, so that the jobs follow.
  pub readonly catalogs: store.Table<(Text, Text), Catalog, store.InMemory, CatalogIndexes> =
    store.Table(),
  // By id.
  pub jobs: store.Table<Text, Job, store.InMemory, JobIndexes> = store.Table(),
  // By language and the whole of the source, so only an exact match can find one. A row outlasts
  // the catalogs that needed it.
  pub translations: store.Table<(Text, Source), Translation, store.InMemory, TranslationIndexes> =
    store.Table(),
}

pub State is store.Tables

pub const database = saved_state.Database<State>.new()

pub fn State.new() -> State {
  // The proofs in `rules` start from this, as a new server does.
  claim invariants.is_valid(result) and invariants.has_qualified_holders(result)

  State {}
}

// These are the only ways to edit a catalog, and main.stet says which routes may reach them.
pub fn State.put_catalog(edit self, key: (Text, Text), take catalog: Catalog) {
  @catalogs.put(key, catalog)
}

pub fn State.remove_catalog(edit self, key: (Text, Text)) { @catalogs.remove(key) }

pub fn State.rights_of(self, member_id: Str) -> Rights { @rights.get(member_id) else Rights {} }

pub fn State.language(self, tag: Str) -> Language {
  @languages.get(tag) else panic("a language in use is never removed")
}

// Returns the translation that may be served for this source today.
pub fn State.current_translation(self, language: Str, source: Source) -> Translation? {
  claim (result is not none) == is_translated(self, (language, source))

  found = try @translations.get((language, source))
  if found.suits(@language(language).plural_forms) { found } else { none }
}

// Returns whether some catalog has this source, and asks for this language.
pub fn State.needs(self, language: Str, source: Source) -> Bool {
  claim result == is_needed(self, (language, source))

  @catalogs.count_by(it => it.need, (source, language)) > 0
}

pub fn State.job_id(self, language: Str, source: Source) -> Text? {
  claim (result is not none) == has_job(self, (language, source))
  claim every id: Text {
    is_job_for(self, id, (language, source)) == (result is some(found) and found == id)
  }

  (id, _) = try @jobs.find(it => it.source, (language, source))
  id
}

pub fn State.has_draft(self, language: Str, source: Source) -> Bool {
  claim result == is_drafted(self, (language, source))

  @jobs.count_by(it => it.drafted, (language, source)) > 0
}

pub fn State.has_any_draft(self, language: Str) -> Bool {
  claim every source: Source { result or not is_drafted(self, (language, source)) }

  @jobs.count_by(it => it.drafted_language, language) > 0
}

pub fn State.job_held_by(self, member_id: Str, language: Str) -> Text? {
  (id, _) = try @jobs.find(it => it.holder, (member_id, language))
  id
}

// Returns the tags in order, or fails if one of them isn't configured.
pub fn State.known_languages(self, tags: Set<Tag>) -> List<Text> {
  if not tags.all(tag => @languages.has(tag)) {
    fail error.new(422, "one of those languages isn't configured", code: "unknown_language")
  }

  tags.keys().sorted()
}

pub State is saved_state.Stored {
  keeps_members = true

  // This runs after every change, whichever route made it. If a rule is broken, nothing is saved.
  fn rules(before: State, after: State, edit tx: Tx) {
    // A new table won't compile until it's listed here.
    State { languages, glossary, rights, catalogs, jobs, translations } = after

    is_admin = tx.role >= admin_role
    set_by_admin = languages.all_changes(before.languages, (_, _, _) => is_admin)
      and glossary.all_changes(before.glossary, (_, _, _) => is_admin)
      and rights.all_changes(before.rights, (_, _, _) => is_admin)
    kept_set_by_admin = tx.keeps_rule("only an admin configures the service", set_by_admin)
    proved require kept_set_by_admin

    own_rights = before.rights_of(tx.user_id)
    own_catalogs =
      catalogs.all_changes(before.catalogs, ((team, _), _, _) => own_rights.teams.has(team))
    kept_own_catalogs = tx.keeps_rule("only a team's members change its catalogs", own_catalogs)
    proved require kept_own_catalogs

    within_quota = catalogs.all_changes(before.catalogs, ((team, _), _, _) => {
      catalogs.count_under(team) <= 1_000
    })

    tx.guard_rule("a team's quota", within_quota, message: "A team may have 1,000 catalogs.")

    fair_jobs = jobs.all_changes(before.jobs, (_, old_job, new_job) => {
      new_job is not some(job)
        or is_fair_job_change(old_job, job, tx.user_id, own_rights, is_admin, tx.now)
    })

    kept_fair_jobs =
      tx.keeps_rule("a job keeps its source, and has one translator at a time", fair_jobs)
    proved require kept_fair_jobs

    only_answers = translations.all_changes(before.translations, ((language, source), _, row) => {
      row is not some(saved)
        or before.is_answer_to_own_job(language, source, saved, tx.user_id)
        or (is_admin and before.changes_only_words(language, source, saved))
    })

    kept_only_answers = tx.keeps_rule(
      "a translation is its job's holder's answer that fits its source, or an admin's safe edit",
      only_answers,
    )
    proved require kept_only_answers

    own_drafts = jobs.all_changes(before.jobs, (_, old_job, new_job) => {
      new_job is not some(job) or is_fair_draft(old_job, job.draft, tx.user_id)
    })

    kept_own_drafts = tx.keeps_rule("a draft is the work of its job's holder", own_drafts)
    proved require kept_own_drafts

    reviewed = translations.all_changes(before.translations, ((language, source), _, row) => {
      row is not some(saved)
        or before.languages.get(language)?.needs_review != true
        or before.has_draft_by_another(language, source, saved.text, tx.user_id)
    })

    kept_reviewed = tx.keeps_rule("under review, two translators have sent a translation", reviewed)
    proved require kept_reviewed

    fair_removals = translations.all_changes(before.translations, ((language, source), _, row) => {
      row is not none or is_admin or before.is_served_to(own_rights.teams, language, source)
    })

    kept_fair_removals = tx.keeps_rule(
      "only an admin or a team that's served it takes a translation back",
      fair_removals,
    )
    proved require kept_fair_removals

    // These are only proved, and aren't checked as the server runs.
    if not tx.skips_proof {
      proved require if invariants.is_valid(before) { invariants.is_valid(after) }
      proved require if invariants.is_valid(before) and invariants.has_qualified_holders(before) {
        invariants.has_qualified_holders(after)
      }
    }
  }
}

// `accept` is asked again, since a Translation could have been accepted for another source.
fn State.is_answer_to_own_job(
  self,
  language: Str,
  source: Source,
  saved: Translation,
  member_id: Str,
) -> Bool {
  id = @job_id(language, source) else return false
  if not (@jobs.get(id) is some(job) and job.is_held_by(member_id)) { return false }
  (configured, when) = (@language(language), saved.accepted_at)
  saved == (translation.accept(source, saved.text, configured, member_id, when) catch _ {
    return false
  })
}

// Returns whether `saved` is the stored translation with only its words changed. `with_text` is
// asked again, since a Translation could have been made from another one.
fn State.changes_only_words(self, language: Str, source: Source, saved: Translation) -> Bool {
  was = @translations.get((language, source)) else return false
  was.with_text(saved.text, source) == saved
}

fn State.has_draft_by_another(
  self,
  language: Str,
  source: Source,
  text: Str,
  member_id: Str,
) -> Bool {
  id = @job_id(language, source) else return false
  @jobs.get(id)?.draft is some(draft) and draft.text == text and draft.author != member_id
}

fn State.is_served_to(self, teams: [Text], language: Str, source: Source) -> Bool {
  needing = @catalogs.all_with_key(it => it.need, (source, language)).keys()
  @current_translation(language, source) is not none and needing.any(key => teams.has(key.0))
}

// Only a job's holder may change its draft, and only to one of their own, or to none.
fn is_fair_draft(before: Job?, draft: Draft?, member_id: Str) -> Bool {
  was = before else return draft is none
  draft == was.draft
    or (was.is_held_by(member_id) and (draft is not some(new) or new.author == member_id))
}

// A job keeps its source, is only claimed while it's free, and is only released by its holder or an
// admin.
fn is_fair_job_change(
  before: Job?,
  after: Job,
  member_id: Str,
  rights: Rights,
  is_admin: Bool,
  now: Moment,
) -> Bool {
  was = before else return after.lease is none
  if (after.language, after.source) != (was.language, was.source) { return false }
  if after.lease is none { return was.is_held_by(member_id) or is_admin }
  after.is_held_by(member_id)
    and rights.languages.has(after.language)
    and (was.is_held_by(member_id) or not was.is_leased(now))
}
