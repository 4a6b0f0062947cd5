// The stored data, and the rules that every change to it follows.
import error
import server/saved_state { Tx }
import server/store
import ./catalog { Catalog, Source }
import ./language { Language, Tag }

pub const admin_role = 1

// The name of a team or a catalog. It has no capitals, so that it has just one spelling.
pub type Name = Text
  where is_name(it), "must be 1 to 64 lower-case letters, digits, hyphens or underscores"

pub fn is_name(text: Str) -> Bool {
  1 <= text.size <= 64 and text.bytes.all(byte => byte is 'a'..='z' | '0'..='9' | '-' | '_')
}

// The teams that a person is in, and the languages that they translate into.
pub data Rights { teams: List<Text> = [], languages: List<Text> = [] }

pub data CatalogIndexes { source: store.Index<Source> }

pub CatalogIndexes is store.Indexes<(Text, Text), Catalog> {
  fn add_keys(edit self, _key: (Text, Text), row: Catalog) {
    for source in row.sources() { @source.add(source) }
  }
}

// A translation that's waiting to be made. The row is removed when it's done or no longer needed.
pub data Job { language: Text, source: Source, queued_at: Moment }

pub data JobIndexes { source: store.Index<(Text, Source)>, queue: store.Index<(Text, Moment)> }

pub JobIndexes is store.Indexes<Text, Job> {
  fn add_keys(edit self, _id: Text, job: Job) {
    @source.add_unique((job.language, job.source))
    @queue.add((job.language, job.queued_at))
  }
}

pub type State {
  // By tag.
  pub languages: store.Table<Text, Language> = store.Table(),
  // By member id.
  pub rights: store.Table<Text, Rights> = store.Table(),
  // By team and name. queue.stet makes every edit, so that the jobs follow.
  pub catalogs: store.Table<(Text, Text), Catalog, store.InMemory, CatalogIndexes> = store.Table(),
  // By id.
  pub jobs: store.Table<Text, Job, store.InMemory, JobIndexes> = store.Table(),
}

pub State is store.Tables

pub const database = saved_state.Database<State>.new()

pub fn State.rights_of(self, member_id: Str) -> Rights { @rights.get(member_id) else Rights {} }

pub fn State.job_id(self, language: Str, source: Source) -> Text? {
  (id, _) = try @jobs.find(it => it.source, (language, source))
  id
}

// Returns the tags in order, or fails if one of them isn't configured.
pub fn State.known_languages(self, tags: Set<Tag>) -> List<Text> {
  if not tags.all(tag => @languages.has(tag)) {
    fail error.new(422, "one of those languages isn't configured", code: "unknown_language")
  }

  tags.keys().sorted()
}

pub State is saved_state.Stored {
  keeps_members = true

  // This runs after every change, whichever route made it. If a rule is broken, nothing is saved.
  fn rules(before: State, after: State, edit tx: Tx) {
    // A new table won't compile until it's listed here.
    State { languages, rights, catalogs, jobs: _ } = after

    is_admin = tx.role >= admin_role
    set_by_admin = languages.all_changes(before.languages, (_, _, _) => is_admin)
      and rights.all_changes(before.rights, (_, _, _) => is_admin)
    tx.guard_rule("only an admin configures the service", set_by_admin)

    own_rights = before.rights_of(tx.user_id)
    own_catalogs =
      catalogs.all_changes(before.catalogs, ((team, _), _, _) => own_rights.teams.has(team))
    tx.guard_rule("only a team's members change its catalogs", own_catalogs)

    within_quota = catalogs.all_changes(before.catalogs, ((team, _), _, _) => {
      catalogs.count_under(team) <= 1_000
    })

    tx.guard_rule("a team's quota", within_quota, message: "A team may have 1,000 catalogs.")
  }
}
