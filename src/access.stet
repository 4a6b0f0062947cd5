// Who may do what. Each `check` here can only be made by the function that tests for it.
import error
import server/http { SignedIn }
import ./catalog { Catalog, Source }
import ./state { admin_role, Job, State }
import ./texts { SavedAnswerText }

// A caller who is in this team.
pub check TeamMember { pub readonly team: Text }

// An outsider gets 404, as if the team didn't exist. So does an admin who isn't in it.
pub fn team_member(state: State, member_id: Str, team: Str) -> TeamMember {
  claim succeeds == state.rights_of(member_id).teams.has(team)
  claim if succeeds { result.team == team }

  if not state.rights_of(member_id).teams.has(team) { fail error.not_found() }
  TeamMember { team }
}

pub fn TeamMember.key(self, catalog_name: Str) -> (Text, Text) { (@team, catalog_name) }

pub fn TeamMember.catalog(self, state: State, name: Str) -> Catalog {
  error.found(state.catalogs.get(@key(name)))
}

pub fn TeamMember.catalog_in(self, state: State, name: Str, language: Str) -> Catalog {
  found = @catalog(state, name)
  if not found.languages.has(language) {
    fail error.not_found("the catalog doesn't have that language")
  }

  found
}

// A translation that the caller's team is being served.
pub check Served {
  pub readonly language: Text,
  pub readonly source: Source,
  pub readonly text: SavedAnswerText,
}

// The caller has to give the text that they saw, so that a late report can't remove its correction.
pub fn TeamMember.served(
  self,
  state: State,
  name: Str,
  language: Str,
  key: Str,
  text: Str,
) -> Served {
  source = error.found(@catalog_in(state, name, language).messages.get(key))
  if state.current_translation(language, source) is some(current) and current.text == text {
    return Served { language, source, text: current.text }
  }

  fail error.conflict("that translation isn't being served for that key", code: "not_served")
}

// A caller who translates into this language.
pub check Translator { pub readonly id: Text, pub readonly language: Text }

pub fn translator(state: State, member_id: Str, language: Str) -> Translator {
  claim succeeds == state.rights_of(member_id).languages.has(language)
  claim if succeeds { result.id == member_id and result.language == language }

  if not state.rights_of(member_id).languages.has(language) {
    fail error.forbidden("you don't translate into that language", code: "not_your_language")
  }

  Translator { id: member_id, language }
}

pub fn permit_reading_glossary(state: State, caller: SignedIn<Text>, language: Str) {
  if caller.role < admin_role { _ = translator(state, caller.id, language) }
  if not state.languages.has(language) { fail error.not_found() }
}

// A job that the caller holds.
pub check HeldJob { pub readonly id: Text, pub readonly job: Job }

pub fn Translator.held_job(self, state: State, id: Str) -> HeldJob {
  claim if succeeds {
    result.id == id
      and state.jobs.row(id) == result.job
      and result.job.language == @language
      and result.job.is_held_by(@id)
  }

  job = error.found(state.jobs.get(id))
  if job.language != @language { fail error.not_found() }
  if not job.is_held_by(@id) {
    fail error.conflict("you don't hold that job", code: "not_claimed")
  }

  HeldJob { id, job }
}
