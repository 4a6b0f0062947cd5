// Puts a catalog together in one language.
import json { Json }
import ./access
import ./catalog { Catalog }
import ./invariants { has_job, is_drafted, is_translated, is_valid }
import ./state { State }

// `in_review` are the missing keys whose jobs have drafts.
pub data Fetched {
  language: Text,
  revision: Int,
  messages: Map<Text, Text>,
  missing: List<Text>,
  in_review: List<Text>,
}

pub Fetched is Json

pub fn fetch(state: State, member_id: Str, team: Str, name: Str, language: Str) -> Fetched {
  claim succeeds
    == (state.rights_of(member_id).teams.has(team)
      and state.catalogs.row((team, name)) is some(saved)
      and saved.languages.has(language))

  // It's the saved catalog, as `assemble` puts it together.
  claim if succeeds {
    state.catalogs.row((team, name)) is some(saved)
      and result.language == language
      and result.revision == saved.revision
      and identical(result.messages, assemble(state, saved, language).messages)
      and result.missing == assemble(state, saved, language).missing
      and result.in_review == assemble(state, saved, language).in_review
  }

  // Each message is either served and has no job, or is missing and has one.
  claim if succeeds and is_valid(state) and state.catalogs.row((team, name)) is some(saved) {
    every key, source in saved.messages {
      result.missing.has(key) == has_job(state, (language, source))
        and result.messages.has(key) != result.missing.has(key)
    }
  }

  wanted = access.team_member(state, member_id, team).catalog_in(state, name, language)
  Translated { messages, missing, in_review } = assemble(state, wanted, language)
  Fetched { language, revision: wanted.revision, messages, missing, in_review }
}

// Each of the catalog's keys is in either `messages` or `missing`.
data Translated { messages: Map<Text, Text>, missing: List<Text>, in_review: List<Text> }

// Nothing is stored under a message's key, so nothing can be left over from its older wording.
fn assemble(state: State, wanted: Catalog, language: Str) -> Translated {
  // Whatever is served is the translation of the key's wording and context as they are now.
  claim every key, text in result.messages {
    wanted.messages.get(key) is some(source)
      and is_translated(state, (language, source))
      and state.translations.row((language, source)) is some(saved)
      and saved.text == text
  }

  // No message is left out, and only an untranslated one is called missing.
  claim every key, _ in wanted.messages { result.messages.has(key) or result.missing.has(key) }
  claim every key in result.missing {
    wanted.messages.get(key) is some(source) and not is_translated(state, (language, source))
  }

  // The keys in review are just the missing ones that have a draft.
  claim every key in result.in_review { result.missing.has(key) }
  claim every key, source in wanted.messages {
    result.in_review.has(key) == (result.missing.has(key) and is_drafted(state, (language, source)))
  }

  // Where there's none, this saves a lookup for each missing key.
  has_any_draft = state.has_any_draft(language)
  var messages = Map<Text, Text>(), missing = List<Text>(), in_review = List<Text>()
  for key, source in wanted.messages {
    match state.current_translation(language, source) {
      some(found) => messages[key] = found.text
      none => {
        missing.push(key)
        if has_any_draft and state.has_draft(language, source) { in_review.push(key) }
      }
    }
  }

  Translated { messages, missing, in_review }
}
