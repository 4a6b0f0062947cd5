// The route by which an admin replaces a name in all of a language's translations.
import error
import json { Json }
import server/http { Request, Response, Staff }
import server/verbs { Verbs }
import ./catalog { Source }
import ./invariants { is_translated, Task }
import ./language { Language, Tag }
import ./state { database, State }
import ./texts { SavedAnswerText, SentFragment }
import ./translation { Translation }

pub fn add_routes(edit router: http.Router<Text>) {
  // One change edits them all, so that no form is served half of a renaming.
  router.with(http.Options { cpu: 20s }, group => {
    group.write("POST /languages/:language/replacements", replace_all)
  })
}

data Replacement is Json { find: SentFragment, replace: SentFragment }
  where find != replace, "find and replace must differ"

data Outcome is Json { replaced: Int, skipped: List<Source> }

fn replace_all(admin: Staff<Text>, request: Request, language: Tag, sent: Replacement) -> Response {
  database.write(request, admin, (state, _) => {
    // Each translation is as it was, or is one of that language's with `find` replaced.
    claim every task: Task {
      state.translations.row(task) == (old state).translations.row(task)
        or (task.0 == language
          and (old state).translations.row(task) is some(was)
          and was.text.contains(sent.find)
          and state.translations.row(task)?.text == was.text.replace(sent.find, sent.replace))
    }

    // Whatever was served still is, and revisions, drafts and the glossary stay as they are.
    claim every task: Task { is_translated(state, task) == is_translated(old state, task) }
    claim identical(state.catalogs, (old state).catalogs)
      and identical(state.jobs, (old state).jobs)
      and identical(state.glossary, (old state).glossary)

    if not state.languages.has(language) { fail error.not_found() }
    http.json_of(200, sent.apply(edit state, language))
  })
}

fn Replacement.apply(self, edit state: State, language: Str) -> Outcome {
  // This is what the proofs of `State.rules` need.
  claim every task: Task {
    identical(state.translations.row(task), (old state).translations.row(task))
      or (task.0 == language
        and (old state).translations.row(task) is some(was)
        and state.translations.row(task) is some(now)
        and state.languages.row(language) is some(configured)
        and not configured.needs_review
        and was.text.contains(@find)
        and now.text == was.text.replace(@find, @replace)
        and was.with_text(now.text, task.1) == now)
  }

  Plan { edits, skipped } = @plan(state, language)
  for (source, changed) in edits { state.translations.put((language, source), changed) }
  Outcome { replaced: edits.size, skipped }
}

// Both lists are in the table's order, which is by context and then by text.
data Plan { edits: List<(Source, Translation)> = [], skipped: List<Source> = [] }

fn Replacement.plan(self, state: State, language: Str) -> Plan {
  claim every it in result.edits {
    state.translations.row((language, it.0)) is some(saved)
      and saved.text.contains(@find)
      and @applied_to(saved, it.0, state.language(language)) == it.1
  }

  configured = state.language(language)
  var plan = Plan {}
  for row in state.translations.all().under(language) {
    saved = row.value()
    if not saved.text.contains(@find) { continue }
    (_, source) = row.key()
    match @applied_to(saved, source, configured) {
      some(changed) => plan.edits.push((source, changed))
      none => plan.skipped.push(source)
    }
  }

  plan
}

// Returns none if the translation has to be left as it is.
fn Replacement.applied_to(
  self,
  saved: Translation,
  source: Source,
  language: Language,
) -> Translation? {
  // Under review, a text is only accepted once two translators have sent it, and none sent this
  // one.
  if language.needs_review { return none }
  text = try SavedAnswerText.of(saved.text.replace(@find, @replace))
  saved.with_text(text, source)
}
