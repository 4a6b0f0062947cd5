// The route by which an admin replaces a name in all of a language's translations.
import error
import json { Json }
import server/http { Request, Response, Staff }
import server/verbs { Verbs }
import ./catalog { is_visible_text, Source }
import ./language { Language, Tag }
import ./state { database, State }
import ./translation { AnswerText, Translation }

pub fn add_routes(edit router: http.Router<Text>) {
  // One change edits them all, so that no form is served half of a renaming.
  router.with(http.Options { cpu: 20s }, group => {
    group.write("POST /languages/:language/replacements", replace_all)
  })
}

type Fragment = Text
  where it.size <= 200 and is_visible_text(it), "must be up to 200 bytes of visible text"

data Replacement is Json { find: Fragment, replace: Fragment }
  where find != replace, "find and replace must differ"

data Outcome is Json { replaced: Int = 0, skipped: List<Source> = [] }

fn replace_all(admin: Staff<Text>, request: Request, language: Tag, sent: Replacement) -> Response {
  database.write(request, admin, (state, _) => {
    if not state.languages.has(language) { fail error.not_found() }
    http.json_of(200, sent.apply(edit state, language))
  })
}

fn Replacement.apply(self, edit state: State, language: Str) -> Outcome {
  configured = state.language(language)
  var outcome = Outcome {}
  for source in sources_holding(state, language, @find) {
    saved = state.translations.get((language, source)) else panic("it was just found")
    match @applied_to(saved, source, configured) {
      some(changed) => {
        state.translations.put((language, source), changed)
        outcome.replaced += 1
      }
      none => outcome.skipped.push(source)
    }
  }

  outcome
}

// Returns the sources whose translations hold `part`, in order of context and then of text.
fn sources_holding(state: State, language: Str, part: Str) -> List<Source> {
  var found = List<Source>()
  for row in state.translations.all().under(language) {
    if row.value().text.contains(part) { found.push(row.key().1) }
  }

  found
}

// Returns none if the translation has to be left as it is.
fn Replacement.applied_to(
  self,
  saved: Translation,
  source: Source,
  language: Language,
) -> Translation? {
  // Under review, a text is only accepted once two translators have sent it, and none sent this
  // one.
  if language.needs_review { return none }
  text = try AnswerText.of(saved.text.replace(@find, @replace))
  saved.with_text(text, source, language)
}
