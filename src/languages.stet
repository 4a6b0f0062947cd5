// The routes that configure languages.
import error
import json { Json }
import server/http { Request, Response, SignedIn, Staff }
import server/verbs { Verbs }
import ./language { Language, PluralForm, small_forms, Tag }
import ./queue
import ./state { database }

pub fn add_routes(edit router: http.Router<Text>) {
  router.read("GET /languages", list)

  // A new plural form may put every one of the language's plurals back in the queue.
  router.with(
    http.Options { cpu: 20s },
    group => group.write("PUT /languages/:language", configure),
  )
}

data LanguageView is Json {
  language: Text,
  plural_forms: List<PluralForm>,
  wide_forms: List<PluralForm>,
  needs_review: Bool,
}

fn view(tag: Str, language: Language) -> LanguageView {
  LanguageView {
    language: tag,
    plural_forms: language.plural_forms,
    wide_forms: language.wide_forms,
    needs_review: language.needs_review,
  }
}

data LanguageList is Json { languages: List<LanguageView> }

fn list(_: SignedIn<Text>, request: Request) -> LanguageList {
  database.read(request, state => LanguageList {
    languages: state.languages.all().map(row => view(row.key(), row.value())),
  })
}

type PluralForms = List<PluralForm> where it.has(:other), "must include other"

// If `needs_review` is left out, it stays as it was.
data LanguageSettings {
  plural_forms: PluralForms,
  wide_forms: List<PluralForm> = [],
  needs_review: Bool?,
}
  where wide_forms.all(form => small_forms.has(form) and plural_forms.has(form)),
    "wide_forms may only have the language's zero, one and two"

LanguageSettings is Json { null_is_none = false }

fn configure(
  admin: Staff<Text>,
  request: Request,
  language: Tag,
  wanted: LanguageSettings,
) -> Response {
  database.write(request, admin, (state, tx) => {
    // Otherwise pt-br and pt-BR would be two languages, each with its own queue.
    if state.languages.all()
        .keys()
        .any(tag => tag != language and tag.equals_no_case_ascii(language)) {
      fail error.conflict("that language exists with other capitals", code: "other_spelling")
    }

    configured = Language {
      plural_forms: PluralForm.all.filter(form => wanted.plural_forms.has(form)),
      wide_forms: PluralForm.all.filter(form => wanted.wide_forms.has(form)),
      needs_review: wanted.needs_review else state.languages.get(language)?.needs_review else false,
    }

    queue.set_language(edit state, edit tx, language, configured)
    http.json_of(200, view(language, configured))
  })
}
