// The routes that keep a language's glossary, and the search for its terms in a message.
import error
import json { Json }
import server/http { Request, Response, SignedIn, Staff }
import server/verbs { Verbs }
import ./access
import ./language { Tag }
import ./message { Message }
import ./paging { Paging }
import ./state { database, State, Term }
import ./words

pub fn add_routes(edit router: http.Router<Text>) {
  router.read("GET /languages/:language/glossary", list)
  router.write("PUT /languages/:language/glossary/:term", set_term)
  router.write("DELETE /languages/:language/glossary/:term", delete_term)
}

pub data TermView { term: Text, translations: List<Text> }
pub TermView is Json

pub fn view(term: Term) -> TermView {
  TermView { term: term.spelling, translations: term.translations }
}

// Returns the terms that a source has as whole words, in the order that they first appear.
pub fn required_terms(state: State, language: Str, source: Message) -> List<Term> {
  text = words.of_message(source)
  var found = List<Term>()
  for word in Set.of(text.words().list()) {
    // ! sorts just after a space, so these are the terms whose first word is this one.
    for row in state.glossary.all().from((language, word)).before((language, "{word}!")) {
      if text.contains(" {row.key().1} ") { found.push(row.value()) }
    }
  }

  found
}

// Returns the terms that an answer neither uses nor waives. A translation may be part of a longer
// word, since some languages make compounds, and some have no spaces.
pub fn unused_terms(required: [Term], answer: Message, waived: [Text]) -> List<Term> {
  text = words.with_one_i(words.of_message(answer))
  waived_words = Set.of(waived.map(term => words.normalize(term)))
  required.filter(term => {
    not waived_words.has(words.normalize(term.spelling))
      and not term.translations.any(
        phrase => text.contains(words.with_one_i(words.normalize(phrase)))
      )
  })
}

data TermPage { terms: List<TermView>, next: Text? }
TermPage is Json { writes_null = true }

fn list(caller: SignedIn<Text>, request: Request, language: Tag, paging: Paging) -> TermPage {
  database.read(request, state => {
    access.permit_reading_glossary(state, caller, language)
    rows = state.glossary.all().under(language)
    page = rows.page(paging.from, paging.limit, (_, term) => view(term))
    TermPage { terms: page.items, next: page.next }
  })
}

type Phrase = Text
  where it.size <= 200 and words.normalize(it) != "", "must be up to 200 bytes, and have a word"

type Phrases = List<Phrase> where 1 <= it.size <= 50, "must have 1 to 50 translations"
data NewTerm is Json { translations: Phrases }

fn set_term(
  admin: Staff<Text>,
  request: Request,
  language: Tag,
  term: Phrase,
  sent: NewTerm,
) -> Response {
  saved = Term { spelling: term, translations: sent.translations.map(phrase => Text(phrase)) }
  database.write(request, admin, (state, _) => {
    if not state.languages.has(language) { fail error.not_found() }
    state.glossary.put((language, words.normalize(term)), saved)
    http.json_of(200, view(saved))
  })
}

fn delete_term(admin: Staff<Text>, request: Request, language: Tag, term: Phrase) -> Response {
  key = words.normalize(term)
  database.write(request, admin, (state, _) => {
    if not state.glossary.has((language, key)) { fail error.not_found() }
    state.glossary.remove((language, key))
    http.empty(204)
  })
}
