// Replaces a name in 20,000 translations through the built server.
import exec
import json { Json }
import web
import server/rules
import server/saved_state
import server/store
import /src/catalog { Source }
import /src/language { Language }
import /src/texts { SavedAnswerText, SavedSourceText }
import /src/translation { Translation }
import ./run { send, set_up, start }

const count = 20_000

// Each claim searches the earlier translations, so making these through the routes would take a
// quarter of an hour. The server opens this as a State whose other tables are empty.
type Seed { translations: store.Table<(Text, Source), Translation> = store.Table() }
Seed is store.Tables

Seed is saved_state.Stored {
  fn rules(_before: Seed, _after: Seed, edit _tx: saved_state.Tx) {}
}

fn source_text(at: Int) -> SavedSourceText {
  "\{name}, you have \{n, plural, one \{# day} other \{# days}} to send form {at} to the "
    + "<b>job centre</b>, or your payments may stop."
}

fn answer_text(at: Int, agency: Str) -> SavedAnswerText {
  "\{name}, il vous reste \{n, plural, one \{# jour} other \{# jours}} pour envoyer le formulaire "
    + "{at} à <b>{agency}</b>, faute de quoi vos versements pourront être interrompus."
}

fn save_translations() {
  database = saved_state.Database<Seed>.new()
  with saved_state.Store = database.open() {
    database.change(
      rules.no_caller(),
      (seed, tx) => for at in 0..count {
        (source, french) = (Source { text: source_text(at) }, Language { plural_forms: [:other] })
        accepted = translation.accept(source, answer_text(at, "Pôle emploi"), french, "tim", tx.now)
        seed.translations.put(("fr", source), accepted)
      },
    )

    database.close()
  }
}

data Skipped is Json { text: Text }
data Outcome is Json { replaced: Int, skipped: List<Skipped> }
data Fetched is Json { messages: Map<Text, Text> }

// Returns how many were replaced, and how many were skipped.
fn replace_all(api: web.Client, find: Str, by: Str) -> (Int, Int) {
  body = json.object().put("find", find).put("replace", by).finish()
  began = Clock.monotonic()
  outcome = send(api, "POST", "/languages/fr/replacements", body).parse_json<Outcome>()
  Log.line("a replacement took {Clock.monotonic() - began}")
  (outcome.replaced, outcome.skipped.size)
}

fn main() {
  save_translations()
  var server = start()
  api = set_up(["fr"])
  if replace_all(api, "Pôle emploi", "France Travail") != (count, 0) { panic("a name was left") }
  if replace_all(api, "b>", "i>") != (0, count) { panic("a tag was changed") }
  if replace_all(api, "Travail", `Travail ({name})`) != (0, count) { panic("a value was added") }

  // This is the most work, since each one's quotations have to be compared with its source's.
  if replace_all(api, "Travail", `Travail '{}'`) != (count, 0) { panic("a name was left") }

  _ = exec.stop(server, :kill, 0s)
  server = start()
  var messages = json.object()
  for at in 0..count by 10 {
    messages = messages.object("{at}", json.object().put("text", source_text(at)))
  }

  catalog = json.object().put("languages", ["fr"]).object("messages", messages).finish()
  _ = send(api, "PUT", "/teams/tax/catalogs/large", catalog)
  fetched = api.get_json<Fetched>("/teams/tax/catalogs/large/fr")
  for at in 0..count by 10 {
    if fetched.messages.get("{at}") != answer_text(at, `France Travail '{}'`) {
      panic("a replacement is lost")
    }
  }

  if exec.stop(server, :term, 30s) is not :exited(0) { panic("the server didn't stop cleanly") }
}
