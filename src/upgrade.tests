// Starts the server on rows that an earlier release accepted, and that no request could save today.
import server/members
import server/rules
import server/saved_state
import server/scenarios { TestClient }
import server/store
import ./catalog { Catalog, Source }
import ./language { Language }
import ./main {
  claim_job, french_form, join_team, join_translators, log_in, report, send_answer, send_retraction,
}
import ./state { Draft, Feedback, Job }
import ./texts { SavedSourceText }
import ./translation { Translation, unchecked }

with scenarios

// The server opens this as a State whose other tables are empty.
type Seed {
  languages: store.Table<Text, Language> = store.Table(),
  catalogs: store.Table<(Text, Text), Catalog> = store.Table(),
  jobs: store.Table<Text, Job> = store.Table(),
  translations: store.Table<(Text, Source), Translation> = store.Table(),
}

Seed is store.Tables

Seed is saved_state.Stored {
  keeps_members = true
  fn rules(_before: Seed, _after: Seed, edit _tx: saved_state.Tx) {}
}

const invisible = "\u{200b}"
const link = Source { text: `<a title="Home > Tax" href="/tax">Tax</a>` }

// Each is a key, its source and its translation.
const translated: List<(Text, SavedSourceText, Text)> = [
  ("pay", "Pay <script>go()</script>", "Payez <script>go()</script>"),
  ("send", "Send", invisible),
  ("gap", invisible, "Vide"),
]

fn Seed.fill(edit self, now: Moment) {
  @languages.put("fr", Language { plural_forms: [:one, :other] })
  var form = Catalog { revision: 1, languages: ["fr"] }
  for (key, text, answer) in translated {
    form.messages[key] = Source { text }
    @translations.put(("fr", Source { text }), unchecked(answer))
  }

  form.messages["link"] = link
  @catalogs.put(("tax", "form"), form)
  draft = Draft { author: "una", text: invisible, waived_terms: [] }
  feedback = Feedback { text: invisible, reason: invisible }
  @jobs.put("link", Job { language: "fr", source: link, queued_at: now, draft, feedback })
}

fn save_old_data() {
  database = saved_state.Database<Seed>.new()
  with saved_state.Store = database.open() {
    password = members.hash_password("marie@tax password", database)
    database.change(rules.no_caller(), (seed, tx) => {
      seed.fill(tx.now)
      _ = members.add_account(edit tx, "marie@tax", password, database)
    })

    database.close()
  }
}

fn seed_and_serve() -> u8 {
  save_old_data() catch e { panic("the old data wasn't saved: {e}") }
  main.main()
}

fn with_old_data(scene: fn(TestClient)) {
  settings = ["ADMIN_NAME=admin", "ADMIN_PASSWORD=admin password"]
  scenarios.run(seed_and_serve, settings: settings, () => scene(join_team("ann", "tax")))
}

test "old translations are still served, and an account with an @ can still log in" {
  with_old_data(ann => {
    for (key, _, answer) in translated {
      expect ann.get(french_form).text_at("messages.{key}") == answer
    }

    expect log_in("marie@tax").get("/me").text_at("name") == "marie@tax"
  })
}

test "an old job whose source is unsafe can be claimed, but not answered" {
  with_old_data(_ => {
    tim = join_translators("tim", ["fr"])
    job = claim_job(tim)
    expect job.text_at("draft.text") == invisible and job.text_at("feedback.reason") == invisible
    reply = send_answer(tim, job.text_at("id"), `<a title="Home > Impôts" href="/tax">Impôts</a>`)
    expect reply.status() == 422 and reply.text_at("problems.0.code") == "unsafe_markup"
  })
}

test "an old translation can be taken back, even if it or its source is invisible" {
  with_old_data(ann => {
    expect report(ann, "send", invisible).status() == 204
    expect send_retraction(log_in("admin"), invisible).status() == 204
    expect ann.get(french_form).json_at("missing") == `["send","gap","link"]`
  })
}
