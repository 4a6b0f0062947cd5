// Helpers that run the real server on a simulated network, disk and clock, and the tests that cover
// all of its routes.
import json { Json }
import tasks
import server/access_test { Customer }
import server/request_search
import server/scenarios { Reply, TestClient, anonymous, as_user, power_loss, start }

// The paths of two teams' catalogs, and of the first one in French.
pub const tax_form = "/teams/tax/catalogs/form"
pub const home_form = "/teams/home/catalogs/form"
pub const french_form = "/teams/tax/catalogs/form/fr"

// Runs a scene on a server that has an admin, French and Polish.
pub fn with_server(scene: fn()) {
  scenarios.run(main, settings: ["ADMIN_NAME=admin", "ADMIN_PASSWORD=admin password"], () => {
    admin = log_in("admin")
    expect send_settings(admin, "fr", Settings {}).status() == 200
    expect send_settings(admin, "pl", polish).status() == 200
    scene()
  })
}

pub fn sign_up(name: Str) -> TestClient {
  as_user(name).with_login(anonymous().post("/join", "name={name}&password={name}+password", :form))
}

pub fn log_in(name: Str) -> TestClient {
  as_user(name)
    .with_login(anonymous().post("/login", "name={name}&password={name}+password", :form))
}

// What an admin sends to configure a language. The defaults suit French and German.
pub data Settings {
  plural_forms: List<Text> = ["one", "other"],
  wide_forms: List<Text>? = none,
  needs_review: Bool? = none,
}

pub Settings is Json

pub const polish = Settings { plural_forms: ["one", "few", "many", "other"] }
pub const ukrainian = Settings { ..polish, wide_forms: ["one"] }
pub const with_many = Settings { plural_forms: ["one", "many", "other"] }

pub fn send_settings(admin: TestClient, language: Str, sent: Settings) -> Reply {
  admin.put("/languages/{language}", json.encode(sent))
}

pub fn set_language(language: Str, sent: Settings) {
  expect send_settings(log_in("admin"), language, sent).status() == 200
}

// Replaces a person's rights.
pub fn grant(name: Str, teams: List<Text> = [], languages: List<Text> = []) {
  body = json.object().put("teams", teams).put("languages", languages).finish()
  expect log_in("admin").put("/people/{name}/rights", body).status() == 200
}

pub fn join_team(name: Str, team: Str) -> TestClient {
  member = sign_up(name)
  grant(name, teams: [team])
  member
}

pub fn join_translators(name: Str, languages: List<Text> = ["fr", "pl"]) -> TestClient {
  translator = sign_up(name)
  grant(name, languages: languages)
  translator
}

// Submits a catalog of keys and texts, none of which has a context.
pub fn submit_texts(
  member: TestClient,
  texts: [(Text, Text)],
  languages: List<Text> = ["fr"],
  path: Str = tax_form,
) -> Reply {
  var messages = json.object()
  for (key, text) in texts {
    messages = messages.object(key, json.object().put("text", text))
  }

  member.put(path, json.object().put("languages", languages).object("messages", messages).finish())
}

pub fn queued_texts(translator: TestClient, language: Str = "fr") -> List<Text> {
  reply = translator.get("/languages/{language}/jobs")
  List.filled_by(reply.int_at("total"), i => reply.text_at("jobs.{i}.text"))
}

pub fn claim_job(translator: TestClient, language: Str = "fr") -> Reply {
  translator.post("/languages/{language}/claim", "")
}

pub fn send_answer(translator: TestClient, id: Str, text: Str, language: Str = "fr") -> Reply {
  translator.post(
    "/languages/{language}/jobs/{id}/answer",
    json.object().put("text", text).finish(),
  )
}

// Claims the next job, which has to be for `source`, and answers it.
pub fn translate(translator: TestClient, source: Str, text: Str, language: Str = "fr") {
  job = claim_job(translator, language)
  expect job.text_at("text") == source
  expect send_answer(translator, job.text_at("id"), text, language).status() == 204
}

pub fn reject(translator: TestClient, id: Str, reason: Str, language: Str = "fr") -> Reply {
  body = json.object().put("reason", reason).finish()
  translator.post("/languages/{language}/jobs/{id}/reject", body)
}

// Reports a translation that's fetched from `path`.
pub fn report(
  member: TestClient,
  key: Str,
  translation: Str,
  reason: Str = "Wrong",
  path: Str = french_form,
) -> Reply {
  body = json.object().put("key", key).put("translation", translation).put("reason", reason)
  member.post("{path}/reports", body.finish())
}

// Retracts the French translation of a source that has no context.
pub fn send_retraction(admin: TestClient, source: Str) -> Reply {
  admin.post("/languages/fr/retractions", json.object().put("text", source).finish())
}

pub fn send_replacement(admin: TestClient, find: Str, by: Str, language: Str = "fr") -> Reply {
  body = json.object().put("find", find).put("replace", by)
  admin.post("/languages/{language}/replacements", body.finish())
}

// Sets a term in the French glossary.
pub fn add_term(term: Str, translations: List<Text>) {
  body = json.object().put("translations", translations).finish()
  expect log_in("admin").put("/languages/fr/glossary/{term.percent_encode()}", body).status() == 200
}

test "rights, catalogs, claims and translations outlast a power failure" with scenarios {
  with_server(() => {
    (ann, tim, uma) = (join_team("ann", "tax"), join_translators("tim"), join_translators("uma"))
    _ = submit_texts(ann, [("a", "Name"), ("b", "Age")])
    translate(tim, "Name", "Nom")
    id = claim_job(tim).text_at("id")

    power_loss()
    start([])
    expect claim_job(uma).status() == 204
    expect send_answer(tim, id, "Âge").status() == 204
    expect ann.get(french_form).json_at("messages") == `{"a":"Nom","b":"Âge"}`
  })
}

// This runs many times, with the requests in each order, and with a crash, a power loss or a
// full disk at each write.
test "whatever fails while a rewording races two answers, nothing stale is served or lost"
    with scenarios {
  set_time_limit(120s)
  with_server(() => {
    (ann, tim, uma) = (join_team("ann", "tax"), join_translators("tim"), join_translators("uma"))
    _ = submit_texts(ann, [("due", "May"), ("name", "Name")])
    (may, name) = (claim_job(tim).text_at("id"), claim_job(uma).text_at("id"))
    replies = simulate(() => tasks.map_index(3, i => match i {
      0 => submit_texts(ann, [("due", "June"), ("name", "Name")])
      1 => send_answer(tim, may, "mai")
      else => send_answer(uma, name, "Nom")
    }))

    fetched = ann.get(french_form)
    if replies[0].end is :status(200) { expect fetched.int_at("revision") == 2 }
    if replies[2].end is :status(204) { expect fetched.text_at("messages.name") == "Nom" }
    if fetched.int_at("revision") == 2 { expect not fetched.body.contains(`"mai"`) }
    expect tim.get("/languages/fr/jobs").int_at("total") == fetched.int_at("missing.size")
  })
}

test "an answer that's sent again under its idempotency key gets the first reply" with scenarios {
  with_server(() => {
    _ = submit_texts(join_team("ann", "tax"), [("a", "Name")])
    tim = join_translators("tim")
    id = claim_job(tim).text_at("id")
    for _ in 0..2 {
      expect send_answer(tim.with_header("idempotency-key", "k"), id, "Nom").status() == 204
    }
  })
}

// Makes a team for the access test and the request search. They copy the requests that they can't
// make up, so this sends one that works to each such route.
fn set_up_customer(name: Str) -> Customer {
  (member, spare) = (join_team(name, name), join_team("{name}-spare", name))
  (admin, translator) = (log_in("admin"), join_translators("{name}-translator"))
  reviewer = join_translators("{name}-reviewer")

  // A leak is recognized by the team's name, so that's in the path and in each key and text.
  form = "/teams/{name}/catalogs/{name}-form"
  texts: List<(Text, Text)> = [
    ("{name}.title", "Form of {name}"),
    ("{name}.help", "Help for {name}"),
  ]
  expect submit_texts(member, texts, ["fr", "pl"], form).status() == 201

  // The spare will leave the team, and must then lose what they can reach now.
  expect spare.get("{form}/fr").status() == 200

  // The glossary and a fetch need something to show.
  add_term("form", ["form", "formulaire"])
  for _ in texts {
    job = claim_job(translator)
    expect send_answer(translator, job.text_at("id"), "Le {job.text_at("text")}").status() == 204
  }

  // A report has to quote what's served. That's then put back, so that a copy of it works too.
  for at, (key, text) in texts {
    expect report([spare, member][at], key, "Le {text}", path: "{form}/fr").status() == 204
    translate(translator, text, "Le {text}")
  }

  // A replacement has to find something. The second undoes the first, for those reports' sake.
  for (find, by) in [("Le ", "La "), ("La ", "Le ")] {
    expect send_replacement(admin, find, by).int_at("replaced") >= texts.size
  }

  send_each_plural_form(admin)
  use_each_job_route(admin, translator, reviewer)

  no_rights = `{"teams":[],"languages":[]}`
  Customer {
    people: [member],
    staff: [admin, translator, reviewer],
    leavers: [(spare, admin.new_request("PUT", "/people/{name}-spare/rights", no_rights))],
    staff_only: [
      "PUT /languages/*", "/people/*", "/languages/:language/glossary/*",
      "/languages/:language/retractions", "/languages/:language/jobs/*",
      "/languages/:language/claim", "/languages/:language/replacements",
    ],
  }
}

// The access test wants a request that works with each form, both as a plural form and as a wide
// one.
fn send_each_plural_form(admin: TestClient) {
  for wide in ["zero", "one", "two", "one two"] {
    wide_forms = wide.words().map(form => Text(form))
    welsh = Settings { plural_forms: ["other", "zero", "one", "two"], wide_forms }
    expect send_settings(admin, "cy", welsh).status() == 200
  }

  for form in ["one", "two", "few", "many"] {
    expect send_settings(admin, "cy", Settings { plural_forms: [form, "other"] }).status() == 200
  }
}

// Uses the Polish jobs, so that the French translations stay as they are.
fn use_each_job_route(admin: TestClient, translator: TestClient, reviewer: TestClient) {
  // A release needs a job that's held.
  given_up = claim_job(translator, "pl").text_at("id")
  expect translator.post("/languages/pl/jobs/{given_up}/release", "").status() == 204

  // A rejection and an approval each need another translator's draft.
  expect send_settings(admin, "pl", Settings { ..polish, needs_review: true }).status() == 200
  rejected = claim_job(translator, "pl").text_at("id")
  expect send_answer(translator, rejected, "Źle", "pl").status() == 202
  expect claim_job(reviewer, "pl").text_at("id") == rejected
  expect reject(reviewer, rejected, "Wrong", "pl").status() == 204

  wrong = claim_job(translator, "pl")
  expect send_answer(translator, wrong.text_at("id"), "Źle", "pl").status() == 202
  translate(reviewer, wrong.text_at("text"), "Źle", "pl")
  expect send_settings(admin, "pl", Settings { ..polish, needs_review: false }).status() == 200

  // A retraction has to name a source that's translated.
  source = json.object().put("text", wrong.text_at("text")).put("context", wrong.text_at("context"))
  expect admin.post("/languages/pl/retractions", source.finish()).status() == 204
}

test "each route keeps teams apart" with scenarios {
  set_time_limit(5m)

  // The queue is every team's, so a translator is rightly handed any team's text.
  access_test.run(with_server, set_up_customer, [:shared_reply("POST /languages/:language/claim")])
}

fn replies_to(outsider: TestClient) -> List<(Int, Text)> {
  paths = [
    "/me", "/people", "/languages", "/languages/fr/jobs", "/languages/fr/glossary",
    "/teams/tax/catalogs", "/teams/tax/catalogs/fraud/fr", "/teams/tax/catalogs/fraud/pl",
    "/teams/housing/catalogs", "/teams/housing/catalogs?limit=1", "/teams/housing/catalogs/form/fr",
    "/teams/housing/catalogs/fraud/fr",
  ]

  fraud = "/teams/tax/catalogs/fraud"
  writes = [
    submit_texts(outsider, [("a", `{`)], ["fr"], fraud),
    outsider.delete(fraud),
    report(outsider, "suspect", "Nom", path: "{fraud}/fr"),
    report(outsider, "fine", "Âge", path: "{fraud}/fr"),
  ]

  (paths.map(path => outsider.get(path)) + writes).map(
    reply => (Int(reply.status()), copy reply.body)
  )
}

// Its texts are in the queue already, since translators may see those.
test "nobody outside a team can tell that it has a catalog, or what its keys are" with scenarios {
  with_server(() => {
    (ann, bo, tim) = (join_team("ann", "tax"), join_team("bo", "housing"), join_translators("tim"))
    texts: List<(Text, Text)> = [("a", "Name"), ("b", "Age")]
    _ = submit_texts(bo, texts, ["fr"], "/teams/housing/catalogs/form")
    translate(tim, "Name", "Nom")

    outsiders = [bo, tim, log_in("admin"), anonymous()]
    before = outsiders.map(outsider => replies_to(outsider))
    secret: List<(Text, Text)> = [("suspect", "Name"), ("fine", "Age")]
    expect submit_texts(ann, secret, ["fr"], "/teams/tax/catalogs/fraud").status() == 201
    expect outsiders.map(outsider => replies_to(outsider)) == before
  })
}

// This sends thousands of generated requests, and fails if one breaks a rule in state.stet, causes
// a panic or gets a 500.
test "no sequence of requests breaks a rule" (seed: request_search.Seed) with scenarios {
  request_search.run(with_server, seed, set_up_customer)
}
