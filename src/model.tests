// Runs generated steps on the server and on a plain model of the spec, and compares every catalog
// and queue after each. The model calls none of the server's code.
import json { Json }
import server/scenarios { TestClient }
import ./main { claim_job, grant, log_in, send_answer, with_server }

// There are few of each, so that steps often meet.
type Team = tax | housing
type Language = fr | pl

table Wording | context: Str | text: Str {
  button      | "button"     | "Open"
  status      | "status"     | "Open"
  reworded    | "button"     | "Open now"
  plural      | ""           | `{n, plural, other {# days}}`
}

type Step =
  | submit(Team, a: Wording, b: Wording?, has_polish: Bool)
  | delete(Team)
  | take_job(Language)
  | answer(Language)
  | take_and_answer(Language)
  | retract(Language, Wording)
  | set_french_many(Bool)

data Model {
  catalogs: Map<Team, (List<Language>, Map<Text, Wording>)> = Map(),
  answers: Map<(Language, Wording), Text> = Map(),
  held: Map<Language, (Text, Wording)> = Map(),
  french_has_many: Bool = false,
}

fn Model.needs_many(self, language: Language) -> Bool { language == :pl or @french_has_many }

fn Model.served(self, language: Language, wording: Wording) -> Text? {
  text = try @answers.get((language, wording))
  if wording == :plural and @needs_many(language) and not text.contains("many") {
    none
  } else {
    text
  }
}

fn Model.queue(self, language: Language) -> List<Wording> {
  Wording.all.filter(wording => {
    @served(language, wording) is none
      and @catalogs.any(
        (_, (languages, messages)) => languages.has(language) and messages.values().has(wording)
      )
  })
}

data Sent is Json { context: Text, text: Text }
data Submission is Json { languages: List<Text>, messages: Map<Text, Sent> }
data Fetched is Json { messages: Map<Text, Text>, missing: List<Text> }
data Queue is Json { jobs: List<Sent> }

fn Wording.sent(self) -> Sent { Sent { context: @context, text: @text } }

fn Model.run(edit self, client: TestClient, step: Step, serial: Int) {
  match step {
    :submit(team, a, b, has_polish) => {
      languages: List<Language> = if has_polish { [:fr, :pl] } else { [:fr] }
      var messages = Map<Text, Wording>()
      messages["a"] = a
      if b is some(wording) { messages["b"] = wording }
      body = json.encode(Submission {
        languages: languages.map(language => Text(language.name)),
        messages: Map.of_pairs(messages.map((key, wording) => (copy key, wording.sent()))),
      })

      status = if @catalogs.has(team) { 200 } else { 201 }
      expect client.put("/teams/{team.name}/catalogs/form", body).status() == status
      @catalogs[team] = (languages, messages)
    }
    :delete(team) => {
      status = if @catalogs.swap_remove(team) is none { 404 } else { 204 }
      expect client.delete("/teams/{team.name}/catalogs/form").status() == status
    }
    :take_job(language) => @take_job(client, language)
    :answer(language) => @answer(client, language, serial)
    :take_and_answer(language) => {
      @take_job(client, language)
      @answer(client, language, serial)
    }
    :retract(language, wording) => {
      status = if @answers.swap_remove((language, wording)) is none { 404 } else { 204 }
      path = "/languages/{language.name}/retractions"
      expect client.post(path, json.encode(wording.sent())).status() == status
    }
    :set_french_many(has_many) => {
      forms = if has_many { `["one","many","other"]` } else { `["one","other"]` }
      expect client.put("/languages/fr", `{"plural_forms":` + forms + `}`).status() == 200
      @french_has_many = has_many
    }
  }
}

fn Model.take_job(edit self, client: TestClient, language: Language) {
  reply = claim_job(client, language.name)
  if @queue(language).is_empty() {
    expect reply.status() == 204
    return
  }

  given = json.decode<Sent>(reply.body)
  wording = @queue(language).first_where(it => it.sent() == given) else panic("a needless job")
  @held[language] = (reply.text_at("id"), wording)
}

// Each answer has its own number, so that one can't be mistaken for another.
fn Model.answer(edit self, client: TestClient, language: Language, serial: Int) {
  (id, wording) = @held.swap_remove(language) else return
  more = if @needs_many(language) { `few {#} many {#}` } else { "" }
  text = if wording == :plural {
    "{serial} \{n, plural, one \{#} {more} other \{#}}"
  } else {
    "{serial}"
  }

  expect send_answer(client, id, text, language.name).status() == 204
  @answers[(language, wording)] = text
}

fn Model.compare(edit self, client: TestClient, language: Language) {
  waiting = @queue(language)
  jobs = json.decode<Queue>(client.get("/languages/{language.name}/jobs").body).jobs
  expect jobs.size == waiting.size and waiting.all(wording => jobs.has(wording.sent()))

  if @held.get(language) is some((id, wording)) and not waiting.has(wording) {
    expect send_answer(client, id, "too late", language.name).status() == 404
    _ = @held.swap_remove(language)
  }

  for team, (languages, messages) in @catalogs {
    if not languages.has(language) { continue }
    var expected = Fetched { messages: Map(), missing: [] }
    for key, wording in messages {
      match @served(language, wording) {
        some(text) => expected.messages[key] = text
        none => expected.missing.push(key)
      }
    }

    reply = client.get("/teams/{team.name}/catalogs/form/{language.name}")
    expect json.decode<Fetched>(reply.body) == expected
  }
}

test "catalogs and queues match a plain model" (steps: [Step; 30]) with scenarios {
  set_time_limit(120s)
  with_server(() => {
    grant("admin", teams: ["tax", "housing"], languages: ["fr", "pl"])
    client = log_in("admin")
    var model = Model {}
    for serial, step in steps {
      model.run(client, step, serial)
      for language in Language.all { model.compare(client, language) }
    }
  })
}
