// Runs generated steps on the server and on a plain model of the spec, and compares every catalog
// and queue after each. The model calls none of the server's code.
import json { Json }
import server/scenarios { TestClient, minute, wait }
import ./main {
  claim_job, grant, join_translators, log_in, reject, report, send_answer, send_replacement,
  send_settings, Settings, with_many, with_server,
}

// There are few of each, so that steps often meet.
type Team = tax | housing
type Language = fr | pl
type Person = tim | uma | val

table Wording | context: Str | text: Str {
  button      | "button"     | "Open"
  status      | "status"     | "Open"
  reworded    | "button"     | "Open now"
  plural      | ""           | `{n, plural, other {# days}}`
}

table Edit   | find: Str | replace: Str {
  number     | "1"       | "21"
  lose_count | "#"       | "some"
  add_many   | "other"   | `many {#} other`
}

type Step =
  | submit(Team, a: Wording, b: Wording?, has_polish: Bool)
  | delete(Team)
  | take_job(Person, Language)
  | all_take_jobs(Language)
  | answer(Person, Language)
  | take_and_answer(Person, Language)
  | release(Person, Language)
  | wait_40_minutes
  | set_barred(Person, Language?)
  | retract(Language, Wording)
  | set_french_many(Bool)
  | set_review(Language, Bool)
  | take_and_agree(Person, Language)
  | take_and_reject(Person, Language)
  | reject(Person, Language)
  | report(Team, Language, is_late: Bool)
  | replace(Language, Edit)

data Feedback is Json { text: Text, reason: Text }

// `holder` has the minute at which their hour is up.
data Job {
  id: Text,
  wording: Wording,
  holder: (Person, Int)? = none,
  draft: (Person, Text)? = none,
  feedback: Feedback? = none,
  is_urgent: Bool = false,
}

fn Job.is_held_by(self, person: Person) -> Bool { @holder is some((who, _)) and who == person }
fn Job.is_claimed(self, minutes: Int) -> Bool { @holder is some((_, until)) and minutes < until }

data Model {
  admin: TestClient,  // who is also in both teams, and can see both queues
  translators: List<TestClient>,
  minutes: Int = 0,
  catalogs: Map<Team, (List<Language>, Map<Text, Wording>)> = Map(),
  answers: Map<(Language, Wording), Text> = Map(),
  jobs: Map<Language, List<Job>> =
    Map.of_pairs([(Language.fr, List<Job>()), (Language.pl, List<Job>())]),
  // The id of the job that each was last given, which may no longer be theirs.
  last_given: Map<(Person, Language), Text> = Map(),
  barred: Map<Person, Language?> = Map(),
  french_has_many: Bool = false,
  under_review: Set<Language> = Set(),
}

fn Model.needs_many(self, language: Language) -> Bool { language == :pl or @french_has_many }

fn Model.served(self, language: Language, wording: Wording) -> Text? {
  text = try @answers.get((language, wording))
  if @lacks_form(language, wording, text) { none } else { text }
}

fn Model.lacks_form(self, language: Language, wording: Wording, text: Str) -> Bool {
  wording == :plural and @needs_many(language) and not text.contains("many")
}

fn Model.queue(self, language: Language) -> List<Wording> {
  Wording.all.filter(wording => {
    @served(language, wording) is none
      and @catalogs.any(
        (_, (languages, messages)) => languages.has(language) and messages.values().has(wording)
      )
  })
}

data Sent is Json { context: Text, text: Text }
data Submission is Json { languages: List<Text>, messages: Map<Text, Sent> }
data Fetched is Json { messages: Map<Text, Text>, missing: List<Text>, in_review: List<Text> }
data Listed is Json { id: Text, context: Text, text: Text, is_claimed: Bool, has_draft: Bool }
data Draft is Json { text: Text }
data Claimed is Json { draft: Draft?, feedback: Feedback? }
data Replaced is Json { replaced: Int, skipped: List<Sent> }
data Queue is Json { jobs: List<Listed> }

fn Wording.sent(self) -> Sent { Sent { context: @context, text: @text } }

fn Model.run(edit self, step: Step, serial: Int) {
  match step {
    :submit(team, a, b, has_polish) => {
      languages: List<Language> = if has_polish { [:fr, :pl] } else { [:fr] }
      var messages = Map<Text, Wording>()
      messages["a"] = a
      if b is some(wording) { messages["b"] = wording }
      body = json.encode(Submission {
        languages: languages.map(language => Text(language.name)),
        messages: Map.of_pairs(messages.map((key, wording) => (copy key, wording.sent()))),
      })

      status = if @catalogs.has(team) { 200 } else { 201 }
      expect @admin.put("/teams/{team.name}/catalogs/form", body).status() == status
      @catalogs[team] = (languages, messages)
    }
    :delete(team) => {
      status = if @catalogs.swap_remove(team) is none { 404 } else { 204 }
      expect @admin.delete("/teams/{team.name}/catalogs/form").status() == status
    }
    :take_job(person, language) => @take_job(person, language)
    :all_take_jobs(language) => for person in Person.all { @take_job(person, language) }
    :answer(person, language) => @answer(person, language, serial)
    :take_and_answer(person, language) => {
      @take_job(person, language)
      @answer(person, language, serial)
    }
    :release(person, language) => @release(person, language)
    :wait_40_minutes => {
      wait(40 * minute)
      @minutes += 40
    }
    :set_barred(person, barred) => {
      languages = Language.all.filter(it => it != barred).map(it => Text(it.name))
      rights = json.object().put("teams", List<Text>()).put("languages", languages).finish()
      expect @admin.put("/people/{person.name}/rights", rights).status() == 200
      @barred[person] = barred
      if barred is some(language) { @give_back(person, language) }
    }
    :retract(language, wording) => {
      status = if @answers.swap_remove((language, wording)) is none { 404 } else { 204 }
      path = "/languages/{language.name}/retractions"
      expect @admin.post(path, json.encode(wording.sent())).status() == status
    }
    :set_french_many(has_many) => {
      settings = if has_many { with_many } else { Settings {} }
      expect send_settings(@admin, "fr", settings).status() == 200
      @french_has_many = has_many
    }
    :set_review(language, needs_review) => @set_review(language, needs_review)
    :take_and_agree(person, language) => {
      @take_job(person, language)
      @answer(person, language, serial, repeats_draft: true)
    }
    :take_and_reject(person, language) => {
      @take_job(person, language)
      @reject(person, language, serial)
    }
    :reject(person, language) => @reject(person, language, serial)
    :report(team, language, is_late) => @report(team, language, is_late, serial)
    :replace(language, change) => @replace(language, change)
  }
}

fn Model.set_review(edit self, language: Language, needs_review: Bool) {
  var forms: List<Text> = ["one", "other"]
  if language == :pl { forms.push("few") }
  if @needs_many(language) { forms.push("many") }
  settings = Settings { plural_forms: forms, needs_review }
  expect send_settings(@admin, language.name, settings).status() == 200
  @under_review.retain(it => it != language)
  if needs_review { @under_review.add(language) }
}

fn Model.may_take(self, person: Person, language: Language, job: Job) -> Bool {
  is_own_draft = job.draft is some((author, _)) and author == person
  not job.is_claimed(@minutes) and not (is_own_draft and @under_review.has(language))
}

fn Model.is_barred(self, person: Person, language: Language) -> Bool {
  @barred.get(person) is some(some(barred)) and barred == language
}

fn Model.take_job(edit self, person: Person, language: Language) {
  reply = claim_job(@translators[Int(person)], language.name)
  if @is_barred(person, language) {
    expect reply.status() == 403
    return
  }

  at = (@jobs[language].find_where(job => job.is_held_by(person))
      else @jobs[language].find_where(job => @may_take(person, language, job))) else {
    expect reply.status() == 204
    return
  }

  edit job = @jobs[language][at]
  expect reply.text_at("id") == job.id and json.decode<Sent>(reply.body) == job.wording.sent()
  claimed = json.decode<Claimed>(reply.body)
  expect claimed.draft?.text == job.draft?.1 and claimed.feedback == job.feedback
  job.holder = (person, @minutes + 60)
  @last_given[(person, language)] = job.id
}

// Returns the status that an answer to this job, or its release, should get.
fn Model.status_for(self, person: Person, language: Language, id: Str) -> Int {
  if @is_barred(person, language) { return 403 }
  job = @jobs[language].first_where(it => it.id == id) else return 404
  if job.is_held_by(person) { 204 } else { 409 }
}

// Someone who has never had a job tries the first in the queue.
fn Model.job_to_try(self, person: Person, language: Language) -> Text? {
  @last_given.get((person, language)) else @jobs[language].first()?.id
}

// Each answer has its own number, so that one can't be mistaken for another.
fn Model.answer(
  edit self,
  person: Person,
  language: Language,
  serial: Int,
  repeats_draft: Bool = false,
) {
  id = @job_to_try(person, language) else return
  wording = @jobs[language].first_where(it => it.id == id)?.wording else Wording.button
  more = if @needs_many(language) { `few {#} many {#}` } else { "" }
  draft = copy @jobs[language].first_where(it => it.id == id)?.draft
  text = if repeats_draft and draft is some((_, drafted)) {
    copy drafted
  } else if wording == :plural {
    "{serial} \{n, plural, one \{#} {more} other \{#}}"
  } else {
    "{serial}"
  }

  var status = @status_for(person, language, id)
  if status == 204 and @lacks_form(language, wording, text) { status = 422 }
  is_seconded = draft is some((author, drafted)) and author != person and drafted == text
  if status == 204 and @under_review.has(language) and not is_seconded { status = 202 }

  expect send_answer(@translators[Int(person)], id, text, language.name).status() == status
  if status == 204 { @answers[(language, wording)] = text }
  if status == 202 {
    edit job = @jobs[language].first_where(it => it.id == id) else panic("a held job is queued")
    job.draft = (person, text)
    job.holder = none
  }
}

fn Model.reject(edit self, person: Person, language: Language, serial: Int) {
  id = @job_to_try(person, language) else return
  reason = "rejection {serial}"
  reply = reject(@translators[Int(person)], id, reason, language.name)
  status = @status_for(person, language, id)
  if status != 204 {
    expect reply.status() == status
    return
  }

  edit job = @jobs[language].first_where(it => it.id == id) else panic("a held job is queued")
  (_, text) = job.draft.take() else {
    expect reply.status() == 409 and reply.text_at("error") == "no_draft"
    return
  }

  expect reply.status() == 204
  job.feedback = Feedback { text, reason }
  @give_back(person, language)
}

// Reports the last answer that was accepted for the key a, or if it's late, some other text.
fn Model.report(edit self, team: Team, language: Language, is_late: Bool, serial: Int) {
  (languages, messages) = copy (@catalogs.get(team) else ([], Map()))
  wording = messages.get("a") else Wording.button
  text = if is_late { "earlier" } else { copy (@answers.get((language, wording)) else "none") }
  (path, reason) = ("/teams/{team.name}/catalogs/form/{language.name}", "report {serial}")
  status = if not languages.has(language) {
    404
  } else if @served(language, wording) == text {
    204
  } else {
    409
  }

  expect report(@admin, "a", text, reason, path).status() == status
  if status != 204 { return }

  _ = @answers.swap_remove((language, wording))
  place = @jobs[language].count(job => job.is_urgent)
  id = @admin.get("/languages/{language.name}/jobs").text_at("jobs.{place}.id")
  feedback = Feedback { text, reason }
  @jobs[language].insert(place, Job { id, wording, feedback, is_urgent: true })
}

// Only the plural's answer has a # or a branch, so nothing else is skipped unless it needs review.
fn Model.replace(edit self, language: Language, change: Edit) {
  var expected = Replaced { replaced: 0, skipped: [] }
  for wording in Wording.all.sorted_by(it => (it.context, it.text)) {
    text = copy (@answers.get((language, wording)) else continue)
    if not text.contains(change.find) { continue }
    changes_only_words = match change {
      :number => true
      :lose_count | :add_many => false
    }

    if changes_only_words and not @under_review.has(language) {
      @answers[(language, wording)] = text.split_text(change.find).join(change.replace)
      expected.replaced += 1
    } else {
      expected.skipped.push(wording.sent())
    }
  }

  reply = send_replacement(@admin, change.find, change.replace, language.name)
  expect json.decode<Replaced>(reply.body) == expected
}

fn Model.release(edit self, person: Person, language: Language) {
  id = @job_to_try(person, language) else return
  status = @status_for(person, language, id)
  path = "/languages/{language.name}/jobs/{id}/release"
  expect @translators[Int(person)].post(path, "").status() == status
  if status == 204 { @give_back(person, language) }
}

fn Model.give_back(edit self, person: Person, language: Language) {
  edit jobs = @jobs[language]
  job = jobs.remove(jobs.find_where(it => it.is_held_by(person)) else return)
  jobs.push(Job { ..job, holder: none, is_urgent: false })
}

// A job that's still needed keeps its id, its place and its holder. New ones go behind those, and
// the server may choose their ids and their order.
fn Model.compare_queue(edit self, language: Language) {
  waiting = @queue(language)
  listed = json.decode<Queue>(@admin.get("/languages/{language.name}/jobs").body).jobs
  expect listed.size == waiting.size

  edit jobs = @jobs[language]
  for job in jobs {
    if waiting.has(job.wording) { continue }
    (person, _) = job.holder else continue
    expect send_answer(@translators[Int(person)], job.id, "too late", language.name).status() == 404
  }

  jobs.retain(job => waiting.has(job.wording))
  for row in listed[jobs.size..] {
    wording = waiting.first_where(it => (it.context, it.text) == (row.context, row.text))
      else panic("a needless job")
    expect not jobs.any(job => job.wording == wording)
    jobs.push(Job { id: row.id, wording })
  }

  expect listed == jobs.map(job => Listed {
    id: job.id,
    context: job.wording.context,
    text: job.wording.text,
    is_claimed: job.is_claimed(@minutes),
    has_draft: job.draft is not none,
  })
}

fn Model.compare_catalogs(self, language: Language) {
  for team, (languages, messages) in @catalogs {
    if not languages.has(language) { continue }
    var expected = Fetched { messages: Map(), missing: [], in_review: [] }
    for key, wording in messages {
      match @served(language, wording) {
        some(text) => expected.messages[key] = text
        none => expected.missing.push(key)
      }

      if @jobs[language].any(job => job.wording == wording and job.draft is not none) {
        expected.in_review.push(key)
      }
    }

    reply = @admin.get("/teams/{team.name}/catalogs/form/{language.name}")
    expect json.decode<Fetched>(reply.body) == expected
  }
}

test "catalogs and queues match a plain model" (reviews_french: Bool, steps: [Step; 75])
    with scenarios {
  set_time_limit(120s)
  with_server(() => {
    grant("admin", teams: ["tax", "housing"], languages: ["fr", "pl"])
    translators = Person.all.map(person => join_translators(person.name))
    var model = Model { admin: log_in("admin"), translators }
    model.set_review(:fr, reviews_french)
    for serial, step in steps {
      wait(1s)  // so that no two steps tie for a place in the queue
      model.run(step, serial)
      for language in Language.all {
        model.compare_queue(language)
        model.compare_catalogs(language)
      }
    }
  })
}
