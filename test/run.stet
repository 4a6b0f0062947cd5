// Runs the largest requests through the built server, on real sockets and files. It starts in an
// empty folder, with the program's path in PROGRAM, a free port in PORT, and its address in URL.
import exec
import json { Json }
import settings
import web

data Message is Json { context: Text = "", text: Text }
data Submission is Json { languages: List<Text>, messages: Map<Text, Message> }
data Receipt is Json { jobs_opened: Int }
data Fetched is Json { messages: Map<Text, Text>, missing: List<Text> }
data Session is Json { token: Text }
data Job is Json { id: Text }

// Starts the server, and waits until it says that it's ready.
pub fn start() -> exec.Child {
  program = settings.program("PROGRAM") else panic("PROGRAM isn't set")
  options = exec.Start {
    output: :pipe,
    error: :inherit,
    overrides: exec.any_environment(),
    settings: [
      exec.EnvVar { name: "ADMIN_NAME", value: "admin" },
      exec.EnvVar { name: "ADMIN_PASSWORD", value: "a long password" },
    ],
  }

  :started(server) = exec.start(program, options) else panic("the server didn't start")
  if Exec.stream(server, :output)?.next() is none { panic("the server didn't start") }
  server
}

// Fails unless the reply is a 2xx.
pub fn send(api: web.Client, method: Str, path: Url, body: Str) -> web.Response {
  api.request(path, web.Request { method, body: :bytes("application/json", body) })
}

fn submit(api: web.Client, name: Str, submission: Submission) {
  reply = send(api, "PUT", "/teams/tax/catalogs/{name}", json.encode(submission))
  expected = submission.messages.size * submission.languages.size
  if reply.parse_json<Receipt>().jobs_opened != expected { panic("some jobs weren't opened") }
}

// Submits a catalog, and then rewords all of it, which is the most work that one request can cause.
fn submit_and_reword(api: web.Client, languages: [Text], count: Int, text_size: Int) {
  for version in ["first", "second"] {
    var messages = Map<Text, Message>()
    for i in 0..count {
      messages["k{i}"] = Message { text: "{version} {i}".pad_end(text_size, 'x') }
    }

    submit(api, "large", Submission { languages: copy languages, messages })
  }

  fetched = api.get_json<Fetched>("/teams/tax/catalogs/large/{languages[0]}")
  if fetched.missing.size != count { panic("some messages aren't listed as missing") }
  _ = send(api, "DELETE", "/teams/tax/catalogs/large", "")
}

// Returns a message of `size` bytes, with 500 placeholders and this many branches.
fn intricate_message(branch_count: Int, size: Int) -> Text {
  names = List.filled_by(498, i => "\{a{i}}").join("")
  branches = List.filled_by(branch_count - 1, i => "={i}\{}").join("")
  "{names}\{n,plural,{branches}other\{#}}".pad_end(size, '\n')
}

// The same, with its placeholders inside seven selects.
fn nested_message(branch_count: Int) -> Text {
  names = List.filled_by(491, i => "\{a{i}}").join("")
  branches = List.filled_by(branch_count - 8, i => "={i}\{}").join("")
  `{s,select,other{`.repeat(7) + names + `}}`.repeat(7) + "\{n,plural,{branches}other\{#}}"
}

// A select with about as many cases as fit in a source, each of which has a placeholder.
fn wide_message() -> Text {
  cases = List.filled_by(450, i => "{i}\{\{x}}").join("")
  "\{s,select,{cases}other\{\{x}}}"
}

// Nearly as many different tags as fit in a source, `copies` times over, and this many selects, all
// inside seven more.
fn tagged_message(copies: Int, select_count: Int) -> Text {
  letters = "abcdefghijklmnopqrstuvwxyzABCDEFGHIJKLMNOPQRSTUVWXYZ".char_list()
  tags = List.filled_by(960, i => "<{letters[i % 52]}{letters[i / 52]}>").join("")
  `{s,select,other{`.repeat(7)
    + `{s,select,other{x}}`.repeat(select_count)
    + tags.repeat(copies)
    + `}}`.repeat(7)
}

// Submits a catalog of one message, and answers its job.
fn translate(api: web.Client, name: Str, languages: [Text], source: Message, answer: Str) {
  submit(api, name, Submission { languages, messages: Map.of_pairs([("k", source)]) })
  _ = act_on_next(api, "answer", json.object().put("text", answer).finish())
}

// Claims a job in xx-000, and answers or rejects it. Returns the status.
pub fn act_on_next(api: web.Client, action: Str, body: Str) -> Int {
  job = send(api, "POST", "/languages/xx-000/claim", "").parse_json<Job>()
  send(api, "POST", "/languages/xx-000/jobs/{job.id}/{action}", body).status
}

pub fn require_review(api: web.Client) {
  _ = send(api, "PUT", "/languages/xx-000", `{"plural_forms":["other"],"needs_review":true}`)
}

// Returns a second translator into xx-000.
pub fn add_reviewer(api: web.Client) -> web.Client {
  url = settings.url("URL") else panic("URL isn't set")
  var reviewer = web.Client { site: web.site(url) }
  joined = send(reviewer, "POST", "/join", `{"name":"una","password":"a long password"}`)
  reviewer.auth = web.bearer_from_secret(joined.parse_json<Session>().token, url)
  _ = send(api, "PUT", "/people/una/rights", `{"teams":[],"languages":["xx-000"]}`)
  reviewer
}

// Returns ASCII text as a JSON string at its longest.
fn escaped(text: Str) -> Text {
  "\"" + text.bytes.map(byte => "\\u{Int(byte).hex(4)}").join("") + "\""
}

// Reports the translation in the catalog `intricate`, has it drafted and rejected, and then drafted
// and approved.
fn report_and_review(api: web.Client, answer: Str) {
  require_review(api)
  reviewer = add_reviewer(api)
  (text, reason) = (escaped(answer), escaped("r".repeat(1_000)))
  report = "\{\"key\":\"k\",\"translation\":{text},\"reason\":{reason}}"
  _ = send(api, "POST", "/teams/tax/catalogs/intricate/xx-000/reports", report)

  statuses = [
    act_on_next(api, "answer", "\{\"text\":{text}}"),
    act_on_next(reviewer, "reject", "\{\"reason\":{reason}}"),
    act_on_next(api, "answer", "\{\"text\":{text}}"),
    act_on_next(reviewer, "answer", "\{\"text\":{text}}"),
  ]

  if statuses != [202, 204, 202, 204] { panic("the review went wrong") }
}

// Adds the languages, and returns a client who is in the team and translates into all of them.
pub fn set_up(languages: [Text]) -> web.Client {
  url = settings.url("URL") else panic("URL isn't set")
  var api = web.Client { site: web.site(url) }
  login = send(api, "POST", "/login", `{"name":"admin","password":"a long password"}`)
  api.auth = web.bearer_from_secret(login.parse_json<Session>().token, url)

  for language in languages {
    _ = send(api, "PUT", "/languages/{language}", `{"plural_forms":["other"]}`)
  }

  rights = json.object().put("teams", ["tax"]).put("languages", languages).finish()
  _ = send(api, "PUT", "/people/admin/rights", rights)
  api
}

fn main() {
  var server = start()
  languages = List.filled_by(24, i => "xx-{i.zero_pad(3)}")
  api = set_up(languages)

  // Each of these nearly fills a body of 1 MiB.
  submit_and_reword(api, languages[..1], count: 20_000, text_size: 17)
  submit_and_reword(api, languages, count: 833, text_size: 1_200)

  source = Message { context: "c".repeat(1_000), text: intricate_message(150, 4_000) }
  answer = intricate_message(500, 32_000)
  translate(api, "intricate", languages, source, answer)
  translate(api, "nested", languages, Message { text: nested_message(10) }, nested_message(500))
  translate(api, "wide", languages, Message { text: wide_message() }, wide_message())
  translate(
    api,
    "tagged",
    languages,
    Message { text: tagged_message(1, 1) },
    tagged_message(5, 493),
  )

  report_and_review(api, answer)

  // The answer is really on the disk.
  _ = exec.stop(server, :kill, 0s)
  server = start()
  fetched = api.get_json<Fetched>("/teams/tax/catalogs/intricate/xx-000")
  if fetched.messages.get("k") != answer { panic("the translation is lost") }
  if exec.stop(server, :term, 30s) is not :exited(0) { panic("the server didn't stop cleanly") }
}
