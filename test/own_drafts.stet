// Checks that a claim doesn't slow down when 20,000 of the caller's own drafts are waiting.
import exec
import json { Json }
import web
import ./run { act_on_next, add_reviewer, require_review, send, set_up, start }

const count = 20_000

data Fetched is Json { in_review: List<Text> }

// Times claims that find no job. Taking the fastest leaves out the machine's other work.
fn fastest_claim(api: web.Client) -> Duration {
  var fastest = 1h
  for _ in 0..500 {
    began = Clock.monotonic()
    reply = send(api, "POST", "/languages/xx-000/claim", "")
    fastest = min(fastest, Clock.monotonic() - began)
    if reply.status != 204 { panic("a translator was handed their own draft") }
  }

  fastest
}

fn main() {
  server = start()
  api = set_up(["xx-000"])
  require_review(api)
  when_empty = fastest_claim(api)

  messages = List.filled_by(count, i => "\"k{i}\":\{\"text\":\"source {i}\"}").join(",")
  catalog = "\{\"languages\":[\"xx-000\"],\"messages\":\{{messages}}}"
  _ = send(api, "PUT", "/teams/tax/catalogs/large", catalog)
  for _ in 0..count { _ = act_on_next(api, "answer", `{"text":"draft"}`) }

  when_full = fastest_claim(api)
  Log.line("a claim took {when_empty} with no drafts, and {when_full} with {count}")
  if when_full > when_empty * 5 { panic("claims have slowed down") }

  if act_on_next(add_reviewer(api), "answer", `{"text":"draft"}`) != 204 {
    panic("a draft wasn't approved")
  }

  fetched = api.get_json<Fetched>("/teams/tax/catalogs/large/xx-000")
  if fetched.in_review.size != count - 1 { panic("some drafts aren't in review") }
  _ = send(api, "DELETE", "/teams/tax/catalogs/large", "")
  if exec.stop(server, :term, 30s) is not :exited(0) { panic("the server didn't stop cleanly") }
}
