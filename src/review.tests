// Scenes in a language that needs review.
import json
import tasks
import server/scenarios { Reply, TestClient, hour, kill, start, wait }
import ./main {
  claim_job, french_form, grant, home_form, join_team, join_translators, log_in, reject, report,
  send_answer, set_language, Settings, submit_texts, translate, with_many, with_server,
}

with scenarios

// Ann is in the team tax, and Bob is in home. Tim and Una translate into German and French.
data Cast { ann: TestClient, bob: TestClient, tim: TestClient, una: TestClient }

// Runs a scene in which German needs review, and French doesn't.
fn with_review(scene: fn(Cast)) {
  with_server(() => {
    set_language("de", Settings { needs_review: true })
    scene(Cast {
      ann: join_team("ann", "tax"),
      bob: join_team("bob", "home"),
      tim: join_translators("tim", ["de", "fr"]),
      una: join_translators("una", ["de", "fr"]),
    })
  })
}

const german_form = "/teams/tax/catalogs/form/de"
const queue = "/languages/de/jobs"

// Claims the next German job, which has to be for `source`, and returns its id.
fn take_job(translator: TestClient, source: Str) -> Text {
  job = claim_job(translator, "de")
  expect job.text_at("text") == source
  job.text_at("id")
}

// The same, and leaves a draft for it.
fn draft(translator: TestClient, source: Str, text: Str) -> Text {
  id = take_job(translator, source)
  expect send_answer(translator, id, text, "de").status() == 202
  id
}

fn send_waiving(translator: TestClient, id: Str, text: Str, terms: List<Text>) -> Reply {
  body = json.object().put("text", text).put("waived_terms", terms).finish()
  translator.post("{queue}/{id}/answer", body)
}

test "a language that needs no review serves an answer at once" {
  with_review(cast => {
    _ = submit_texts(cast.ann, [("send", "Send")], ["fr"])
    translate(cast.tim, "Send", "Envoyer")
    fetched = cast.ann.get(french_form)
    expect fetched.json_at("messages") == `{"send":"Envoyer"}`
      and fetched.json_at("in_review") == "[]"
  })
}

test "a draft is served to nobody until a second translator sends the same text" {
  with_review(cast => {
    Cast { ann, bob, tim, una } = cast
    _ = submit_texts(ann, [("send", "Send")], ["de"])
    fresh = claim_job(tim, "de")
    expect fresh.json_at("draft") == "null" and fresh.json_at("feedback") == "null"
    expect tim.get(queue).json_at("jobs.0.has_draft") == "false"
    id = draft(tim, "Send", "Senden")
    expect submit_texts(bob, [("go", "Send")], ["de"], home_form).int_at("jobs_opened") == 0
    for (fetched, keys) in [
      (ann.get(german_form), `["send"]`),
      (bob.get("{home_form}/de"), `["go"]`),
    ] {
      expect fetched.json_at("messages") == `{}` and fetched.json_at("missing") == keys
      expect fetched.json_at("in_review") == keys
    }

    listed = tim.get(queue)
    expect listed.int_at("total") == 1
    expect listed.json_at("jobs.0.has_draft") == "true"
    expect listed.json_at("jobs.0.is_claimed") == "false"
    expect claim_job(tim, "de").status() == 204

    kill()
    start([])
    job = claim_job(una, "de")
    expect job.text_at("id") == id and job.json_at("draft") == `{"text":"Senden","waived_terms":[]}`
    expect send_answer(una, id, "Senden", "de").status() == 204
    expect ann.get(german_form).text_at("messages.send") == "Senden"
    expect bob.get("{home_form}/de").text_at("messages.go") == "Senden"
  })
}

test "the keys in review are those with a draft in that language, in the order of missing" {
  with_review(cast => {
    _ = submit_texts(cast.ann, [("x", "One"), ("y", "Two")], ["de"])
    _ = draft(cast.tim, "One", "Eins")
    _ = draft(cast.tim, "Two", "Zwei")
    texts: List<(Text, Text)> = [("z", "Two"), ("b", "Three"), ("a", "One"), ("m", "Two")]
    _ = submit_texts(cast.ann, texts, ["de", "fr"])
    expect cast.ann.get(german_form).json_at("missing") == `["z","b","a","m"]`
    expect cast.ann.get(german_form).json_at("in_review") == `["z","a","m"]`
    expect cast.ann.get(french_form).json_at("in_review") == "[]"

    translate(cast.una, "One", "Eins", "de")
    expect cast.ann.get(german_form).json_at("in_review") == `["z","m"]`
  })
}

test "another text replaces the draft, which outlasts its author's rights" {
  with_review(cast => {
    Cast { ann, tim, una, .. } = cast
    _ = submit_texts(ann, [("send", "Send")], ["de"])
    id = draft(tim, "Send", "Sendn")
    expect draft(una, "Send", "Senden") == id
    expect claim_job(una, "de").status() == 204
    late = send_answer(tim, id, "Senden", "de")
    expect late.status() == 409 and late.text_at("error") == "not_claimed"

    grant("una", languages: ["fr"])
    expect claim_job(tim, "de").text_at("draft.text") == "Senden"
    translate(tim, "Send", "Senden", "de")
    expect ann.get(german_form).text_at("messages.send") == "Senden"
  })
}

test "only the very same bytes approve a draft, and one that was replaced counts for nothing" {
  near = each("Grüße ", "grüße", "Gru\u{308}ße")
  with_review(cast => {
    _ = submit_texts(cast.ann, [("a", "Regards")], ["de"])
    _ = draft(cast.tim, "Regards", "Grüße")
    _ = draft(cast.una, "Regards", near)
    _ = draft(join_translators("val", ["de"]), "Regards", "Grüße")
    expect cast.ann.get(german_form).json_at("missing") == `["a"]`
  })
}

test "an approval is checked under the present forms and glossary, with its own waivers" {
  with_review(cast => {
    Cast { ann, tim, una, .. } = cast
    source = `{n, plural, one {# permit} other {# permits}}`
    text = `{n, plural, one {# Schein} other {# Scheine}}`
    term = `{"translations":["Erlaubnis"]}`
    expect log_in("admin").put("/languages/de/glossary/permit", term).status() == 200
    _ = submit_texts(ann, [("a", source)], ["de"])
    id = take_job(tim, source)
    expect send_waiving(tim, id, text, ["PERMIT", "tax"]).status() == 202
    expect claim_job(una, "de").json_at("draft.waived_terms") == `["permit"]`

    unwaived = send_waiving(una, id, text, [])
    expect unwaived.status() == 422 and unwaived.text_at("problems.0.code") == "missing_term"
    set_language("de", Settings { ..with_many, needs_review: true })
    expect send_waiving(una, id, text, ["permit"]).status() == 422
    expect ann.get(german_form).json_at("in_review") == `["a"]`
    set_language("de", Settings { needs_review: true })
    expect send_waiving(una, id, text, ["permit"]).status() == 204
  })
}

test "a draft's waived terms are those that it lacked when it was sent" {
  with_review(cast => {
    (admin, glossary) = (log_in("admin"), "/languages/de/glossary")
    _ = admin.put("{glossary}/Permit", `{"translations":["Erlaubnis"]}`)
    _ = admin.put("{glossary}/tax", `{"translations":["Steuer"]}`)
    _ = submit_texts(cast.ann, [("a", "Send tax permit")], ["de"])
    id = take_job(cast.tim, "Send tax permit")
    expect send_waiving(cast.tim, id, "Steuerschein senden", ["tax", "permit"]).status() == 202

    _ = admin.delete("{glossary}/permit")
    _ = admin.put("{glossary}/send", `{"translations":["schicken"]}`)
    expect claim_job(cast.una, "de").json_at("draft.waived_terms") == `["Permit"]`
  })
}

test "a draft outlasts a release and a lapsed claim, and isn't suggested for another job" {
  with_review(cast => {
    Cast { ann, tim, una, .. } = cast
    _ = submit_texts(ann, [("a", "Send"), ("b", "Send it")], ["de"])
    id = draft(tim, "Send", "Senden")
    expect take_job(una, "Send") == id
    wait(2 * hour)
    val = join_translators("val", ["de"])
    expect claim_job(val, "de").text_at("draft.text") == "Senden"
    expect val.post("{queue}/{id}/release", "").status() == 204

    other = claim_job(val, "de")
    expect other.text_at("text") == "Send it" and other.json_at("suggestions") == "[]"
    translate(una, "Send", "Senden", "de")
  })
}

test "a claim passes over the caller's own drafts, and otherwise keeps to the queue's order" {
  with_review(cast => {
    Cast { ann, tim, una, .. } = cast
    texts: List<Text> = ["A", "B", "C", "D", "E"]
    _ = submit_texts(ann, texts.map(text => (copy text, copy text)), ["de"])
    for text in texts[..4] { _ = draft(tim, text, "von Tim") }
    for text in texts[..3] { _ = draft(una, text, "von Una") }
    _ = draft(tim, "A", "von Tim")

    // The drafts are now Tim's, Una's, Una's and Tim's, and E has none.
    _ = take_job(tim, "B")
    _ = take_job(join_translators("val", ["de"]), "A")
    _ = take_job(una, "D")
    _ = take_job(join_translators("wes", ["de"]), "C")
    _ = take_job(join_translators("xia", ["de"]), "E")
  })
}

test "translators who answer at the same time can't approve their own drafts" {
  with_review(cast => {
    _ = submit_texts(cast.ann, [("send", "Send")], ["de"])
    id = take_job(cast.tim, "Send")
    replies = simulate(only: [], () => tasks.map_index(4, i => match i {
      0 | 1 => send_answer(cast.tim, id, "Senden", "de")
      2 => claim_job(cast.tim, "de")
      else => claim_job(cast.una, "de")
    }))

    expect replies[..2].map(reply => reply.status()).sorted() == [202, 409]
    expect cast.ann.get(german_form).json_at("missing") == `["send"]`
    translate(cast.una, "Send", "Senden", "de")
  })
}

test "a draft goes when its job is withdrawn" {
  with_review(cast => {
    Cast { ann, tim, una, .. } = cast
    _ = submit_texts(ann, [("send", "Send")], ["de"])
    id = draft(tim, "Send", "Senden")
    expect take_job(una, "Send") == id
    _ = submit_texts(ann, [("send", "Send now")], ["de"])
    expect send_answer(una, id, "Senden", "de").status() == 404
    reworded = claim_job(una, "de")
    expect reworded.json_at("draft") == "null" and reworded.json_at("suggestions") == "[]"

    _ = submit_texts(ann, [("send", "Send")], ["de"])
    restored = claim_job(una, "de")
    expect restored.text_at("text") == "Send" and restored.json_at("draft") == "null"
    expect ann.get(german_form).json_at("messages") == `{}`
  })
}

test "with review switched off a draft still waits, and any answer that passes is accepted" {
  with_review(cast => {
    Cast { ann, tim, .. } = cast
    _ = submit_texts(ann, [("send", "Send")], ["de"])
    id = draft(tim, "Send", "Senden")
    set_language("de", Settings { needs_review: false })
    expect ann.get(german_form).json_at("missing") == `["send"]`
    expect ann.get(german_form).json_at("in_review") == `["send"]`
    expect take_job(tim, "Send") == id

    set_language("de", Settings { needs_review: true })
    expect take_job(tim, "Send") == id
    expect send_answer(tim, id, "Senden", "de").status() == 202
    expect ann.get(german_form).json_at("messages") == `{}`

    set_language("de", Settings { needs_review: false })
    translate(tim, "Send", "Senden", "de")
    set_language("de", Settings { needs_review: true })
    expect ann.get(german_form).text_at("messages.send") == "Senden"
  })
}

test "a rejected draft goes to the back as feedback, which stays until the job is done" {
  with_review(cast => {
    Cast { ann, tim, una, .. } = cast
    texts: List<(Text, Text)> = [("one", "One"), ("two", "Two"), ("three", "Three")]
    for count in 1..=3 { _ = submit_texts(ann, texts[..count], ["de"]) }
    one = draft(tim, "One", "Ein")
    _ = take_job(tim, "Two")
    expect take_job(una, "One") == one

    expect reject(una, one, " ", "de").status() == 400
    unclaimed = reject(tim, one, "It stands alone", "de")
    expect unclaimed.status() == 409 and unclaimed.text_at("error") == "not_claimed"
    expect reject(una, one, "It stands alone", "de").status() == 204
    expect ann.get(german_form).json_at("in_review") == "[]"

    three = take_job(una, "Three")
    undrafted = reject(una, three, "It's wrong", "de")
    expect undrafted.status() == 409 and undrafted.text_at("error") == "no_draft"

    _ = draft(tim, "Two", "Zwei")
    feedback = `{"text":"Ein","reason":"It stands alone"}`
    redone = claim_job(tim, "de")
    expect redone.json_at("draft") == "null" and redone.json_at("feedback") == feedback
    expect draft(tim, "One", "Eins") == one

    expect una.post("{queue}/{three}/release", "").status() == 204
    translate(una, "Two", "Zwei", "de")
    reviewed = claim_job(una, "de")
    expect reviewed.text_at("draft.text") == "Eins" and reviewed.json_at("feedback") == feedback
  })
}

test "a rejected text needs two translators again, and only the last feedback is kept" {
  with_review(cast => {
    Cast { ann, tim, una, .. } = cast
    _ = submit_texts(ann, [("one", "One")], ["de"])
    id = draft(tim, "One", "Ein")
    expect reject(una, take_job(una, "One"), "First", "de").status() == 204
    _ = draft(una, "One", "Ein")
    expect reject(tim, take_job(tim, "One"), "Second", "de").status() == 204
    kill()
    start([])
    expect claim_job(una, "de").json_at("feedback") == `{"text":"Ein","reason":"Second"}`

    _ = submit_texts(ann, [], ["de"])
    expect reject(una, id, "Third", "de").status() == 404
    _ = submit_texts(ann, [("one", "One")], ["de"])
    expect claim_job(una, "de").json_at("feedback") == "null"
  })
}

test "a rejection is refused wherever a release would be, or for a blank or long reason" {
  with_review(cast => {
    Cast { ann, tim, una, .. } = cast
    _ = submit_texts(ann, [("one", "One")], ["de"])
    id = draft(tim, "One", "Ein")
    expect reject(una, id, "No", "de").status() == 409
    _ = take_job(una, "One")
    expect reject(ann, id, "No", "de").status() == 403
    expect reject(una, id, "No", "fr").status() == 404
    expect reject(una, "unknown", "No", "de").status() == 404

    longest = "ü".repeat(500)
    for wrong in ["", "\t\n", "\u{a0}\u{3000}", "{longest}x"] {
      expect reject(una, id, wrong, "de").status() == 400
    }

    expect una.post("{queue}/{id}/reject", `{}`).status() == 400
    expect reject(una, id, longest, "de").status() == 204
    expect claim_job(tim, "de").text_at("feedback.reason") == longest
  })
}

test "a reported translation needs two translators again, and its draft keeps the job in front" {
  with_review(cast => {
    Cast { ann, tim, una, .. } = cast
    _ = submit_texts(ann, [("one", "One"), ("two", "Two")], ["de"])
    _ = draft(tim, "One", "Ein")
    translate(una, "One", "Ein", "de")
    expect report(ann, "one", "Ein", path: german_form).status() == 204

    id = draft(tim, "One", "Ein")
    expect report(ann, "one", "Ein", path: german_form).status() == 409
    expect take_job(una, "One") == id
    expect reject(una, id, "Still wrong", "de").status() == 204
    _ = take_job(una, "Two")
    expect claim_job(tim, "de").text_at("feedback.reason") == "Still wrong"
  })
}
