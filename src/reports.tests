// Scenes in which a team reports a wrong translation.
import tasks
import server/scenarios { TestClient, hour, wait }
import ./main {
  claim_job, french_form, grant, home_form, join_team, join_translators, log_in, queued_texts,
  report, send_retraction, set_language, submit_texts, translate, with_many, with_server,
}

with scenarios

test "a report takes a translation back from every team, and a late one leaves the correction" {
  with_server(() => {
    (ann, bob, tim) = (join_team("ann", "tax"), join_team("bob", "home"), join_translators("tim"))
    (wrong, right) = ("Payez 1000 £", "Payez 100 £")
    _ = submit_texts(ann, [("pay", "Pay £100"), ("send", "Send")])
    _ = submit_texts(bob, [("fee", "Pay £100")], ["fr"], home_form)
    translate(tim, "Pay £100", wrong)

    expect report(bob, "pay", wrong).status() == 404
    expect report(ann, "nope", wrong).status() == 404
    partial = report(ann, "pay", "Payez")
    expect partial.status() == 409 and partial.text_at("error") == "not_served"

    expect report(ann, "pay", wrong, "Wrong sum").status() == 204
    expect ann.get(french_form).json_at("missing") == `["pay","send"]`
    expect bob.get("{home_form}/fr").json_at("missing") == `["fee"]`
    expect queued_texts(tim) == ["Pay £100", "Send"]

    job = claim_job(tim)
    expect job.json_at("feedback") == `{"text":"Payez 1000 £","reason":"Wrong sum"}`
    expect job.json_at("suggestions") == "[]"
    expect not job.contains("tax") and not job.contains("pay")
    translate(tim, "Pay £100", right)

    late = report(ann, "pay", wrong, "Wrong sum")
    expect late.status() == 409 and late.text_at("error") == "not_served"
    expect ann.get(french_form).text_at("messages.pay") == right
    expect bob.get("{home_form}/fr").text_at("messages.fee") == right
  })
}

test "a late retraction takes a correction, whose job goes to the back with no feedback" {
  with_server(() => {
    (ann, tim) = (join_team("ann", "tax"), join_translators("tim"))
    _ = submit_texts(ann, [("pay", "Pay £100"), ("send", "Send")])
    translate(tim, "Pay £100", "Payez 1000 £")
    expect report(ann, "pay", "Payez 1000 £").status() == 204
    translate(tim, "Pay £100", "Payez 100 £")

    expect send_retraction(log_in("admin"), "Pay £100").status() == 204
    expect ann.get(french_form).json_at("missing") == `["pay","send"]`
    translate(tim, "Send", "Envoyer")
    job = claim_job(tim)
    expect job.text_at("text") == "Pay £100"
    expect job.json_at("feedback") == "null" and job.json_at("suggestions") == "[]"
  })
}

test "a report needs a reason, and a translation that the caller would fetch for that key" {
  with_server(() => {
    (admin, ann, tim) = (log_in("admin"), join_team("ann", "tax"), join_translators("tim"))
    days = `{n, plural, one {#} other {#}}`
    _ = submit_texts(ann, [("a", "Name"), ("b", days), ("c", "Age")])
    translate(tim, "Name", "Nom")
    translate(tim, days, days)

    for outsider in [admin, tim] { expect report(outsider, "a", "Nom").status() == 404 }
    for path in ["form/pl", "form/xx", "other/fr"] {
      expect report(ann, "a", "Nom", path: "/teams/tax/catalogs/{path}").status() == 404
    }

    for key in ["", "A", "k".repeat(201)] { expect report(ann, key, "Nom").status() == 404 }
    for text in ["", "nom", "Nom ", days] { expect report(ann, "a", text).status() == 409 }
    expect report(ann, "c", "Nom").status() == 409
    for reason in ["", " ", "x".repeat(1_001)] {
      expect report(ann, "a", "Nom", reason).status() == 400
    }

    // This one is still stored, but isn't served.
    set_language("fr", with_many)
    expect report(ann, "b", days).status() == 409
    expect ann.get(french_form).json_at("messages") == `{"a":"Nom"}`
  })
}

test "reported jobs go first, in the order of their reports, until they're released" {
  with_server(() => {
    (ann, tim, uma) = (join_team("ann", "tax"), join_translators("tim"), join_translators("uma"))
    texts: List<Text> = ["A", "B", "C", "Waiting"]
    _ = submit_texts(ann, texts.map(text => (copy text, copy text)))
    for text in texts[..3] { translate(tim, text, "Non") }
    for key in ["B", "C", "A"] { expect report(ann, key, "Non").status() == 204 }
    expect queued_texts(tim) == ["B", "C", "A", "Waiting"]

    id = claim_job(tim).text_at("id")
    wait(2 * hour)
    expect claim_job(uma).text_at("id") == id
    expect uma.post("/languages/fr/jobs/{id}/release", "").status() == 204
    expect claim_job(uma).text_at("text") == "C"
    grant("uma")
    expect queued_texts(tim) == ["A", "Waiting", "B", "C"]

    translate(tim, "A", "a")
    translate(tim, "Waiting", "En attente")
    expect claim_job(tim).text_at("feedback.text") == "Non"
  })
}

test "whatever fails while two teams report a translation, it's either served or has one job" {
  set_time_limit(120s)
  with_server(() => {
    (ann, bob, tim) = (join_team("ann", "tax"), join_team("bob", "home"), join_translators("tim"))
    _ = submit_texts(ann, [("a", "Name")])
    _ = submit_texts(bob, [("a", "Name")], ["fr"], home_form)
    translate(tim, "Name", "Non")
    replies = simulate(() => tasks.map_index(2, i => match i {
      0 => report(ann, "a", "Non")
      else => report(bob, "a", "Non", path: "{home_form}/fr")
    }))

    taken_back = replies.count(reply => reply.end is :status(204))
    missing = ann.get(french_form).int_at("missing.size")
    expect taken_back <= missing and queued_texts(tim).size == missing
  })
}
