import server/scenarios { kill, start }
import ./main {
  claim_job, french_form, join_team, join_translators, log_in, send_answer, sign_up, submit_texts,
  translate, with_server,
}

with scenarios

test "an admin configures a language, and its forms are put in order" {
  with_server(() => {
    reply = log_in("admin").put("/languages/cy", `{"plural_forms":["other","two","zero","two"]}`)
    expect reply.body
      == `{"language":"cy","plural_forms":["zero","two","other"],"wide_forms":[],"needs_review":false}`
    expect sign_up("ann").get("/languages").json_at("languages.0") == reply.body
  })
}

test "a language needs an admin, a tag with one spelling, and the form other" {
  with_server(() => {
    (admin, forms) = (log_in("admin"), `{"plural_forms":["other"]}`)
    expect sign_up("ann").put("/languages/ja", forms).status() == 403
    expect admin.put("/languages/ja_JP", forms).status() == 404
    expect admin.put("/languages/FR", forms).status() == 409
    expect admin.put("/languages/ja", `{"plural_forms":["one"]}`).status() == 400
    expect admin.put("/languages/ja", `{"plural_forms":["some","other"]}`).status() == 400
    expect admin.get("/languages").int_at("languages.size") == 2
  })
}

fn ukrainian_with(wide_forms: Str) -> Text {
  `{"plural_forms":["one","few","many","other"],"wide_forms":` + wide_forms + `}`
}

test "wide forms are listed and come with a job, also after a restart" {
  with_server(() => {
    admin = log_in("admin")
    expect admin.put("/languages/uk", ukrainian_with(`["one"]`)).json_at("wide_forms") == `["one"]`
    _ = submit_texts(join_team("ann", "tax"), [("a", "Name")], ["fr", "uk"])
    tim = join_translators("tim", ["fr", "uk"])
    for _ in 0..2 {
      listed = tim.get("/languages")
      expect listed.json_at("languages.0.wide_forms") == "[]"
      expect listed.json_at("languages.2.wide_forms") == `["one"]`
      expect claim_job(tim, "fr").json_at("wide_forms") == "[]"
      expect claim_job(tim, "uk").json_at("wide_forms") == `["one"]`
      kill()
      start([])
    }
  })
}

test "only a language's own zero, one and two can be wide, and none is unless it's sent" {
  with_server(() => {
    admin = log_in("admin")
    latvian = `{"plural_forms":["zero","one","other"],"wide_forms":["one","zero","one"]}`
    expect admin.put("/languages/lv", latvian).json_at("wide_forms") == `["zero","one"]`

    expect admin.put("/languages/uk", ukrainian_with(`["one"]`)).status() == 200
    for wrong in [`["few"]`, `["two"]`, `["other"]`, `["one","many"]`, `["=1"]`, `"one"`, "null"] {
      expect admin.put("/languages/uk", ukrainian_with(wrong)).status() == 400
      expect admin.get("/languages").json_at("languages.3.wide_forms") == `["one"]`
    }

    _ = admin.put("/languages/uk", `{"plural_forms":["one","few","many","other"]}`)
    expect admin.get("/languages").json_at("languages.3.wide_forms") == "[]"
  })
}

fn german_with(needs_review: Str) -> Text {
  `{"plural_forms":["one","other"],"needs_review":` + needs_review + `}`
}

test "whether a language needs review is listed, comes with a job, and stays unless it's sent" {
  with_server(() => {
    admin = log_in("admin")
    expect admin.put("/languages/de", german_with("true")).json_at("needs_review") == "true"
    _ = submit_texts(join_team("ann", "tax"), [("a", "Send")], ["de", "fr"])
    tim = join_translators("tim", ["de", "fr"])
    for _ in 0..2 {
      expect admin.put("/languages/de", `{"plural_forms":["one","other"]}`).json_at("needs_review")
        == "true"
      listed = tim.get("/languages")
      expect listed.json_at("languages.0.needs_review") == "true"
      expect listed.json_at("languages.1.needs_review") == "false"
      expect claim_job(tim, "de").json_at("needs_review") == "true"
      expect claim_job(tim, "fr").json_at("needs_review") == "false"
      kill()
      start([])
    }

    for wrong in [`"yes"`, `"false"`, "0", "null"] {
      expect admin.put("/languages/de", german_with(wrong)).status() == 400
    }

    expect tim.get("/languages").json_at("languages.0.needs_review") == "true"
    expect admin.put("/languages/de", german_with("false")).json_at("needs_review") == "false"
  })
}

const days = `{n, plural, one {# day} other {# days}}`
const jours = `{n, plural, one {# jour} other {# jours}}`

fn set_french_forms(forms: Str) {
  expect log_in("admin").put("/languages/fr", `{"plural_forms":` + forms + `}`).status() == 200
}

test "a new plural form takes the translations that lack it out of service, to be redone" {
  with_server(() => {
    (ann, tim) = (join_team("ann", "tax"), join_translators("tim"))
    _ = submit_texts(ann, [("days", days), ("name", "Name")])
    translate(tim, days, jours)
    translate(tim, "Name", "Nom")

    set_french_forms(`["one","many","other"]`)
    expect ann.get(french_form).json_at("messages") == `{"name":"Nom"}`
    expect ann.get(french_form).json_at("missing") == `["days"]`
    expect send_answer(tim, claim_job(tim).text_at("id"), jours).status() == 422

    with_many = jours.replace("other", `many {# de jours} other`)
    translate(tim, days, with_many)
    expect ann.get(french_form).text_at("messages.days") == with_many
  })
}

test "taking the form away again restores them, and withdraws their jobs" {
  with_server(() => {
    (ann, tim) = (join_team("ann", "tax"), join_translators("tim"))
    _ = submit_texts(ann, [("days", days)])
    translate(tim, days, jours)
    set_french_forms(`["one","few","many","other"]`)
    set_french_forms(`["one","many","other"]`)
    expect tim.get("/languages/fr/jobs").int_at("total") == 1
    set_french_forms(`["one","other"]`)
    expect ann.get(french_form).text_at("messages.days") == jours and claim_job(tim).status() == 204
  })
}

test "a translation that nobody uses is only queued again once it's needed" {
  with_server(() => {
    (ann, tim) = (join_team("ann", "tax"), join_translators("tim"))
    _ = submit_texts(ann, [("days", days)])
    translate(tim, days, jours)
    _ = submit_texts(ann, [])
    set_french_forms(`["one","many","other"]`)
    expect claim_job(tim).status() == 204
    expect submit_texts(ann, [("days", days)]).int_at("jobs_opened") == 1
  })
}

test "making a form wide leaves its translations in service, and opens no job" {
  with_server(() => {
    (ann, tim) = (join_team("ann", "tax"), join_translators("tim"))
    _ = submit_texts(ann, [("days", days)])
    in_words = jours.replace("one \{#", "one \{un")
    translate(tim, days, in_words)

    wide = `{"plural_forms":["one","other"],"wide_forms":["one"]}`
    expect log_in("admin").put("/languages/fr", wide).status() == 200
    expect ann.get(french_form).text_at("messages.days") == in_words
      and claim_job(tim).status() == 204
  })
}
