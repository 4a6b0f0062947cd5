import json
import server/scenarios { kill, start }
import ./main {
  claim_job, french_form, join_team, join_translators, log_in, send_answer, send_settings,
  set_language, Settings, sign_up, submit_texts, translate, ukrainian, with_many, with_server,
}

with scenarios

test "an admin configures a language, and its forms are put in order" {
  with_server(() => {
    reply = log_in("admin").put("/languages/cy", `{"plural_forms":["other","two","zero","two"]}`)
    expect reply.body
      == `{"language":"cy","plural_forms":["zero","two","other"],"wide_forms":[],"needs_review":false}`
    expect sign_up("ann").get("/languages").json_at("languages.0") == reply.body
  })
}

test "a language needs an admin, a tag with one spelling, and the form other" {
  with_server(() => {
    (admin, forms) = (log_in("admin"), `{"plural_forms":["other"]}`)
    expect sign_up("ann").put("/languages/ja", forms).status() == 403
    expect admin.put("/languages/ja_JP", forms).status() == 404
    expect admin.put("/languages/FR", forms).status() == 409
    expect admin.put("/languages/ja", `{"plural_forms":["one"]}`).status() == 400
    expect admin.put("/languages/ja", `{"plural_forms":["some","other"]}`).status() == 400
    expect admin.get("/languages").int_at("languages.size") == 2
  })
}

test "wide forms are listed and come with a job, also after a restart" {
  with_server(() => {
    admin = log_in("admin")
    expect send_settings(admin, "uk", ukrainian).json_at("wide_forms") == `["one"]`
    _ = submit_texts(join_team("ann", "tax"), [("a", "Name")], ["fr", "uk"])
    tim = join_translators("tim", ["fr", "uk"])
    for _ in 0..2 {
      listed = tim.get("/languages")
      expect listed.json_at("languages.0.wide_forms") == "[]"
      expect listed.json_at("languages.2.wide_forms") == `["one"]`
      expect claim_job(tim, "fr").json_at("wide_forms") == "[]"
      expect claim_job(tim, "uk").json_at("wide_forms") == `["one"]`
      kill()
      start([])
    }
  })
}

test "only a language's own zero, one and two can be wide, and none is unless it's sent" {
  with_server(() => {
    admin = log_in("admin")
    latvian = `{"plural_forms":["zero","one","other"],"wide_forms":["one","zero","one"]}`
    expect admin.put("/languages/lv", latvian).json_at("wide_forms") == `["zero","one"]`

    expect send_settings(admin, "uk", ukrainian).status() == 200
    for wrong in [`["few"]`, `["two"]`, `["other"]`, `["one","many"]`, `["=1"]`, `"one"`, "null"] {
      body = json.encode(ukrainian).replace(`["one"]`, wrong)
      expect admin.put("/languages/uk", body).status() == 400
      expect admin.get("/languages").json_at("languages.3.wide_forms") == `["one"]`
    }

    set_language("uk", Settings { ..ukrainian, wide_forms: none })
    expect admin.get("/languages").json_at("languages.3.wide_forms") == "[]"
  })
}

test "whether a language needs review is listed, comes with a job, and stays unless it's sent" {
  with_server(() => {
    (admin, reviewed) = (log_in("admin"), Settings { needs_review: true })
    expect send_settings(admin, "de", reviewed).json_at("needs_review") == "true"
    _ = submit_texts(join_team("ann", "tax"), [("a", "Send")], ["de", "fr"])
    tim = join_translators("tim", ["de", "fr"])
    for _ in 0..2 {
      expect send_settings(admin, "de", Settings {}).json_at("needs_review") == "true"
      listed = tim.get("/languages")
      expect listed.json_at("languages.0.needs_review") == "true"
      expect listed.json_at("languages.1.needs_review") == "false"
      expect claim_job(tim, "de").json_at("needs_review") == "true"
      expect claim_job(tim, "fr").json_at("needs_review") == "false"
      kill()
      start([])
    }

    for wrong in [`"yes"`, `"false"`, "0", "null"] {
      body = json.encode(reviewed).replace("true", wrong)
      expect admin.put("/languages/de", body).status() == 400
    }

    expect tim.get("/languages").json_at("languages.0.needs_review") == "true"
    reply = send_settings(admin, "de", Settings { needs_review: false })
    expect reply.json_at("needs_review") == "false"
  })
}

const days = `{n, plural, one {# day} other {# days}}`
const jours = `{n, plural, one {# jour} other {# jours}}`

test "a new plural form takes the translations that lack it out of service, to be redone" {
  with_server(() => {
    (ann, tim) = (join_team("ann", "tax"), join_translators("tim"))
    _ = submit_texts(ann, [("days", days), ("name", "Name")])
    translate(tim, days, jours)
    translate(tim, "Name", "Nom")

    set_language("fr", with_many)
    expect ann.get(french_form).json_at("messages") == `{"name":"Nom"}`
    expect ann.get(french_form).json_at("missing") == `["days"]`
    expect send_answer(tim, claim_job(tim).text_at("id"), jours).status() == 422

    complete = jours.replace("other", `many {# de jours} other`)
    translate(tim, days, complete)
    expect ann.get(french_form).text_at("messages.days") == complete
  })
}

test "taking a form away restores the translations that lack it, and withdraws their jobs" {
  with_server(() => {
    (ann, tim) = (join_team("ann", "tax"), join_translators("tim"))
    _ = submit_texts(ann, [("days", days)])
    translate(tim, days, jours)
    set_language("fr", Settings { plural_forms: ["one", "few", "many", "other"] })
    set_language("fr", with_many)
    expect tim.get("/languages/fr/jobs").int_at("total") == 1
    set_language("fr", Settings {})
    expect ann.get(french_form).text_at("messages.days") == jours and claim_job(tim).status() == 204
  })
}

test "a translation that nobody uses is only queued again once it's needed" {
  with_server(() => {
    (ann, tim) = (join_team("ann", "tax"), join_translators("tim"))
    _ = submit_texts(ann, [("days", days)])
    translate(tim, days, jours)
    _ = submit_texts(ann, [])
    set_language("fr", with_many)
    expect claim_job(tim).status() == 204
    expect submit_texts(ann, [("days", days)]).int_at("jobs_opened") == 1
  })
}

test "making a form wide leaves its translations in service, and opens no job" {
  with_server(() => {
    (ann, tim) = (join_team("ann", "tax"), join_translators("tim"))
    _ = submit_texts(ann, [("days", days)])
    in_words = jours.replace("one \{#", "one \{un")
    translate(tim, days, in_words)

    set_language("fr", Settings { wide_forms: ["one"] })
    expect ann.get(french_form).text_at("messages.days") == in_words
      and claim_job(tim).status() == 204
  })
}
