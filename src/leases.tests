import tasks
import server/scenarios { minute, wait }
import ./main {
  claim_job, grant, join_team, join_translators, log_in, send_answer, submit_texts, with_server,
}

with scenarios

fn with_jobs(texts: [Text], scene: fn()) {
  with_server(() => {
    expect submit_texts(join_team("ann", "tax"), texts.map(text => (copy text, copy text))).status()
      == 201
    scene()
  })
}

test "jobs go out oldest first, one to a translator, in their languages only" {
  with_jobs(["Name", "Age"], () => {
    (tim, uma, val) = (join_translators("tim"), join_translators("uma"), join_translators("val"))
    expect claim_job(join_translators("wes", ["pl"])).status() == 403
    expect claim_job(tim, "pl").status() == 204
    expect claim_job(tim).text_at("text") == "Name"
    expect claim_job(tim).text_at("text") == "Name"
    expect claim_job(uma).text_at("text") == "Age"
    expect claim_job(val).status() == 204
  })
}

test "translators who claim at the same time get different jobs" {
  with_jobs(["Name", "Age"], () => {
    translators = ["tim", "uma", "val"].map(name => join_translators(name))
    replies = simulate(only: [], () => tasks.map_index(3, i => claim_job(translators[i])))
    texts = replies.filter(reply => reply.status() == 200).map(reply => reply.text_at("text"))
    expect texts.sorted() == ["Age", "Name"]
  })
}

test "a claim lasts an hour from when it was last renewed" {
  with_jobs(["Name"], () => {
    (tim, uma) = (join_translators("tim"), join_translators("uma"))
    id = claim_job(tim).text_at("id")
    wait(30 * minute)
    expect claim_job(tim).is_time_near("claimed_until", 1h)
    wait(59 * minute)
    expect claim_job(uma).status() == 204
    expect uma.get("/languages/fr/jobs").json_at("jobs.0.is_claimed") == "true"
    wait(2 * minute)
    expect claim_job(uma).text_at("id") == id
    expect tim.post("/languages/fr/jobs/{id}/release", "").status() == 409
  })
}

test "only its holder releases a job, which goes to the back of the queue" {
  with_jobs(["Name", "Age"], () => {
    (tim, uma) = (join_translators("tim"), join_translators("uma"))
    id = claim_job(tim).text_at("id")
    wait(minute)
    expect uma.post("/languages/fr/jobs/{id}/release", "").status() == 409
    expect tim.post("/languages/pl/jobs/{id}/release", "").status() == 404
    expect tim.post("/languages/fr/jobs/{id}/release", "").status() == 204
    expect claim_job(tim).text_at("text") == "Age"
    expect claim_job(uma).text_at("id") == id
  })
}

test "a translator keeps their job until they lose its language" {
  with_jobs(["Name"], () => {
    (tim, uma) = (join_translators("tim"), join_translators("uma"))
    id = claim_job(tim).text_at("id")
    grant("tim", languages: ["fr"])
    expect claim_job(uma).status() == 204
    grant("tim", languages: ["pl"])
    expect claim_job(uma).text_at("id") == id
  })
}

test "a claimed job comes with its placeholders and the language's plural forms" {
  with_jobs([`{name}: {n, plural, one {# day} other {# days}}`], () => {
    reply = claim_job(join_translators("tim"))
    expect reply.json_at("placeholders") == `["{name}","{n, plural}","the # of {n}"]`
    expect reply.json_at("plural_forms") == `["one","other"]`
  })
}

test "logging out ends a translator's session, and they still hold their job" {
  with_jobs(["Send"], () => {
    tim = join_translators("tim")
    id = claim_job(tim).text_at("id")
    expect tim.post("/logout", "").status() == 204
    expect tim.get("/me").status() == 401
    expect send_answer(log_in("tim"), id, "Envoyer").status() == 204
  })
}
