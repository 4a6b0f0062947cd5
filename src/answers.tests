import server/scenarios { hour, wait }
import ./main {
  claim_job, grant, join_team, join_translators, log_in, send_answer, submit_texts, translate,
  with_server,
}

with scenarios

const days = `{name}: {n, plural, one {# day} other {# days}}`

test "a bad answer is explained and can be mended, and a good one finishes the job" {
  with_server(() => {
    _ = submit_texts(join_team("ann", "tax"), [("a", days)], ["pl"])
    tim = join_translators("tim")
    id = claim_job(tim, "pl").text_at("id")

    bad = send_answer(tim, id, `{n, plural, one {# dzień} few {# dni} other {# dnia}}`, "pl")
    expect bad.status() == 422
      and bad.json_at("problems")
        == `[{"code":"missing_placeholder","message":"{name} is missing"},`
          + `{"code":"missing_plural_form","message":"the plural of {n} needs the branch many"}]`
    expect send_answer(tim, id, `{name`, "pl").text_at("problems.0.code") == "syntax"
    expect send_answer(tim, id, " ", "pl").status() == 400

    good = `{name}: {n, plural, one {# dzień} few {# dni} many {# dni} other {# dnia}}`
    expect send_answer(tim, id, good, "pl").status() == 204
    expect send_answer(tim, id, good, "pl").status() == 404
    expect claim_job(tim, "pl").status() == 204
  })
}

test "an answer is refused if one branch's select lacks a case" {
  with_server(() => {
    status = `{s, select, approved {approved} refused {refused} other {pending}}`
    source = "\{n, plural, one \{# claim is {status}} other \{# claims are {status}}}"
    _ = submit_texts(join_team("ann", "tax"), [("a", source)], ["pl"])
    tim = join_translators("tim")
    id = claim_job(tim, "pl").text_at("id")

    answer = "\{n, plural, one \{# {status}} few \{# FEW} many \{# {status}} other \{# {status}}}"
    short = status.replace(`refused {refused}`, "")
    expect send_answer(tim, id, answer.replace("FEW", short), "pl").json_at("problems")
      == `[{"code":"missing_case","message":"the select of {s} needs the branch refused"}]`
    expect send_answer(tim, id, answer.replace("FEW", status), "pl").status() == 204
  })
}

test "only the job's holder answers it, even late, until someone else takes it" {
  with_server(() => {
    _ = submit_texts(join_team("ann", "tax"), [("a", "Name"), ("b", "Age")])
    (tim, uma, val) = (join_translators("tim"), join_translators("uma"), join_translators("val"))
    (first, second) = (claim_job(tim).text_at("id"), claim_job(uma).text_at("id"))
    expect send_answer(val, first, "Nom").status() == 409

    wait(2 * hour)
    expect claim_job(val).text_at("id") == first
    expect send_answer(tim, first, "Nom").status() == 409
    expect send_answer(uma, second, "Âge").status() == 204

    grant("val")
    expect send_answer(val, first, "Nom").status() == 403
  })
}

test "an answer is refused if its message was reworded meanwhile" {
  with_server(() => {
    (ann, tim) = (join_team("ann", "tax"), join_translators("tim"))
    _ = submit_texts(ann, [("a", "Pay by May")])
    id = claim_job(tim).text_at("id")
    _ = submit_texts(ann, [("a", "Pay by June")])
    expect send_answer(tim, id, "Payez avant mai").status() == 404
    expect claim_job(tim).text_at("text") == "Pay by June"
  })
}

test "an admin retracts a wrong translation, which is then missing until it's redone" {
  with_server(() => {
    (admin, ann, tim) = (log_in("admin"), join_team("ann", "tax"), join_translators("tim"))
    (retractions, french) = ("/languages/fr/retractions", "/teams/tax/catalogs/form/fr")
    _ = submit_texts(ann, [("a", "Name")])
    translate(tim, "Name", "Non")

    expect tim.post(retractions, `{"text":"Name"}`).status() == 403
    expect admin.post(retractions, `{"text":"Name","context":"pet"}`).status() == 404
    expect admin.post(retractions, `{"text":"Name"}`).status() == 204
    expect ann.get(french).json_at("missing") == `["a"]`

    translate(tim, "Name", "Nom")
    expect ann.get(french).text_at("messages.a") == "Nom"
  })
}
