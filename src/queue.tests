import server/scenarios { TestClient }
import ./main {
  home_form, join_team, join_translators, queued_texts, submit_texts, tax_form, translate,
  with_server,
}

with scenarios

test "identical messages share one job in each language, across keys and teams" {
  with_server(() => {
    (ann, bo, tim) = (join_team("ann", "tax"), join_team("bo", "home"), join_translators("tim"))
    expect submit_texts(ann, [("a", "Name"), ("b", "Name"), ("c", "Age")]).int_at("jobs_opened")
      == 2
    expect submit_texts(bo, [("x", "Name")], ["fr", "pl"], home_form).int_at("jobs_opened") == 1
    expect queued_texts(tim) == ["Name", "Age"] and queued_texts(tim, "pl") == ["Name"]
  })
}

test "messages that differ at all, or only in context, get their own jobs" {
  with_server(() => {
    messages = `{"a":{"text":"Open"},"b":{"text":"open"},"c":{"text":"Open "},`
      + `"d":{"text":"Open","context":"status"},"e":{"text":"pen","context":"O"}}`
    body = `{"languages":["fr"],"messages":` + messages + `}`
    expect join_team("ann", "tax").put(tax_form, body).int_at("jobs_opened") == 5
  })
}

test "a job is withdrawn once no catalog needs it, and not before" {
  with_server(() => {
    (ann, bo, tim) = (join_team("ann", "tax"), join_team("bo", "home"), join_translators("tim"))
    _ = submit_texts(ann, [("a", "Name"), ("b", "Age")], ["fr", "pl"])
    _ = submit_texts(bo, [("x", "Name")], ["fr"], home_form)

    _ = submit_texts(ann, [("a", "Full name"), ("b", "Age")], ["fr", "pl"])
    expect queued_texts(tim) == ["Name", "Age", "Full name"]
    expect queued_texts(tim, "pl") == ["Age", "Full name"]

    _ = submit_texts(ann, [("a", "Full name"), ("b", "Age")], ["fr"])
    expect queued_texts(tim, "pl") == []

    expect bo.delete(home_form).status() == 204
    expect queued_texts(tim) == ["Age", "Full name"]
  })
}

test "only a language's translators see its queue" {
  with_server(() => {
    expect join_team("ann", "tax").get("/languages/fr/jobs").status() == 403
    expect join_translators("tim", ["pl"]).get("/languages/fr/jobs").status() == 403
  })
}

test "a message that's been translated needs no job in that language, even for another team" {
  with_server(() => {
    (ann, bo, tim) = (join_team("ann", "tax"), join_team("bo", "home"), join_translators("tim"))
    _ = submit_texts(ann, [("a", "Name")])
    translate(tim, "Name", "Nom")
    expect ann.delete(tax_form).status() == 204

    _ = submit_texts(bo, [("x", "Name"), ("y", "Name:")], ["fr", "pl"], home_form)
    expect queued_texts(tim) == ["Name:"] and queued_texts(tim, "pl") == ["Name", "Name:"]
  })
}
