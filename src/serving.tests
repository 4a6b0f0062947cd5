import server/scenarios
import ./main {
  french_form, home_form, join_team, join_translators, submit_texts, tax_form, translate,
  with_server,
}

with scenarios

test "a fetched catalog has what's finished, and lists what's missing" {
  with_server(() => {
    (ann, tim) = (join_team("ann", "tax"), join_translators("tim"))
    _ = submit_texts(ann, [("a", "Name"), ("b", "Age"), ("c", "Name")], ["fr", "pl"])
    translate(tim, "Name", "Nom")
    expect ann.get(french_form).body
      == `{"language":"fr","revision":1,"messages":{"a":"Nom","c":"Nom"},"missing":["b"],"in_review":[]}`
    expect ann.get("{tax_form}/pl").json_at("missing") == `["a","b","c"]`
  })
}

test "a reworded message is missing at once, and its translation returns with its old wording" {
  with_server(() => {
    (ann, tim) = (join_team("ann", "tax"), join_translators("tim"))
    _ = submit_texts(ann, [("due", "Pay by May")])
    translate(tim, "Pay by May", "Payez avant mai")

    _ = submit_texts(ann, [("due", "Pay by June")])
    expect ann.get(french_form).body
      == `{"language":"fr","revision":2,"messages":{},"missing":["due"],"in_review":[]}`
    translate(tim, "Pay by June", "Payez avant juin")
    expect ann.get(french_form).text_at("messages.due") == "Payez avant juin"

    expect submit_texts(ann, [("due", "Pay by May")]).int_at("jobs_opened") == 0
    expect ann.get(french_form).text_at("messages.due") == "Payez avant mai"
  })
}

test "another team's translation is served only for the same text and context" {
  with_server(() => {
    _ = submit_texts(join_team("bo", "home"), [("x", "Open")], ["fr"], home_form)
    translate(join_translators("tim"), "Open", "Ouvrir")

    ann = join_team("ann", "tax")
    messages = `{"a":{"text":"Open"},"b":{"text":"Open","context":"status"},"c":{"text":"open"}}`
    _ = ann.put(tax_form, `{"languages":["fr"],"messages":` + messages + `}`)
    expect ann.get(french_form).json_at("messages") == `{"a":"Ouvrir"}`
    expect ann.get(french_form).json_at("missing") == `["b","c"]`
  })
}

test "a catalog is fetched only by its team, in a language that it asked for" {
  with_server(() => {
    ann = join_team("ann", "tax")
    _ = submit_texts(ann, [("a", "Name")])
    expect join_team("bo", "home").get(french_form).status() == 404
    expect ann.get("{tax_form}/pl").status() == 404
    expect ann.get("/teams/tax/catalogs/other/fr").status() == 404
  })
}
