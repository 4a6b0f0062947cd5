import server/scenarios
import ./main {
  add_term, claim_job, join_team, join_translators, log_in, send_answer, submit_texts, with_server,
}

// Returns which of these French terms the text requires.
fn find_terms(terms: [Text], text: Str) -> List<Text> {
  var state = State()
  state.glossary.put(("pl", "tax"), Term { spelling: "Polish tax", translations: ["podatek"] })
  for spelling in terms {
    state.glossary.put(("fr", words.normalize(spelling)), Term { spelling, translations: ["x"] })
  }

  required_terms(state, "fr", message.parse(text)).map(term => term.spelling)
}

test "terms are found as whole words, once each, whatever their case" {
  expect find_terms(["tax", "tax return", "return", "tax year"], "Your TAX-return: tax!")
    == ["tax", "tax return", "return"]
  expect find_terms(["tax", "taxi rank"], "A taxi's syntax") == []
}

test "terms are found in branches, and not in syntax or across it" {
  text = `Tax {year} return {n, plural, one {# permit} other {# permits}}`
  expect find_terms(["year", "plural", "other", "tax return", "permits"], text) == ["permits"]
}

test "any of a term's translations counts, even inside a word, but not as a placeholder's name" {
  required = [Term { spelling: "tax", translations: ["Steuer", "Abgabe"] }]
  expect unused_terms(required, message.parse(each("Einkommensteuer", "ABGABEN")), []) == []
  expect unused_terms(required, message.parse(each("Gebühr", `{steuer}`)), []) == required
}

test "words inside a tag don't count, in a source or in an answer" {
  link = `<a href="/tax/{year}/steuer">`
  expect find_terms(["a", "href", "tax", "steuer", "return"], link + "return</a>") == ["return"]
  required = [Term { spelling: "tax", translations: ["Steuer"] }]
  expect unused_terms(required, message.parse(link + "Gebühr</a>"), []) == required
  expect unused_terms(required, message.parse(link + "Steuer</a>"), []) == []
}

test "a Turkish translation counts when it has capitals" {
  required = [Term { spelling: "permit", translations: ["izin", "sınır"] }]
  expect unused_terms(required, message.parse(each("İzin verildi", "SINIR")), []) == []
}

test "a translation counts in capitals, in any of these languages' alphabets" {
  (small, capitals) = each(
    ("abcçdefgğhıijklmnoöprsştuüvyz", "ABCÇDEFGĞHIİJKLMNOÖPRSŞTUÜVYZ"),
    ("iàâéèêëîïôœùûÿäößẞ", "IÀÂÉÈÊËÎÏÔŒÙÛŸÄÖẞß"),
    ("ąćęłńóśźżįėųūșțđ", "ĄĆĘŁŃÓŚŹŻĮĖŲŪȘȚĐ"),
    ("αάιίϊσςωώ", "ΑΆΙΊΪΣΣΩΏ"),
    ("аёийіїґя", "АЁИЙІЇҐЯ"),
  )

  for at, letter in small.char_list() {
    (word, in_capitals) = ("t{letter}n", "T{capitals.char_list()[at]}N")
    for (listed, written) in [(word, in_capitals), (in_capitals, word)] {
      required = [Term { spelling: "term", translations: [listed] }]
      expect unused_terms(required, message.parse(written), []) == []
      expect unused_terms(required, message.parse("tn"), []) == required
    }
  }
}

test "an answer has to use each required term, or waive it" with scenarios {
  with_server(() => {
    tim = join_translators("tim")
    _ = submit_texts(join_team("ann", "tax"), [("a", "We permit you to pay tax later")])
    add_term("permit", ["permis"])
    add_term("tax", ["impôt"])
    id = claim_job(tim).text_at("id")
    expect send_answer(tim, id, "Payez l'impôt plus tard").json_at("problems")
      == `[{"code":"missing_term","message":"translate \"permit\" as \"permis\", or waive it"}]`

    path = "/languages/fr/jobs/{id}/answer"
    expect tim.post(path, `{"text":"Payez plus tard","waived_terms":["Permit"]}`).status() == 422
    expect tim.post(path, `{"text":"Payez l'impôt plus tard","waived_terms":["Permit"]}`).status()
      == 204
  })
}

test "a claimed job comes with the glossary's terms for it, as they are now" with scenarios {
  with_server(() => {
    (admin, tim) = (log_in("admin"), join_translators("tim"))
    _ = submit_texts(join_team("ann", "tax"), [("a", "Send your tax return")], ["fr", "pl"])
    add_term("Tax return", ["déclaration"])
    add_term("tax return", ["déclaration de revenus"])
    add_term("permit", ["permis"])
    expect claim_job(tim).json_at("glossary")
      == `[{"term":"tax return","translations":["déclaration de revenus"]}]`
    expect claim_job(tim, "pl").json_at("glossary") == "[]"

    expect admin.delete("/languages/fr/glossary/TAX%20RETURN").status() == 204
    expect admin.delete("/languages/fr/glossary/tax%20return").status() == 404
    expect claim_job(tim).json_at("glossary") == "[]"
  })
}

test "an admin edits a glossary, and its language's translators read it too" with scenarios {
  with_server(() => {
    (admin, tim) = (log_in("admin"), join_translators("tim", ["fr"]))
    (path, body) = ("/languages/fr/glossary", `{"translations":["permis"]}`)
    expect tim.put("{path}/permit", body).status() == 403
    expect admin.put("/languages/de/glossary/permit", body).status() == 404
    expect admin.put("{path}/permit", `{"translations":[]}`).status() == 400
    expect admin.put("{path}/permit", `{"translations":["?"]}`).status() == 400
    expect admin.put("{path}/permit", body).status() == 200
    for reader in [admin, tim] { expect reader.get(path).text_at("terms.0.term") == "permit" }
    expect tim.get("/languages/pl/glossary").status() == 403
    expect admin.get("/languages/de/glossary").status() == 404
  })
}

test "terms that differ only in their symbols are one term" with scenarios {
  with_server(() => {
    tim = join_translators("tim")
    for term in ["C++", "C#", "and or"] { add_term(term, ["mot"]) }
    (c, and_or) =
      (`{"term":"C#","translations":["mot"]}`, `{"term":"and or","translations":["mot"]}`)
    expect tim.get("/languages/fr/glossary").json_at("terms") == "[{and_or},{c}]"

    _ = submit_texts(join_team("ann", "tax"), [("a", "Use C and/or Java")])
    expect claim_job(tim).json_at("glossary") == "[{c},{and_or}]"
  })
}

test "a term may have 50 translations, and no more" with scenarios {
  with_server(() => {
    translations = List.filled_by(51, at => "mot {at}")
    body = json.object().put("translations", translations).finish()
    expect log_in("admin").put("/languages/fr/glossary/word", body).status() == 400
    add_term("word", translations[..50])
  })
}
