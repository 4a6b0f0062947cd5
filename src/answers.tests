import server/scenarios { TestClient, hour, wait }
import ./main {
  claim_job, french_form, grant, join_team, join_translators, log_in, send_answer, send_retraction,
  set_language, Settings, submit_texts, translate, ukrainian, with_server,
}

with scenarios

const days = `{name}: {n, plural, one {# day} other {# days}}`

test "a bad answer is explained and can be mended, and a good one finishes the job" {
  with_server(() => {
    _ = submit_texts(join_team("ann", "tax"), [("a", days)], ["pl"])
    tim = join_translators("tim")
    id = claim_job(tim, "pl").text_at("id")

    bad = send_answer(tim, id, `{n, plural, one {# dzień} few {# dni} other {# dnia}}`, "pl")
    expect bad.status() == 422
      and bad.json_at("problems")
        == `[{"code":"missing_placeholder","message":"{name} is missing"},`
          + `{"code":"missing_plural_form","message":"the plural of {n} needs the branch many"}]`
    expect send_answer(tim, id, `{name`, "pl").text_at("problems.0.code") == "syntax"
    expect send_answer(tim, id, " ", "pl").status() == 400

    good = `{name}: {n, plural, one {# dzień} few {# dni} many {# dni} other {# dnia}}`
    expect send_answer(tim, id, good, "pl").status() == 204
    expect send_answer(tim, id, good, "pl").status() == 404
    expect claim_job(tim, "pl").status() == 204
  })
}

test "an answer is refused if one branch's select lacks a case" {
  with_server(() => {
    status = `{s, select, approved {approved} refused {refused} other {pending}}`
    source = "\{n, plural, one \{# claim is {status}} other \{# claims are {status}}}"
    _ = submit_texts(join_team("ann", "tax"), [("a", source)], ["pl"])
    tim = join_translators("tim")
    id = claim_job(tim, "pl").text_at("id")

    answer = "\{n, plural, one \{# {status}} few \{# FEW} many \{# {status}} other \{# {status}}}"
    short = status.replace(`refused {refused}`, "")
    expect send_answer(tim, id, answer.replace("FEW", short), "pl").json_at("problems")
      == `[{"code":"missing_case","message":"the select of {s} needs the branch refused"}]`
    expect send_answer(tim, id, answer.replace("FEW", status), "pl").status() == 204
  })
}

test "only the job's holder answers it, even late, until someone else takes it" {
  with_server(() => {
    _ = submit_texts(join_team("ann", "tax"), [("a", "Name"), ("b", "Age")])
    (tim, uma, val) = (join_translators("tim"), join_translators("uma"), join_translators("val"))
    (first, second) = (claim_job(tim).text_at("id"), claim_job(uma).text_at("id"))
    expect send_answer(val, first, "Nom").status() == 409

    wait(2 * hour)
    expect claim_job(val).text_at("id") == first
    expect send_answer(tim, first, "Nom").status() == 409
    expect send_answer(uma, second, "Âge").status() == 204

    grant("val")
    expect send_answer(val, first, "Nom").status() == 403
  })
}

test "an answer is refused if its message was reworded meanwhile" {
  with_server(() => {
    (ann, tim) = (join_team("ann", "tax"), join_translators("tim"))
    _ = submit_texts(ann, [("a", "Pay by May")])
    id = claim_job(tim).text_at("id")
    _ = submit_texts(ann, [("a", "Pay by June")])
    expect send_answer(tim, id, "Payez avant mai").status() == 404
    expect claim_job(tim).text_at("text") == "Pay by June"
  })
}

test "an admin retracts a wrong translation, which is then missing until it's redone" {
  with_server(() => {
    (admin, ann, tim) = (log_in("admin"), join_team("ann", "tax"), join_translators("tim"))
    _ = submit_texts(ann, [("a", "Name")])
    translate(tim, "Name", "Non")

    expect send_retraction(tim, "Name").status() == 403
    expect admin.post("/languages/fr/retractions", `{"text":"Name","context":"pet"}`).status()
      == 404
    expect send_retraction(admin, "Name").status() == 204
    expect ann.get(french_form).json_at("missing") == `["a"]`

    translate(tim, "Name", "Nom")
    expect ann.get(french_form).text_at("messages.a") == "Nom"
  })
}

// Adds a language, and has a translator claim the job of putting `source` into it.
fn with_job(language: Str, source: Str, scene: fn(Desk)) {
  settings = match language {
    "uk" => ukrainian
    "lv" => Settings { plural_forms: ["zero", "one", "other"], wide_forms: ["zero", "one"] }
    else => Settings {}
  }

  with_server(() => {
    set_language(language, settings)
    expect submit_texts(join_team("ann", "tax"), [("a", source)], [language]).status() == 201
    translator = join_translators("tim", [language])
    scene(Desk { translator, language, id: claim_job(translator, language).text_at("id") })
  })
}

data Desk { translator: TestClient, language: Text, id: Text }

// Sends an answer, and returns the codes of its problems, which are none if it's accepted.
fn Desk.codes(self, text: Str) -> List<Text> {
  reply = send_answer(@translator, @id, text, @language)
  if reply.status() == 204 { return [] }
  expect reply.status() == 422 and reply.int_at("problems.size") > 0
  List.filled_by(reply.int_at("problems.size"), at => reply.text_at("problems.{at}.code"))
}

test "a form that also covers 21 can't spell out its count" {
  source = `{n, plural, one {# day left} other {# days left}}`
  with_job("uk", source, desk => {
    rest = `few {# дні} many {# днів} other {# дня}}`
    expect desk.codes(`{n, plural, one {один день} ` + rest) == ["missing_in_branch"]
    expect desk.codes(`{n, plural, =1 {один день} one {# день} ` + rest) == []
  })
}

test "a form that covers just one number can spell out its count" {
  with_job("de", `{n, plural, one {# day left} other {# days left}}`, desk => {
    expect desk.codes(`{n, plural, one {ein Tag} other {# Tage}}`) == []
  })
}

test "a wide form shows what the source's other does, and =1 what its one does" {
  with_job("uk", `{n, plural, one {Delete {file}?} other {Delete # files?}}`, desk => {
    rest = `few {# файли} many {# файлів} other {# файлу}}`
    expect desk.codes(`{n, plural, one {Видалити {file}?} ` + rest) == ["missing_in_branch"]
    expect desk.codes(`{n, plural, =1 {Видалити {file}?} one {Видалити # файл?} ` + rest) == []
  })
}

test "with an offset of 1, it's =2 that relieves a wide one" {
  source = `{n, plural, offset:1 =1 {You} one {You and {name}} other {You and # others}}`
  with_job("uk", source, desk => {
    rest = `one {Ви і ще #} few {Ви і ще #} many {Ви і ще #} other {Ви і ще #}}`
    expect desk.codes(`{n, plural, offset:1 =1 {Ви і {name}} ` + rest) == ["missing_in_branch"]
    expect desk.codes(`{n, plural, offset:1 =1 {Ви} =2 {Ви і {name}} ` + rest) == []
  })
}

test "a source that says nothing for 0 doesn't let a wide zero be blank" {
  with_job("lv", `{n, plural, =0 {} other {New letters}}`, desk => {
    rest = `one {Jaunas vēstules} other {Jaunas vēstules}}`
    expect desk.codes(`{n, plural, zero {} ` + rest) == ["blank_branch"]
    expect desk.codes(`{n, plural, =0 {} zero {Jaunas vēstules} ` + rest) == []
  })
}

test "a link is listed with its job, and can't be lost or changed" {
  with_job("de", `Read the <a href="{url}">terms</a>`, desk => {
    expect desk.codes(`Lesen Sie {url}`) == ["missing_placeholder", "missing_placeholder"]
    expect desk.codes(`<a href="{url}" onclick="x()">Bedingungen</a> lesen`)
      == ["missing_placeholder", "extra_placeholder"]

    expect log_in("admin").put("/languages/de/glossary/href", `{"translations":["Ziel"]}`).status()
      == 200
    job = claim_job(desk.translator, "de")
    expect job.json_at("placeholders") == `["<a href=\"{url}\">","{url}","</a>"]`
    expect job.json_at("glossary") == "[]"
    expect desk.codes(`<a href="{url}">Bedingungen</a> lesen`) == []
  })
}

test "an answer can't add a tag, or the start of one" {
  with_job("de", "Send", desk => {
    expect desk.codes("Senden<script>x()</script>") == ["extra_placeholder", "extra_placeholder"]
    expect desk.codes("Senden <img src=x") == ["stray_markup"]
  })
}

test "an answer can't put a tag together from a branch and what follows" {
  with_job("de", `{g, select, a {A} other {B}}`, desk => {
    expect desk.codes(`{g, select, a {<} other {B}}script>`) == ["stray_markup"]
  })
}

test "a source may have a stray <, though its answer may not" {
  with_job("de", `Aged <{age}`, desk => {
    expect desk.codes(`Alter <{age}`) == ["stray_markup"]
    expect desk.codes(`Alter < {age}`) == []
  })
}

test "a branch that spells out its count keeps the tags around it" {
  with_job("de", `{n, plural, one {<b>#</b> day} other {<b>#</b> days}}`, desk => {
    expect desk.codes(`{n, plural, one {ein Tag} other {<b>#</b> Tage}}`) == ["missing_in_branch"]
    expect desk.codes(`{n, plural, one {<b>ein</b> Tag} other {<b>#</b> Tage}}`) == []
  })
}

test "an apostrophe before a placeholder can't garble an answer" {
  with_job("de", `Hello {name}, the file of {name} is not ready`, desk => {
    answer = `Bonjour {name}, le dossier d'{name} n'est pas prêt`
    expect desk.codes(answer) == ["stray_quotation"]
    expect send_answer(desk.translator, desk.id, answer, "de")
      .text_at("problems.0.message")
      .contains("write ''")
    expect desk.codes(answer.replace(` {name},`, ",")) == ["missing_placeholder", "stray_quotation"]
    expect desk.codes(answer.replace("d'", "d''")) == []
  })
}

test "an apostrophe before a plural's count can't garble an answer" {
  with_job("de", `{n, plural, one {Over # day: act now} other {Over # days: act now}}`, desk => {
    answer =
      `{n, plural, one {Plus d'# jour : n'attendez pas} other {Plus de # jours : n'attendez pas}}`
    expect desk.codes(answer) == ["stray_quotation"]
    expect desk.codes(answer.replace("d'#", "d''#")) == []
  })
}

test "a quotation is blamed even if it keeps the answer from being parsed" {
  with_job("de", `{n, plural, one {Over # day} other {Over # days}}`, desk => {
    for rest in ["de #", "d'#"] {
      expect desk.codes("\{n, plural, one \{Plus d'# jour} other \{Plus {rest} jours}}")
        == ["syntax", "stray_quotation"]
    }
  })
}

test "an answer may only quote words just as its source does" {
  with_job("de", `Type '{name}' to see {name}`, desk => {
    expect desk.codes(`Tapez '{nom}' pour voir {name}`) == ["stray_quotation"]
    expect desk.codes(each(`Tapez '{name}' pour voir {name}`, `Tapez '{'nom'}' pour voir {name}`))
      == []
  })
}

test "an answer may quote a # that its source doesn't have" {
  with_job("de", `{n, plural, one {# offer at Desk 1} other {# offers at Desk 1}}`, desk => {
    answer = `{n, plural, one {# offre au guichet '#'1} other {# offres au guichet '#'1}}`
    expect desk.codes(answer) == []
  })
}
