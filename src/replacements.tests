// Scenes in which an admin replaces a name.
import tasks
import server/scenarios { Reply, TestClient, anonymous, kill, start }
import ./main {
  add_term, claim_job, french_form, home_form, join_team, join_translators, log_in, report,
  send_answer, send_replacement, send_retraction, set_language, Settings, submit_texts, tax_form,
  translate, with_many, with_server,
}

with scenarios

const call = "Call the job centre"

fn rename() -> Reply {
  send_replacement(log_in("admin"), "Pôle emploi", "France Travail")
}

// Returns Ann and Tim, once Ann is served these translations. Their keys are k0, k1 and so on.
fn serve(translations: [(Text, Text)]) -> (TestClient, TestClient) {
  (ann, tim) = (join_team("ann", "tax"), join_translators("tim"))
  _ = submit_texts(ann, List.filled_by(translations.size, at => ("k{at}", copy translations[at].0)))
  for (source, text) in translations { translate(tim, source, text) }
  (ann, tim)
}

test "every team is served the new name at once and after a restart, and no job opens" {
  with_server(() => {
    (ann, tim) = serve([(call, "Appelez Pôle emploi"), ("Send", "Envoyer")])
    (bob, account) = (join_team("bob", "home"), "Your account at the job centre")
    _ = submit_texts(bob, [("a", account)], ["fr"], home_form)
    translate(tim, account, "Votre compte Pôle emploi, chez Pôle emploi")

    reply = rename()
    expect reply.status() == 200 and reply.body == `{"replaced":2,"skipped":[]}`
    for _ in 0..2 {
      (anns, bobs) = (ann.get(french_form), bob.get("{home_form}/fr"))
      expect anns.json_at("messages") == `{"k0":"Appelez France Travail","k1":"Envoyer"}`
      expect bobs.text_at("messages.a") == "Votre compte France Travail, chez France Travail"
      expect anns.int_at("revision") == 1 and bobs.int_at("revision") == 1
      expect tim.get("/languages/fr/jobs").int_at("total") == 0
      kill()
      start([])
    }

    expect rename().body == `{"replaced":0,"skipped":[]}`
  })
}

test "a match is byte for byte, in that language alone, and may be inside a word" {
  with_server(() => {
    admin = log_in("admin")
    others: List<Text> = ["de", "fr-CA"]
    for tag in others { set_language(tag, Settings {}) }

    (ann, tim) = (join_team("ann", "tax"), join_translators("tim", others + ["fr"]))
    _ = submit_texts(ann, [("a", call)], others + ["fr"])
    translate(tim, call, "Appelez pôle emploi")
    for tag in others { translate(tim, call, "Rufen Sie Pôle emploi an", tag) }

    expect rename().body == `{"replaced":0,"skipped":[]}`
    expect ann.get(french_form).text_at("messages.a") == "Appelez pôle emploi"
    for tag in others {
      expect ann.get("{tax_form}/{tag}").text_at("messages.a") == "Rufen Sie Pôle emploi an"
    }

    expect send_replacement(admin, "Appel", "Contact").int_at("replaced") == 1
    expect ann.get(french_form).text_at("messages.a") == "Contactez pôle emploi"
  })
}

test "matches go from left to right, and what's put in isn't searched again" {
  with_server(() => {
    (ann, _) = serve([("Code", "aaaaa")])
    expect send_replacement(log_in("admin"), "aa", "aab").int_at("replaced") == 1
    expect ann.get(french_form).text_at("messages.k0") == "aabaaba"
  })
}

test "a replacement that's repeated under its idempotency key is made once, even after a restart" {
  with_server(() => {
    (ann, _) = serve([("Call us", "Appelez Pôle emploi")])
    admin = log_in("admin").with_header("idempotency-key", "k")
    for restarts in [false, false, true] {
      if restarts {
        kill()
        start([])
      }

      reply = send_replacement(admin, "Pôle emploi", "Pôle emploi Paris")
      expect reply.body == `{"replaced":1,"skipped":[]}`
      expect ann.get(french_form).text_at("messages.k0") == "Appelez Pôle emploi Paris"
    }
  })
}

test "every branch is changed, and the glossary is neither consulted nor changed" {
  with_server(() => {
    add_term("job centre", ["Pôle emploi"])
    (ann, tim) = serve([
      (
        `{n, plural, one {# job centre offer} other {# job centre offers}}`,
        `{n, plural, one {# offre de Pôle emploi} other {# offres de Pôle emploi}}`,
      ),
    ])

    expect rename().int_at("replaced") == 1
    expect ann.get(french_form).text_at("messages.k0")
      == `{n, plural, one {# offre de France Travail} other {# offres de France Travail}}`
    expect tim.get("/languages/fr/glossary").json_at("terms.0.translations") == `["Pôle emploi"]`
  })
}

test "a translation that no catalog uses is changed too, and is then served and suggested" {
  with_server(() => {
    (ann, tim) = serve([(call, "Appelez Pôle emploi")])
    expect ann.delete(tax_form).status() == 204
    expect rename().int_at("replaced") == 1

    expect submit_texts(ann, [("a", call), ("b", "{call} now")]).int_at("jobs_opened") == 1
    expect ann.get(french_form).text_at("messages.a") == "Appelez France Travail"
    expect claim_job(tim).text_at("suggestions.0.translation") == "Appelez France Travail"
    late = report(ann, "a", "Appelez Pôle emploi")
    expect late.status() == 409 and late.text_at("error") == "not_served"
  })
}

test "a translation that would grow past 32,000 bytes is skipped" {
  with_server(() => {
    (terms, rules) = ("Pôle emploi" + "x".repeat(31_988), "Pôle emploi" + "x".repeat(31_986))
    (ann, _) = serve([("Terms", terms), ("Rules", rules)])
    expect rename().body == `{"replaced":1,"skipped":[{"context":"","text":"Terms"}]}`
    expect ann.get(french_form).text_at("messages.k0") == terms
    expect ann.get(french_form).text_at("messages.k1") == "France Travail" + "x".repeat(31_986)
  })
}

test "a replacement needs an admin, a language, and two different texts of up to 200 bytes" {
  with_server(() => {
    (ann, tim) = serve([(call, "Appelez Pôle emploi")])
    (admin, old_name, new_name) = (log_in("admin"), "Pôle emploi", "France Travail")
    for other in [tim, ann] {
      expect send_replacement(other, old_name, new_name).status() == 403
    }

    expect send_replacement(anonymous(), old_name, new_name).status() == 401
    expect send_replacement(admin, old_name, new_name, "xx").status() == 404
    for wrong in ["", " ", "\u{a0}", "é".repeat(100) + "x", "a\u{1}", old_name] {
      expect send_replacement(admin, wrong, old_name).status() == 400
      expect send_replacement(admin, old_name, wrong).status() == 400
    }

    expect admin.post("/languages/fr/replacements", `{"find":"Pôle emploi"}`).status() == 400
    expect send_replacement(admin, "é".repeat(100), "\t\r\n".pad_end(200, 'x')).status() == 200
    expect ann.get(french_form).text_at("messages.k0") == "Appelez Pôle emploi"
  })
}

test "a translation is skipped whole if one occurrence would break a placeholder or a tag" {
  with_server(() => {
    (ann, _) = serve([
      (`Ask {agency}`, `Demandez à {agency}, votre agency`),
      (`<a href="/agency">Help</a>`, `<a href="/agency">Aide</a>`),
      ("Agency", "Votre agency"),
    ])

    before = ann.get(french_form)
    reply = send_replacement(log_in("admin"), "agency", "agence")
    expect reply.int_at("replaced") == 1 and reply.int_at("skipped.size") == 2
    expect ann.get(french_form).body == before.body.replace("Votre agency", "Votre agence")
  })
}

test "a translation is skipped if it would be garbled, even though it would pass as an answer" {
  (source, text, find, by) = each(
    (
      `Hello {name}, the file of {name} is not ready`,
      `Bonjour {name}, le dossier de {name} n'est pas prêt`,
      "dossier de ",
      "dossier d'",
    ),
    (
      `{n, plural, =0 {No days} one {# day} other {# days}}, room 0`,
      `{n, plural, =0 {Aucun jour} one {# jour} other {# jours}}, salle 0`,
      "0",
      "9",
    ),
    (`{a} and {b}`, `{a} et {b}`, `{a} et {b}`, `{b} et {a}`),
  )

  with_server(() => {
    (ann, _) = serve([(source, text)])
    reply = send_replacement(log_in("admin"), find, by)
    expect reply.int_at("replaced") == 0 and reply.int_at("skipped.size") == 1
    expect reply.text_at("skipped.0.text") == source
    expect ann.get(french_form).text_at("messages.k0") == text
  })
}

test "a # can only be put in a plural if it's quoted" {
  with_server(() => {
    offers = `{n, plural, one {# offer at Desk 1} other {# offers at Desk 1}}`
    (ann, _) = serve([
      (offers, `{n, plural, one {# offre au guichet 1} other {# offres au guichet 1}}`),
      (`Call {name} at Desk 1`, `Appelez {name} au guichet 1`),
    ])

    admin = log_in("admin")
    reply = send_replacement(admin, "guichet 1", "guichet #1")
    expect reply.int_at("replaced") == 1 and reply.int_at("skipped.size") == 1
    expect reply.text_at("skipped.0.text") == offers
    expect ann.get(french_form).text_at("messages.k1") == `Appelez {name} au guichet #1`

    expect send_replacement(admin, "guichet 1", "guichet '#'1").body
      == `{"replaced":1,"skipped":[]}`
    expect ann.get(french_form).text_at("messages.k0")
      == `{n, plural, one {# offre au guichet '#'1} other {# offres au guichet '#'1}}`
  })
}

test "skipped sources are in byte order of context, and then of text" {
  with_server(() => {
    (ann, tim) = (join_team("ann", "tax"), join_translators("tim"))
    var sources = List<Source>()
    for context in ["", "B", "a", "a\n", "a b", "ab", "é"] {
      for text in ["Z", "a", "a b", "aa", "b", "é"] { sources.push(Source { context, text }) }
    }

    messages = List.filled_by(sources.size, at => "\"k{at}\":{json.encode(sources.reversed()[at])}")
    catalog = "\{\"languages\":[\"fr\"],\"messages\":\{{messages.join(",")}}}"
    expect ann.put(tax_form, catalog).status() == 201
    for source in reverse sources { translate(tim, source.text, "Nom") }
    expect send_replacement(log_in("admin"), "Nom", `{`).json_at("skipped") == json.encode(sources)
  })
}

test "a translation that lacks a new form gets the new name, and still waits to be redone" {
  with_server(() => {
    (offers, admin) = (`{n, plural, other {# offers}}`, log_in("admin"))
    (ann, tim) = serve([(offers, `{n, plural, one {#} other {# de Pôle emploi}}`)])
    set_language("fr", with_many)
    id = claim_job(tim).text_at("id")

    expect rename().body == `{"replaced":1,"skipped":[]}`
    expect send_replacement(admin, "other", `many {#} other`).int_at("skipped.size") == 1
    expect ann.get(french_form).json_at("missing") == `["k0"]`
      and claim_job(tim).text_at("id") == id

    set_language("fr", Settings {})
    expect ann.get(french_form).text_at("messages.k0")
      == `{n, plural, one {#} other {# de France Travail}}`
  })
}

test "a translation that's older than a wide form may have its words changed, but no more" {
  with_server(() => {
    offers = `{n, plural, one {# offer} other {# offers}}`
    offres = `{n, plural, one {une offre} other {# offres}}`
    (ann, tim) = serve([(offers, offres)])
    set_language("fr", Settings { wide_forms: ["one"] })

    (admin, annonces) = (log_in("admin"), offres.replace("offre", "annonce"))
    expect send_replacement(admin, "offre", "annonce").int_at("replaced") == 1
    expect send_replacement(admin, "une", "#").int_at("skipped.size") == 1
    expect send_replacement(admin, "# ", "des ").int_at("skipped.size") == 1
    expect ann.get(french_form).text_at("messages.k0") == annonces

    // As an answer, that text is now refused.
    expect send_retraction(admin, offers).status() == 204
    refused = send_answer(tim, claim_job(tim).text_at("id"), annonces)
    expect refused.text_at("problems.0.code") == "missing_in_branch"
  })
}

test "nothing is replaced while a language needs review, and drafts and feedback never are" {
  with_server(() => {
    (ann, tim) = serve([(call, "Appelez Pôle emploi"), ("Visit", "Voir Pôle emploi")])
    set_language("fr", Settings { needs_review: true })
    expect report(ann, "k1", "Voir Pôle emploi", "Pas Pôle emploi").status() == 204
    expect send_answer(tim, claim_job(tim).text_at("id"), "Visitez Pôle emploi").status() == 202

    expect rename().body == `{"replaced":0,"skipped":[{"context":"","text":"Call the job centre"}]}`
    expect ann.get(french_form).text_at("messages.k0") == "Appelez Pôle emploi"

    set_language("fr", Settings { needs_review: false })
    expect rename().body == `{"replaced":1,"skipped":[]}`
    set_language("fr", Settings { needs_review: true })
    expect ann.get(french_form).text_at("messages.k0") == "Appelez France Travail"
    job = claim_job(join_translators("uma"))
    expect job.text_at("draft.text") == "Visitez Pôle emploi"
    expect job.json_at("feedback") == `{"text":"Voir Pôle emploi","reason":"Pas Pôle emploi"}`
  })
}

test "whatever fails while a replacement races a report, it's made in full or not at all" {
  set_time_limit(120s)
  with_server(() => {
    admin = log_in("admin")
    (ann, tim) = serve([("A", "Ancien"), ("B", "Ancien"), ("C", "Ancien")])
    replies = simulate(() => tasks.map_index(2, i => match i {
      0 => send_replacement(admin, "Ancien", "Nouveau")
      else => report(ann, "k1", "Ancien")
    }))

    fetched = ann.get(french_form)
    (text, missing) = (fetched.text_at("messages.k0"), fetched.int_at("missing.size"))
    expect fetched.text_at("messages.k2") == text
    expect missing == 1 or fetched.text_at("messages.k1") == text
    expect tim.get("/languages/fr/jobs").int_at("total") == missing
    if replies[1].end is :status(204) { expect missing == 1 }
    if replies[0].end is :status(200) {
      expect text == "Nouveau" and replies[0].int_at("replaced") == 3 - missing
    }
  })
}
