import server/scenarios
import ./main {
  grant, join_team, join_translators, log_in, submit_texts, tax_form, translate, with_server,
}

with scenarios

test "a submission says which messages are new, changed and removed" {
  with_server(() => {
    ann = join_team("ann", "tax")
    first = submit_texts(ann, [("a", "Name"), ("b", "Open"), ("c", "Age"), ("d", "Town")])
    expect first.status() == 201 and first.int_at("changes.added.size") == 4

    second = ann.put(
      tax_form,
      `{"languages":["fr"],"messages":{"a":{"text":"Name"},"e":{"text":"Job"},`
        + `"b":{"text":"Open","context":"button"},"c":{"text":"Your age"}}}`,
    )
    expect second.status() == 200 and second.int_at("revision") == 2
    expect second.json_at("changes") == `{"added":["e"],"changed":["b","c"],"removed":["d"]}`
    expect ann.get("/teams/tax/catalogs").json_at("catalogs")
      == `[{"name":"form","revision":2,"languages":["fr"],"message_count":4}]`
  })
}

test "the same messages in another order aren't a new revision" {
  with_server(() => {
    ann = join_team("ann", "tax")
    _ = submit_texts(ann, [("a", "Name"), ("b", "Age")])
    expect submit_texts(ann, [("b", "Age"), ("a", "Name")]).int_at("revision") == 1
  })
}

test "a catalog with bad messages is refused whole, and each is named" {
  with_server(() => {
    ann = join_team("ann", "tax")
    reply = submit_texts(ann, [("a", `{name`), ("b", "Fine"), ("c", `{n, plural, one {#}}`)])
    expect reply.status() == 422 and reply.int_at("problems.size") == 2
    expect reply.text_at("problems.0.key") == "a" and reply.text_at("problems.1.key") == "c"
    expect ann.get("/teams/tax/catalogs").int_at("catalogs.size") == 0
  })
}

test "a catalog is refused if a translator could add a script or an attribute to a message" {
  with_server(() => {
    ann = join_team("ann", "tax")
    for (text, advice) in [
      (`<a title="Home > Tax" href="/tax">Tax</a>`, "&gt;"),
      (`<a title='Home > Tax'>Tax</a>`, "&gt;"),
      ("Pay <script>go()</script>", "out of the message"),
      (`<STYLE media="print">p</STYLE>`, "out of the message"),
    ] {
      reply = submit_texts(ann, [("a", "Fine"), ("b", text)])
      expect reply.status() == 422 and reply.text_at("error") == "invalid_messages"
      expect reply.int_at("problems.size") == 1 and reply.text_at("problems.0.key") == "b"
      expect reply.text_at("problems.0.code") == "unsafe_markup"
      expect reply.text_at("problems.0.message").contains(advice)
    }

    expect ann.get("/teams/tax/catalogs").int_at("catalogs.size") == 0
  })
}

test "a refusal lists mistakes of both kinds, and its message blames syntax first" {
  with_server(() => {
    ann = join_team("ann", "tax")
    texts: List<(Text, Text)> = [("a", "<style>p</style>"), ("b", `{name`)]
    both = submit_texts(ann, texts)
    expect both.status() == 422 and both.text_at("message") == "some messages can't be parsed"
    expect both.int_at("problems.size") == 2
    for at, (key, code) in [("a", "unsafe_markup"), ("b", "syntax")] {
      expect both.text_at("problems.{at}.key") == key and both.text_at("problems.{at}.code") == code
    }

    alone = submit_texts(ann, texts[..1])
    expect alone.status() == 422 and alone.text_at("message") == "some messages aren't safe"
  })
}

test "markup that only looks unsafe is accepted, and can be answered" {
  with_server(() => {
    (ann, tim) = (join_team("ann", "tax"), join_translators("tim"))
    texts: List<Text> = [
      `<a title="Home &gt; Tax" href="/tax">Tax</a>`,
      `<a title="Ann's form" href="/x">Pay</a> if total > 5`,
      "Read <scripture>this</scripture>",
      "Type <your partner's name>",
    ]

    expect submit_texts(ann, texts.map(text => (copy text, copy text))).status() == 201
    for text in texts { translate(tim, text, text) }
  })
}

test "a catalog needs known languages, and distinct keys with text that fits" {
  with_server(() => {
    ann = join_team("ann", "tax")
    expect submit_texts(ann, [("a", "Name")], ["de"]).status() == 422
    expect submit_texts(ann, [("a", "Name")], []).status() == 400
    expect submit_texts(ann, [("", "Name")]).status() == 400
    for text in ["", " \u{a0}", "a\u{0}", "a".repeat(4_001)] {
      expect submit_texts(ann, [("a", text)]).status() == 400
    }

    expect submit_texts(ann, List.filled_by(10_001, i => ("{i}", "Name")), ["fr", "pl"]).status()
      == 400
    twice = `{"languages":["fr"],"messages":{"a":{"text":"Name"},"a":{"text":"Age"}}}`
    expect ann.put(tax_form, twice).status() == 400
  })
}

test "a key may have 200 bytes, and a context 1,000" {
  with_server(() => {
    ann = join_team("ann", "tax")
    for (key_end, context_end, status) in [("x", "", 400), ("", "x", 400), ("", "", 201)] {
      source = json.object().put("text", "Name").put("context", "é".repeat(500) + context_end)
      messages = json.object().object("é".repeat(100) + key_end, source)
      body = json.object().put("languages", ["fr"]).object("messages", messages).finish()
      expect ann.put(tax_form, body).status() == status
    }
  })
}

test "only a team's current members reach its catalogs" {
  with_server(() => {
    (ann, bo, former) =
      (join_team("ann", "tax"), join_team("bo", "housing"), join_team("cy", "tax"))
    _ = submit_texts(former, [("a", "Name")])
    grant("cy")
    for outsider in [bo, former, log_in("admin")] {
      expect outsider.get("/teams/tax/catalogs").status() == 404
      expect outsider.get("{tax_form}/fr").status() == 404
      expect submit_texts(outsider, [("a", "Age")]).status() == 404
      expect outsider.delete(tax_form).status() == 404
    }

    expect ann.delete(tax_form).status() == 204
    expect ann.delete(tax_form).status() == 404
  })
}

test "an outsider is turned away before their submission is read" {
  with_server(() => {
    expect join_team("bo", "housing").put(tax_form, `{"languages":`).status() == 404
    expect join_team("ann", "tax").put(tax_form, `{"languages":`).status() == 400
  })
}
