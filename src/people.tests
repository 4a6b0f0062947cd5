import json
import server/scenarios { Reply, anonymous, kill, start }
import ./main { grant, log_in, sign_up, with_server }

with scenarios

test "an account has no rights until an admin gives it some, and they can be taken away" {
  with_server(() => {
    ann = sign_up("ann")
    nothing = `{"name":"ann","teams":[],"languages":[]}`
    expect ann.get("/me").body == nothing

    grant("ann", teams: ["tax", "housing"], languages: ["pl", "fr"])
    expect ann.get("/me").body == `{"name":"ann","teams":["housing","tax"],"languages":["fr","pl"]}`
    expect log_in("admin").get("/people").json_at("people.1") == ann.get("/me").body

    grant("ann")
    expect ann.get("/me").body == nothing
  })
}

test "rights need an admin, a known person and known languages" {
  with_server(() => {
    (admin, ann) = (log_in("admin"), sign_up("ann"))
    rights = `{"teams":["tax"],"languages":["fr"]}`
    expect ann.put("/people/ann/rights", rights).status() == 403
    expect admin.put("/people/bo/rights", rights).status() == 404
    expect admin.put("/people/ann/rights", rights.replace("fr", "de")).status() == 422
    expect admin.put("/people/ann/rights", rights.replace("tax", "Tax/UK")).status() == 400
    expect ann.get("/me").int_at("teams.size") == 0
  })
}

fn try_joining(name: Str) -> Reply {
  anonymous()
    .post("/join", json.object().put("name", name).put("password", "a long password").finish())
}

test "nobody can join under an email address, or any name with an @" {
  with_server(() => {
    for name in ["marie.dupont@example.org", "marie@tax", "@marie"] {
      reply = try_joining(name)
      expect reply.status() == 400 and reply.text_at("message").contains("without an @")
    }

    expect anonymous().post("/join", "name=marie%40tax&password=a+long+password", :form).status()
      == 400
    expect not log_in("admin").get("/people").contains("marie")
    expect try_joining("marie.dupont").status() == 200
    grant("marie.dupont", teams: ["tax"])
  })
}

test "an admin may still be named by an email address" {
  with_server(() => {
    kill()
    start(["ADMIN_NAME=root@example.org", "ADMIN_PASSWORD=root@example.org password"])
    rights = `{"teams":["tax"],"languages":[]}`
    expect log_in("root@example.org").put("/people/root@example.org/rights", rights).status() == 200
  })
}

test "a new ADMIN_PASSWORD for an existing admin is ignored" {
  with_server(() => {
    kill()
    start(["ADMIN_NAME=admin", "ADMIN_PASSWORD=another password"])
    expect anonymous().post("/login", "name=admin&password=admin+password", :form).status() == 200
    expect anonymous().post("/login", "name=admin&password=another+password", :form).status() == 401
  })
}

test "everyone who joins can be given rights, whatever characters their name has" {
  form = each("X", "Xann", "annX", "annXtax.org")
  marks =
    List.filled_by(128, code => Char(u8(code))) + "＠﹫\u{ff0f}İßé\u{301}\u{a0}\u{200b}".char_list()
  with_server(() => {
    admin = log_in("admin")
    for mark in marks {
      name = form.replace("X", "{mark}")
      joined = try_joining(name)
      if joined.status() is 400 | 409 { continue }

      rights = `{"teams":["tax"],"languages":[]}`
      expect admin.put("/people/{name.percent_encode()}/rights", rights).status() == 200
      expect anonymous().with_login(joined).get("/me").json_at("teams") == `["tax"]`
    }
  })
}
