import server/scenarios
import ./main { grant, log_in, sign_up, with_server }

with scenarios

test "an account has no rights until an admin gives it some, and they can be taken away" {
  with_server(() => {
    ann = sign_up("ann")
    nothing = `{"name":"ann","teams":[],"languages":[]}`
    expect ann.get("/me").body == nothing

    grant("ann", teams: ["tax", "housing"], languages: ["pl", "fr"])
    expect ann.get("/me").body == `{"name":"ann","teams":["housing","tax"],"languages":["fr","pl"]}`
    expect log_in("admin").get("/people").json_at("people.1") == ann.get("/me").body

    grant("ann")
    expect ann.get("/me").body == nothing
  })
}

test "rights need an admin, a known person and known languages" {
  with_server(() => {
    (admin, ann) = (log_in("admin"), sign_up("ann"))
    rights = `{"teams":["tax"],"languages":["fr"]}`
    expect ann.put("/people/ann/rights", rights).status() == 403
    expect admin.put("/people/bo/rights", rights).status() == 404
    expect admin.put("/people/ann/rights", rights.replace("fr", "de")).status() == 422
    expect admin.put("/people/ann/rights", rights.replace("tax", "Tax/UK")).status() == 400
    expect ann.get("/me").int_at("teams.size") == 0
  })
}
