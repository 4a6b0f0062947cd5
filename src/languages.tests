import server/scenarios
import ./main { log_in, sign_up, with_server }

with scenarios

test "an admin configures a language, and its forms are put in order" {
  with_server(() => {
    reply = log_in("admin").put("/languages/cy", `{"plural_forms":["other","two","zero","two"]}`)
    expect reply.body == `{"language":"cy","plural_forms":["zero","two","other"]}`
    expect sign_up("ann").get("/languages").json_at("languages.0") == reply.body
  })
}

test "a language needs an admin, a tag with one spelling, and the form other" {
  with_server(() => {
    (admin, forms) = (log_in("admin"), `{"plural_forms":["other"]}`)
    expect sign_up("ann").put("/languages/ja", forms).status() == 403
    expect admin.put("/languages/ja_JP", forms).status() == 404
    expect admin.put("/languages/FR", forms).status() == 409
    expect admin.put("/languages/ja", `{"plural_forms":["one"]}`).status() == 400
    expect admin.put("/languages/ja", `{"plural_forms":["some","other"]}`).status() == 400
    expect admin.get("/languages").int_at("languages.size") == 2
  })
}
