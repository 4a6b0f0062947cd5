// Scenes that send invisible text wherever a blank one is refused.
import server/scenarios
import ./main {
  claim_job, join_team, join_translators, log_in, report, send_answer, send_replacement,
  submit_texts, translate, with_server,
}

with scenarios

const days = `{n, plural, one {A day} other {Days}}`

test "an invisible answer is refused, though its characters may stand beside visible ones" {
  with_server(() => {
    (ann, tim) = (join_team("ann", "tax"), join_translators("tim"))
    _ = submit_texts(ann, [("send", "Send"), ("days", days)])
    id = claim_job(tim).text_at("id")
    for text in ["\u{200b}", "\u{ad} \u{2060}"] {
      expect send_answer(tim, id, text).status() == 400
    }

    translate(tim, "Send", "En\u{ad}voyer")
    expect ann.get("/teams/tax/catalogs/form/fr").text_at("messages.send") == "En\u{ad}voyer"

    expect submit_texts(ann, [("a", "\u{200b}")]).status() == 400
    expect report(ann, "send", "En\u{ad}voyer", "\u{200b}").status() == 400
    expect send_replacement(log_in("admin"), "voyer", "\u{200b}").status() == 400

    answer = "\{n, plural, one \{\u{200b}} other \{Jours}}"
    reply = send_answer(tim, claim_job(tim).text_at("id"), answer)
    expect reply.status() == 422 and reply.text_at("problems.0.code") == "blank_branch"
  })
}
