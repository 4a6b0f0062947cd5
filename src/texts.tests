// Scenes that send invisible text wherever a blank one is refused.
import server/scenarios { Reply, TestClient }
import ./main {
  claim_job, french_form, join_team, join_translators, log_in, reject, report, send_answer,
  send_replacement, send_retraction, submit_texts, translate, with_server,
}

with scenarios

const days = `{n, plural, one {A day} other {Days}}`

test "an invisible answer is refused, though its characters may stand beside visible ones" {
  with_server(() => {
    (ann, tim) = (join_team("ann", "tax"), join_translators("tim"))
    _ = submit_texts(ann, [("send", "Send"), ("days", days)])
    id = claim_job(tim).text_at("id")
    for text in ["\u{200b}", "\u{ad} \u{2060}"] {
      expect send_answer(tim, id, text).status() == 400
    }

    translate(tim, "Send", "En\u{ad}voyer")
    expect ann.get(french_form).text_at("messages.send") == "En\u{ad}voyer"

    expect submit_texts(ann, [("a", "\u{200b}")]).status() == 400
    expect report(ann, "send", "En\u{ad}voyer", "\u{200b}").status() == 400
    expect send_replacement(log_in("admin"), "voyer", "\u{200b}").status() == 400

    answer = "\{n, plural, one \{\u{200b}} other \{Jours}}"
    reply = send_answer(tim, claim_job(tim).text_at("id"), answer)
    expect reply.status() == 422 and reply.text_at("problems.0.code") == "blank_branch"
  })
}

// White space, and the first and the last of each range of Unicode's default-ignorable characters.
const invisible =
  " \t\n\u{a0}\u{3000}\u{ad}\u{34f}\u{61c}\u{115f}\u{1160}\u{17b4}\u{17b5}\u{180b}\u{180f}"
    + "\u{200b}\u{200f}\u{202a}\u{202e}\u{2060}\u{206f}\u{3164}\u{fe00}\u{fe0f}\u{feff}\u{ffa0}"
    + "\u{fff0}\u{fff8}\u{1bca0}\u{1bca3}\u{1d173}\u{1d17a}\u{e0000}\u{e0fff}"

// Sends a text in each place that can't be blank. Tim holds the job `id`, which is for `days`.
fn replies_to(
  text: Str,
  admin: TestClient,
  ann: TestClient,
  tim: TestClient,
  id: Str,
) -> List<Reply> {
  [
    submit_texts(ann, [("a", text)]),
    send_answer(tim, id, text),
    send_answer(tim, id, days.replace("A day", text)),
    reject(tim, id, text),
    report(ann, "send", "Envoyer", text),
    send_retraction(admin, text),
    send_replacement(admin, text, "Envoyer"),
    send_replacement(admin, "Envoyer", text),
  ]
}

test "any invisible text gets just the refusal that a space does, wherever it's sent" {
  with_server(() => {
    (admin, ann, tim) = (log_in("admin"), join_team("ann", "tax"), join_translators("tim"))
    _ = submit_texts(ann, [("send", "Send"), ("days", days)])
    translate(tim, "Send", "Envoyer")
    id = claim_job(tim).text_at("id")

    wanted = replies_to(" ", admin, ann, tim, id)
    expect wanted.map(it => it.status()) == [400, 400, 422, 400, 400, 400, 400, 400]
    for text in invisible.char_list().map(char => "{char}") + [invisible] {
      for at, reply in replies_to(text, admin, ann, tim, id) {
        expect reply.status() == wanted[at].status() and reply.body == wanted[at].body
      }
    }

    translate(tim, days, days.replace("A day", "{invisible}.{invisible}"))
  })
}
