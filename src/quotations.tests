// Tries every short run of apostrophes, words and syntax in an answer, and compares the check with
// what a reader would see.
import ./checking
import ./formatter
import ./language { Language }
import ./message

const pieces: List<Text> = ["'", "é", `{name}`, "#", `{`, `}`]

fn runs_up_to(count: Int) -> List<Text> {
  var runs: List<Text> = [""]
  for _ in 0..count {
    runs = [""] + runs.flat_map(run => pieces.map(piece => run + piece))
  }

  runs
}

test "an answer is refused just if it quotes a reader's words, when its source quotes none" {
  form = each(`{name} RUN {n, plural, other {#}}`, `{name} {n, plural, other {# RUN}}`)
  source = message.parse(form.replace("RUN", "words"))
  for run in runs_up_to(5) {
    text = form.replace("RUN", run)
    answer = message.parse(text) catch _ { continue }
    expect checking.problems(source, answer, Language { plural_forms: [:other] }).is_empty()
      == formatter.show(text).quoted_words.is_empty()
  }
}
