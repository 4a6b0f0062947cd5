import server/scenarios
import ./language { Language }
import ./main {
  claim_job, french_form, join_team, join_translators, submit_texts, translate, with_server,
}
import ./texts { SavedSourceText }
import ./translation

// Returns the contexts and texts that are suggested, given French translations from oldest to
// newest.
fn suggested(wanted: Source, earlier: [Source]) -> List<Text> {
  french = Language { plural_forms: [:one, :other] }
  var state = State()
  for age, source in earlier {
    accepted = translation.accept(source, "Oui", french, "tim", Moment.epoch() + 1s * age)
    state.translations.put(("fr", source), accepted)
    state.translations.put(("fr-CA", wanted), accepted)
  }

  closest(state, "fr", wanted).map(it => "{it.context}/{it.text}")
}

fn plain(text: SavedSourceText) -> Source { Source { text } }

test "the three closest are suggested, and nothing unlike or from another language" {
  earlier = [
    plain("Enter your name"),
    plain("Enter your date of birth"),
    plain("Pay now"),
    plain("Enter the date of your claim"),
    plain("Enter your partner's date of birth"),
  ]

  expect suggested(plain("Enter your child's date of birth"), earlier) == [
    "/Enter your date of birth",
    "/Enter your partner's date of birth",
    "/Enter the date of your claim",
  ]
  expect suggested(plain("Zoo"), earlier) == []
}

test "ties go to the same text, then the same context, and then the newest" {
  earlier = [
    Source { context: "status", text: "Open" },
    plain("OPEN"),
    Source { context: "a", text: "open" },
    Source { context: "b", text: "open" },
  ]

  expect suggested(plain("Open"), earlier) == ["status/Open", "/OPEN", "b/open"]
}

// The runs of three characters, worked out slowly.
fn slow_trigrams(text: Str) -> List<List<Char>> {
  chars = unicode.fold_simple("  {text} ").char_list()
  List.filled_by(chars.size - 2, at => copy chars[at..at + 3])
}

test "similarity is the share of trigrams in common" (start: Text, a_end: Text, b_end: Text) {
  (a, b) = (start + a_end, start + b_end)
  var unmatched = slow_trigrams(b), common = 0
  for trigram in slow_trigrams(a) {
    _ = unmatched.remove(unmatched.find(trigram) else continue)
    common += 1
  }

  total = slow_trigrams(a).size + slow_trigrams(b).size
  expect similarity_of(trigrams(a), trigrams(b)) == 200 * common / total
}

test "a reworded message's job offers its old translation, which isn't served" with scenarios {
  with_server(() => {
    (ann, tim) = (join_team("ann", "tax"), join_translators("tim"))
    _ = submit_texts(ann, [("due", "Pay by 1 May")])
    translate(tim, "Pay by 1 May", "Payez avant le 1 mai")
    _ = submit_texts(ann, [("due", "Pay by 9 May")])
    expect claim_job(tim).json_at("suggestions")
      == `[{"similarity":76,"context":"","text":"Pay by 1 May","translation":"Payez avant le 1 mai"}]`
    expect ann.get(french_form).json_at("messages") == `{}`
  })
}
