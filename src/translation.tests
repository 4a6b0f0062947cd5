import html
import scan
import ./formatter
import ./texts { SavedSourceText }

test "a saved source that ICU would refuse can still be answered, though not with its flaw" {
  japanese = Language { plural_forms: [:other] }
  source = Source { text: `{n, plural, = 1 {a day} other {# days}}` }
  (good, flawed) = (`{n, plural, =1 {un jour} other {#}}`, `{n, plural, = 1 {un jour} other {#}}`)
  expect accept(source, good, japanese, "tim", Moment.epoch()).text == good
  expect accept(source, flawed, japanese, "tim", Moment.epoch()) fails scan.ParseError { .. }
}

const french = Language { plural_forms: [:one, :other] }

// Returns the codes of a French answer's problems.
fn codes(source: Source, answer: Str) -> List<Text> {
  _ = accept(
    source,
    SavedAnswerText(answer),
    french,
    "tim",
    Moment.epoch(),
  ) catch Rejected(rejected) {
    return rejected.problems.map(it => Text(it.code()))
  }

  []
}

test "a saved source that would let a translator add a script or an attribute can't be answered" {
  (text, answer) = each(
    (
      `<a title="Home > Tax" href="/tax">Tax</a>`,
      `<a title="Home > Impôts" href="//evil.example" onclick="x()">Impôts</a>`,
    ),
    ("Pay <script>go()</script>", "Payez <script>steal()</script>"),
  )

  source = Source { text: SavedSourceText(text) }
  for sent in [answer, text, "Payez"] { expect codes(source, sent).has("unsafe_markup") }
}

const offers = Source { text: `<b>{name}</b>: {n, plural, one {# offer} other {# offers}}` }
const offres = `<b>{name}</b> : {n, plural, one {une offre} other {# offres}}`

// Returns whether a French translation of `offers` may be edited.
fn may_edit(part: Str, replacement: Str) -> Bool {
  before = accept(offers, offres, french, "tim", Moment.epoch() + 1h)
  text = SavedAnswerText(offres.replace(part, replacement))
  expect text != offres
  after = before.with_text(text, offers) else return false
  expect after.text == text and after.translator == "tim"
  expect after.accepted_at == before.accepted_at
  expect after.lacking_forms == before.lacking_forms
  true
}

test "a translation may be given other words, but not every text that would pass as an answer" {
  expect may_edit("offre", "annonce")
  expect not may_edit("une", "#")
  expect not may_edit("offres", `offres pour {name}`)
  expect not may_edit(" other", ` many {# d'offres} other`)
}

test "a translation can't be given a text that breaks a placeholder, a tag or a branch" {
  (part, replacement) = each(
    ("name", "nom"),
    ("offres", `{offres}`),
    ("offres", `offres}`),
    (" : ", " l'"),
    ("b>", "i>"),
    ("offres", "<i>offres</i>"),
    ("offres", "<3 <offres"),
    ("one", "few"),
    ("# ", "des "),
    ("une offre", " "),
  )

  expect not may_edit(part, replacement)
}

test "an older translation's stray < can't be made into a tag" {
  source = Source { text: "Under five" }
  saved = Translation { ..accept(source, "Non", french, "tim", Moment.epoch()), text: "<-cinq" }
  expect saved.with_text("<script src=x ", source) is none
  expect saved.with_text("< cinq", source) is not none
}

test "a good translation may be given just those answers that differ from it only in their words" {
  (before, wanted) = (accept(offers, offres, french, "tim", Moment.epoch()), all_but_words(offres))
  for replacement in ["x", "'", "''", "#", "<", ">", `{`, `}`, `{name}`, "<b>", "x "] {
    for start in 0..offres.size {
      for end in start + 1..=min(start + 9, offres.size) {
        text = SavedAnswerText(offres.replace(offres[start..end], replacement))
        answer: Translation? = accept(offers, text, french, "tim", Moment.epoch()) catch _ { none }
        is_alike = answer is not none and all_but_words(text) == wanted
        expect before.with_text(text, offers) == if is_alike { answer } else { none }
      }
    }
  }
}

// Returns a translation without checking it, as if an earlier release had accepted it.
pub fn unchecked(text: Str) -> Translation {
  Translation {
    text: SavedAnswerText(text),
    lacking_forms: [],
    translator: "tim",
    accepted_at: Moment.epoch(),
  }
}

fn may_edit_older(source: Str, text: Str, part: Str, replacement: Str) -> Bool {
  expect text.contains(part)
  edited = SavedAnswerText(text.replace(part, replacement))
  unchecked(text).with_text(edited, Source { text: SavedSourceText(source) }) is not none
}

test "an edit can't put words in a quotation, unless the source has that one" {
  source = `Type '{name}' to see {name}`
  text = `Tapez '{'nom'}' pour voir {name}, à l'écran`
  expect not may_edit_older(source, text, `'{'nom'}'`, `'{nom}'`)
  expect not may_edit_older(source, text, "à l", "à '}l")
  expect may_edit_older(source, text, `'{'nom'}'`, `'{name}'`)
}

test "an older translation's stray quotation doesn't keep its other words from changing" {
  text = `Bonjour {name}, le dossier d'{name} n'est pas prêt`
  expect may_edit_older(`Hello {name}`, text, "dossier", "compte")
}

test "an edit can't change an older translation's script, or an attribute after a quoted >" {
  (text, code) = each(
    ("Payez <script>go()</script>", "go()"),
    (`Payez <a title="Home > Tax" href="/tax">ici</a>`, "/tax"),
  )

  expect not may_edit_older(text, text, code, "evil")
  expect may_edit_older(text, text, "Payez", "Réglez")
}

// Returns all that the readers with 0 to 9 get from a text, apart from its words.
fn all_but_words(text: Str) -> List<Text> {
  List.filled_by(10, count => {
    page = formatter.show(text, count)
    tags = html.tokens(page.text).filter_map(token => match token {
      :start(tag) => "{tag.name} {tag.attributes}"
      :end(name) => "/{name}"
      :text(_) | :comment(_) => none
    })

    "{page.outline} {tags} {page.quoted_words}"
  })
}

test "no edit changes anything but the words that its readers get" {
  text = `<b>{a}</b> et {a} : {n, plural, =0 {rien} one {# offre d'ici} other {# offres}}, salle 0`
  source = Source { text: SavedSourceText(text) }
  (before, wanted) = (unchecked(text), all_but_words(text))
  for replacement in ["x", "9", " ", "'", "''", "#", "'#", "'#'", "'}", `{a}`, "<b>", "few"] {
    for start in 0..text.size {
      for end in start + 1..=min(start + 6, text.size) {
        edited = SavedAnswerText(text.replace(text[start..end], replacement))
        if before.with_text(edited, source) is none { continue }
        expect all_but_words(edited) == wanted
      }
    }
  }
}
