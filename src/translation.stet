// An accepted answer. Only `accept` can make one, and only `with_text` can change its text.
import server/store
import ./catalog { Source }
import ./checking { has_every_form, has_same_placeholders, keeps_cases, quotes_only }
import ./language { Language, PluralForm }
import ./message { Message }
import ./problem { Problem }
import ./texts { SavedAnswerText }

pub type Translation {
  pub readonly text: SavedAnswerText,
  // The forms that one of its plurals has no branch for, in case its language comes to need them.
  pub readonly lacking_forms: List<PluralForm>,
  pub readonly translator: Text,
  pub readonly accepted_at: Moment,
}

pub Translation is store.Row, Equal

// Returns whether it has every branch that a language with these forms needs.
pub fn Translation.suits(self, forms: [PluralForm]) -> Bool {
  not forms.any(form => @lacking_forms.has(form))
}

pub data Rejected { problems: List<Problem> }

// Fails with a scan.ParseError if the answer can't be parsed, and is Rejected if it doesn't fit.
pub fn accept(
  source: Source,
  answer: SavedAnswerText,
  language: Language,
  translator: Str,
  now: Moment,
) -> Translation {
  claim if succeeds { result.text == answer }
  claim if succeeds {
    has_same_placeholders(source.parsed(), message.parse(answer))
  }

  claim if succeeds { has_every_form(message.parse(answer), language.plural_forms) }
  claim if succeeds { keeps_cases(source.parsed(), message.parse(answer)) }
  claim if succeeds { message.parse(answer).stray_markup is none }
  claim if succeeds { source.parsed().unsafe_markup is none }
  claim if succeeds {
    quotes_only(message.parse(answer).quotations, source.parsed().quotations)
  }

  // Whatever forms the language is given later, `suits` says truly whether it has them.
  claim if succeeds {
    every later: List<PluralForm> {
      result.suits(later) == has_every_form(message.parse(answer), later)
    }
  }

  parsed = message.parse(answer)
  problems = checking.problems(source.parsed(), parsed, language)
  if not problems.is_empty() { fail Rejected { problems } }
  Translation { text: answer, lacking_forms: lacking_forms(parsed), translator, accepted_at: now }
}

// Returns none if the new text differs in anything but its words. It needn't pass today's check of
// an answer, which the old text may fail too, as when its language has gained a form.
pub fn Translation.with_text(self, text: SavedAnswerText, source: Source) -> Translation? {
  claim if result is some(changed) { changed == Translation { ..self, text } }
  claim if result is not none { message.parse(text).stray_markup is none }

  // Its placeholders, tags and branches are as they were, each in its place. So whatever `accept`
  // promised about those still holds.
  claim if result is not none {
    try_parse(@text) is some(was)
      and message.parse(text).occurrences == was.occurrences
      and message.parse(text).choices == was.choices
      and message.parse(text).blank_branches == was.blank_branches
  }

  // It quotes no words that neither the old text nor the source did.
  claim if result is not none and try_parse(@text) is some(was) {
    quotes_only(message.parse(text).quotations, was.quotations + source.parsed().quotations)
  }

  (was, now) = (try try_parse(@text), try try_parse(text))
  if not has_same_syntax(was, now) or adds_quotation(was, now, source) { return none }

  // The words after a stray < could make it a tag.
  if now.stray_markup is not none { return none }

  // An earlier release may have accepted unsafe markup, where what's parsed as words may be code.
  if was.unsafe_markup is not none and text.cut('<').1 != @text.cut('<').1 { return none }
  Translation { ..self, text }
}

fn has_same_syntax(was: Message, now: Message) -> Bool {
  now.occurrences == was.occurrences
    and now.choices == was.choices
    and now.blank_branches == was.blank_branches
}

fn adds_quotation(was: Message, now: Message, source: Source) -> Bool {
  // This saves parsing the source for most translations.
  if now.quotations == was.quotations { return false }
  allowed = was.quotations + source.parsed().quotations
  not checking.quotation_problems(now.quotations, allowed).is_empty()
}

fn try_parse(text: Str) -> Message? {
  message.parse(text) catch _ { return none }
}

fn lacking_forms(parsed: Message) -> List<PluralForm> {
  PluralForm.all.filter(form => parsed.choices.any(choice => choice.lacks(form)))
}
