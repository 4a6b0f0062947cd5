// What the service knows about a language.
import json { Json }

// A tag such as "fr", "pt-BR" or "sr-Latn".
pub type Tag = Text where is_tag(it), "must be a language tag, such as fr or pt-BR"

pub fn is_tag(text: Str) -> Bool {
  text.size <= 35 and text.split('-').all(part => {
    2 <= part.size <= 8 and part.bytes.all(byte => byte.is_letter() or byte.is_digit())
  })
}

expect ["fr", "pt-BR", "sr-Latn-RS", "es-419"].all(is_tag)
expect not ["", "f", "fr-", "-fr", "fr_CA", "fr CA", "français"].any(is_tag)

// Unicode's plural categories.
pub type PluralForm = zero | one | two | few | many | other
pub PluralForm is Json

// A language's settings don't say which numbers a form covers. But in every language that has them,
// each of these covers its own position in the list.
pub const small_forms: List<PluralForm> = [:zero, :one, :two]

// A wide form is a small form that covers more than one number, as Ukrainian's `one`
// covers 1, 21 and 31. If it needs review, an answer is only accepted once two translators send it.
pub data Language {
  plural_forms: List<PluralForm>,
  wide_forms: List<PluralForm> = [],
  needs_review: Bool = false,
}
