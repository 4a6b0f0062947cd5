// Puts a catalog together in one language.
import ./catalog { Catalog }
import ./invariants { is_translated }
import ./state { State }

// Each of the catalog's keys is in one of these.
pub data Translated { messages: Map<Text, Text>, missing: List<Text> }

// Nothing is stored under a message's key, so nothing can be left over from its older wording.
pub fn assemble(state: State, wanted: Catalog, language: Str) -> Translated {
  // Whatever is served is the translation of the key's wording and context as they are now.
  claim every key, text in result.messages {
    wanted.messages.get(key) is some(source)
      and is_translated(state, (language, source))
      and state.translations.row((language, source)) is some(saved)
      and saved.text == text
  }

  // No message is left out, and only an untranslated one is called missing.
  claim every key, _ in wanted.messages { result.messages.has(key) or result.missing.has(key) }
  claim every key in result.missing {
    wanted.messages.get(key) is some(source) and not is_translated(state, (language, source))
  }

  var messages = Map<Text, Text>(), missing = List<Text>()
  for key, source in wanted.messages {
    match state.current_translation(language, source) {
      some(found) => messages[key] = found.text
      none => missing.push(key)
    }
  }

  Translated { messages, missing }
}
