// A team's messages for one form or site.
import json { Json }
import unicode
import ./blank { is_blank }
import ./message { Message }

pub type Key = Text where 1 <= it.size <= 200

pub type SourceText = Text
  where it.size <= 4_000 and is_visible_text(it), "must be up to 4,000 bytes of visible text"

pub type NewSourceText = SourceText
  where not is_blank(it), "must be up to 4,000 bytes of visible text"

pub type Context = Text
  where it.size <= 1_000 and not has_control_byte(it), "must be up to 1,000 bytes of text"

// Saved text is held to this, so it can't get stricter. It lets a zero-width space through, and a
// request's type has to ask `is_blank` too.
pub fn is_visible_text(text: Str) -> Bool {
  not unicode.trim(text).is_empty() and not has_control_byte(text)
}

pub fn has_control_byte(text: Str) -> Bool {
  text.bytes.any(byte => byte < ' ' and byte is not '\t' | '\n' | '\r')
}

// What a translation is a translation of. Messages with equal Sources share their jobs and their
// translations, whichever key, catalog or team they come from.
pub data Source { context: Context = "", text: SourceText }
pub Source is Ordered, Json

pub fn Source.parsed(self) -> Message {
  message.parse_despite_flaws(@text) catch _ { panic("a source is parsed before it's saved") }
}

// `revision` counts the submissions that changed it.
pub data Catalog {
  revision: Int = 0,
  languages: List<Text> = [],
  messages: Map<Key, Source> = Map(),
}

pub spec fn Catalog.has_source(self, source: Source) -> Bool { @messages.values().has(source) }

pub fn Catalog.sources(self) -> Set<Source> {
  claim every source: Source { result.has(source) == @has_source(source) }

  Set.of(@messages.values())
}

// The keys whose messages differ between two versions of a catalog.
pub data Changes { added: List<Text>, changed: List<Text>, removed: List<Text> }
pub Changes is Json

pub fn changes(before: Catalog, after: Catalog) -> Changes {
  keys = after.messages.keys()
  Changes {
    added: keys.filter(key => not before.messages.has(key)),
    changed: keys.filter(
      key => before.messages.has(key) and before.messages.get(key) != after.messages.get(key)
    ),
    removed: before.messages.keys().filter(key => not after.messages.has(key)),
  }
}
