// A team's messages for one form or site.
import json { Json }
import ./message { Message }
import ./texts { Context, SavedSourceText, SentSourceText }

pub type Key = Text where 1 <= it.size <= 200

// What a translation is a translation of. Messages with equal Sources share their jobs and their
// translations, whichever key, catalog or team they come from.
pub data Source { context: Context = "", text: SavedSourceText }
pub Source is Ordered, Json

// A source as a request may send it today.
pub data SentSource is Json { context: Context = "", text: SentSourceText }

pub fn Source.parsed(self) -> Message {
  message.parse_despite_flaws(@text) catch _ { panic("a source is parsed before it's saved") }
}

// `revision` counts the submissions that changed it.
pub data Catalog {
  revision: Int = 0,
  languages: List<Text> = [],
  messages: Map<Key, Source> = Map(),
}

pub spec fn Catalog.has_source(self, source: Source) -> Bool { @messages.values().has(source) }

pub fn Catalog.sources(self) -> Set<Source> {
  claim every source: Source { result.has(source) == @has_source(source) }

  Set.of(@messages.values())
}

// The keys whose messages differ between two versions of a catalog.
pub data Changes { added: List<Text>, changed: List<Text>, removed: List<Text> }
pub Changes is Json

pub fn changes(before: Catalog, after: Catalog) -> Changes {
  keys = after.messages.keys()
  Changes {
    added: keys.filter(key => not before.messages.has(key)),
    changed: keys.filter(
      key => before.messages.has(key) and before.messages.get(key) != after.messages.get(key)
    ),
    removed: before.messages.keys().filter(key => not after.messages.has(key)),
  }
}
