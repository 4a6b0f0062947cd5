// Finds the earlier translations whose sources are closest to a job's. They're only ever shown to
// a translator.
import json { Json }
import unicode
import ./catalog { Source }
import ./state { State }

const max_suggestions = 3
const min_similarity = 40

// `text` and `context` are the earlier source's, and `similarity` is a percentage.
pub data Suggestion { similarity: Int, context: Text, text: Text, translation: Text }
pub Suggestion is Json

// Ranks are compared field by field, and the greater is the closer.
data Rank { similarity: Int, is_same_text: Bool, is_same_context: Bool, accepted_at: Moment }
Rank is Ordered

// Returns the closest first. This reads all of the language's translations, so don't call it in a
// change.
pub fn closest(state: State, language: Str, wanted: Source) -> List<Suggestion> {
  wanted_trigrams = trigrams(wanted.text)
  var best = List<(Rank, Suggestion)>()
  for row in state.translations.all().under(language) {
    (_, Source { context, text }) = row.key()
    similarity = similarity_of(wanted_trigrams, trigrams(text))
    if similarity < min_similarity { continue }

    earlier = row.value()
    rank = Rank {
      similarity,
      is_same_text: text == wanted.text,
      is_same_context: context == wanted.context,
      accepted_at: earlier.accepted_at,
    }

    place = best.partition_point(((other, _)) => other >= rank)
    if place == max_suggestions { continue }
    best.insert(place, (rank, Suggestion { similarity, context, text, translation: earlier.text }))
    best.truncate(max_suggestions)
  }

  best.map(((_, suggestion)) => suggestion)
}

// Returns each run of three characters, sorted, in one case. The text is taken to have two spaces
// before it and one after, so even one character has some. Each character takes 21 bits.
fn trigrams(text: Str) -> List<u64> {
  var found = List<u64>(), first: u64 = ' ', second: u64 = ' '
  found.reserve(text.size + 1)
  for char in text.chars {
    third = u64(Int(unicode.fold_char(char)))
    found.push((first << 42) | (second << 21) | third)
    first = second
    second = third
  }

  found.push((first << 42) | (second << 21) | ' ')
  found.sort()
  found
}

// The Dice coefficient of two sorted lists: what percentage of their items they have in common.
fn similarity_of(a: [u64], b: [u64]) -> Int {
  require not a.is_empty()

  var i = 0, j = 0, common = 0
  while i < a.size and j < b.size {
    (left, right) = (a[i], b[j])
    if left == right { common += 1 }
    if left <= right { i += 1 }
    if right <= left { j += 1 }
  }

  200 * common / (a.size + b.size)
}
