// Edits a message that has markup, and compares the check with what a browser would find in each
// reader's page. The model calls none of the check's code.
import html
import random { Rng }
import ./checking
import ./formatter
import ./language { Language }
import ./message

const tags: List<Text> = ["<b>", "</b>", "<br/>", `<a href="{url}">`, `<a href="#top">`]
const plain: List<Text> = ["word ", `{url}`, "< ", "<5", "<=", ">"]
const scraps: List<Text> = ["<", "</", "<i", "<!--", "<?", "<B>", "script>", "#"]

data Piece { text: Text, is_quoted: Bool = false }

fn Piece.write(self) -> Text {
  if @is_quoted { "'\{{@text}}' " } else { @text }
}

// `count` is what a # stands for here.
fn Piece.show(self, count: Str) -> Text {
  if @is_quoted { "\{{@text}} " } else { @text.replace(`{url}`, "img src").replace("#", count) }
}

// The pieces before a plural, in its `one`, in its `other`, and after it.
data Draft { slots: List<List<Piece>> }

fn Draft.write(self) -> Text {
  written = @slots.map(pieces => pieces.map(it => it.write()).join(""))
  "{written[0]}\{n, plural, one \{b{written[1]}} other \{# {written[2]}}}{written[3]}"
}

fn Draft.show(self, slot: Int, count: Str) -> Text {
  shown = List.filled_by(4, at => {
    @slots[at].map(it => it.show(if at == slot { count } else { "#" })).join("")
  })

  shown[0] + (if slot == 1 { "b" } else { "{count} " }) + shown[slot] + shown[3]
}

fn draw_piece(edit rng: Rng, texts: [Text]) -> Piece {
  Piece { text: texts[rng.below(texts.size)], is_quoted: rng.below(8) == 0 }
}

fn draw_source(edit rng: Rng) -> Draft {
  Draft {
    slots: List.filled_by(4, _ => {
      List.filled_by(rng.below(3), _ => draw_piece(edit rng, tags + plain))
    }),
  }
}

// Adds, drops, quotes or moves a piece.
fn Draft.change(edit self, edit rng: Rng) {
  (slot, kind) = (rng.below(4), rng.below(5))
  if kind == 0 or @slots[slot].is_empty() {
    at = rng.below(@slots[slot].size + 1)
    return @slots[slot].insert(at, draw_piece(edit rng, tags + plain + scraps))
  }

  piece = @slots[slot].remove(rng.below(@slots[slot].size))
  match kind {
    1 => @slots[slot].push(Piece { ..piece, is_quoted: not piece.is_quoted })
    2 => @slots[rng.below(4)].push(piece)
    3 => for branch in [1, 2] { @slots[branch].push(piece) }
    else => {}
  }
}

// As in HTML, markup starts at a < before a letter, a /, a ! or a ?, and runs to a > or to the end.
fn markup_in(page: Str) -> Set<Text> {
  var found = Set<Text>()
  for at in 1..page.size {
    if page[at - 1] == '<' and (page[at].is_letter() or page[at] is '/' | '!' | '?') {
      found.add(page[at..].cut('>').0)
    }
  }

  found
}

fn is_accepted(source: Draft, answer: Draft) -> Bool {
  german = Language { plural_forms: [:one, :other] }
  checking.problems(message.parse(source.write()), message.parse(answer.write()), german).is_empty()
}

test "no reader of an accepted answer loses any markup, or gets any that the source lacks" (
  seed: u64,
) {
  var rng = random.new(seed)
  source = draw_source(edit rng)
  for _ in 0..20 {
    var answer = copy source
    for _ in 0..1 + rng.below(3) { answer.change(edit rng) }
    if not is_accepted(source, answer) { continue }

    for slot in [1, 2] {
      (count, other_slot) = ("{slot}", 3 - slot)
      (wanted, shown) = (markup_in(source.show(slot, count)), markup_in(answer.show(slot, count)))
      expect shown.has_all(wanted)
      expect wanted.union(markup_in(source.show(other_slot, count))).has_all(shown)
    }
  }
}

test "markup may change its order and repeat" (seed: u64) {
  var rng = random.new(seed)
  source = draw_source(edit rng)
  var answer = Draft { slots: source.slots.map(pieces => pieces + pieces) }
  for edit pieces in answer.slots { rng.shuffle(edit pieces) }
  answer.slots.swap(0, 3)
  expect is_accepted(source, answer)
}

const openings: List<Text> = ["<a", "<A ", "</a ", "<script", "<Style", "<scripture", "<a id=x"]

const tag_parts: List<Text> = [
  " ",
  "\n",
  "/",
  "=",
  " id",
  " id=",
  `"`,
  "'",
  "''",
  ` id="`,
  " id='",
  " id=''",
  `{url}`,
  "<b",
  `{d, date, d 'de' M}`,
]

// Returns a source with one or two tags of any shape, whose only words are each `words`.
fn draw_tags(edit rng: Rng) -> Text {
  var text = ""
  for _ in 0..1 + rng.below(2) {
    text.add(openings[rng.below(openings.size)])
    for _ in 0..rng.below(5) { text.add(tag_parts[rng.below(tag_parts.size)]) }
    text.add("> words ")
  }

  text
}

// Returns whether `word` gets into anything but a page's visible text, as a browser reads it.
fn is_in_code(word: Str, page: Str) -> Bool {
  var is_code = false
  for token in html.tokens(page + `"'><p>`) {
    match token {
      :start(tag) => {
        if "{tag.name} {tag.attributes}".contains(word) { return true }
        is_code = tag.name is "script" | "style"
      }
      :text(text) => if is_code and text.contains(word) { return true }
      :end(_) | :comment(_) => is_code = false
    }
  }

  false
}

test "a translator's words never get into an attribute or a script, whatever the source's tags" (
  seed: u64,
) {
  var rng = random.new(seed)
  for _ in 0..20 {
    source = draw_tags(edit rng)
    wanted = message.parse(source) catch _ { continue }
    for words in ["evil", `" onclick="evil`, "'' onclick=''evil"] {
      answer = source.replace("words", words)
      given = message.parse(answer) catch _ { continue }
      if checking.problems(wanted, given, Language { plural_forms: [:other] }).is_empty() {
        expect not is_in_code("evil", formatter.show(answer).text)
      }
    }
  }
}
