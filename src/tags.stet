// Finds the tags among a message's parts. A < or a > counts even in a quotation or a placeholder's
// style, since it's shown as it is.
import unicode
import ./hazards { Hazard }
import ./syntax { Angle, Part }

// `inside` has the parts between its < and its >.
pub data Tag { opening: Angle, written: Str, inside: [Part] }

pub data Markup {
  tags: List<Tag> = [],    // in the order that they're written
  stray: Text? = none,     // an excerpt from the first < that's neither a tag nor harmless
  hazard: Hazard? = none,  // the first tag that a browser would read words into
}

// `text` is what the parts were read from.
pub fn find(text: Str, parts: [Part]) -> Markup {
  var markup = Markup {}
  if not text.has('<') { return markup }
  markup.search(text, parts)
  markup.hazard = first_hazard(text, parts)
  markup
}

// Searches one branch, or the text outside all of them. A tag can't hold another <, or the start or
// end of a branch, and its < is stray if it meets one.
fn Markup.search(edit self, text: Str, parts: [Part]) {
  from text, parts

  var open: (Size, Angle)? = none  // the position in `parts` of a < that awaits its >
  for at, part in parts {
    match part {
      :angle(angle) if text[angle.at] == '<' => {
        @abandon(text, edit open)
        if hazards.starts_tag(text[angle.at..]) {
          open = (at, angle)
        } else if not is_harmless(text, angle) {
          @note_stray(text, angle)
        }
      }
      :angle(closing) => if open.take() is some((start, opening)) {
        written = text[opening.at..closing.at + 1]
        @tags.push(Tag { opening, written, inside: parts[start + 1..at] })
      }
      :choice(choice) => {
        for branch in choice.branches { @search(text, branch.parts) }
        @abandon(text, edit open)
      }
      :literal(_) | :value(_, _, _) | :hash => {}
    }
  }

  @abandon(text, edit open)
}

fn is_harmless(text: Str, less_than: Angle) -> Bool {
  (next, _) = text.decode_char(less_than.at + 1) else return false
  next.is_space() or unicode.is_digit(next) or next == '='
}

fn Markup.abandon(edit self, text: Str, edit open: (Size, Angle)?) {
  if open.take() is some((_, opening)) { @note_stray(text, opening) }
}

fn Markup.note_stray(edit self, text: Str, less_than: Angle) {
  if @stray is none { @stray = text[less_than.at..].first_bytes(20) }
}

// What's written and what's shown differ in their apostrophes, and a form may show a message
// without formatting it.
fn first_hazard(text: Str, parts: [Part]) -> Hazard? {
  if hazards.first_in(text) is some(hazard) { return hazard }
  shown = syntax.shown(text, parts)
  if shown == text { none } else { hazards.first_in(shown) }
}
