// Finds the markup after which a browser would take a translator's words as code. A message's
// parser ends a tag at its first >, and takes whatever follows as words.
import html

pub type Hazard = code_tag(name: Text) | open_value(excerpt: Text)

pub fn Hazard.explanation(self) -> Text {
  match self {
    :code_tag(name) =>
      "a translator could change what's in a <{name}> tag, so move it out of the message"
    :open_value(excerpt) =>
      "the first > of \"{excerpt}\" is inside an attribute's quoted value, so write &gt; there, or "
        + "close the value"
  }
}

pub fn first_in(page: Str) -> Hazard? {
  var first: Size? = none, last: Size = 0
  for at, byte in page.bytes {
    if byte == '<' and starts_tag(page[at..]) {
      first = first else at
      last = at
    } else if byte == '>' and first.take() is some(start) {
      // A browser reads a tag from its first <, but an answer would only keep it from its last.
      if of_tag(page[start..at + 1]) is some(hazard) { return hazard }
      if last != start and of_tag(page[last..at + 1]) is some(hazard) { return hazard }
    }
  }

  none
}

// Takes text that begins with a <.
pub fn starts_tag(text: Str) -> Bool {
  text[1..].trim_prefix("/").get(0) is some(byte) and byte.is_letter()
}

// Takes a tag through its first >. A browser only reads on from there if it's in a quoted value.
fn of_tag(tag: Str) -> Hazard? {
  var tokens = html.tokenizer(tag)
  name = match tokens.next() {
    some(:start(opened)) => opened.name
    some(:end(closed)) => closed
    else => return :open_value(tag.first_bytes(40))
  }

  if name is "script" | "style" { :code_tag(name) } else { none }
}
