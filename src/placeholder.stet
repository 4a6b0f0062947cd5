// The parts of a message that an answer has to keep. Equal placeholders show the same thing.
pub type Placeholder =
  | value(name: Text, kind: ValueType?, style: Text?)  // {name}, or {sum, number, percent}
  | select(name: Text)
  | plural(Count)
  | hash(Count)  // the # in a plural
  | tag(MarkupTag)

pub type ValueType = number | date | time | spellout | ordinal | duration

// A plural's argument, less its offset.
pub data Count { name: Text, offset: u64 }

// `written` is all of it, from < to >. The other fields say where it is, but only if that changes
// what it shows. In a plural, <a href="#top"> links to 5top.
pub data MarkupTag { written: Text, is_quoted: Bool = false, count: Count? = none }

// Returns whether it shows this argument, or chooses by it.
pub fn Placeholder.is_of(self, argument: Str) -> Bool {
  match self {
    :value(name, _, _) | :select(name) => name == argument
    :plural(count) | :hash(count) => count.name == argument
    :tag(_) => false
  }
}

pub fn Placeholder.spelling(self) -> Text {
  match self {
    :value(name, none, _) => "\{{name}}"
    :value(name, some(kind), none) => "\{{name}, {kind.name}}"
    :value(name, some(kind), some(style)) => "\{{name}, {kind.name}, {style}}"
    :select(name) => "\{{name}, select}"
    :plural(count) => "\{{count.name}, plural{count.offset_suffix()}}"
    :hash(count) => count.spelling()
    :tag(tag) => tag.written
  }
}

// Unlike its spelling, this tells apart two tags that are written alike but shown differently.
pub fn Placeholder.description(self) -> Text {
  var text = @spelling()
  if self is :tag(tag) {
    if tag.is_quoted { text.add(" in a quotation") }
    if tag.count is some(count) { text.add(" with {count.spelling()}") }
  }

  text
}

fn Count.spelling(self) -> Text { "the # of \{{@name}{@offset_suffix()}}" }

fn Count.offset_suffix(self) -> Text {
  if @offset == 0 { "" } else { ", offset:{@offset}" }
}
