// A branch's label: a plural's =N, or else the name of a plural form or of a select's case. A count
// that's written fits in a u64, but the check of an answer also works out some from an offset.
pub type Label = exact(count: i128) | named(Text)

pub Label is Shown {
  fn text(self) -> Text {
    match self {
      :exact(count) => "={count}"
      :named(name) => name
    }
  }
}

pub const other_label = Label.named("other")

pub fn Label.is_named(self, name: Str) -> Bool { self is :named(own) and own == name }
