// What counts as blank in a request. The saved types only rule out white space, since an earlier
// release accepted invisible text, and its data still has to open.
import unicode

pub fn is_blank(text: Str) -> Bool {
  text.chars.all(char => char.is_space() or unicode.is_default_ignorable(char))
}
