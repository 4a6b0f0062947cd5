// Shows a message to a reader as ICU would, for the tests that compare what readers see. It takes a
// well-formed message whose choices are plurals, and calls none of the parser.
import scan { Scanner }

// A placeholder is shown as [name] and then its style, unquoted. A plural's count is [#].
// `quoted_words` is whatever was in a quotation though it didn't need one. `outline` has the
// placeholders that the reader was shown, and the label of each branch that they took.
pub data Page { text: Text = "", quoted_words: Text = "", outline: List<Text> = [] }

pub fn show(text: Str, count: Int = 5) -> Page {
  var input = scan.new(text), page = Page {}
  page.add_parts(edit input, count, is_in_plural: false)
  page
}

fn Page.add_parts(edit self, edit input: Scanner, count: Int, is_in_plural: Bool) {
  var is_quoted = false
  while input.peek() is some(char) and (is_quoted or char != '}') {
    _ = input.next()
    if char == '\'' and not input.eat("'") {
      is_before_syntax = input.peek() is some('{' | '}') or (is_in_plural and input.peek() == '#')
      if is_quoted or is_before_syntax {
        is_quoted = not is_quoted
        continue
      }
    }

    if is_quoted {
      @text.push_char(char)
      if char is not '{' | '}' | '#' { @quoted_words.push_char(char) }
    } else if char == '{' {
      @add_argument(edit input, count)
    } else if char == '#' and is_in_plural {
      @text.add("[#]")
      @outline.push("#")
    } else {
      @text.push_char(char)
    }
  }
}

const name_ends = ascii_set(",}")

fn Page.add_argument(edit self, edit input: Scanner, count: Int) {
  name = input.eat_until_one_of(name_ends).trim()
  if not (input.eat(",") and input.eat_token("plural") and input.eat_token(",")) {
    format = input.eat_until('}')
    @outline.push(name + format)
    style = format.cut(',').1 else ""
    @text.add("[{name}]{style.trim().replace("'", "")}")
    _ = input.next()
    return
  }

  var branches = Map<Text, Page>()
  while not input.eat_token("}") {
    label = input.eat_until('{').trim()
    _ = input.next()
    branches.get_or_insert(label, Page {}).add_parts(edit input, count, is_in_plural: true)
    _ = input.next()
  }

  labels: List<Text> = ["={count}", if count == 1 { "one" } else { "other" }, "other"]
  label = labels.first_where(it => branches.has(it)) else panic("a plural lacks other")
  taken = branches[label]
  @outline.push("{name} {label} {if taken.text.is_blank() { "blank" } else { "" }}")
  @outline.extend(taken.outline)
  @text.add(taken.text)
  @quoted_words.add(taken.quoted_words)
}

expect show(`l''{a} d'or '{b''}' {n, plural, =5 {# '#'} other {x}}#`).text
  == `l'[a] d'or {b'} [#] ##`
