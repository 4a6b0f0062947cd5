// Holds the parser to ICU's grammar, since the teams' forms load what it lets through. The grammar
// is that of ICU's MessagePattern, for ASCII text, and calls none of the parser.
import scan { Scanner }
import ./message

const spaces = ascii_set(" \t\r\n")
const digits = ascii_set("0123456789")
const name_bytes = ascii_set_where(byte => byte.is_letter() or byte.is_digit() or byte == '_')

type Malformed {}

fn insist(is_met: Bool) {
  if not is_met { fail Malformed {} }
}

// Reads up to the } that ends a branch, or to the end. A quotation may run to the end too.
fn read_message(edit input: Scanner, is_in_plural: Bool) fails Malformed {
  while input.peek_byte() is some(byte) and byte != '}' {
    if input.eat("''") { continue }
    _ = input.next()
    if byte == '{' { read_argument(edit input) }
    if byte == '\'' and input.peek_byte() is some(next) {
      if next is '{' | '}' or (is_in_plural and next == '#') {
        loop {
          _ = input.eat_until('\'')
          if not input.eat("''") { break }
        }

        _ = input.eat("'")
      }
    }
  }
}

fn read_word(edit input: Scanner) -> Text {
  input.skip_while(spaces)
  word = input.eat_while(name_bytes)
  insist(word != "")
  word
}

fn read_argument(edit input: Scanner) fails Malformed {
  name = read_word(edit input)
  if name.bytes.all(byte => digits.has(byte)) {
    insist(name.to_int() is some(number) and number < 32_768 and name == "{number}")
  }

  if input.eat_token(",") {
    kind = read_word(edit input)
    if kind is "plural" | "select" {
      insist(input.eat_token(","))
      read_branches(edit input, is_plural: kind == "plural")
    } else if input.eat_token(",") {
      insist(input.eat_until('}').count("'") % 2 == 0)
    }
  }

  insist(input.eat_token("}"))
}

fn read_branches(edit input: Scanner, is_plural: Bool) fails Malformed {
  if is_plural and input.eat_token("offset:") {
    input.skip_while(spaces)
    insist(input.eat_while(digits) != "")
  }

  var has_other = false
  while input.skip_to_token() != '}' {
    if is_plural and input.eat("=") {
      insist(input.eat_while(digits) != "")
    } else if read_word(edit input) == "other" {
      has_other = true
    }

    insist(input.eat_token("\{"))
    read_message(edit input, is_plural)
    insist(input.eat("}"))
  }

  insist(has_other)
}

fn is_icu(text: Str) -> Bool {
  var input = scan.new(text)
  read_message(edit input, is_in_plural: false) catch _ { return false }
  input.is_at_end()
}

const samples: List<Text> = [
  `{n, plural, offset:1 =1 {a {b}} one {'#' c} other {# d}}`,
  `{s, select, a {x} other {{n,plural,other{#}}}}`,
  `{0} it's {d, date, d 'de' M} {3276, number} '{a}' l''{b}`,
]

test "whatever is parsed is in ICU's grammar, however one character of a message is changed" {
  sample = each(samples)
  _ = message.parse(sample)
  for at in 0..sample.size {
    for inserted in ["", " ", "\n", "0", "7", "8", "a", "=", "-", ",", ":", "#", "'", "\{", "}"] {
      for end in [at, at + 1] {
        text = "{sample[..at]}{inserted}{sample[end..]}"
        _ = message.parse(text) catch _ { continue }
        expect is_icu(text)
      }
    }
  }
}
