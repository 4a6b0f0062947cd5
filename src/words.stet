// Reduces text to its words, so that it can be compared whatever its case and punctuation.
import unicode
import ./message { Message }

// Returns the words in one case, with one space between them.
pub fn normalize(text: Str) -> Text {
  folded = unicode.nfc(unicode.fold_full(text))
  unicode.split_where(folded, char => not is_in_word(char)).filter(word => word != "").join(" ")
}

// Takes normalized text. Turkish pairs İ with i and I with ı, so these can only match in any case
// if they're all one letter. `normalize` leaves them, since the glossary's saved keys come from it.
pub fn with_one_i(text: Str) -> Text { text.replace("i\u{307}", "i").replace("ı", "i") }

// Marks count, since many scripts write their vowels with them.
fn is_in_word(char: Char) -> Bool {
  unicode.is_letter(char) or unicode.is_digit(char) or unicode.category(char).label.starts_with("M")
}

// Returns the words of each run of a message's literal text, with a space at either end, so that
// searching for " word " finds whole words. A line break parts the runs, so that no phrase is found
// across a placeholder, a tag or two branches.
pub fn of_message(parsed: Message) -> Text {
  parsed.prose.map(run => " {normalize(run)} ").join("\n")
}

expect normalize("  Self-employed? STRAẞE 2!") == "self employed strasse 2"
expect normalize("E\u{301}tat") == "état"
expect normalize("हिन्दी भाषा") == "हिन्दी भाषा"
expect normalize("…") == ""
expect of_message(message.parse(`Tax {year} return`)) == " tax \n return "
