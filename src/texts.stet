// The kinds of text that people write, and the two rules against blank ones.
//
// A `Sent` type is for a request, and refuses whatever `is_blank`. Its `Saved` twin is for stored
// data, and only refuses what `is_all_white_space`. Earlier releases saved invisible text, and
// their data has to open, so a `Saved` type can never get stricter.
import unicode

// Returns whether it has only white space and invisible characters, such as a zero-width space.
pub fn is_blank(text: Str) -> Bool {
  text.chars.all(char => char.is_space() or unicode.is_default_ignorable(char))
}

fn is_all_white_space(text: Str) -> Bool { unicode.trim(text).is_empty() }

fn has_control_byte(text: Str) -> Bool {
  text.bytes.any(byte => byte < ' ' and byte is not '\t' | '\n' | '\r')
}

// A request may fail either `where` of a pair, so the two have the same message.
pub type SavedSourceText = Text
  where it.size <= 4_000 and not is_all_white_space(it) and not has_control_byte(it),
    "must be up to 4,000 bytes of visible text"

pub type SentSourceText = SavedSourceText
  where not is_blank(it), "must be up to 4,000 bytes of visible text"

// This leaves room for a longer script, and for more plural branches than the source has.
pub type SavedAnswerText = Text
  where it.size <= 32_000 and not is_all_white_space(it) and not has_control_byte(it),
    "must be up to 32,000 bytes of visible text"

pub type SentAnswerText = SavedAnswerText
  where not is_blank(it), "must be up to 32,000 bytes of visible text"

// Why a draft was rejected, or a translation was reported.
pub type SavedReason = Text
  where it.size <= 1_000 and not is_all_white_space(it), "must be up to 1,000 bytes, and not blank"

pub type SentReason = SavedReason where not is_blank(it), "must be up to 1,000 bytes, and not blank"

// What a replacement finds, or puts in. It isn't saved by itself, so it has no twin.
pub type SentFragment = Text
  where it.size <= 200 and not is_blank(it) and not has_control_byte(it),
    "must be up to 200 bytes of visible text"

// This may be blank, so one type serves both requests and stored data.
pub type Context = Text
  where it.size <= 1_000 and not has_control_byte(it), "must be up to 1,000 bytes of text"
