import scan

test "a saved source that ICU would refuse can still be answered, though not with its flaw" {
  japanese = Language { plural_forms: [:other] }
  source = Source { text: `{n, plural, = 1 {a day} other {# days}}` }
  (good, flawed) = (`{n, plural, =1 {un jour} other {#}}`, `{n, plural, = 1 {un jour} other {#}}`)
  expect accept(source, good, japanese, "tim", Moment.epoch()).text == good
  expect accept(source, flawed, japanese, "tim", Moment.epoch()) fails scan.ParseError { .. }
}
