import scan

test "a saved source that ICU would refuse can still be answered, though not with its flaw" {
  source = Source { text: `{n, plural, = 1 {a day} other {# days}}` }
  (good, flawed) = (`{n, plural, =1 {un jour} other {#}}`, `{n, plural, = 1 {un jour} other {#}}`)
  expect accept(source, good, [:other], "tim", Moment.epoch()).text == good
  expect accept(source, flawed, [:other], "tim", Moment.epoch()) fails scan.ParseError { .. }
}
