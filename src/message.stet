// Parses a message in ICU MessageFormat, such as
//
//     {name} has {count, plural, =0 {no permits} one {# permit} other {# permits}}.
//
// syntax.stet reads it into a tree, and tags.stet finds its tags. This makes flat lists of both,
// since the checks mostly ask which placeholders and branches a message has. Each list is in the
// order of the text, which `Translation.with_text` relies on.
import scan
import ./hazards { Hazard }
import ./label { Label }
import ./language { PluralForm }
import ./placeholder { Count, MarkupTag, Placeholder }
import ./syntax { Part, Tree }
import ./tags { Tag }
import ./texts { is_blank }

// A plural or a select, with the branches around it, and the label of each of its own. A plural
// takes its `offset` from the count to choose a form and to show #, but not to match an =N.
pub data Choice {
  name: Text,
  is_plural: Bool,
  offset: u64 = 0,
  within: List<Branch>,
  labels: List<Label> = [],
}

pub fn Choice.lacks(self, form: PluralForm) -> Bool {
  @is_plural and not @labels.any(it => it.is_named(form.name))
}

// One branch of `Message.choices[choice]`.
pub data Branch { choice: Size, label: Label }

// A place where a placeholder appears, with the branches around it from the outermost in.
pub data Occurrence { placeholder: Placeholder, within: List<Branch> }

pub data Message {
  occurrences: List<Occurrence> = [],
  choices: List<Choice> = [],
  blank_branches: List<Branch> = [],
  prose: List<Text> = [],         // each run of literal text, outside any tag
  quotations: List<Text> = [],    // what each holds, as it's written
  stray_markup: Text? = none,     // an excerpt from the first < that's neither a tag nor harmless
  unsafe_markup: Hazard? = none,  // the first tag that a browser would read words into
}

pub fn parse(text: Str) -> Message fails scan.ParseError {
  tree = syntax.parse(text)
  if tree.flaw is some(flaw) { fail flaw }
  flatten(text, tree)
}

// A source that an earlier release saved may have a flaw, and still has to be read.
pub fn parse_despite_flaws(text: Str) -> Message fails scan.ParseError {
  flatten(text, syntax.parse(text))
}

// `tags` are those that haven't been reached yet.
data Flattener { text: Str, tags: [Tag], message: Message }

fn flatten(text: Str, take tree: Tree) -> Message {
  markup = tags.find(text, tree.parts)
  message = Message {
    quotations: take tree.quotations,
    stray_markup: markup.stray,
    unsafe_markup: markup.hazard,
  }

  var flattener = Flattener { text, tags: markup.tags, message }
  flattener.add_parts(tree.parts, [])
  flattener.message
}

// Adds one branch, or the text outside all of them.
fn Flattener.add_parts(edit self, parts: [Part], within: [Branch]) {
  var run = "", at = 0
  while at < parts.size {
    part = parts[at]
    at += 1
    match part {
      :angle(angle) if @tags.first() is some(tag) and tag.opening == angle => {
        @end_run(edit run)

        // allow(may-not-terminate): each call is given less of the tree, whose depth is limited.
        @add_tag(tag, within)
        at += tag.inside.size + 1
        @tags = @tags[1..]
      }
      :angle(angle) => run.add(angle.shown(@text))
      :literal(literal) => run.add(literal)
      :value(_, _, _) | :hash | :choice(_) => {
        @end_run(edit run)
        @add_placeholder(part, within)
      }
    }
  }

  @end_run(edit run)
}

fn Flattener.end_run(edit self, edit run: Text) {
  if not run.is_empty() { @message.prose.push(replace(edit run, "")) }
}

// Adds the tag, and then any placeholders inside it. Its words aren't prose.
fn Flattener.add_tag(edit self, tag: Tag, within: [Branch]) {
  is_quoted =
    tag.opening.is_quoted and tag.written.bytes.any(byte => byte is '{' | '}' | '#' | '\'')

  // No plural affects a # in a style.
  has_hash = tag.inside.any(part => part is :hash or (part is :literal(it) and it.has('#')))
  count = if has_hash { @count_in(within) } else { none }
  @add(:tag(MarkupTag { written: tag.written, is_quoted, count }), within)
  for part in tag.inside { @add_placeholder(part, within) }
}

// Adds the part if it's a placeholder.
fn Flattener.add_placeholder(edit self, part: Part, within: [Branch]) {
  match part {
    :value(name, kind, style) => @add(:value(name, kind, style), within)
    :hash => @add(:hash(@count_in(within) else panic("a # is only read in a plural")), within)
    :choice(choice) => @add_choice(choice, within)
    :literal(_) | :angle(_) => {}
  }
}

fn Flattener.add_choice(edit self, written: syntax.Choice, within: [Branch]) {
  syntax.Choice { name, is_plural, offset, branches } = written
  @add(if is_plural { :plural(Count { name, offset }) } else { :select(name) }, within)

  (choice, labels) = (@message.choices.size, branches.map(it => it.label))
  @message.choices.push(Choice { name, is_plural, offset, within, labels })
  for it in branches {
    branch = Branch { choice, label: it.label }
    if is_blank(it.written) { @message.blank_branches.push(branch) }
    @add_parts(it.parts, within + [branch])
  }
}

fn Flattener.add(edit self, take placeholder: Placeholder, within: [Branch]) {
  @message.occurrences.push(Occurrence { placeholder, within })
}

// Returns what a # stands for directly inside these branches.
fn Flattener.count_in(self, within: [Branch]) -> Count? {
  choice = @message.choices[(try within.last()).choice]
  if choice.is_plural { Count { name: choice.name, offset: choice.offset } } else { none }
}
