// What can be wrong with an answer, and how a translator is told of it.
import ./hazards { Hazard }
import ./label { Label }
import ./language { PluralForm }
import ./placeholder { Placeholder }

// What a reader may lose: a placeholder, or some of a select's cases, with spaces between them.
pub type Content = placeholder(Placeholder) | cases(name: Text, labels: Text)

pub fn Content.is_of(self, argument: Str) -> Bool {
  match self {
    :placeholder(it) => it.is_of(argument)
    :cases(name, _) => name == argument
  }
}

fn Content.spelling(self) -> Text {
  match self {
    :placeholder(it) => it.spelling()
    :cases(name, labels) => "\{{name}, select, {labels}}"
  }
}

// Each `name` is that of a plural or a select.
pub type Problem =
  | missing_placeholder(Placeholder)
  | extra_placeholder(Placeholder)
  | stray_markup(excerpt: Text)
  | unsafe_markup(Hazard)  // in the source
  | stray_quotation(excerpt: Text)
  | missing_plural_form(name: Text, form: PluralForm)
  | missing_case(name: Text, label: Label)
  | extra_case(name: Text, label: Label)
  | blank_branch(name: Text, label: Label)
  | missing_in_branch(name: Text, label: Label, lost: Content)
  // `source_branch` is the name and the label of the innermost one that shows it, if there is one.
  | missing_for_some(lost: Content, source_branch: (Text, Label)?)

pub fn Problem.code(self) -> Str {
  match self {
    :missing_placeholder(_) => "missing_placeholder"
    :extra_placeholder(_) => "extra_placeholder"
    :stray_markup(_) => "stray_markup"
    :unsafe_markup(_) => "unsafe_markup"
    :stray_quotation(_) => "stray_quotation"
    :missing_plural_form(_, _) => "missing_plural_form"
    :missing_case(_, _) => "missing_case"
    :extra_case(_, _) => "extra_case"
    :blank_branch(_, _) => "blank_branch"
    :missing_in_branch(_, _, _) | :missing_for_some(_, _) => "missing_in_branch"
  }
}

pub fn Problem.explanation(self) -> Text {
  match self {
    :missing_placeholder(placeholder) => "{placeholder.description()} is missing"
    :extra_placeholder(placeholder) => "{placeholder.description()} isn't in the source"
    :stray_markup(excerpt) => "the < of \"{excerpt}\" starts no tag, so it needs a space after it"
    :unsafe_markup(hazard) =>
      "the source can't be answered until its team mends it: {hazard.explanation()}"
    :stray_quotation(excerpt) =>
      "the ' before \"{excerpt}\" starts a quotation, so write '' to show an apostrophe there"
    :missing_plural_form(name, form) => "the plural of \{{name}} needs the branch {form.name}"
    :missing_case(name, label) => "the select of \{{name}} needs the branch {label}"
    :extra_case(name, label) => "the source's select of \{{name}} has no branch {label}"
    :blank_branch(name, label) => "the branch {label} of \{{name}} is blank"
    :missing_in_branch(name, label, lost) =>
      "{lost.spelling()} is missing from the branch {label} of \{{name}}"
    :missing_for_some(lost, none) => "{lost.spelling()} is missing for some readers"
    :missing_for_some(lost, some((name, label))) =>
      "{lost.spelling()} is missing for some who see it in the source's branch {label} of "
        + "\{{name}}"
  }
}
