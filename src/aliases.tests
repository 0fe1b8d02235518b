// For the tests of other modules.
pub const no_aliases = Aliases { names_by_heading: Map() }

test "spaces around a name or a heading are dropped, and case is kept" {
  options: List<(Text, Text)> = [(" true_peak\t", "\u{a0}Max TP "), ("True_Peak", "max tp")]
  expect read(options).names_by_heading
    == Map.of_pairs([("Max TP", "true_peak"), ("max tp", "True_Peak")])
}

test "a name may be its own heading" {
  expect read([("program", "program")]).names_by_heading.get("program") == "program"
}

test "neither side can be blank" {
  blank: Text = each("", " ", "\u{a0}")
  expect read([(blank, "Category")]) fails :blank_side
  expect read([("genre", blank)]) fails :blank_side
}

test "no name is given twice, even with the same heading" {
  expect read([
    ("genre", "Category"),
    (" genre", each("Kind", "Category", "genre")),
  ]) fails :repeated_name("genre")
}

test "no heading is given twice, even as its own name" {
  expect read([
    ("genre", "Category"),
    (each("kind", "Category"), "Category "),
  ]) fails :repeated_heading("Category")
}

test "a required name can't be given to another one's column" {
  required: List<Text> = ["program", "integrated_loudness", "true_peak", "loudness_range"]
  (name, heading) = (each(required), each(required))
  options: List<(Text, Text)> = [("genre", "Category"), (" {name}", "{heading} ")]
  if name == heading {
    expect read(options).names_by_heading.get(heading) == name
  } else {
    expect read(options) fails InvalidAlias.both_required(name, heading)
  }
}
