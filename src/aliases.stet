// The aliases that `--column NAME=HEADING` gives to the log's columns. A column goes by its alias
// as well as its heading.
import unicode

// The name of the column that has each program's id.
pub const id_name = "program"

// A log needs a column for each of these.
pub const required_names: List<Text> = [
  id_name,
  "integrated_loudness",
  "true_peak",
  "loudness_range",
]

pub type Aliases { pub readonly names_by_heading: Map<Text, Text> }
  claim every heading, name in @names_by_heading { heading != "" and name != "" }
  claim every heading, name in @names_by_heading {
    every other, other_name in @names_by_heading { other == heading or other_name != name }
  }

  claim every heading, name in @names_by_heading {
    if required_names.has(name) and required_names.has(heading) { name == heading }
  }

pub type InvalidAlias =
  | blank_side
  | repeated_name(name: Text)
  | repeated_heading(heading: Text)
  | both_required(name: Text, heading: Text)

pub InvalidAlias is Shown {
  fn text(self) -> Text {
    match self {
      :blank_side => "--column takes NAME=HEADING, and neither side can be blank"
      :repeated_name(name) => "--column has the name {name} twice"
      :repeated_heading(heading) => "--column has the heading {heading} twice"
      :both_required(name, heading) =>
        "--column {name}={heading}: each of those two names needs a column of its own"
    }
  }
}

// Each option is a name and then a heading, as they were typed.
pub fn read(options: [(Text, Text)]) -> Aliases {
  // No option is lost or overridden by another, and none is made up.
  claim if succeeds { result.are_from(options) }

  var names_by_heading = Map<Text, Text>(), names = Set<Text>()
  for option in options {
    (name, heading) = (unicode.trim(option.0), unicode.trim(option.1))
    if name.is_empty() or heading.is_empty() { fail InvalidAlias.blank_side }
    if names.has(name) { fail InvalidAlias.repeated_name(name) }
    if names_by_heading.has(heading) { fail InvalidAlias.repeated_heading(heading) }
    if name != heading and required_names.has(name) and required_names.has(heading) {
      fail InvalidAlias.both_required(name, heading)
    }

    names.add(name)
    names_by_heading[heading] = name
  }

  Aliases { names_by_heading }
}

// Returns this name, and whatever an option pairs it with, on either side of the `=`.
pub fn Aliases.names_for(self, known: Str) -> List<Text> {
  claim every other: Text { result.has(other) == @are_interchangeable(known, other) }

  var names: List<Text> = [known]
  for heading, name in @names_by_heading {
    invariant every other: Text {
      names.has(other)
        == (other == known
          or (@names_by_heading.get(known) == other and not _rest.has(known))
          or (@names_by_heading.get(other) == known and not _rest.has(other)))
    }

    if heading == known { names.push(name) }
    if name == known { names.push(heading) }
  }

  names
}

pub spec fn Aliases.are_interchangeable(self, one: Text, other: Text) -> Bool {
  one == other or @names_by_heading.get(one) == other or @names_by_heading.get(other) == one
}

// Whether the column with this heading goes by this name.
pub spec fn Aliases.fits(self, name: Text, heading: Text) -> Bool {
  heading != "" and (name == heading or @names_by_heading.get(heading) == name)
}

// Whether it has just these options, without their spaces. Their order plays no part.
pub spec fn Aliases.are_from(self, options: [(Text, Text)]) -> Bool {
  every heading: Text, name: Text {
    (@names_by_heading.get(heading) == name) == any option in options {
      unicode.trim(option.0) == name and unicode.trim(option.1) == heading
    }
  }
}
