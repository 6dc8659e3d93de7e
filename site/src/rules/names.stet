// When two names count as the same. There are three ways, which differ on purpose.
//
// - Names *clash* if they differ only by case or invisible characters. A form or a file can't have
//   two that do, since people would mix them up.
// - Names *match* if they differ only by invisible characters. That's how a file's row finds its
//   column and its period, so there the case has to agree.
// - Parties in a saved board *collide* if their names differ only by case. Earlier versions saved
//   names that differ only by invisible characters, and those boards still have to open.
//
// The drawing's labels also ignore the kind of space, but labels.stet compares them only to number
// them, and refuses nothing. How a name is shown is in direction.stet.
import unicode
import ./company { Name }

// The text with no spaces at its ends, and single ones between its words.
pub fn tidied(text: Str) -> Text { unicode.trim(text).words().list().join(" ") }

// The name without its default-ignorable characters, or any spaces that this leaves spare.
pub fn visible(name: Str) -> Text {
  var kept = ""
  for char in name.chars {
    if not unicode.is_default_ignorable(char) { kept.push_char(char) }
  }

  tidied(kept)
}

pub fn clash(one: Str, other: Str) -> Bool { clash_key(one) == clash_key(other) }

// Returns the first name that clashes with an earlier one.
pub fn first_clash(names: [Name]) -> Name? {
  var seen = Set<Text>()
  for name in names {
    if not seen.add(clash_key(name)) { return name }
  }

  none
}

// Names that collide also clash, so that whatever is entered can be read back once it's saved.
fn clash_key(name: Str) -> Text { unicode.name_key(visible(collision_key(name))) }

pub fn find_match(names: [Name], name: Str) -> Size? {
  claim if result is some(at) { at < names.size and visible(names[at]) == visible(name) }

  wanted = visible(name)
  names.find_where(other => visible(other) == wanted)
}

// Leaves out each name that matches an earlier one.
pub fn without_matches(names: [Name]) -> List<Name> {
  var firsts = Map<Text, Name>()
  for name in names { _ = firsts.get_or_insert(visible(name), name) }

  firsts.values()
}

pub fn any_collide(names: [Text]) -> Bool {
  Set.of(names.map(name => collision_key(name))).size < names.size
}

fn collision_key(name: Str) -> Text { unicode.name_key(name) }
