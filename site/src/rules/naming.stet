// Which names a character can be given.
import unicode
import ./web { Id }

pub type Names = Map<Id, Text>

pub type NameProblem = blank | taken | no_room

pub spec fn is_free(names: Names, name: Str, owner: Id) -> Bool {
  wanted = look_of(unicode.trim(name))
  not wanted.is_empty() and every id, other in names { id == owner or look_of(other) != wanted }
}

// The name as it's kept, unless it would look blank or like that of anyone but `owner`.
pub fn free_name(names: Names, name: Str, owner: Id) -> Text {
  tidy = unicode.trim(name)
  wanted = look_of(tidy)
  if wanted.is_empty() { fail NameProblem.blank }
  if names.any((id, other) => id != owner and look_of(other) == wanted) { fail NameProblem.taken }

  tidy
}

// Names that a page would draw alike have the same look. Only a name that's typed is held to this,
// since a stricter claim on Story would shut out novels that are already saved.
fn look_of(name: Str) -> Text { as_drawn(unicode.name_key(name)) }

fn as_drawn(text: Str) -> Text {
  claim if text.is_empty() { result.is_empty() }

  if text.is_empty() { return "" }
  var visible = ""
  for char in text.chars {
    if not unicode.is_default_ignorable(char) { visible.push_char(char) }
  }

  unicode.words(visible).join(" ")
}
