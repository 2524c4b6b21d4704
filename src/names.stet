// Comparing the names of people and of sponsors.
import unicode

// Two names that have the same key would be taken for each other. A page shows a run of spaces as
// one, and some characters not at all.
pub fn key_of(name: Str) -> Text {
  visible = unicode.split_where(name, unicode.is_default_ignorable).join("")
  unicode.name_key(unicode.words(visible).join(" "))
}
