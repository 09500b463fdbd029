// The names of series, episodes, channels and licenses, which people type in more than one way.

pub module

import unicode

// `text` is the name as it was typed. Compare names by `is_same`, which ignores case, spaces at the
// ends, and whether a letter such as ä was typed as one character or two.
pub type Name { pub readonly text: Text, pub readonly key: Text }

pub Name is Shown, FromText {
  misfit = "can't be blank"
  is_number = true  // JSON may give an episode as a number.

  fn text(self) -> Text { @text }

  fn read(text: Str) -> Name? {
    trimmed = unicode.trim(text)
    if trimmed.is_empty() { none } else { Name { text: trimmed, key: unicode.name_key(trimmed) } }
  }
}

pub fn Name.is_same(self, other: Name) -> Bool { @key == other.key }

pub data Episode { series: Name, name: Name }
pub type EpisodeKey = (Text, Text)

pub fn Episode.key(self) -> EpisodeKey { (@series.key, @name.key) }

pub fn Episode.is_same(self, other: Episode) -> Bool {
  @series.is_same(other.series) and @name.is_same(other.name)
}
