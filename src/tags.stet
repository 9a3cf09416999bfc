// A tag as someone wrote it, and the key by which it's compared with others.
import unicode
import server/store

pub type Wording = Text
  where it.char_count() <= 150 and it.chars.any(char => is_visible(char)),
    "must have 1 to 150 characters, and not be blank"

// Wordings that differ only in case, spacing or invisible characters have the same key. Any other
// difference is for a volunteer to judge.
pub type TagKey = Text

pub type Tag { pub readonly wording: Wording, pub readonly key: TagKey }
pub Tag is store.Row

pub fn Tag.new(wording: Wording) -> Tag {
  claim result.wording == wording

  Tag { wording, key: key_of(wording) }
}

pub fn key_of(wording: Str) -> TagKey {
  var spaced = ""
  for char in wording.chars {
    if is_visible(char) { spaced.push_char(char) } else if char.is_space() { spaced.push(' ') }
  }

  unicode.name_key(spaced.words().list().join(" "))
}

fn is_visible(char: Char) -> Bool {
  not char.is_space() and not unicode.is_default_ignorable(char)
}

pub fn from_wordings(written: [Wording]) -> List<Tag> {
  claim wordings(result) == written

  written.map(wording => Tag(wording))
}

pub fn wordings(tags: [Tag]) -> List<Wording> { tags.map(tag => tag.wording) }

pub fn keys(tags: [Tag]) -> List<TagKey> { tags.map(tag => tag.key) }
