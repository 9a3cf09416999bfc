// A tag as someone wrote it, and the key by which it's compared with others.
import unicode
import server/store

pub type Wording = Text
  where it.char_count() <= 150 and it.chars.any(char => is_visible(char)),
    "must have 1 to 150 characters, and not be blank"

// Wordings that differ only in case, spacing or invisible characters have the same key. Any other
// difference is for a volunteer to judge.
pub type TagKey = Text

// A saved wording is never altered, so it may be one that's since come to count as blank.
pub type Tag { pub readonly wording: Text, pub readonly key: TagKey }

// Keys are saved, so any change to `key_of` needs a new version.
pub Tag is store.Row {
  version = 2
  fn upgrade(take old: TagV1) -> Tag {
    _ = old.key
    Tag { key: key_of(old.wording), wording: old.wording }
  }
}

// Its key kept control characters, and left out the letters of a flag.
data TagV1 { wording: Text, key: TagKey }
pub TagV1 is store.Row

pub fn Tag.new(wording: Wording) -> Tag {
  claim result.wording == wording

  Tag { wording, key: key_of(wording) }
}

// A flag such as Scotland's is written as U+1F3F4, its region in invisible letters, and U+E007F.
// There they decide what's shown, so they're kept.
pub fn key_of(wording: Str) -> TagKey {
  var spaced = "", is_in_flag = false
  for char in wording.chars {
    if is_gap(char) {
      spaced.push(' ')
      is_in_flag = false
    } else if is_visible(char) or (is_in_flag and char is '\u{e0020}'..='\u{e007f}') {
      spaced.push_char(char)
      is_in_flag = char is '\u{1f3f4}' | '\u{e0020}'..='\u{e007e}'
    }
  }

  unicode.name_key(spaced.words().list().join(" "))
}

fn is_visible(char: Char) -> Bool {
  not is_gap(char) and not unicode.is_default_ignorable(char) and unicode.category(char) != :control
}

const braille_blank = '\u{2800}'

fn is_gap(char: Char) -> Bool { char.is_space() or char == braille_blank }

pub fn from_wordings(written: [Wording]) -> List<Tag> {
  claim wordings(result) == written

  written.map(wording => Tag(wording))
}

pub fn wordings(tags: [Tag]) -> List<Text> { tags.map(tag => tag.wording) }

pub fn keys(tags: [Tag]) -> List<TagKey> { tags.map(tag => tag.key) }
