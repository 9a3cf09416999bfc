test "case, spacing and invisible characters don't make a new tag" {
  wording = each("Slow Burn", " SLOW \t burn ", "slow\u{a0}burn", "slow\u{3000}bu\u{200b}rn")
  expect Tag(wording).key == "slow burn"
  expect Tag(wording).wording == wording
}

expect key_of("Poke\u{301}mon") == key_of("Pokémon")
expect key_of("Pokemon") != key_of("Pokémon")
expect key_of("Kirk/Spock") != key_of("Kirk & Spock")

// Returns the code points that have one of Unicode's properties.
fn having(property: Str) -> List<Int> {
  ranges = unicode.property_ranges(property) else panic("Unicode has that property")
  var codes = List<Int>()
  for at in 0..ranges.size by 2 {
    for code in ranges[at]..=ranges[at + 1] { codes.push(code) }
  }

  codes
}

test "every character counts as what it looks like: a gap, nothing, or a mark" {
  set_time_limit(2m)
  gaps = Set.of(having("White_Space") + [0x2800])
  unseen = Set.of(having("Cc") + having("Default_Ignorable_Code_Point"))
  for code in having("Assigned") + unseen.keys() {
    char = Char.of(u32(code)) else continue  // A surrogate isn't a character.
    key = key_of("a{char}b")
    expect (key == "a b") == gaps.has(code)
    expect (key == "ab") == (unseen.has(code) and not gaps.has(code))
    expect (Wording.of("{char}") is none) == (unseen.has(code) or gaps.has(code))
  }
}

type RegionLetter = u8 where 'a' <= it <= 'z' or '0' <= it <= '9'

// Unicode writes a region's flag as a black flag, and then the region's code in invisible letters.
fn flag_of(region: [RegionLetter]) -> Text {
  var flag = "\u{1f3f4}"
  for letter in region {
    flag.push_char(Char.of(0xe0000 + u32(letter)) else panic("it's assigned"))
  }

  flag + "\u{e007f}"
}

test "each region's flag is a tag of its own" (one: [RegionLetter; 5], other: [RegionLetter; 5]) {
  expect (key_of(flag_of(one)) == key_of(flag_of(other))) == (one == other)

  // Those letters show nothing anywhere else.
  unseen = flag_of(other).trim_prefix("\u{1f3f4}")
  for shown in [flag_of(one), "tea", "\u{1f3f4} tea", "\u{1f3f4} "] {
    expect key_of(shown + unseen) == key_of(shown)
  }
}

expect Wording.of(each("", " ", "\u{200b}\u{3000}")) is none
expect Wording.of("é".repeat(150)) is not none
expect Wording.of("é".repeat(151)) is none

test "a key is never empty, and finds its own tag" (wording: Wording) {
  key = Tag(wording).key
  expect not key.is_empty() and key_of(key) == key
}

test "a tag that was saved earlier gets today's key, and keeps its wording" {
  (wording, key) = each(("Spiders\u{9d}", "spiders"), ("\u{1}", ""))
  tag = Tag.upgrade(TagV1 { wording, key: wording.lower_ascii() })
  expect tag.wording == wording and tag.key == key
}
