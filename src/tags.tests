test "case, spacing and invisible characters don't make a new tag" {
  wording = each("Slow Burn", " SLOW \t burn ", "slow\u{a0}burn", "slow\u{3000}bu\u{200b}rn")
  expect Tag(wording).key == "slow burn"
  expect Tag(wording).wording == wording
}

expect key_of("Poke\u{301}mon") == key_of("Pokémon")
expect key_of("Pokemon") != key_of("Pokémon")
expect key_of("Kirk/Spock") != key_of("Kirk & Spock")

expect Wording.of(each("", " ", "\u{200b}\u{3000}")) is none
expect Wording.of("é".repeat(150)) is not none
expect Wording.of("é".repeat(151)) is none

test "a key is never empty, and finds its own tag" (wording: Wording) {
  key = Tag(wording).key
  expect not key.is_empty() and key_of(key) == key
}
