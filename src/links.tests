import ./samples { broader, links_of, meaning, synonym }

// Lists the tags that a story is followed under, and after a semicolon any more that exclude it.
fn topics(declared: [Link], written: [Str], sources: [Str] = []) -> Text {
  Topics { followed, excluded } = topics_of(links_of(declared), samples.story(written, sources))
  expect excluded.has_all(followed)
  groups = [followed, excluded.difference(followed)].filter(group => not group.is_empty())
  groups.map(group => group.keys().sorted().join(", ")).join("; ")
}

test "synonyms work both ways, and through each other" {
  declared = [synonym("h/c", "Hurt/Comfort"), synonym("hurt comfort", "H/C")]
  written = each("h/c", "Hurt/Comfort", "hurt comfort")
  expect topics(declared, [written]) == "h/c, hurt comfort, hurt/comfort"
}

test "a tag implies its categories, but not their other tags" {
  declared = [
    broader("Cafe", "AU"),
    broader("Space", "AU"),
    synonym("AU", "Alt"),
    broader("Alt", "Trope"),
  ]
  expect topics(declared, ["cafe"]) == "alt, au, cafe, trope"
  expect topics(declared, ["trope"]) == "trope"
}

test "categories in a circle imply each other" {
  expect topics([broader("a", "b"), broader("b", "c"), broader("c", "a")], ["b"]) == "a, b, c"
}

test "a link counts only while it's active" {
  link = each(synonym("a", "b"), broader("a", "b"), meaning("a", "s", "b"))
  status = each(Status.proposed, :undone)
  expect topics([Link { ..link, status }], ["a"], ["s"]) == "a, s"
}

fn robins() -> List<Link> {
  [meaning("Robin", "Batman", "Dick"), meaning("Robin", "One Piece", "Nico")]
}

test "a name's meaning depends on the source" {
  expect topics(robins(), ["Robin"], ["Batman"]) == "batman, dick, robin"
  expect topics(robins(), ["Robin"], ["One Piece"]) == "nico, one piece, robin"
  expect topics(robins(), ["Robin", "Batman"], ["Birds"]) == "batman, birds, robin"
}

test "in a crossover a name has both meanings, but neither leads to the other" {
  both: List<Str> = ["Batman", "One Piece"]
  expect topics(robins(), ["Robin"], both) == "batman, dick, nico, one piece, robin"
  expect topics(robins(), ["Nico"], both) == "batman, nico, one piece, robin"
}

test "a meaning covers the name's spellings and the source's parts, and has categories" {
  declared =
    robins() + [synonym("Robyn", "Robin"), broader("Year One", "Batman"), broader("Dick", "Heroes")]
  expect topics(declared, ["Robyn"], ["Year One"]) == "batman, dick, heroes, robin, robyn, year one"
}

test "a name that a story has only by meaning brings its synonyms, and its categories only exclude" {
  declared = robins() + [synonym("Robbin", "Robin"), broader(each("Robin", "Robbin"), "Bats")]
  expect topics(declared, ["Nico"], ["One Piece"]) == "nico, one piece, robbin, robin; bats"
  expect topics(declared, ["Robin"], ["One Piece"]) == "bats, nico, one piece, robbin, robin"
  expect topics(declared + [broader("Nico", "Bats")], ["Nico"], ["One Piece"])
    == "bats, nico, one piece, robbin, robin"
}

test "a story is followed under a name that means its name, but not one that means its category" {
  declared = robins() + [
    synonym("Robbin", "Robin"),
    meaning("R", "One Piece", "Robbin"),
    broader("R", "Letters"),
    broader("Robin", "Bats"),
    meaning("B", "One Piece", "Bats"),
  ]
  expect topics(declared, ["Nico"], ["One Piece"])
    == "nico, one piece, r, robbin, robin; b, bats, letters"
}

test "a circle of categories isn't followed from such a name" {
  declared = robins() + [broader("Robin", "Bats"), broader("Bats", "Robin")]
  expect topics(declared, ["Nico"], ["One Piece"]) == "nico, one piece, robin; bats"
}
