// What readers and volunteers see of a story that comes to an ambiguous name only by its meaning.
import server/scenarios { kill, start, TestClient }
import ./scenes {
  apply, column, exclude, feed_titles, inbox_entries, new_volunteer, preview_entries, propose,
  publish, sign_up, subscribe, undo, with_server, write_story,
}

with scenarios

// `category` and `meaning` are the ids of Robin's links.
data Archive {
  val: TestClient,
  ann: TestClient,
  bob: TestClient,
  cyd: TestClient,
  dee: TestClient,
  category: Text,
  meaning: Text,
}

fn Archive.new() -> Archive {
  val = new_volunteer("val")
  category = propose(val, "broader", "Robin", "Batfamily")
  meaning = propose(val, "meaning", "Robin", "Nico Robin", "One Piece")
  merger = propose(val, "synonym", "Robbin", "Robin")
  for link in [category, meaning, merger, propose(val, "broader", "Nico Robin", "Straw Hats")] {
    apply(val, link)
  }

  (ann, bob) = (follower("ann", "Batfamily"), follower("bob", "Robbin"))
  (cyd, dee) = (follower("cyd", "One Piece"), follower("dee", "Straw Hats"))
  _ = exclude(cyd, "Batfamily")

  wren = sign_up("wren")
  publish(wren, write_story(wren, "Ohara", ["Nico Robin"], ["One Piece"]))
  publish(wren, write_story(wren, "Flowers", ["Robin"], ["One Piece"]))
  Archive { val, ann, bob, cyd, dee, category, meaning }
}

fn follower(name: Str, tag: Str) -> TestClient {
  reader = sign_up(name)
  _ = subscribe(reader, [tag])
  reader
}

fn Archive.preview(self, link: Str) -> Text { preview_entries(@val, "/links/{link}") }

test "a story is followed under its name's synonyms, and only excluded under the name's category" {
  with_server(() => {
    Archive { ann, bob, cyd, dee, .. } = Archive()
    expect feed_titles(ann) == "Flowers" and inbox_entries(ann) == "Flowers 1"
    for reader in [bob, dee] {
      expect feed_titles(reader) == "Flowers, Ohara"
      expect inbox_entries(reader) == "Flowers 1, Ohara 1"
    }

    expect feed_titles(cyd) == "" and inbox_entries(cyd) == ""
  })
}

test "another way to a name's category is previewed, and announces the chapter once" {
  // All but the first make the category a name of the story's, and leave it excluded as it was.
  (kind, tag, target, source) = each(
    ("broader", "Nico Robin", "Batfamily", none),
    ("synonym", "Robbin", "Batfamily", none),
    ("meaning", "Batfamily", "Robin", some("One Piece")),
  )
  with_server(() => {
    archive = Archive()
    (val, ann) = (archive.val, archive.ann)
    link = propose(val, kind, tag, target, source)
    expect archive.preview(link) == "ann +Ohara"
    apply(val, link)
    expect inbox_entries(ann) == "Ohara 1, Flowers 1"
    first = ann.get("/inbox").body

    expect archive.preview(link) == "ann -Ohara"
    undo(val, link)
    apply(val, link)
    expect inbox_entries(ann) == "Ohara 1, Flowers 1" and ann.get("/inbox").body == first
  })
}

test "the preview of undoing the meaning leaves out the category's follower" {
  with_server(() => {
    archive = Archive()
    expect archive.preview(archive.meaning) == "bob -Ohara, cyd +Ohara, dee -Flowers"
  })
}

test "the preview of undoing the category has its follower lose only the story with the name" {
  with_server(() => {
    archive = Archive()
    expect archive.preview(archive.category) == "ann -Flowers, cyd +Flowers +Ohara"
  })
}

// Earlier builds announced Ohara to Ann with no further link. This saves the same announcement.
test "an announcement that was saved is hidden, and comes back with its id, still read" {
  with_server(() => {
    Archive { val, ann, .. } = Archive()
    link = propose(val, "broader", "Nico Robin", "Batfamily")
    apply(val, link)
    expect inbox_entries(ann) == "Ohara 1, Flowers 1"
    id = ann.get("/inbox").text_at("items.0.id")
    expect ann.post("/inbox/{id}/read", "").status() == 204
    undo(val, link)

    kill()
    start([])
    expect feed_titles(ann) == "Flowers" and inbox_entries(ann) == "Flowers 1"
    apply(val, link)
    expect inbox_entries(ann) == "Ohara 1, Flowers 1"
    expect ann.get("/inbox").text_at("items.0.id") == id
    expect inbox_entries(ann, "?unread=true") == "Flowers 1"
  })
}

test "a source brings no meanings if it's only among the tags, or is itself a meaning" {
  with_server(() => {
    (val, wren, ann) = (new_volunteer("val"), sign_up("wren"), follower("ann", "Action"))
    apply(val, propose(val, "meaning", "Robin", "Nico Robin", "One Piece"))
    apply(val, propose(val, "meaning", "OP", "One Piece", "Anime"))
    _ = exclude(ann, "Nico Robin")

    _ = write_story(wren, "Sea", ["Robin", "Action"], ["One Piece"])
    _ = write_story(wren, "Sky", ["One Piece", "Robin", "Action"])
    _ = write_story(wren, "Sand", ["Robin", "Action"], ["OP", "Anime"])
    expect feed_titles(ann) == "Sand, Sky"
  })
}
