import server/scenarios
import ../scenes {
  column, exclude, new_volunteer, propose, sign_up, subscribe, with_server, write_story,
}

type Small = Int where 1 <= it <= 5

test "a scan's pages have each wanted row once" (
  is_wanted: List<Bool>,
  limit: Small,
  max_rows: Small,
) {
  ids = List.filled_by(is_wanted.size, i => i.zero_pad(6)).reversed()
  expected = ids.filter(id => is_wanted[id.to_int() else panic("it's a number")])

  var listed = List<Text>(), from = ""
  loop {
    page = scan<Text>(
      PageQuery { from, limit },
      (before, _) => copy ids.filter(id => id < (before else "z")).first_items(2),
      id => if expected.has(id) { some("{id}") } else { none },
      max_rows,
    )
    expect page.items.size <= limit
    listed.extend(page.items)
    from = page.next else break
  }

  expect listed == expected
}

test "stories and links are paged from the newest, and a reader's tags from the oldest"
    with scenarios {
  with_server(() => {
    (wren, val) = (sign_up("wren"), new_volunteer("val"))
    for tag in ["a", "b", "c"] {
      _ = (write_story(wren, tag, []), subscribe(wren, [tag]), exclude(wren, tag))
      _ = propose(val, "synonym", tag, "z")
    }

    for (client, list, field, expected) in [
      (wren, "/me/stories?", "title", "c b, a"),
      (val, "/links?", "tag", "c b, a"),
      (val, "/links?tag=Z&", "tag", "c b, a"),
      (wren, "/subscriptions?", "tags.0", "a b, c"),
      (wren, "/exclusions?", "tag", "a b, c"),
    ] {
      first = client.get("{list}limit=2")
      last = client.get("{list}limit=2&from={first.text_at("next")}")
      expect [first, last].map(page => column(page, field).join(" ")).join(", ") == expected
      expect last.json_at("next") == "null"
      for limit in [0, 201] { expect client.get("{list}limit={limit}").status() == 400 }
    }
  })
}
