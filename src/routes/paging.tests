type Small = Int where 1 <= it <= 5

test "a scan's pages have each wanted row once" (
  is_wanted: List<Bool>,
  limit: Small,
  max_rows: Small,
) {
  ids = List.filled_by(is_wanted.size, i => i.zero_pad(6)).reversed()
  expected = ids.filter(id => is_wanted[id.to_int() else panic("it's a number")])

  var listed = List<Text>(), from = ""
  loop {
    page = scan<Text>(
      PageQuery { from, limit },
      (before, _) => copy ids.filter(id => id < (before else "z")).first_items(2),
      id => if expected.has(id) { some("{id}") } else { none },
      max_rows,
    )
    expect page.items.size <= limit
    listed.extend(page.items)
    from = page.next else break
  }

  expect listed == expected
}
