import server/scenarios
import ../scenes { column, new_volunteer, propose, with_server, write_story }

test "tags are listed in order, with their stories and links" with scenarios {
  with_server(() => {
    val = new_volunteer("val")
    _ = write_story(val, "Tea", ["Fluff", "FLUFF", "Fluff & Angst"], ["Batman"])
    _ = write_story(val, "Rain", ["fluff", "fluffy", "Rain"])
    _ = propose(val, "synonym", "fluffy", "Fluff")
    expect column(val.get("/tags"), "tag") == ["batman", "fluff", "fluff & angst", "fluffy", "rain"]

    first = val.get("/tags?prefix=FL&limit=2")
    expect column(first, "tag") == ["fluff", "fluff & angst"]
    expect column(first, "stories") == ["2", "1"] and column(first, "links") == ["1", "0"]
    second = val.get("/tags?prefix=FL&limit=2&from={first.text_at("next")}")
    expect column(second, "tag") == ["fluffy"] and second.json_at("next") == "null"
    for from in ["fluff", "ff"] { expect val.get("/tags?from={from}").status() == 400 }
  })
}

// Most HTTP libraries escape each value in a query, and a person with curl doesn't.
test "the pages have each tag once, whether or not the client escapes `next`" with scenarios {
  is_escaped = each(false, true)
  with_server(() => {
    val = new_volunteer("val")
    written: List<Str> = ["100%", "a+b", "fluff & angst", "fluff and tea", "fluffy", "日本", "鬼滅"]
    _ = write_story(val, "Tea", written)

    var from = ""
    for tag in written {
      page = val.get("/tags?limit=1&from={if is_escaped { from.percent_encode() } else { from }}")
      expect column(page, "tag") == [tag]
      expect (page.json_at("next") == "null") == (tag == written.last())
      if tag != written.last() { from = page.text_at("next") }
    }
  })
}
