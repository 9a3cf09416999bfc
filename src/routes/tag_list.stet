// The tags that writers have used, so that volunteers can find the ones to connect.
import codec
import error
import json { Json }
import server/http { Request }
import server/verbs { Verbs }
import ../access { Volunteer }
import ../state { database, State }
import ../tags { TagKey }
import ./paging { Page, PageSize }

pub fn add_routes(edit router: http.Router<Text>) { router.read("GET /tags", list) }

data TagQuery is http.Query { prefix: Text = "", from: Text = "", limit: PageSize = 50 }

// `links` counts the links that name the tag, whatever their status.
data TagView is Json { tag: TagKey, stories: Int, links: Int }

fn TagView.new(state: State, tag: TagKey) -> TagView {
  TagView {
    tag,
    stories: state.stories.count_by(it => it.tag, tag),
    links: state.links.count_by(it => it.named, tag),
  }
}

// The cursor is the last tag of the page before, in hex.
fn list(_: Volunteer, request: Request, wanted: TagQuery) -> Page<TagView> {
  prefix = tags.key_of(wanted.prefix)
  after = codec.from_hex(wanted.from)?.into_text()
    else fail error.bad_request("`from` has to be the `next` of an earlier page.")
  database.read(request, state => {
    var items = List<TagView>(), last = after
    while next_tag(state, prefix, last) is some(tag) {
      // allow(slow-guard): a page has just one cursor, and it's short.
      if items.size == wanted.limit { return Page { items, next: codec.hex(last) } }

      items.push(TagView(state, tag))
      last = tag
    }

    Page { items, next: none }
  })
}

fn next_tag(state: State, prefix: TagKey, after: TagKey) -> TagKey? {
  later = state.stories.all_by(it => it.tag).with_prefix(prefix).after(after)
  later.limit(1).map(row => row.walk_key()).first()
}
