// What a reader is shown. It's worked out at each request, from the links that are active then.
part privacy_proof

import error
import json { Json }
import server/http { Request, Response, SignedIn }
import server/verbs { Verbs }
import ../access { Viewer }
import ../feed { Filter, is_in_feed }
import ../folding { Folding }
import ../inbox { Announcement, AnnouncementKey, Announcements }
import ../links { topics_of }
import ../state { Catalog, database, State }
import ../walks
import ./paging { Page, PageQuery, PageSize }
import ./writing { StoryView }

pub fn add_routes(edit router: http.Router<Text>) {
  router.read("GET /feed", list_feed)
  router.read("GET /inbox", list_inbox)
  router.write("POST /inbox/:id/read", mark_read)
  router.write("DELETE /inbox/:id", remove_announcement)
  router.write("DELETE /inbox", remove_for_story)
}

fn list_feed(caller: SignedIn<Text>, request: Request, wanted: PageQuery) -> Page<StoryView> {
  claim if succeeds {
    any feed_page(_, viewer, _) returned page { viewer.id() == caller.id and page == result }
  }

  database.read(request, state => feed_page(state, access.viewer_for(caller), wanted))
}

// The proof of privacy compares pages, so it would miss a refusal that gave something away.
fn feed_page(state: State, viewer: Viewer, wanted: PageQuery) -> Page<StoryView> fails nothing {
  claim every story in result.items { is_in_feed(state, viewer.id(), story.id) }

  filter = viewer.filter(state)
  proof admits_only_the_feed(state, viewer.id(), filter)
  scan_feed(state.catalog(), filter, wanted)
}

fn scan_feed(catalog: Catalog, filter: Filter, wanted: PageQuery) -> Page<StoryView> {
  claim every story in result.items { is_admitted(catalog, filter, story.id) }

  keys = filter.search_keys(catalog)
  var folding = Folding(catalog.links)
  paging.scan(
    wanted,
    (before, count) => walks.last_ids_with(catalog.stories, it => it.tag, keys, before, count),
    id => visible_story(catalog, filter, id, edit folding),
  )
}

data InboxQuery is http.Query { unread: Bool = false, from: Text = "", limit: PageSize = 50 }

data AnnouncementView is Json {
  id: Text,
  announced_at: Moment,
  is_read: Bool,
  story: StoryView,
  chapter: Int,
  chapter_title: Text,
}

fn list_inbox(
  caller: SignedIn<Text>,
  request: Request,
  wanted: InboxQuery,
) -> Page<AnnouncementView> {
  claim if succeeds {
    any inbox_page(_, viewer, _) returned page { viewer.id() == caller.id and page == result }
  }

  database.read(request, state => inbox_page(state, access.viewer_for(caller), wanted))
}

fn inbox_page(state: State, viewer: Viewer, wanted: InboxQuery) -> Page<AnnouncementView> {
  claim every item in result.items { is_in_feed(state, viewer.id(), item.story.id) }

  filter = viewer.filter(state)
  proof admits_only_the_feed(state, viewer.id(), filter)
  scan_inbox(state.catalog(), state.announcements, viewer.id(), filter, wanted)
}

fn scan_inbox(
  catalog: Catalog,
  announcements: Announcements,
  reader: Str,
  filter: Filter,
  wanted: InboxQuery,
) -> Page<AnnouncementView> {
  claim every item in result.items { is_admitted(catalog, filter, item.story.id) }

  var folding = Folding(catalog.links), judged = Map<Text, StoryView?>()
  paging.scan(
    PageQuery { from: wanted.from, limit: wanted.limit },
    (before, count) => inbox.last_ids(announcements, reader, wanted.unread, before, count),
    id => {
      found =
        announcements.find(it => it.all, (reader, id)) else panic("the index has just found it")
      visible_announcement(catalog, filter, found, edit folding, edit judged)
    },
  )
}

spec fn is_admitted(catalog: Catalog, filter: Filter, id: Str) -> Bool {
  opaque

  catalog.stories.row(id) is some(story)
    and if topics_of(catalog.links, story) returns topics { filter.admits(topics) }
}

proof fn admits_only_the_feed(state: State, reader: Str, filter: Filter) {
  require every topics: links.Topics { filter.admits(topics) == feed.wants(state, reader, topics) }
  claim every id: Text {
    if is_admitted(state.catalog(), filter, id) { is_in_feed(state, reader, id) }
  }
}

spec fn shows_only_admitted(
  catalog: Catalog,
  filter: Filter,
  judged: Map<Text, StoryView?>,
) -> Bool {
  every id: Text {
    if judged.get(id) is some(some(story)) { is_admitted(catalog, filter, story.id) }
  }
}

// `judged` has the stories that this page has already met, since one may have many chapters.
fn visible_announcement(
  catalog: Catalog,
  filter: Filter,
  found: (AnnouncementKey, Announcement),
  edit folding: Folding,
  edit judged: Map<Text, StoryView?>,
) -> AnnouncementView? {
  proved require identical(folding.links, catalog.links)
  claim identical(folding.links, catalog.links)
  claim if shows_only_admitted(catalog, filter, old judged) {
    shows_only_admitted(catalog, filter, judged)
      and if result is some(item) { is_admitted(catalog, filter, item.story.id) } else { true }
  }

  ((story_id, number, _), announcement) = found
  story = try judged.get_or_insert_by(
    story_id,
    () => visible_story(catalog, filter, story_id, edit folding),
  )
  chapter =
    catalog.chapters.get((story_id, number)) else panic("a chapter lasts as long as its story")
  AnnouncementView {
    id: announcement.id,
    announced_at: announcement.at,
    is_read: announcement.is_read,
    story,
    chapter: number,
    chapter_title: chapter.title,
  }
}

// Both the feed and the inbox show a story only through this.
fn visible_story(catalog: Catalog, filter: Filter, id: Str, edit folding: Folding) -> StoryView? {
  proved require identical(folding.links, catalog.links)
  claim identical(folding.links, catalog.links)
  claim (result is not none)
    == (catalog.stories.get(id) is some(saved) and filter.admits(topics_of(catalog.links, saved)))
  claim if result is some(view) { view.id == id and is_admitted(catalog, filter, id) }

  story = try catalog.stories.get(id)
  topics = folding.topics_of(story)
  if filter.admits_folded(folding, topics) { StoryView(catalog.chapters, id, story) } else { none }
}

fn mark_read(caller: SignedIn<Text>, request: Request, id: Str) -> Response {
  database.write(request, caller, (state, tx) => {
    key = error.found(inbox.key_of(state.announcements, tx.user_id, id))
    _ = state.announcements.update(key, announcement => { announcement.is_read = true })
    http.empty(204)
  })
}

fn remove_announcement(caller: SignedIn<Text>, request: Request, id: Str) -> Response {
  database.write(request, caller, (state, tx) => {
    key = error.found(inbox.key_of(state.announcements, tx.user_id, id))
    inbox.remove(edit state.announcements, key)
    http.empty(204)
  })
}

type StoryId = Text where not it.is_empty(), "can't be empty"
data StoryQuery is http.Query { story: StoryId }

fn remove_for_story(caller: SignedIn<Text>, request: Request, wanted: StoryQuery) -> Response {
  database.write(request, caller, (state, tx) => {
    if not state.stories.has(wanted.story) { fail error.not_found() }

    inbox.remove_for_story(edit state.announcements, state.chapters, wanted.story, tx.user_id)
    http.empty(204)
  })
}
