// What a reader is shown. It's worked out at each request, from the links that are active then.
import server/http { Request, SignedIn }
import server/verbs { Verbs }
import ../access
import ../links { topics_of }
import ../state { database }
import ../stories
import ./paging { Page, PageQuery }
import ./writing { StoryView }

pub fn add_routes(edit router: http.Router<Text>) { router.read("GET /feed", list_feed) }

fn list_feed(caller: SignedIn<Text>, request: Request, wanted: PageQuery) -> Page<StoryView> {
  database.read(request, state => {
    filter = access.viewer_for(caller).filter(state)
    keys = filter.search_keys(state)
    paging.scan(
      wanted,
      (before, count) => stories.newest_with(state.stories, keys, before, count),
      id => {
        story = state.stories.get(id) else panic("the index has just found it")
        if filter.admits(topics_of(state.links, story)) {
          StoryView(state, id, story)
        } else {
          none
        }
      },
    )
  })
}
