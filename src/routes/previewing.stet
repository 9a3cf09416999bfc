// Shows a volunteer what applying or undoing a link would do.
import error
import json { Json }
import server/http { Request }
import server/verbs { Verbs }
import ../access { Volunteer }
import ../links { lone_switch }
import ../preview { Tally }
import ../state { database, State }
import ./paging { Cursor, PageQuery }

// A link between popular tags has many stories to compare, so this has a time limit of its own.
pub fn add_routes(edit router: http.Router<Text>, time_limit: http.TimeLimit) {
  router.with(http.Options { time_limit, slow: :finish }, group => {
    group.read("GET /links/:id/preview", show)
  })
}

data StoryName is Json { id: Text, title: Text }
data TallyView is Json { count: Int, newest: List<StoryName> }

fn TallyView.new(state: State, tally: Tally) -> TallyView {
  newest =
    state.stories.get_all(tally.newest).map(((id, story)) => StoryName { id, title: story.title })
  TallyView { count: tally.count, newest }
}

data FeedChangeView is Json { reader: Text, gains: TallyView, losses: TallyView }

data PreviewView { revision: Int, items: List<FeedChangeView>, next: Cursor? }
PreviewView is Json { writes_null = true }

fn show(volunteer: Volunteer, request: Request, id: Str, wanted: PageQuery) -> PreviewView {
  accounts = database.members()
  database.read(request, state => {
    switches = lone_switch(id, error.found(state.links.get(id)))
    page = preview.feed_changes(volunteer, state, switches, wanted.from, wanted.limit)
    items = page.items.filter_map(change => {
      member = try accounts.get(change.reader)  // Someone who has just left may still have rows.
      some(FeedChangeView {
        reader: member.name,
        gains: TallyView(state, change.gains),
        losses: TallyView(state, change.losses),
      })
    })

    PreviewView { revision: state.links_revision, items, next: page.next }
  })
}
