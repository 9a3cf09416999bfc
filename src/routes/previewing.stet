// Shows a volunteer what applying or undoing a link or a change would do.
import error
import json { Json }
import server/http { Request }
import server/verbs { Verbs }
import ../access { Volunteer }
import ../links { lone_switch, Switches }
import ../preview { Tally }
import ../state { database, State }
import ./paging { Cursor, PageQuery }
import ../changes

// A link between popular tags has many stories to compare, so this has a time limit of its own.
pub fn add_routes(edit router: http.Router<Text>, time_limit: http.TimeLimit) {
  router.with(http.Options { time_limit, slow: :finish }, group => {
    group.read("GET /links/:id/preview", show_link)
    group.read("GET /changes/:id/preview", show_change)
  })
}

data StoryName is Json { id: Text, title: Text }
data TallyView is Json { count: Int, newest: List<StoryName> }

fn TallyView.new(state: State, tally: Tally) -> TallyView {
  newest =
    state.stories.get_all(tally.newest).map(((id, story)) => StoryName { id, title: story.title })
  TallyView { count: tally.count, newest }
}

data FeedChangeView is Json { reader: Text, gains: TallyView, losses: TallyView }

data PreviewView { revision: Int, items: List<FeedChangeView>, next: Cursor? }
PreviewView is Json { writes_null = true }

fn show_link(volunteer: Volunteer, request: Request, id: Str, wanted: PageQuery) -> PreviewView {
  show(volunteer, request, wanted, state => lone_switch(id, error.found(state.links.get(id))))
}

fn show_change(volunteer: Volunteer, request: Request, id: Str, wanted: PageQuery) -> PreviewView {
  show(volunteer, request, wanted, state => {
    change = error.found(state.changes.get(id))
    var decisions = copy state.decisions

    // allow(lost-edit): a preview is a dry run.
    changes.decide(edit decisions, state.links, change, state.links_revision + 1)
  })
}

fn show(
  volunteer: Volunteer,
  request: Request,
  wanted: PageQuery,
  switches_in: fn(State) -> Switches fails error.Error,
) -> PreviewView {
  accounts = database.members()
  database.read(request, state => {
    page = preview.feed_changes(volunteer, state, switches_in(state), wanted.from, wanted.limit)
    items = page.items.filter_map(change => {
      member = try accounts.get(change.reader)  // Someone who has just left may still have rows.
      some(FeedChangeView {
        reader: member.name,
        gains: TallyView(state, change.gains),
        losses: TallyView(state, change.losses),
      })
    })

    PreviewView { revision: state.links_revision, items, next: page.next }
  })
}
