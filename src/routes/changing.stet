// The volunteers' routes for changes. Like a link, a change starts as a proposal.
import error
import json { Json }
import server/http { Created, Reply, Request, Response }
import server/saved_state { Tx }
import server/verbs { Verbs }
import ../access { Volunteer }
import ../changes { Change, max_links, Note }
import ../links { Link, Links, Status }
import ../state { database }
import ./linking { LinkInput, LinkView, Previewed, wrong_status }
import ./paging { Page, PageQuery }

pub fn add_routes(edit router: http.Router<Text>) {
  // JSON may take twelve bytes for each character of a change's 600 tags.
  router.with(http.Options { max_body: 2 << 20 }, group => group.write("POST /changes", propose))
  router.read("GET /changes", list)
  router.read("GET /changes/:id", show)
  router.write("POST /changes/:id/apply", apply)
  router.write("POST /changes/:id/undo", undo)
  router.write("DELETE /changes/:id", discard)
}

data ChangeInput is Json { note: Note, apply: List<LinkInput> = [], undo: List<Text> = [] }

data ChangeView is Json {
  id: Text,
  note: Text,
  status: Status,
  apply: List<LinkView>,
  undo: List<LinkView>,
}

fn ChangeView.new(links: Links, id: Str, change: Change) -> ChangeView {
  ChangeView {
    id,
    note: change.note,
    status: change.status,
    apply: change.apply.map(link_id => LinkView(link_id, changes.link_in(links, link_id))),
    undo: change.undo.map(link_id => LinkView(link_id, changes.link_in(links, link_id))),
  }
}

fn propose(volunteer: Volunteer, request: Request, input: ChangeInput) -> Response {
  count = input.apply.size + input.undo.size
  error.check(1 <= count <= max_links, "A change names 1 to 200 links.")
  to_apply = input.apply.map(link => link.link())
  database.write(request, volunteer.caller, (state, tx) => {
    applied = find_or_propose(edit state.links, edit tx, to_apply)
    change = Change { note: input.note, apply: applied, undo: input.undo }
    error.check(Set.of(change.link_ids()).size == count, "A change can't name a link twice.")
    if not change.undo.all(link_id => state.links.has(link_id)) { fail error.not_found() }

    id = tx.new_id()
    state.changes.insert(id, change)
    Created(ChangeView(state.links, id, change)).respond()
  })
}

// Returns the id of the link that says the same as each of these, and adds those that are missing.
fn find_or_propose(edit links: Links, edit tx: Tx, wanted: [Link]) -> List<Text> {
  claim every id: Text {
    links.row(id) == (old links).row(id)
      or ((old links).row(id) is none and links.row(id)?.status == :proposed)
  }

  var ids = List<Text>()
  for link in wanted {
    if links.find(it => it.statement, link.statement()) is some((known_id, _)) {
      ids.push(known_id)
    } else {
      id = tx.new_id()
      links.insert(id, Link { ..link, status: :proposed })
      ids.push(id)
    }
  }

  ids
}

fn list(_: Volunteer, request: Request, wanted: PageQuery) -> Page<ChangeView> {
  database.read(request, state => {
    newest = state.changes.all().reversed()
    paging.reply(
      newest.page(wanted.from, wanted.limit, (id, change) => ChangeView(state.links, id, change))
    )
  })
}

fn show(_: Volunteer, request: Request, id: Str) -> ChangeView {
  database.read(request, state => ChangeView(state.links, id, error.found(state.changes.get(id))))
}

fn apply(volunteer: Volunteer, request: Request, id: Str, previewed: Previewed) -> Response {
  set_status(volunteer, request, id, previewed, :active)
}

fn undo(volunteer: Volunteer, request: Request, id: Str, previewed: Previewed) -> Response {
  set_status(volunteer, request, id, previewed, :undone)
}

fn set_status(
  volunteer: Volunteer,
  request: Request,
  id: Str,
  previewed: Previewed,
  status: Status,
) -> Response {
  database.write(request, volunteer.caller, (state, tx) => {
    change = error.found(state.changes.get(id))
    if change.status.switched() != status { fail wrong_status("change", change.status) }
    previewed.require_fresh(state)

    state.switch_change(id, tx)
    http.json_of(200, ChangeView(state.links, id, Change { ..change, status }))
  })
}

// An active change has to be undone first. Its links stay.
fn discard(volunteer: Volunteer, request: Request, id: Str) -> Response {
  database.write(request, volunteer.caller, (state, _) => {
    change = error.found(state.changes.get(id))
    if change.status == :active { fail wrong_status("change", change.status) }

    state.changes.remove(id)
    http.empty(204)
  })
}
