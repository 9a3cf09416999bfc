// The volunteers' routes for changes.
import error
import server/http { Request, Response }
import server/verbs { Verbs }
import ../access { Volunteer }
import ../changes { Change, max_links }
import ../state { database }
import ./link_json { ChangeInput, ChangeView }
import ./paging { Page, PageQuery }
import ./proposals { Previewed, Proposal }

pub fn add_routes(edit router: http.Router<Text>) {
  // JSON may take twelve bytes for each character of a change's 600 tags.
  router.with(http.Options { max_body: 2 << 20 }, group => group.write("POST /changes", propose))
  router.read("GET /changes", list)
  router.read("GET /changes/:id", show)
  router.write("POST /changes/:id/apply", apply)
  router.write("POST /changes/:id/undo", undo)
  router.write("DELETE /changes/:id", discard)
}

fn propose(volunteer: Volunteer, request: Request, input: ChangeInput) -> Response {
  count = input.apply.size + input.undo.size
  error.check(1 <= count <= max_links, "A change names 1 to 200 links.")
  to_apply = input.apply.map(link => link.link())
  database.write(request, volunteer.caller, (state, tx) => {
    applied = proposals.find_or_propose(edit state.links, edit tx, to_apply).map(it => it.id)
    change = Change { note: input.note, apply: applied, undo: input.undo }
    error.check(Set.of(change.link_ids()).size == count, "A change can't name a link twice.")
    if not change.undo.all(link_id => state.links.has(link_id)) { fail error.not_found() }

    id = tx.new_id()
    state.changes.insert(id, change)
    Proposal.change.reply(state, id, 201)
  })
}

fn list(_: Volunteer, request: Request, wanted: PageQuery) -> Page<ChangeView> {
  database.read(request, state => {
    newest = state.changes.all().reversed()
    paging.reply(
      newest.page(wanted.from, wanted.limit, (id, change) => ChangeView(state.links, id, change))
    )
  })
}

fn show(_: Volunteer, request: Request, id: Str) -> ChangeView {
  database.read(request, state => ChangeView(state.links, id, error.found(state.changes.get(id))))
}

fn apply(volunteer: Volunteer, request: Request, id: Str, previewed: Previewed) -> Response {
  proposals.set_status(volunteer, request, :change, id, previewed, :active)
}

fn undo(volunteer: Volunteer, request: Request, id: Str, previewed: Previewed) -> Response {
  proposals.set_status(volunteer, request, :change, id, previewed, :undone)
}

// Its links stay.
fn discard(volunteer: Volunteer, request: Request, id: Str) -> Response {
  database.write(request, volunteer.caller, (state, _) => {
    proposals.require_inactive(state, :change, id)
    state.changes.remove(id)
    http.empty(204)
  })
}
