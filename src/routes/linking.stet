// The volunteers' routes for lone links.
import error
import server/http { Request, Response }
import server/verbs { Verbs }
import ../access { Volunteer }
import ../decisions
import ../state { database }
import ../tags
import ./link_json { LinkInput, LinkView }
import ./paging { Page, TagPageQuery }
import ./proposals { Previewed, Proposal }

pub fn add_routes(edit router: http.Router<Text>) {
  router.write("POST /links", propose)
  router.read("GET /links", list)
  router.write("POST /links/:id/apply", apply)
  router.write("POST /links/:id/undo", undo)
  router.write("DELETE /links/:id", discard)
}

// If there's already a link that says the same, this responds with that one, and 200.
fn propose(volunteer: Volunteer, request: Request, input: LinkInput) -> Response {
  link = input.link()
  database.write(request, volunteer.caller, (state, tx) => {
    found = proposals.find_or_propose(edit state.links, edit tx, [link])[0]
    Proposal.link.reply(state, found.id, if found.is_new { 201 } else { 200 })
  })
}

fn list(_: Volunteer, request: Request, wanted: TagPageQuery) -> Page<LinkView> {
  database.read(request, state => {
    paging.reply(
      if wanted.tag is some(wording) {
        naming = state.links.all_with_key(it => it.named, tags.key_of(wording))
        naming.reversed().page(wanted.from, wanted.limit, (id, link) => LinkView(id, link))
      } else {
        state.links.all()
          .reversed()
          .page(wanted.from, wanted.limit, (id, link) => LinkView(id, link))
      }
    )
  })
}

fn apply(volunteer: Volunteer, request: Request, id: Str, previewed: Previewed) -> Response {
  proposals.set_status(volunteer, request, :link, id, previewed, :active)
}

fn undo(volunteer: Volunteer, request: Request, id: Str, previewed: Previewed) -> Response {
  proposals.set_status(volunteer, request, :link, id, previewed, :undone)
}

fn discard(volunteer: Volunteer, request: Request, id: Str) -> Response {
  database.write(request, volunteer.caller, (state, _) => {
    proposals.require_inactive(state, :link, id)
    if state.changes.count_by(it => it.link, id) > 0 {
      fail error.conflict("A change names that link.", code: "in_change")
    }

    state.links.remove(id)
    decisions.forget(edit state.decisions, id)
    http.empty(204)
  })
}
