// The volunteers' routes. A link starts as a proposal, and takes effect only when it's applied.
import error
import json { Json }
import server/http { Created, Reply, Request, Response }
import server/verbs { Verbs }
import ../access { Volunteer }
import ../links { Link, Relation, Status }
import ../state { database, State }
import ../tags { Tag, Wording }
import ./paging { Page, PageSize }
import ../decisions

pub fn add_routes(edit router: http.Router<Text>) {
  router.write("POST /links", propose)
  router.read("GET /links", list)
  router.write("POST /links/:id/apply", apply)
  router.write("POST /links/:id/undo", undo)
  router.write("DELETE /links/:id", discard)
}

pub type Kind = synonym | broader | meaning
pub data LinkInput is Json { kind: Kind, tag: Wording, target: Wording, source: Wording? }

pub fn LinkInput.link(self) -> Link {
  relation: Relation = match (@kind, @source) {
    (:synonym, none) => :synonym
    (:broader, none) => :broader
    (:meaning, some(source)) => :meaning(Tag(source))
    (:meaning, none) => fail error.bad_request("A meaning needs a source.")
    (_, some(_)) => fail error.bad_request("Only a meaning has a source.")
  }

  link = Link { tag: Tag(@tag), relation, target: Tag(@target) }
  error.check(link.tag.key != link.target.key, "The tag and the target are the same.")
  link
}

pub data LinkView is Json {
  id: Text,
  kind: Kind,
  tag: Text,
  target: Text,
  source: Text?,
  status: Status,
}

pub fn LinkView.new(id: Str, link: Link) -> LinkView {
  kind: Kind = match link.relation {
    :synonym => :synonym
    :broader => :broader
    :meaning(_) => :meaning
  }

  LinkView {
    id,
    kind,
    tag: link.tag.wording,
    target: link.target.wording,
    source: link.source()?.wording,
    status: link.status,
  }
}

// If there's already a link that says the same, this responds with that one, and 200.
fn propose(volunteer: Volunteer, request: Request, input: LinkInput) -> Response {
  link = input.link()
  database.write(request, volunteer.caller, (state, tx) => {
    if state.links.find(it => it.statement, link.statement()) is some((known_id, known)) {
      return http.json_of(200, LinkView(known_id, known))
    }

    id = tx.new_id()
    state.links.insert(id, link)
    Created(LinkView(id, link)).respond()
  })
}

pub data LinkQuery is http.Query { tag: Wording?, from: Text = "", limit: PageSize = 50 }

fn list(_: Volunteer, request: Request, wanted: LinkQuery) -> Page<LinkView> {
  database.read(request, state => {
    paging.reply(
      if wanted.tag is some(wording) {
        naming = state.links.all_with_key(it => it.named, tags.key_of(wording))
        naming.reversed().page(wanted.from, wanted.limit, (id, link) => LinkView(id, link))
      } else {
        state.links.all()
          .reversed()
          .page(wanted.from, wanted.limit, (id, link) => LinkView(id, link))
      }
    )
  })
}

// With the `revision` from a preview, the step is refused if any link or change has been applied or
// undone since. Two links that are harmless apart may not be together.
pub data Previewed { revision: Int? }
Previewed is http.Query { null_is_none = false }

pub fn Previewed.require_fresh(self, state: State) {
  if @revision is some(revision) and revision != state.links_revision {
    fail error.conflict("The links have changed since that preview.", code: "stale_preview")
  }
}

fn apply(volunteer: Volunteer, request: Request, id: Str, previewed: Previewed) -> Response {
  set_status(volunteer, request, id, previewed, :active)
}

fn undo(volunteer: Volunteer, request: Request, id: Str, previewed: Previewed) -> Response {
  set_status(volunteer, request, id, previewed, :undone)
}

fn set_status(
  volunteer: Volunteer,
  request: Request,
  id: Str,
  previewed: Previewed,
  status: Status,
) -> Response {
  database.write(request, volunteer.caller, (state, tx) => {
    link = error.found(state.links.get(id))
    switched = link.switched()
    if switched.status != status { fail wrong_status("link", link.status) }
    previewed.require_fresh(state)

    state.switch_link(id, tx)
    http.json_of(200, LinkView(id, switched))
  })
}

// An active link has to be undone first.
fn discard(volunteer: Volunteer, request: Request, id: Str) -> Response {
  database.write(request, volunteer.caller, (state, _) => {
    link = error.found(state.links.get(id))
    if link.status == :active { fail wrong_status("link", link.status) }
    if state.changes.count_by(it => it.link, id) > 0 {
      fail error.conflict("A change names that link.", code: "in_change")
    }

    state.links.remove(id)
    decisions.forget(edit state.decisions, id)
    http.empty(204)
  })
}

pub fn wrong_status(what: Literal, status: Status) -> error.Error {
  error.conflict("That {what} is {status}.", code: "wrong_status")
}
