// What the routes for links and for changes have in common. Each starts as a proposal, takes effect
// only when it's applied, and is then undone and applied in turn.
import error
import server/http { Request, Response }
import server/saved_state { Tx }
import ../access { Volunteer }
import ../links { Link, Links, Status }
import ../state { database, State }
import ./link_json { ChangeView, LinkView }

pub data Found { id: Text, is_new: Bool }

// Finds the link that says the same as each of these, and proposes those that are missing.
pub fn find_or_propose(edit links: Links, edit tx: Tx, wanted: [Link]) -> List<Found> {
  claim every id: Text {
    links.row(id) == (old links).row(id)
      or ((old links).row(id) is none and links.row(id)?.status == :proposed)
  }

  var found = List<Found>()
  for link in wanted {
    if links.find(it => it.statement, link.statement()) is some((known_id, _)) {
      found.push(Found { id: known_id, is_new: false })
    } else {
      id = tx.new_id()
      links.insert(id, Link { ..link, status: :proposed })
      found.push(Found { id, is_new: true })
    }
  }

  found
}

pub type Proposal = link | change

// Fails with 404 if there's none with this id.
fn Proposal.status(self, state: State, id: Str) -> Status {
  match self {
    :link => error.found(state.links.get(id)).status
    :change => error.found(state.changes.get(id)).status
  }
}

pub fn Proposal.reply(self, state: State, id: Str, code: http.Success = 200) -> Response {
  match self {
    :link => http.json_of(code, LinkView(id, error.found(state.links.get(id))))
    :change => http.json_of(code, ChangeView(state.links, id, error.found(state.changes.get(id))))
  }
}

fn wrong_status(proposal: Proposal, status: Status) -> error.Error {
  error.conflict("That {proposal} is {status}.", code: "wrong_status")
}

// An active one has to be undone before it's discarded.
pub fn require_inactive(state: State, proposal: Proposal, id: Str) {
  if proposal.status(state, id) == :active { fail wrong_status(proposal, :active) }
}

// With the `revision` from a preview, the step is refused if any link or change has been applied or
// undone since. Two links that are harmless apart may not be together.
pub data Previewed { revision: Int? }
pub Previewed is http.Query { null_is_none = false }

fn Previewed.require_fresh(self, state: State) {
  if @revision is some(revision) and revision != state.links_revision {
    fail error.conflict("The links have changed since that preview.", code: "stale_preview")
  }
}

pub fn set_status(
  volunteer: Volunteer,
  request: Request,
  proposal: Proposal,
  id: Str,
  previewed: Previewed,
  wanted: Status,
) -> Response {
  database.write(request, volunteer.caller, (state, tx) => {
    status = proposal.status(state, id)
    if status.switched() != wanted { fail wrong_status(proposal, status) }
    previewed.require_fresh(state)

    match proposal {
      :link => state.switch_link(id, tx)
      :change => state.switch_change(id, tx)
    }

    proposal.reply(state, id)
  })
}
