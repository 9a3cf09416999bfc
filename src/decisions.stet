// The decisions that still stand on each link. It's active or not as the latest of them says.
//
// A link that has no rows is as its last lone apply or undo left it, or inactive if it had none.
// Such a decision is never withdrawn, so it ends all that came before it. It gets a row, dated 0,
// only when a change decides over it. So links from before there were changes need no upgrade.
import server/store
import ./links { Link }

// Whether a link is to be active, by its id and the revision that the decision brought about.
pub type Decisions = store.Table<(Text, Int), Bool>

pub fn add(edit decisions: Decisions, id: Str, link: Link, revision: Int, is_active: Bool) {
  if decisions.count_under(id) == 0 { decisions.put((id, 0), link.status == :active) }
  decisions.put((id, revision), is_active)
}

// Call this when a link is applied or undone alone, or discarded.
pub fn forget(edit decisions: Decisions, id: Str) { _ = decisions.remove_range(:under(id)) }

// Whether the link is active and shouldn't be, or the other way round.
pub fn go_against(decisions: Decisions, id: Str, link: Link) -> Bool {
  claim is_as_decided(decisions, id, if result { link.switched() } else { link })

  [(latest, is_active)] = decisions.all().under(id).reversed().limit(1).to_list() else return false
  prove decisions.row((id, latest.1)) == is_active
  prove every revision: Int {
    revision <= latest.1 or decisions.row((id, revision)) is none
  }

  is_active != (link.status == :active)
}

// Whether the link is as its row with the latest date says, if it has any.
pub spec fn is_as_decided(decisions: Decisions, id: Text, link: Link) -> Bool {
  every revision: Int {
    if decisions.row((id, revision)) is some(is_active) and is_active != (link.status == :active) {
      any later: Int { later > revision and decisions.row((id, later)) is not none }
    }
  }
}
