// The stored data, and the rules that every change to it has to follow.
import server/saved_state { Tx }
import server/store
import ./stories { Stories }

pub type State { pub stories: Stories = store.Table() }

pub State is store.Tables

pub const database = saved_state.Database<State>.new()

// Deletes a removed member's rows. The library calls it as that member.
pub fn State.remove_member(edit self, edit tx: Tx, _member_id: Str) {
  State { stories: _ } = self  // A new table won't compile until it's listed here.
  for id in @stories.all_with_key(it => it.writer, tx.user_id).keys() { @stories.remove(id) }
}

pub State is saved_state.Stored {
  keeps_members = true

  fn rules(before: State, after: State, edit tx: Tx) {
    // A new table won't compile until it's listed here. Give it a rule, or write `name: _`.
    State { stories } = after

    only_own_stories = stories.all_old_rows(before.stories, story => story.writer == tx.user_id)
      and stories.all_new_values(before.stories, story => story.writer, id => id == tx.user_id)
    kept_stories = tx.keeps_rule("only its writer can change a story or its tags", only_own_stories)
    proved require kept_stories

    guard_quotas(after, edit tx)
  }
}

// A request may go over a quota, and then gets 409 with the message.
fn guard_quotas(state: State, edit tx: Tx) {
  tx.guard_rule(
    "a writer has at most 2,000 stories",
    state.stories.count_by(it => it.writer, tx.user_id) <= 2_000,
    message: "You have too many stories.",
  )
}
