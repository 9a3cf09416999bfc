// How much one member may store.
part of state

// A request may go over a quota, and then gets 409 with the message.
fn guard_quotas(state: State, edit tx: Tx) {
  tx.guard_rule(
    "a writer has at most 2,000 stories",
    state.stories.count_by(it => it.writer, tx.user_id) <= 2_000,
    message: "You have too many stories.",
  )
  tx.guard_rule(
    "a writer has at most 50,000 chapters, with 100 MB of text",
    state.chapters.count_by(it => it.writer, tx.user_id) <= 50_000
      and state.chapters.sum_by(it => it.writer, tx.user_id) <= 100_000_000,
    message: "You have no room for this chapter.",
  )
  tx.guard_rule(
    "a reader has at most 200 subscriptions and 1,000 exclusions",
    state.subscriptions.count_under(tx.user_id) <= 200
      and state.exclusions.count_under(tx.user_id) <= 1_000,
    message: "You can have at most 200 subscriptions and 1,000 exclusions.",
  )
}
