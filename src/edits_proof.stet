// What it means for a switch of links to leave no story behind.
part of state

// Whether a catch-up will come to every story that a subscription matches now, and didn't before.
spec fn catches_up(before: State, after: State) -> Bool {
  every story: Story {
    every key: ReaderKey {
      if after.subscriptions.row(key) is some(stored)
          and topics_of(before.links, story) returns had
          and topics_of(after.links, story) returns has
          and contents(stored).matches(has.followed)
          and not contents(stored).matches(had.followed) {
        every id: Text {
          catch_up.is_waiting(after.catch_ups, id, story, before.links_revision)
        }
      }
    }
  }
}
