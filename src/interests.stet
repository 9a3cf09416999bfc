// What readers ask for, and what they never want to see.
import server/private_rows { Private }
import server/store
import ./tags { Tag, TagKey }

// A subscription matches the stories that have all of its tags.
pub data Subscription { tags: List<Tag> } where not tags.is_empty()

pub fn Subscription.matches(self, followed: Set<TagKey>) -> Bool {
  @tags.all(tag => followed.has(tag.key))
}

pub data Exclusion { tag: Tag }

// A reader's id, and the id of one of their rows.
pub type ReaderKey = (Text, Text)

// What's in a saved row. Only claims can ask.
pub spec fn contents<T: Owned>(stored: Private<T>) -> T {
  stored.read(private_rows.read_as(stored.owner)) else never
}

pub data SubscriptionIndexes { tag: store.Index<TagKey> }

pub SubscriptionIndexes is store.Indexes<ReaderKey, Private<Subscription>> {
  fn add_keys(edit self, _key: ReaderKey, stored: Private<Subscription>) {
    claim every key: Text {
      @tag.has(key) == ((old @tag).has(key) or contents(stored).tags.any(tag => tag.key == key))
    }

    for key in tags.keys(stored.read_for_index(@tag).tags) { @tag.add(key) }
  }
}

pub data ExclusionIndexes { tag: store.Index<TagKey> }

pub ExclusionIndexes is store.Indexes<ReaderKey, Private<Exclusion>> {
  fn add_keys(edit self, _key: ReaderKey, stored: Private<Exclusion>) {
    @tag.add(stored.read_for_index(@tag).tag.key)
  }
}

pub type Subscriptions =
  store.Table<ReaderKey, Private<Subscription>, store.InMemory, SubscriptionIndexes>

pub type Exclusions = store.Table<ReaderKey, Private<Exclusion>, store.InMemory, ExclusionIndexes>

// Whether any subscription names this tag.
pub spec fn is_followed(subscriptions: Subscriptions, topic: Str) -> Bool {
  any key: ReaderKey {
    subscriptions.row(key) is some(stored) and contents(stored).tags.any(tag => tag.key == topic)
  }
}
