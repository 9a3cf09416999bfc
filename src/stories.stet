// What writers publish.
import server/store
import ./tags { Tag }

pub type Title = Text
  where not it.is_blank() and it.char_count() <= 255, "must have 1 to 255 characters"

// `sources` are the works that it's fan fiction of. A crossover has several.
pub data Story { writer: Text, title: Title, sources: List<Tag>, tags: List<Tag> }

pub data StoryIndexes { writer: store.Index<Text> }

pub StoryIndexes is store.Indexes<Text, Story> {
  fn add_keys(edit self, _id: Text, story: Story) { @writer.add(story.writer) }
}

pub type Stories = store.Table<Text, Story, store.InMemory, StoryIndexes>
