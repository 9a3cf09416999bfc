// What writers publish.
import server/store
import ./tags { Tag, TagKey }

pub type Title = Text
  where not it.is_blank() and it.char_count() <= 255, "must have 1 to 255 characters"

// `writer` is a member's id, and `byline` is their name. `sources` are the works that it's fan
// fiction of, and a crossover has several.
pub data Story { writer: Text, byline: Text, title: Title, sources: List<Tag>, tags: List<Tag> }

// A source is a tag too, which readers can follow or exclude.
pub fn Story.written_keys(self) -> List<TagKey> {
  claim every key: Text { result.has(key) == @is_written_with(key) }

  tags.keys(@sources) + tags.keys(@tags)
}

pub spec fn Story.is_written_with(self, key: Str) -> Bool {
  (any source in @sources { source.key == key }) or any tag in @tags { tag.key == key }
}

pub spec fn Story.has_any_of(self, keys: [TagKey]) -> Bool {
  any key in keys { @is_written_with(key) }
}

pub data StoryIndexes { writer: store.Index<Text>, tag: store.Index<TagKey> }

pub StoryIndexes is store.Indexes<Text, Story> {
  fn add_keys(edit self, _id: Text, story: Story) {
    claim every key: Text {
      @tag.has(key) == ((old @tag).has(key) or story.is_written_with(key))
    }

    claim every key: Text {
      @writer.has(key) == ((old @writer).has(key) or key == story.writer)
    }

    @writer.add(story.writer)
    for key in story.written_keys() { @tag.add(key) }
  }
}

pub type Stories = store.Table<Text, Story, store.InMemory, StoryIndexes>

// Ids are in order of time, so `id` says whether a chapter is newer than any other row.
pub data Chapter { id: Text, writer: Text, title: Title, text_bytes: Size }

// A story's id, and a chapter's number in it, counting from 1.
pub type ChapterKey = (Text, Int)

pub type ChapterText = Text
  where not it.is_blank() and it.size <= 500_000, "must have 1 to 500,000 bytes"

pub const max_chapters = 2_000

pub data ChapterIndexes { writer: store.Index<Text> }

pub ChapterIndexes is store.Indexes<ChapterKey, Chapter> {
  fn add_keys(edit self, _key: ChapterKey, chapter: Chapter) {
    @writer.add_amount(chapter.writer, chapter.text_bytes)
  }
}

pub type Chapters = store.Table<ChapterKey, Chapter, store.InMemory, ChapterIndexes>

pub type ChapterTexts = store.Table<ChapterKey, ChapterText, store.OnDisk>
