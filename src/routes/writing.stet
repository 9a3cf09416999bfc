// Publishing stories, and reading them.
import error
import json { Json }
import server/http { Anyone, Created, Reply, Request, Response, SignedIn }
import server/members
import server/verbs { Verbs }
import ../access
import ../state { database }
import ../stories { Chapter, Chapters, ChapterText, max_chapters, Story, Title }
import ../tags { Wording }
import ./paging { Page, PageQuery }

pub fn add_routes(edit router: http.Router<Text>) {
  router.write("POST /stories", create)
  router.read("GET /stories/:id", show)
  router.write("PUT /stories/:id", revise)
  router.write("DELETE /stories/:id", delete)
  router.read("GET /me/stories", list_own)
  router.read("GET /stories/:id/chapters/:number", show_chapter)

  // JSON's escapes can make a chapter six times as long.
  router.with(http.Options { max_body: 3 << 20 }, group => {
    group.write("POST /stories/:id/chapters", publish_chapter)
  })
}

type Sources = List<Wording> where it.size <= 20
type Wordings = List<Wording> where it.size <= 100
data StoryInput is Json { title: Title, sources: Sources, tags: Wordings }

fn StoryInput.by(self, writer: members.Member) -> Story {
  claim tags.wordings(result.tags) == @tags, tags.wordings(result.sources) == @sources

  Story {
    writer: writer.id,
    byline: writer.name,
    title: @title,
    sources: tags.from_wordings(@sources),
    tags: tags.from_wordings(@tags),
  }
}

pub data StoryView is Json {
  id: Text,
  writer: Text,
  title: Text,
  sources: List<Text>,
  tags: List<Text>,
  chapters: Int,
}

pub fn StoryView.new(chapters: Chapters, id: Str, story: Story) -> StoryView {
  claim result.tags == tags.wordings(story.tags), result.sources == tags.wordings(story.sources)

  StoryView {
    id,
    writer: story.byline,
    title: story.title,
    sources: tags.wordings(story.sources),
    tags: tags.wordings(story.tags),
    chapters: chapters.count_under(id),
  }
}

fn create(caller: SignedIn<Text>, request: Request, input: StoryInput) -> Response {
  database.write(request, caller, (state, tx) => {
    (id, story) = (tx.new_id(), input.by(access.member_for(tx)))
    state.stories.insert(id, story)
    Created(StoryView(state.chapters, id, story)).respond()
  })
}

fn show(_: Anyone, request: Request, id: Str) -> StoryView {
  database.read(request, state => StoryView(state.chapters, id, error.found(state.stories.get(id))))
}

fn revise(caller: SignedIn<Text>, request: Request, id: Str, input: StoryInput) -> Response {
  database.write(request, caller, (state, tx) => {
    access.require_writer(state, tx, id)
    story = input.by(access.member_for(tx))
    state.revise_story(id, story, tx.now)
    http.json_of(200, StoryView(state.chapters, id, story))
  })
}

fn delete(caller: SignedIn<Text>, request: Request, id: Str) -> Response {
  database.write(request, caller, (state, tx) => {
    access.require_writer(state, tx, id)
    state.remove_story(id, tx.now)
    http.empty(204)
  })
}

fn list_own(caller: SignedIn<Text>, request: Request, wanted: PageQuery) -> Page<StoryView> {
  database.read(request, state => {
    own = state.stories.all_with_key(it => it.writer, caller.id).reversed()
    paging.reply(
      own.page(wanted.from, wanted.limit, (id, story) => StoryView(state.chapters, id, story))
    )
  })
}

data ChapterInput is Json { title: Title, text: ChapterText }
data ChapterView is Json { number: Int, title: Text, text: Text? = none }

fn publish_chapter(
  caller: SignedIn<Text>,
  request: Request,
  id: Str,
  input: ChapterInput,
) -> Response {
  database.write(request, caller, (state, tx) => {
    access.require_writer(state, tx, id)
    published = state.chapters.count_under(id)
    if published >= max_chapters {
      fail error.conflict("This story has too many chapters.", code: "too_many_chapters")
    }

    number = published + 1
    chapter = Chapter {
      id: tx.new_id(),
      writer: tx.user_id,
      title: input.title,
      text_bytes: input.text.size,
    }

    state.add_chapter((id, number), chapter, input.text, tx.now)
    Created(ChapterView { number, title: input.title }).respond()
  })
}

fn show_chapter(_: Anyone, request: Request, id: Str, number: Int) -> ChapterView {
  database.read(request, state => {
    chapter = error.found(state.chapters.get((id, number)))
    text = state.texts.get((id, number)) else panic("a chapter is saved with its text")
    ChapterView { number, title: chapter.title, text }
  })
}
