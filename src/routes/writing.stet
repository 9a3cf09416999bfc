// Publishing stories, and reading them.
import json { Json }
import server/http { Created, Reply, Request, Response, SignedIn }
import server/verbs { Verbs }
import ../state { database }
import ../stories { Story, Title }
import ../tags { Wording }

pub fn add_routes(edit router: http.Router<Text>) { router.write("POST /stories", create) }

type Sources = List<Wording> where it.size <= 20
type Wordings = List<Wording> where it.size <= 100
data StoryInput is Json { title: Title, sources: Sources, tags: Wordings }

fn StoryInput.by(self, writer: Str) -> Story {
  Story {
    writer,
    title: @title,
    sources: tags.from_wordings(@sources),
    tags: tags.from_wordings(@tags),
  }
}

data StoryView is Json { id: Text, title: Text, sources: List<Wording>, tags: List<Wording> }

fn StoryView.new(id: Str, story: Story) -> StoryView {
  StoryView {
    id,
    title: story.title,
    sources: tags.wordings(story.sources),
    tags: tags.wordings(story.tags),
  }
}

fn create(caller: SignedIn<Text>, request: Request, input: StoryInput) -> Response {
  database.write(request, caller, (state, tx) => {
    (id, story) = (tx.new_id(), input.by(tx.user_id))
    state.stories.insert(id, story)
    Created(StoryView(id, story)).respond()
  })
}
