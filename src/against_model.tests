// Takes the same random steps on the server and in the model. After each, it compares every feed
// and inbox, and before each tag change, the preview.
import random { Rng }
import server/scenarios { kill, Reply, start, TestClient, wait }
import ./model { World }
import ./scenes { column, story_json }

type Action =
  | write
  | retag
  | publish
  | delete
  | mark_read
  | remove
  | remove_for_story
  | subscribe
  | unsubscribe
  | exclude
  | lift
  | link
  | switch_link
  | change
  | switch_change
  | crash

// A reader's side of the server. `announced` has the id under which they were shown each chapter.
data Account {
  client: TestClient,
  subscription_ids: List<Text> = [],
  exclusion_ids: List<Text> = [],
  announced: Map<(Int, Int), Text> = Map(),
}

// Each id has the position of the same thing in `world`. A story's title is its position.
type Run {
  volunteer: TestClient,  // who is the writer too
  accounts: List<Account>,
  world: World,
  story_ids: List<Text> = [],
  link_ids: List<Text> = [],
  change_paths: List<Text> = [],
}

fn borrowed(texts: [Text]) -> List<Str> { texts.map(text => text[..]) }

fn Run.path_of(self, story: Int) -> Text { "/stories/{@story_ids[story]}" }

fn Run.status_for(self, story: Int, usual: Int) -> Int {
  if @world.stories[story].is_deleted { 404 } else { usual }
}

// The announcement may be hidden or removed by now, or its story may be gone.
fn Run.status_for_announcement(self, who: Int, chapter: (Int, Int)) -> Int {
  if @world.readers[who].has_removed.has(chapter) { 404 } else { @status_for(chapter.0, 204) }
}

fn Run.take_step(edit self, edit rng: Rng, action: Action, step: Int) {
  who = rng.below(@accounts.size)
  client = @accounts[who].client
  match action {
    :write => {
      story = model.some_story(edit rng)
      @story_ids.push(
        scenes.write_story(
          @volunteer,
          "{@story_ids.size}",
          borrowed(story.tags),
          borrowed(story.sources),
        )
      )
      @world.stories.push(story)
    }
    :retag => {
      (at, story) = (rng.below(@story_ids.size), model.some_story(edit rng))
      body = story_json("{at}", borrowed(story.tags), borrowed(story.sources))
      expect @volunteer.put(@path_of(at), body).status() == @status_for(at, 200)
      (@world.stories[at].tags, @world.stories[at].sources) = (story.tags, story.sources)
    }
    :publish => {
      at = rng.below(@story_ids.size)
      reply = @volunteer.post("{@path_of(at)}/chapters", scenes.chapter_json)
      expect reply.status() == @status_for(at, 201)
      @world.stories[at].chapters.push(step)
    }
    :delete => {
      at = rng.below(@story_ids.size)
      expect @volunteer.delete(@path_of(at)).status() == @status_for(at, 204)
      @world.stories[at].is_deleted = true
    }
    :mark_read => if rng.choice(@accounts[who].announced.entry_list()) is some(entry) {
      reply = client.post("/inbox/{entry.value}/read", "")
      expect reply.status() == @status_for_announcement(who, entry.key)
      @world.readers[who].has_read.add(entry.key)
    }
    :remove => if rng.choice(@accounts[who].announced.entry_list()) is some(entry) {
      reply = client.delete("/inbox/{entry.value}")
      expect reply.status() == @status_for_announcement(who, entry.key)
      @world.readers[who].has_removed.add(entry.key)
    }
    :remove_for_story => {
      at = rng.below(@story_ids.size)
      expect client.delete("/inbox?story={@story_ids[at]}").status() == @status_for(at, 204)
      @world.readers[who].remove_for_story(at)
    }
    :subscribe => {
      tags = model.some_tags(edit rng)
      @accounts[who].subscription_ids.push(scenes.subscribe(client, borrowed(tags)))
      @world.readers[who].subscriptions.push(model.Subscription { tags, since: step })
    }
    :unsubscribe => if @accounts[who].subscription_ids.pop() is some(id) {
      expect client.delete("/subscriptions/{id}").status() == 204
      _ = @world.readers[who].subscriptions.pop()
    }
    :exclude => {
      tag = model.some_tag(edit rng)
      @accounts[who].exclusion_ids.push(scenes.exclude(client, tag))
      @world.readers[who].exclusions.push(tag)
    }
    :lift => if @accounts[who].exclusion_ids.pop() is some(id) {
      expect client.delete("/exclusions/{id}").status() == 204
      _ = @world.readers[who].exclusions.pop()
    }
    :link => {
      link = model.some_link(edit rng, is_active: false)
      id = scenes.propose(@volunteer, link.kind.name, link.tag, link.target, link.source)
      if not @link_ids.has(id) {
        @link_ids.push(id)
        @world.links.push(link)
        @switch_link(@link_ids.size - 1)
      }
    }
    :switch_link => if not @link_ids.is_empty() { @switch_link(rng.below(@link_ids.size)) }
    :change => {
      change = model.some_change(edit rng, @link_ids.size)
      apply = change.apply.map(at => {
        link = @world.links[at]
        scenes.link_json(link.kind.name, link.tag, link.target, link.source)
      })

      undo = change.undo.map(at => @link_ids[at])
      @change_paths.push(scenes.propose_change(@volunteer, apply, undo))
      @world.changes.push(change)
      @switch_change(@change_paths.size - 1)
    }
    :switch_change => @switch_change(rng.below(@change_paths.size))
    :crash => {
      kill()
      start([])
    }
  }
}

fn Run.switch_link(edit self, at: Int) {
  (id, before) = (@link_ids[at], copy @world)
  preview = @volunteer.get("/links/{id}/preview")
  was_active = before.links[at].is_active
  if was_active { scenes.undo(@volunteer, id) } else { scenes.apply(@volunteer, id) }
  @world.switch_link(at)
  @compare_preview(preview, before)
}

fn Run.switch_change(edit self, at: Int) {
  (path, before) = (@change_paths[at], copy @world)
  preview = @volunteer.get("{path}/preview")
  if before.changes[at].is_active {
    scenes.undo_change(@volunteer, path)
  } else {
    scenes.apply_change(@volunteer, path)
  }

  @world.switch_change(at)
  @compare_preview(preview, before)
}

fn Run.compare_preview(self, preview: Reply, before: World) {
  var row = 0
  for who, reader in @world.readers {
    (old_feed, new_feed) = (before.feed(reader), @world.feed(reader))
    if old_feed == new_feed { continue }

    expect preview.text_at("items.{row}.reader") == @accounts[who].client.name
    gains = new_feed.filter(story => not old_feed.has(story))
    losses = old_feed.filter(story => not new_feed.has(story))
    for (field, stories) in [("gains", gains), ("losses", losses)] {
      expect preview.int_at("items.{row}.{field}.count") == stories.size
      for i, story in stories {
        expect preview.text_at("items.{row}.{field}.newest.{i}.title") == "{story}"
      }
    }

    row += 1
  }

  expect preview.int_at("items.size") == row
}

fn Run.compare(edit self) {
  for who, reader in @world.readers {
    edit account = @accounts[who]
    expect column(account.client.get("/feed"), "title") == @world.feed(reader).map(at => "{at}")

    inbox = account.client.get("/inbox")
    var shown = List<(Int, Int)>(), unread_ids = List<Text>()
    for i, id in column(inbox, "id") {
      story = inbox.text_at("items.{i}.story.title").to_int() else panic("a title is a position")
      chapter = (story, inbox.int_at("items.{i}.chapter"))
      first_id = copy account.announced.get_or_insert(chapter, id)
      expect id == first_id
      expect inbox.json_at("items.{i}.is_read") == "{reader.has_read.has(chapter)}"
      shown.push(chapter)
      if not reader.has_read.has(chapter) { unread_ids.push(id) }
    }

    expect shown.sorted() == @world.inbox(reader).sorted()
    expect column(account.client.get("/inbox?unread=true"), "id") == unread_ids
  }
}

// These give the random steps something to work on.
const opening: List<Action> = [
  :write,
  :write,
  :write,
  :write,
  :write,
  :subscribe,
  :subscribe,
  :subscribe,
  :exclude,
  :publish,
  :publish,
  :link,
  :link,
  :link,
  :change,
]

test "the server agrees with the model" (seed: u64) with scenarios {
  set_time_limit(5m)
  scenes.with_server(() => {
    var run = Run {
      volunteer: scenes.log_in("root"),
      accounts: ["ann", "bo"].map(name => Account { client: scenes.sign_up(name) }),
      world: World { readers: List.filled(2, model.Reader {}) },
    }

    // Generated values lean toward the first choice, and so miss bugs that even draws find.
    var rng = random.new(seed)
    actions = List.filled_by(48, _ => Action.all[rng.below(Action.all.size)])
    for step, action in opening + actions {
      run.take_step(edit rng, action, step)
      run.world.announce()
      wait(2s)
      run.compare()
    }
  })
}
