// Short ways to write rows, for the tests that need no server.
import server/private_rows { Private }
import server/store
import ./changes { Change }
import ./interests { Exclusion, Subscription }
import ./links { Link, Links }
import ./model
import ./stories { Chapter, Story }
import ./tags { Tag }

pub fn story(tags: [Str], sources: [Str] = []) -> Story {
  Story {
    writer: "wren",
    byline: "wren",
    title: "Tea",
    sources: sources.map(wording => Tag(wording)),
    tags: tags.map(wording => Tag(wording)),
  }
}

pub fn chapter(id: Str = "1") -> Chapter {
  Chapter { id, writer: "wren", title: "Next", text_bytes: 1 }
}

pub fn subscription(owner: Str, tags: [Str]) -> Private<Subscription> {
  Private(owner, Subscription { tags: tags.map(wording => Tag(wording)) })
}

pub fn exclusion(owner: Str, tag: Str) -> Private<Exclusion> {
  Private(owner, Exclusion { tag: Tag(tag) })
}

pub fn synonym(tag: Str, target: Str) -> Link {
  Link { tag: Tag(tag), relation: :synonym, target: Tag(target), status: :active }
}

pub fn broader(tag: Str, category: Str) -> Link {
  Link { ..synonym(tag, category), relation: :broader }
}

pub fn meaning(tag: Str, source: Str, target: Str) -> Link {
  Link { ..synonym(tag, target), relation: :meaning(Tag(source)) }
}

pub fn proposed(link: Link) -> Link { Link { ..link, status: :proposed } }

pub fn story_from(plain: model.Story) -> Story {
  story(plain.tags.map(tag => tag[..]), plain.sources.map(source => source[..]))
}

pub fn link_from(plain: model.Link) -> Link {
  link = match plain.kind {
    :synonym => synonym(plain.tag, plain.target)
    :broader => broader(plain.tag, plain.target)
    :meaning => meaning(plain.tag, plain.source else panic("a meaning has a source"), plain.target)
  }

  if plain.is_active { link } else { proposed(link) }
}

pub fn links_of(declared: [Link]) -> Links {
  var links: Links = store.Table()
  for at, link in declared { links.put("{at}", link) }
  links
}

// A link's id is its position.
pub fn change_from(plain: model.Change) -> Change {
  Change { note: "Tidy", apply: plain.apply.map(at => "{at}"), undo: plain.undo.map(at => "{at}") }
}
