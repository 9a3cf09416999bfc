# Reviews

## 2027-01-09, at 1332258

Two bugs, both about how long announcements take once there are thousands of subscriptions. I found
no wrong feed, inbox or preview, no lost or repeated announcement, and no panic.

### What I tried
All of it was on the built server, with four cores.
- 8,000 random steps against a model of my own: stories, retags, subscriptions, exclusions, links,
  overlapping changes, previews, marks and removals, with kills between some of them.
- Publishing, removing and switching a merger all at once, for 40 readers, through six kills. Then a
  reader and the writer left just before a kill.
- Strangers, repeated idempotency keys, and odd ids, cursors, names, queries and Unicode tags.
- The largest stories, chapters, changes and pages, and deleting a story of 100 MB.
- 24,000 links, with one name that has 2,000 meanings. A feed took 0.2 s, and a preview 1.6 s.

I didn't try a full disk, or data from earlier builds.

### Bugs
Both start from this. There are 20,000 stories of five chapters, each with the source "Star Trek" and
the tag "Fluff". Then 3,000 readers join, and each subscribes to `["Fluff"]`, `["Fluff", "Angst"]`
and `["Star Trek", "Slow Burn"]`. So none of them is owed any of those chapters.

**1. While a volunteer keeps merging, a new story isn't announced to many of its readers.**
- Input: 30 of the readers also follow a misspelling each, "Fluf0" to "Fluf29". A volunteer merges
  one of those with "Fluff" every ten seconds. Five seconds after the first merger, a writer publishes
  chapter 1 of a new story, from "Star Trek" and tagged "Fluff" and "Angst".
- Right: all 3,000 hear of it "moments after" (NOTES.md). They follow "Fluff" itself, so no merger
  matters to them. With no volunteer at work, it takes 0.1 s.
- Seen: after 270 s, 1,667 readers still had no announcement. Those who had joined first got it after
  330 s, once the volunteer had stopped. The wait lasts as long as the merging does. With only the
  `["Fluff"]` subscriptions it held up just a few readers, but for 178 s with 18 mergers and 368 s
  with 36.

**2. One merger that owes one announcement takes three minutes, and holds up new chapters.**
- Input: the reader who joined first, Ann, follows only "Flufff". One of the oldest stories gets a
  sixth chapter, and its delivery ends. Then a volunteer merges "Flufff" with "Fluff".
- Right: Ann hears of that chapter in seconds, and no other inbox changes. Without the others'
  subscriptions it takes 0.5 s, and README.md gives 3 s for filling an inbox among 20,000 stories.
- Seen: Ann waited 186 s, and the server used 176 s of processor time. A new story's chapter,
  published five seconds after the merger, took 27 s to reach an early reader.
- The same happens when nobody gains anything. With only the `["Fluff"]` subscriptions, a change that
  merges 11 misspellings that nobody writes or follows has an empty preview. Applying it kept the
  server busy for 80 s, and a new chapter took 16 s. With ten, that chapter took 0.1 s. README.md says
  that such a catch-up is wider, but its times are for a few readers.

### For the owner to decide
I saw each of these. They look deliberate, but could hurt someone.
- **An exclusion misses a name whose source is only among the tags.** "Robin" means "Nico Robin" in
  One Piece, and Ann excludes "Nico Robin". She's still shown a story that has no sources, and is
  tagged "One Piece" and "Robin". NOTES.md says so, but writers tag freely.
- **It also misses one whose source is itself a meaning.** If "OP" means "One Piece" in "Anime", Ann
  is shown a story from "OP" and "Anime" that's tagged "Robin". NOTES.md doesn't mention this case.
- **A name's category reaches the wrong character.** With "Robin" under "Batfamily", those who follow
  Batfamily get a One Piece story that's tagged "Robin", though it's declared to mean Nico Robin.
- **A volunteer can list who follows any tag,** by previewing a link to it from their own story.
  README.md warns of this.
- **An apply can do what no preview showed.** `?revision=` doesn't notice someone who subscribed
  since. And a stale `revision` that's sent in the JSON body, and not the query, is ignored: the link
  or change is applied, with 200.
- **Hidden announcements can make an inbox look empty.** After excluding a story whose 2,000 chapters
  had arrived, the first page has no items and a `next`. A client that stops there misses the rest.
