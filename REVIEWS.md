# Reviews

The four bugs below have been fixed, and so has the order of chapters that come out together. The
other points stand.

## 2027-01-09, at 1332258

Two bugs, both about how long announcements take once there are thousands of subscriptions. I found
no wrong feed, inbox or preview, no lost or repeated announcement, and no panic.

### What I tried
All of it was on the built server, with four cores.
- 8,000 random steps against a model of my own: stories, retags, subscriptions, exclusions, links,
  overlapping changes, previews, marks and removals, with kills between some of them.
- Publishing, removing and switching a merger all at once, for 40 readers, through six kills. Then a
  reader and the writer left just before a kill.
- Strangers, repeated idempotency keys, and odd ids, cursors, names, queries and Unicode tags.
- The largest stories, chapters, changes and pages, and deleting a story of 100 MB.
- 24,000 links, with one name that has 2,000 meanings. A feed took 0.2 s, and a preview 1.6 s.

I didn't try a full disk, or data from earlier builds.

### Bugs
Both start from this. There are 20,000 stories of five chapters, each with the source "Star Trek" and
the tag "Fluff". Then 3,000 readers join, and each subscribes to `["Fluff"]`, `["Fluff", "Angst"]`
and `["Star Trek", "Slow Burn"]`. So none of them is owed any of those chapters.

**1. While a volunteer keeps merging, a new story isn't announced to many of its readers.**
- Input: 30 of the readers also follow a misspelling each, "Fluf0" to "Fluf29". A volunteer merges
  one of those with "Fluff" every ten seconds. Five seconds after the first merger, a writer publishes
  chapter 1 of a new story, from "Star Trek" and tagged "Fluff" and "Angst".
- Right: all 3,000 hear of it "moments after" (NOTES.md). They follow "Fluff" itself, so no merger
  matters to them. With no volunteer at work, it takes 0.1 s.
- Seen: after 270 s, 1,667 readers still had no announcement. Those who had joined first got it after
  330 s, once the volunteer had stopped. The wait lasts as long as the merging does. With only the
  `["Fluff"]` subscriptions it held up just a few readers, but for 178 s with 18 mergers and 368 s
  with 36.

**2. One merger that owes one announcement takes three minutes, and holds up new chapters.**
- Input: the reader who joined first, Ann, follows only "Flufff". One of the oldest stories gets a
  sixth chapter, and its delivery ends. Then a volunteer merges "Flufff" with "Fluff".
- Right: Ann hears of that chapter in seconds, and no other inbox changes. Without the others'
  subscriptions it takes 0.5 s, and README.md gives 3 s for filling an inbox among 20,000 stories.
- Seen: Ann waited 186 s, and the server used 176 s of processor time. A new story's chapter,
  published five seconds after the merger, took 27 s to reach an early reader.
- The same happens when nobody gains anything. With only the `["Fluff"]` subscriptions, a change that
  merges 11 misspellings that nobody writes or follows has an empty preview. Applying it kept the
  server busy for 80 s, and a new chapter took 16 s. With ten, that chapter took 0.1 s. README.md says
  that such a catch-up is wider, but its times are for a few readers.

### For the owner to decide
I saw each of these. They look deliberate, but could hurt someone.
- **An exclusion misses a name whose source is only among the tags.** "Robin" means "Nico Robin" in
  One Piece, and Ann excludes "Nico Robin". She's still shown a story that has no sources, and is
  tagged "One Piece" and "Robin". NOTES.md says so, but writers tag freely.
- **It also misses one whose source is itself a meaning.** If "OP" means "One Piece" in "Anime", Ann
  is shown a story from "OP" and "Anime" that's tagged "Robin". NOTES.md doesn't mention this case.
- **A name's category reaches the wrong character.** With "Robin" under "Batfamily", those who follow
  Batfamily get a One Piece story that's tagged "Robin", though it's declared to mean Nico Robin.
- **A volunteer can list who follows any tag,** by previewing a link to it from their own story.
  README.md warns of this.
- **An apply can do what no preview showed.** `?revision=` doesn't notice someone who subscribed
  since. And a stale `revision` that's sent in the JSON body, and not the query, is ignored: the link
  or change is applied, with 200.
- **Hidden announcements can make an inbox look empty.** After excluding a story whose 2,000 chapters
  had arrived, the first page has no items and a `next`. A client that stops there misses the rest.

## 2027-01-09, second review, at 7fd131f

Two more bugs, both of scale. I found no lost or repeated announcement, and no panic. The code hasn't
changed since the review above, so its two bugs still stand.

### What I tried
I looked where that review didn't, on the built server with four cores.
- Data from three earlier builds (69c54d7, 4430f7d, d2a0f1c), with changes and removals on top. Each
  of those builds then refused to open the upgraded data.
- A full disk, imitated by a limit on file size. Writes got 507, and went on once there was room.
  With its journal cut in half, the server refused to start. So did a second one on the same data.
- Many chapters at once, and four stops and kills while two million announcements were being made.
  Then removing them by story, leaving, and deleting the story.
- 58,000 links with 19,000 stories, under many feeds at once, and categories of up to 120,000 tags.
  A preview of 3,000 readers with 40 exclusions each took 39 s for all of its pages.
- Odd member names, the tags with the longest keys, and taking the name of someone who has left.

I didn't try setting the clock back, or restoring a backup.

### Bugs
**1. Uploading a finished story takes minutes to announce, where seconds would do.**
- Input: 3,000 readers each subscribe to `["Fluff"]`, and there are no links or other stories. A
  writer creates a story tagged "Fluff", and posts its 300 chapters of 20 KB, each as soon as the last
  is answered, as an import script would. That takes under a second.
- Right: they arrive in about 15 s. That's how long the same 900,000 announcements take if the writer
  posts the chapters first, and adds "Fluff" once the server is quiet.
- Seen: the reader who joined first had them all only after 267 s, and the server used 258 s of
  processor time. With 50 ms between chapters, it was busy for 138 s. It grows with the square of the
  chapters: 100 of them took 27 s.
- It doesn't need thousands of readers. With 100 readers and 2,000 chapters, the server was busy for
  197 s, against under 5 s. Other new chapters were held up by 5 s at most.

**2. Under a very large category, a change of ten links can't be applied or undone.**
- Input: 120,000 characters each have one of 3,000 fandoms as their category, and each fandom has
  "Anime". There are no stories or readers. A volunteer proposes a change that merges ten misspellings
  with "Anime", gets an empty preview, and applies it.
- Right: 200, since README.md allows a change 200 links, and sets no limit on links in all. One with
  eleven such mergers is applied in 0.14 s.
- Seen: 422 `over_cpu` after a second, on each of three tries, and nothing was applied. With 80,000
  characters it passed, in 0.86 s.
- An undo is refused too, and that can't be split into smaller ones. Apply ten such mergers singly,
  and then a change that undoes all ten, which gets 200. Undoing that change got 422 each time.

### For the owner to decide
I saw each of these. The spec and the notes allow them, but they could hurt someone.
- **Chapters that come out together are listed out of order.** After two were posted back to back for
  3,000 readers, 2,500 inboxes had chapter 1 above chapter 2, as if it were the newer. After the upload
  in bug 1, one began 1, 4, 3, 2, 10, 9. README.md says only that the order can vary on a busy server.
- **A merger can put the oldest stories on top of an inbox.** With one reader and 250 stories, the
  inbox had stories 50 to 1, then 150 to 51, and the newest hundred last.
- **A wrong merger can fill an inbox with no warning, and undoing it doesn't help.** Bob follows
  "Horror". A "Cozy" story gets five chapters, and then he follows "Cozy" too. The preview of merging
  those tags is empty. Applying it announces all five to him, and they're still shown after the undo.
- **`DELETE /inbox?story=…&unread=true` removes the read announcements too,** for good, with 204.
  The filter that `GET /inbox` takes is ignored there, and not refused.
- **Replacing a subscription gives up the chapters that a later merger would bring.** Cy follows
  "Hurt", and an "h/c" chapter comes out. Cy subscribes to "Hurt" again and drops the first one, so has
  followed it throughout. Merging the two tags then announces nothing to Cy.
- **An upgrade announces nothing for the tags that it makes equal.** In data from 69c54d7, a story
  tagged "Fluff" with a control character on its end joins the feeds of those who follow "Fluff". The
  chapters that they missed aren't announced until something else starts a delivery.
