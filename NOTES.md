# Notes

## Open questions
None.

## What must always hold
1. I'm never shown a story that I've excluded, under any synonym or narrower tag, whatever I
   subscribe to. Excluding a tag hides at least every story that excluding any of those would.
2. My tags stay exactly as I wrote them, and nobody else can change my story.
3. I hear of a story's new chapters in the order that they came out, and of no chapter twice, even
   after a crash or if I've removed its announcement.
4. I hear of every new chapter of what I subscribe to, however its writer spelled the tags. It reaches
   me in moments, however long volunteers go on connecting tags.
5. Undoing a link or a change gives me back the feed that I'd have had without it. Undoing a change
   leaves each link active or not just as if it had never been applied, whatever was done since.
6. A preview changes nothing, and shows just the feeds that the change would alter.
7. Only volunteers connect tags, and only I can list or change my subscriptions and exclusions. No
   reply to anyone else depends on those or on my inbox, apart from a volunteer's preview. But when
   announcements come, and the order of different stories, may depend on what others follow.
8. Once a link has been applied or undone, no later feed, inbox or preview goes by the links as they
   were, even after a crash.
9. A change takes effect whole or not at all. No feed, announcement or preview ever goes by part of
   one, even after a crash.
10. Every switch of a link since the history began is in it, once.
11. Only I can remove my announcements, and removing changes nothing else. My others keep their ids,
    their order and whether they're read, and every feed, every preview and everyone else's inbox
    stays as it was.

## Other rules

### Tags and their meanings
- Tags that differ only in case, extra spaces, invisible characters or how an accent is encoded are
  the same tag, with no link. "Slow Burn" and "Slowburn" need one. Each flag is a tag of its own.
- A story's sources count as tags too.
- Categories may form a circle, whose tags then imply each other, but are still categories.
- A meaning holds under the synonyms and narrower tags of both its tag and its source, and in a
  crossover a name has its meanings in all of the sources. What it brings goes both ways:
  - A story that has the name gains the target, and keeps the name's other links. So if "Robin" was
    merged with one character and turns out to name two, declare both meanings, and undo the merger.
  - A story that has the target gains the name and its synonyms, and any name that means one of those
    in its sources, but not a name's other meanings. It's excluded under those names' categories, and
    isn't followed under them. With "Robin" under "Batfamily", a One Piece story that's tagged only
    "Nico Robin" is hidden from those who exclude Batfamily, and doesn't reach those who follow it.

### Links and changes
- Proposing a link that's already there returns that link. Any volunteer may apply, undo or discard
  any link or change, in any order, but an active one has to be undone before it's discarded.
- A link is active or not as its latest standing decision says, and isn't if it has none. An active
  change that names it is a decision, dated from its latest apply. So is each apply or undo of that
  link alone, however old. A request that's refused decides nothing.
- A link that has never been active stays `proposed`, even when a change undoes it.
- An inactive link that any change names can't be discarded, and gets 409 `in_change`. Discarding a
  change leaves its links.
- A change that names a link twice gets 400, even if it also has an unknown id.
- A change's note is kept as it was written, even if it's only spaces.
- The history still names a volunteer who was dismissed, until they leave. Someone who then takes
  their name doesn't get their entries.
- A link or a change can be applied or undone with no preview, or after one that ran out of time.
- Applying or undoing a change makes every earlier `revision` stale, even if it switches no link.
- A preview counts all of a reader's gains and losses, and names the newest 20 of each. A page's
  `next` may be any reader's id.

### Feeds and inboxes
- A feed has every matching story, newest first, even an old one or one with no chapters yet.
- An inbox fills in the background, and an announcement's time is in whole seconds.
- A tag change announces only the chapters that came out since the reader subscribed. A writer's
  change of tags does so just as a volunteer's link does.
- A chapter is new to a reader if its story has matched one of their subscriptions ever since it came
  out. It waits for the story's earlier new chapters, but not for the older ones that a tag change
  brings. Those are in order among themselves, and different stories come in any order. Each
  announcement arrives on top, and never moves.
- An inbox shows only the stories that are in the feed now. The other announcements are hidden, and
  come back in their old place, read or not as they were. So do those of the chapters that came out
  while the story was excluded.
- A hidden announcement can be removed too, and a later one never gets a removed one's id. Removing
  by story takes only those that have arrived, so a chapter that's on its way is announced afterwards.

### Members and their limits
- Every story is public, and an exclusion doesn't stop a reader from opening one by its id.
- A member's name is shown on their stories, so it can't be an email address.
- A member who leaves takes their stories, subscriptions, exclusions and inbox along. Links stay.
- Even the only admin may leave. Starting the server with a new `ADMIN_NAME` then adds another.
- A tag has at most 150 characters, a title 255, and a chapter 500,000 bytes.
- A story has at most 20 sources, 100 tags and 2,000 chapters.
- A writer has at most 2,000 stories, 50,000 chapters and 100 MB of text.
- A reader has at most 200 subscriptions, of up to 10 tags each, and 1,000 exclusions.
