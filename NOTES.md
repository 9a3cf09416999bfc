# Notes

## Open questions
None.

## What must always hold
1. I'm never shown a story that I've excluded, under any synonym or narrower tag, whatever I
   subscribe to. Excluding a tag hides at least every story that excluding any of those would.
2. My tags stay exactly as I wrote them, and nobody else can change my story.
3. No chapter is announced to me twice, even if I've removed its announcement.
4. I hear of every new chapter of what I subscribe to, however its writer spelled the tags.
5. Undoing a tag change gives me back the feed that I'd have had without it.
6. A preview changes nothing, and shows just the feeds that the change would alter.
7. Only volunteers connect tags, and only I can list or change my subscriptions and exclusions.
   No reply to anyone else depends on those or on my inbox, apart from a volunteer's preview.
8. Once a link has been applied or undone, no later feed, inbox or preview goes by the links as they
   were, even after a crash.
9. A change takes effect whole or not at all. No feed, announcement or preview ever goes by part of
   one, even after a crash.
10. Undoing a change leaves each link active or not just as if that change had never been applied,
    whatever was done since.
11. Every switch of a link since the history began is in it, once.
12. Only I can remove my announcements.
13. Removing changes nothing else. My other announcements keep their ids, their order and whether
    they're read, and every feed, every preview and everyone else's inbox stays as it was.
14. A new chapter reaches me in moments, however long volunteers go on connecting tags.
15. I hear of a story's new chapters in the order that they came out, each once, even after a crash.

## Other rules
- Tags that differ only in case, extra spaces, invisible characters or how an accent is encoded are
  the same tag, with no link. "Slow Burn" and "Slowburn" need one. Each flag is a tag of its own.
- A story's sources count as tags too.
- A meaning holds under the synonyms and narrower tags of both its tag and its source.
- In a crossover, a name has its meanings in all of the story's sources.
- A meaning adds to the other links of a name that the writer did use. If "Robin" was merged with one
  character and turns out to name two, declare both meanings, and then undo the merger.
- A story that has a meaning's target, in that source, is also followed and excluded under the
  ambiguous name and its synonyms. If one of those is in turn the meaning of another name in the
  story's sources, the same goes for that name. The story doesn't gain a name's other meanings.
- A story isn't followed under a category that it reaches only through such a name, but it is
  excluded under it. With "Robin" under "Batfamily", a One Piece story that's tagged only "Nico Robin"
  doesn't reach those who follow Batfamily, and is hidden from those who exclude it.
- Categories may form a circle, whose tags then imply each other. They're still categories, so a
  story isn't followed round a circle from a name that it has only by its meaning.
- Proposing a link that's already there returns that link. Any volunteer may apply, undo or discard
  any link or change, in any order, but an active one has to be undone before it's discarded.
- A link is active or not as its latest standing decision says, and isn't if it has none. An active
  change that names it is a decision, dated from its latest apply. So is each apply or undo of that
  link alone, even one from before there were changes. A request that's refused decides nothing.
- A link that has never been active stays `proposed`, even when a change undoes it.
- An inactive link can't be discarded while any change names it. Discarding a change leaves its links.
- A change that names a link twice gets 400, even if it also has an unknown id.
- A change's note is kept as it was written, even if it's only spaces.
- The history still names a volunteer who was dismissed, until they leave. Someone who then takes
  their name doesn't get their entries.
- Nothing forces a volunteer to look at a preview, and `revision` is optional. Applying or undoing a
  change makes every earlier one stale, even if it switches no link.
- `revision` covers only the links, so applying a link can change the feed of someone who subscribed
  after its preview.
- A preview names readers, and a page's `next` may be any reader's id.
- A preview counts all of a reader's gains and losses, and names the newest 20 of each.
- A link or a change can be applied or undone even if its preview runs out of time.
- A feed has every matching story, newest first, even an old one or one with no chapters yet.
- An inbox fills in the background, and new chapters don't wait for the older ones that tag changes
  bring. An announcement's time is in whole seconds, since how long delivery takes may depend on what
  other readers follow.
- A chapter is new to a reader if its story has matched one of their subscriptions ever since it came
  out. It waits for the story's earlier new chapters, but may arrive before older ones that a tag
  change brings. Those are in order among themselves. Different stories come in any order, and an
  announcement that has arrived never moves.
- A tag change announces only the chapters that came out since the reader subscribed.
- An inbox shows only the stories that are in the feed now. The other announcements are hidden, and
  come back in their old place, read or not as they were. So do those of the chapters that came out
  while the story was excluded.
- A removed announcement never comes back, whatever happens to tags, links or subscriptions, and a
  later one never gets its id.
- Removing by story takes only the announcements that have arrived. A chapter that's still on its
  way is announced afterwards, even if it came out before.
- A writer's change of tags announces chapters just as a volunteer's link does.
- Every story is public, and an exclusion doesn't stop a reader from opening one by its id.
- A member's name is shown on their stories, so it can't be an email address.
- A member who leaves takes their stories, subscriptions, exclusions and inbox along. Links stay.
- Even the only admin may leave. Starting the server with a new `ADMIN_NAME` then adds another.
- A tag has at most 150 characters, a title 255, and a chapter 500,000 bytes.
- A story has at most 20 sources, 100 tags and 2,000 chapters.
- A writer has at most 2,000 stories, 50,000 chapters and 100 MB of text.
- A reader has at most 200 subscriptions, of up to 10 tags each, and 1,000 exclusions.
