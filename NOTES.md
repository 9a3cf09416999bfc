# Notes

## Open questions
- **How much may volunteers learn about readers?** A preview names the readers and the stories, as
  SPEC.md asks. So a volunteer can find out who follows a tag: they write a story, propose a link
  from its tag to that one, preview it, and discard the link. Losses show in the same way who
  excludes a tag. Showing counts in place of names would make that much harder. The `next` of a page
  that's cut short is the id of a reader who names a tag that the link leads to, even if their feed
  wouldn't change.
- **Should a tag change announce chapters that are already out?** Here it does, but only those
  published since the reader subscribed. So a late merger loses nobody a chapter, and floods nobody
  with a back catalog.
- **Does a meaning in one source replace the tag's other links?** Here it adds to them, so that an
  exclusion covers every synonym without exception. If "Robin" was merged with one character and
  turns out to name two, declare both meanings, and then undo the merger.
- **Should a story gain the categories of a name that its writer didn't use?** Here it does. If
  "Robin" is under "Birds", and means "Dick Grayson" in Batman, then a Batman story that's tagged only
  "Dick Grayson" is followed and excluded under "Birds". That errs toward excluding.
- **Should a preview go stale when stories or readers change?** Here `revision` covers only the links,
  so applying a link can change the feed of someone who subscribed after its preview.

## What must always hold
1. I'm never shown a story that I've excluded, under any synonym or narrower tag, whatever I
   subscribe to.
2. My tags stay exactly as I wrote them, and nobody else can change my story.
3. No chapter is announced to me twice.
4. I hear of every new chapter of what I subscribe to, however its writer spelled the tags.
5. Undoing a tag change gives me back the feed that I'd have had without it.
6. A preview changes nothing, and shows just the feeds that the change would alter.
7. Only volunteers connect tags, and only I can list or change my subscriptions and exclusions.
   No reply to anyone else depends on those or on my inbox, apart from a volunteer's preview.

## Other rules
- Tags that differ only in case, extra spaces, invisible characters or how an accent is encoded are
  the same tag, with no link. "Slow Burn" and "Slowburn" need one. Each flag is a tag of its own.
- A story's sources count as tags too. A source that's only written among the tags brings no
  meanings with it.
- A meaning holds under the synonyms and narrower tags of both its tag and its source.
- In a crossover, a name has its meanings in all of the story's sources.
- A story that's tagged with a meaning's target, in that source, is also followed and excluded under
  the ambiguous name. It doesn't gain that name's other meanings.
- Categories may form a circle, whose tags then act as synonyms.
- Proposing a link that's already there returns that link. Any volunteer may apply, undo or discard
  any link, in any order, but an active one has to be undone before it's discarded.
- Nothing forces a volunteer to look at a preview, and `revision` is optional.
- A preview counts all of a reader's gains and losses, and names the newest 20 of each.
- A link can be applied or undone even if its preview runs out of time.
- A feed has every matching story, newest first, even an old one or one with no chapters yet.
- An inbox fills in the background, moments after a chapter or a tag change. An announcement's
  time is in whole seconds, since how long delivery takes depends on what other readers follow.
- An inbox shows only the stories that are in the feed now. The other announcements are hidden, and
  come back in their old place, read or not as they were. So do those of the chapters that came out
  while the story was excluded.
- A writer's change of tags announces chapters just as a volunteer's link does.
- Every story is public, and an exclusion doesn't stop a reader from opening one by its id.
- A member's name is shown on their stories, so it can't be an email address.
- A member who leaves takes their stories, subscriptions, exclusions and inbox along. Links stay.
- The admin can leave too. Starting the server with a new `ADMIN_NAME` then adds another.
- A tag has at most 150 characters, a title 255, and a chapter 500,000 bytes.
- A story has at most 20 sources, 100 tags and 2,000 chapters.
- A writer has at most 2,000 stories, 50,000 chapters and 100 MB of text.
- A reader has at most 200 subscriptions, of up to 10 tags each, and 1,000 exclusions.
