# Notes

## Open questions
- **Should a tag change announce chapters that are already out?** Here it does, but only those
  published since the reader subscribed. So a late merger loses nobody a chapter, and floods nobody
  with a back catalog.
- **Does a meaning in one source replace the tag's other links?** Here it adds to them, so that an
  exclusion covers every synonym without exception. If "Robin" was merged with one character and
  turns out to name two, declare both meanings, and then undo the merger.
- **How much may volunteers learn about readers?** A preview names the readers and the stories, as
  SPEC.md asks. It never shows a subscription or an exclusion, but a volunteer can infer some.

## What must always hold
1. I'm never shown a story that I've excluded, under any synonym or narrower tag, whatever I
   subscribe to.
2. My tags stay exactly as I wrote them, and nobody else can change my story.
3. No chapter is announced to me twice.
4. I hear of every new chapter of what I subscribe to, however its writer spelled the tags.
5. Undoing a tag change gives me back the feed that I'd have had without it.
6. A preview changes nothing, and shows just the feeds that the change would alter.
7. Only volunteers connect tags, and only I can list or change my subscriptions and exclusions.
