# Following Freely Written Tags

This is an HTTP service for a fan fiction archive. Writers tag their stories however they like, so one
idea gets ten spellings, and volunteers link the tags that belong together. Readers subscribe to
combinations of tags and exclude others. A reader's *feed* lists the stories that match, their *inbox*
announces new chapters, and both follow every change in what the tags mean.

## Running it

Build the server, and start it with a name and a password for its admin.

```sh
stet build
ADMIN_NAME=root ADMIN_PASSWORD='a long passphrase' tmp/main
```

It listens on `HOST` and `PORT` (127.0.0.1:8080), and keeps its data in the folder `DATA` (data/).

Run this in another shell. Wren writes "h/c", Ann follows "Hurt/Comfort", and the admin merges the two.

```sh
api() { curl -s "127.0.0.1:8080$2" -H "Authorization: Bearer $1" ${3:+--json "$3"}; echo; }
field() { sed -E "s/.*\"$1\":\"([^\"]*)\".*/\1/"; }
enter() { curl -s "127.0.0.1:8080/$1" -d "name=$2&password=a+long+passphrase" | field token; }
wren=$(enter join wren) ann=$(enter join ann) root=$(enter login root)

api $ann /subscriptions '{"tags": ["Hurt/Comfort", "Star Trek"]}'
story=$(api $wren /stories '{"title": "Tea", "sources": ["star trek"], "tags": ["h/c"]}' | field id)
api $wren /stories/$story/chapters '{"title": "Earl Grey", "text": "It was hot."}'

link=$(api $root /links '{"kind": "synonym", "tag": "h/c", "target": "Hurt/Comfort"}' | field id)
api $root /links/$link/preview      # Ann would gain Tea.
api $root /links/$link/apply '{}'
sleep 1; api $ann /inbox            # It has Earl Grey, and the story still says "h/c".
api $root /links/$link/undo '{}'
api $ann /feed                      # It's empty again.
```

A link is one of three kinds.
- A `synonym` says that the tag and the target are the same idea. This is called a merger.
- A `broader` link says that the target is a category that includes the tag.
- A `meaning` says that in stories from one `source`, the tag means the target, as "Robin" means
  "Nico Robin" in One Piece.

A *change* applies and undoes several links in one step, so no reader is ever served by half of it.
It's previewed, applied and undone just as a link is.

## Routes

| Who | Route | Body or query |
|-|-|-|
| Anyone | `POST /join`, `POST /login` | `name`, `password`. The reply has a bearer `token`. |
| | `GET /stories/:id`, `GET /stories/:id/chapters/:number` | |
| | `GET /healthz`, which gets 200 while the server is up | |
| Members | `POST /logout`, `DELETE /me` | Leaving needs `password`, ten minutes after a login. |
| as writers | `POST /stories`, `PUT /stories/:id` | `title`, `sources`, `tags` |
| | `POST /stories/:id/chapters` | `title`, `text` |
| | `GET /me/stories`, `DELETE /stories/:id` | |
| as readers | `POST` or `GET /subscriptions`, `DELETE /subscriptions/:id` | `tags`, all of which a story needs |
| | `POST` or `GET /exclusions`, `DELETE /exclusions/:id` | `tag` |
| | `GET /feed` | |
| | `GET /inbox`, `POST /inbox/:id/read` | `?unread=true` |
| | `DELETE /inbox/:id`, which removes one announcement | |
| | `DELETE /inbox`, which removes all of one story's | `?story=`, its id, which is required |
| Volunteers | `GET /tags` | `?prefix=` |
| | `POST /links`, which only proposes one | `kind`, `tag`, `target`, and a meaning's `source` |
| | `GET /links`, `DELETE /links/:id` | `?tag=` |
| | `GET /links/:id/preview`, of applying it, or of undoing it if it's active | |
| | `POST /links/:id/apply`, `POST /links/:id/undo` | `?revision=` from the preview, to get 409 if any link or change has been applied or undone since |
| | `POST /changes`, which only proposes one | `note`, `apply` (links, as for `POST /links`), `undo` (ids of links) |
| | `GET /changes`, `GET` or `DELETE /changes/:id` | |
| | `GET /changes/:id/preview`, `POST /changes/:id/apply` or `/undo` | As for a link |
| | `GET /history`, of every apply and undo | `?tag=` |
| The admin | `PUT` or `DELETE /volunteers/:name` | |

A list comes as `{"items": […], "next": …}`, with up to `?limit=` items (50, and at most 200). Pass
`next` as `?from=` until it's null. An error comes as `{"error": code, "message": text}`. A write that
repeats an `Idempotency-Key` header is done once.

A change names 1 to 200 links, and its `note` has 1 to 500 characters. An entry in the history has
`at`, `by` (null once that volunteer has left), `action`, `change` (null for a lone link) and the `links`
that it really switched, each as it was just afterwards. Removing announcements isn't unsubscribing,
so the story stays in the feed and its later chapters are announced.

## Warnings and limits

- **Appoint only volunteers whom you'd trust with readers' tastes.** A preview names readers, so a
  volunteer can learn who follows or excludes any tag, by previewing a link to it from their own story.
- **A page can be short, or even empty, and still have a `next`,** because a request does only so much.
  That goes for feeds, inboxes and previews. Very large changes or history entries make short pages too.
- **A large import holds up other stories' new chapters.** Behind 2,000 new stories for 3,000
  followers, one waited over 70 s.
- A source brings no meanings, even for an exclusion, if a story has it only among its tags or only by
  another meaning.
- Replacing a subscription gives up the older chapters that a later link would have brought.
- A preview shows only feeds, so a link with an empty preview can still announce older chapters of a
  story that's already in one. Undoing the link leaves those.
- A preview that takes longer than `PREVIEW_TIME_LIMIT` (2m) gets 504, and never a partial answer.
- `revision` counts only in the query. It covers only the links, so applying one can change the feed
  of someone who subscribed after its preview.
- Removing is for good, and removing by story ignores `unread`, so it takes the read ones too.
- **Back up before you start it on data from an earlier build,** since there's no going back. Work that
  was under way is finished, and new chapters may have to share the server with it.
- An upgrade announces nothing for the tags that it makes equal. If that makes two saved links the
  same, as when they differ only by a control character or a Braille blank, the server changes nothing,
  logs their ids and won't start. Undo and discard one of them with the earlier build.

## What's proved, and what's only tested

The rules have the numbers that NOTES.md gives them. The proofs trust the store and sign-in, and don't
say that any work ends, or how soon. They go by a plain way of working out what tags mean, and the
quicker way that the server runs is proved to agree. Several also rest on these, which are only tested:
- Routes act on what was asked for, and save it as it was sent.
- Wordings that differ only in case, spacing or invisible characters are the same tag.
- A story counts as having no more tags than its links give it.
- The pages of a feed or an inbox are in order, list nothing twice, and leave out only what they should.

1. **You're never shown what you've excluded.** It's proved that every story in your feed or inbox
   matches one of your subscriptions and none of your exclusions. That covers any chain of synonyms,
   categories and meanings, and excluding a tag hides all that excluding a narrower one would.
2. **Your tags stay as you wrote them.** It's proved that their wording and order are kept from the
   request to the story and from the story to the reply, and that nobody else changes your story.
3. **New chapters come in order, and none comes twice.** It's proved that no announcement is replaced
   by a new one, and that a removed one never comes back. Every save checks that one is forgotten only
   with its story or its reader. The order is only tested.
4. **You hear of every new chapter, in moments.** It's proved that a story counts as having all the
   spellings, categories and meanings of what its writer wrote, and that a feed's search misses no
   story that matches. Every new chapter is proved to start the work of announcing it, and so is every
   tag change that brings you a story. That work goes in batches. It's proved to announce only what
   came out after you subscribed, and its first batch to skip none of the readers that it's for. It's
   only tested that later batches skip nobody, that all this adds up to every chapter, and how soon.
5. **An undo leaves no trace in your feed.** It's proved that what a story's tags mean depends only on
   the links that are active, and that a link takes effect only by being applied or undone. Undoing a
   change is proved to withdraw its own decisions and no others, and every save checks that a link is
   as its latest decision says. It's only tested that this is as if the change had never been applied,
   and that an apply or an undo alters nothing in a link but its status.
6. **A preview changes nothing, and shows just the feeds that would change.** The compiler checks that
   it saves nothing. It's proved to look at every reader and story that the links make a difference
   to. It's only tested that it takes the right links, and judges, counts and lists those stories right.
7. **Only volunteers connect tags, and your tastes are your own.** Every save checks the first. It's
   proved that nobody else changes your subscriptions or exclusions, or marks an announcement that
   you've had, and that your feed is the same whatever others follow or exclude. It's only tested that
   an announcement arrives unread, who can list what, and that no reply but a preview gives you away.
8. **An apply or an undo counts at once.** It's proved that feeds, inboxes and new announcements are
   right by the links that they're given. It's only tested that a preview is, and that the very next
   request is given the new links, even after a kill.
9. **A change takes effect whole or not at all.** It's proved to settle all of its links, and no
   others, in one save. It's only tested that readers see no half of it, even through crashes.
10. **The history has every apply and undo, once.** It's proved that no link is switched without a new
    entry, which names the volunteer, has no other link, and is never edited or removed. The rest of
    an entry, the entries that have no links, and how they're listed are only tested.
11. **Only you remove your announcements, and nothing else changes.** It's proved that nobody else
    marks one as removed, and that the code which does so touches just those that you name. A writer
    who deletes a story still takes its announcements along. It's only tested that the routes do
    nothing more, and that no id is used again.

The tests compare the server with a plain model after each of many random steps, and take such steps
while announcements are half made. They add crashes, disk faults and requests at the same time. They
also play scenes with and without a reader's secret, and compare what others are sent.

## How long it takes

These times are from four cores. Most are for an archive of 20,000 stories, and hardly depend on how
many spellings its tags have. `slow/full_size.sh` measures them.

| Job | Time |
|-|-|
| A page of a feed or an inbox that has to look at 1,000 stories | 10 to 30 ms |
| A new chapter, to 3,000 readers | 0.2 s |
| 300 chapters of one story, to 3,000 readers | 11 to 18 s |
| A page of a preview that reaches most of the archive | 0.15 s |
| Applying or undoing a change of 200 links | 0.01 s, or 0.2 s under a category of 120,000 tags |
| Filling an inbox with the 20,000 chapters that a change brings | 2 to 3 s |

Each page of a preview goes through its stories again, so a small `limit` makes the whole slower.

## The code

SPEC.md has the brief, and NOTES.md has the rules. In the code, a story's *topics* are all the tags
that it counts as having. Start with src/links.stet, which works those out, and src/feed.stet, which
says who sees the story.

- src/state.stet has the tables, src/edits.stet changes them, and src/rules.stet and src/quotas.stet
  say how they may change. The handlers are in src/routes/, and src/access.stet says who may do what.
- src/changes.stet and src/decisions.stet say which links a change switches.
- Four jobs run in the background. src/delivery.stet announces new chapters, src/catch_up.stet finds
  the stories that a link has given a topic, src/backfill.stet announces their older chapters, and
  src/clearing.stet clears away deleted stories. src/earlier_builds.stet takes over older builds' work.
- src/folding.stet, src/spread.stet and src/scope.stet are shortcuts that keep all of this quick.
- A file whose name ends in `_proof` has only specs and proofs, which never run.

Run `stet prove` for the proofs, and `stet test --scripts` for the tests.
