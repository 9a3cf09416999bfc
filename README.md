# Following Freely Written Tags

An HTTP story feed. Writers tag their stories however they like, and volunteers connect the tags.
Readers subscribe to combinations of tags and exclude others, and their feeds and inboxes follow
every change in what the tags mean. SPEC.md has the brief, and NOTES.md the decisions it left open.

## Running it

    stet build
    ADMIN_NAME=root ADMIN_PASSWORD='a long passphrase' tmp/main

It listens on `HOST` and `PORT` (127.0.0.1:8080), and keeps its data in the folder `DATA` (data/).
A preview that takes longer than `PREVIEW_TIME_LIMIT` (2m) gets 504, and never a partial answer.

**Appoint only volunteers whom you'd trust with readers' tastes.** A preview names readers, so a
volunteer can learn who follows or excludes any tag, by previewing a link to it from their own story.

Back up before you first start it on data from an earlier build, since there's no going back. If
two saved links differ only by a control character or a Braille blank, it changes nothing, logs their
ids and won't start. Undo and discard one of them with the earlier build. On data from before
announcements could be removed, the first start rebuilds the inboxes' indexes, which took a second
for 200,000 announcements. Whatever an earlier build was still announcing is finished as if it were
new chapters, so those that are really new may have to share the server with it.

Here Wren writes "h/c", Ann follows "Hurt/Comfort", and the admin merges the two:

```sh
api() { curl -s "127.0.0.1:8080$2" -H "Authorization: Bearer $1" ${3:+--json "$3"}; echo; }
field() { sed -E "s/.*\"$1\":\"([^\"]*)\".*/\1/"; }
enter() { curl -s "127.0.0.1:8080/$1" -d "name=$2&password=a+long+passphrase" | field token; }
wren=$(enter join wren) ann=$(enter join ann) root=$(enter login root)

api $ann /subscriptions '{"tags": ["Hurt/Comfort", "Star Trek"]}'
story=$(api $wren /stories '{"title": "Tea", "sources": ["star trek"], "tags": ["h/c"]}' | field id)
api $wren /stories/$story/chapters '{"title": "Earl Grey", "text": "It was hot."}'

link=$(api $root /links '{"kind": "synonym", "tag": "h/c", "target": "Hurt/Comfort"}' | field id)
api $root /links/$link/preview      # Ann would gain Tea.
api $root /links/$link/apply '{}'
sleep 1; api $ann /inbox            # It has Earl Grey, and the story still says "h/c".
api $root /links/$link/undo '{}'
api $ann /feed                      # It's empty again.
```

A *change* applies and undoes up to 200 links in one step, so no reader is ever served by half of it.
Here "MCD" was merged with the wrong idea, and the admin moves it:

```sh
wrong=$(api $root /links '{"kind": "synonym", "tag": "MCD", "target": "Major Character Death"}' | field id)
api $root /links/$wrong/apply '{}'

change=$(api $root /changes '{
  "note": "Move MCD",
  "apply": [{"kind": "synonym", "tag": "MCD", "target": "Minor Character Death"}],
  "undo": ["'$wrong'"]
}' | cut -d'"' -f4)
api $root /changes/$change/preview      # Who would gain or lose stories by the whole move.
api $root /changes/$change/apply '{}'   # "MCD" now goes with the Minor, and not the Major.
api $root '/history?tag=MCD'            # Who moved it, and who made the wrong link.
api $root /changes/$change/undo '{}'    # It's back, unless someone has decided otherwise since.
```

## Routes

| Who | Route | Body or query |
|-|-|-|
| Anyone | `POST /join`, `POST /login` | `name`, `password`. The reply has a bearer `token`. |
| | `GET /stories/:id`, `GET /stories/:id/chapters/:number` | |
| Members | `POST /logout`, `DELETE /me` | Leaving needs `password`, ten minutes after a login. |
| as writers | `POST /stories`, `PUT /stories/:id` | `title`, `sources`, `tags` |
| | `POST /stories/:id/chapters` | `title`, `text` |
| | `GET /me/stories`, `DELETE /stories/:id` | |
| as readers | `POST` or `GET /subscriptions`, `DELETE /subscriptions/:id` | `tags`, all of which a story needs |
| | `POST` or `GET /exclusions`, `DELETE /exclusions/:id` | `tag` |
| | `GET /feed` | |
| | `GET /inbox`, `POST /inbox/:id/read` | `?unread=true` |
| | `DELETE /inbox/:id`, which removes one announcement | |
| | `DELETE /inbox`, which removes all of one story's | `?story=`, its id, which is required |
| Volunteers | `GET /tags` | `?prefix=` |
| | `POST /links`, which only proposes one | `kind`, `tag`, `target`, and a meaning's `source` |
| | `GET /links`, `DELETE /links/:id` | `?tag=` |
| | `GET /links/:id/preview`, of applying it, or of undoing it if it's active | |
| | `POST /links/:id/apply`, `POST /links/:id/undo` | `?revision=` from the preview, to get 409 if any link or change has been applied or undone since |
| | `POST /changes`, which only proposes one | `note`, `apply` (links, as for `POST /links`), `undo` (their ids) |
| | `GET /changes`, `GET` or `DELETE /changes/:id` | |
| | `GET /changes/:id/preview`, `POST /changes/:id/apply` or `/undo` | As for a link |
| | `GET /history`, of every apply and undo | `?tag=` |
| The admin | `PUT` or `DELETE /volunteers/:name` | |

A link's `kind` is one of these:
- `synonym`: the tag and the target are the same idea. This is a merger.
- `broader`: the target is a category that includes the tag.
- `meaning`: in stories from `source`, the tag means the target, as "Robin" means "Nico Robin" in
  One Piece. A story that's tagged only "Nico Robin" then reaches those who follow "Robin", but not
  those who follow a category of "Robin". Excluding either one hides it.

A change names 1 to 200 links, none twice, and its `note` has 1 to 500 characters. A link is active or
not as the latest decision on it says, whether that's an active change or an apply or undo of that
link alone. Undoing a change withdraws only its own decisions. A link that a change names can't be
discarded, and gets 409 `in_change` if it's inactive.

An entry in the history has `at`, `by` (null once that volunteer has left), `action`, `change` (null
for a lone link) and the `links` that it really switched, each as it was just afterwards.

Removing an announcement is for good, and works on one that's hidden because its story is out of the
feed. It isn't unsubscribing: the story stays in the feed, and its later chapters are announced.

A story's new chapters arrive in the order that they came out, so the latest is on top. The older ones
that a tag change brings are in order among themselves, and go above whatever had arrived before them.

There are some limits that may surprise:
- A source that a story has only among its tags, or only by a meaning, brings no meanings, even for an
  exclusion.
- `revision` counts only in the query, and removing by story takes no `unread` filter.
- A preview shows feeds, so a link can announce older chapters of a story that's already in one.
  Undoing it leaves those.

A list comes as `{"items": […], "next": …}`, with up to `?limit=` items (50, and at most 200). Pass
`next` as `?from=` until it's null. **A page of a feed, an inbox or a preview can be short, or even
empty, and still have a `next`,** because a request looks at only so many rows. A page of very large
changes or history entries can be short too. An error comes as `{"error": code, "message": text}`. A
write that repeats an `Idempotency-Key` header is done once.

## What's proved, and what's only tested

The rules have the numbers that NOTES.md gives them. The proofs trust the store and sign-in, and don't
say that any work ends, or how soon. Several rules also rest on these, which are only tested:
- Routes act on what was asked for, and save it as it was sent.
- Wordings that differ only in case, spacing or invisible characters are the same tag.
- A story counts as having no more tags than its links give it.
- The pages of a feed or an inbox are in order, list nothing twice, and leave out only what they should.

1. **You're never shown what you've excluded.** It's proved that every story in your feed or inbox
   matches one of your subscriptions and none of your exclusions. That covers any chain of synonyms,
   categories and meanings, and excluding a tag hides all that excluding a narrower one would.
2. **Your tags stay as you wrote them.** It's proved that their wording and order are kept from the
   request to the story and from the story to the reply, and that nobody else changes your story.
3. **New chapters come in order, and none comes twice.** It's proved that no announcement is replaced
   by a new one, and that a removed one never comes back. Every save checks that one is forgotten only
   with its story or its reader. The order is only tested.
4. **You hear of every new chapter, in moments.** It's proved that a story matches your subscription
   under any spelling, category or meaning, and that a feed's search misses no such story. Every new
   chapter is proved to start the work of announcing it, and so is every tag change that brings you a
   story. That work goes in batches. It's proved to announce only what came out after you subscribed,
   and its first batch to skip nobody. It's only tested that later batches skip nobody, that these
   steps add up to every chapter arriving, and how soon.
5. **An undo leaves no trace in your feed.** It's proved that what a story's tags mean depends only on
   the links that are active, and that a link takes effect only by being applied or undone. Undoing a
   change is proved to withdraw its own decisions and no others, and every save checks that a link is
   as its latest decision says. It's only tested that this is as if the change had never been applied,
   and that an apply or an undo alters nothing in a link but its status.
6. **A preview changes nothing, and shows just the feeds that would change.** The compiler checks that
   it saves nothing. It's proved to look at every reader and story that the links make a difference
   to. It's only tested that it takes the right links, and judges, counts and lists those stories right.
7. **Only volunteers connect tags, and your tastes are your own.** Every save checks the first. It's
   proved that nobody else changes your subscriptions or exclusions, or marks an announcement that
   you've had, and that your feed is the same whatever other readers do. It's only tested that an
   announcement arrives unread, who can list what, and that no other reply but a preview gives you away.
8. **An apply or an undo counts at once.** It's proved that feeds, inboxes and new announcements are
   right by the links that they're given. It's only tested that a preview is, and that the very next
   request is given the new links, even after a kill.
9. **A change takes effect whole or not at all.** It's proved to settle all of its links, and no
   others, in one save. It's only tested that readers see no half of it, even through crashes.
10. **The history has every apply and undo, once.** It's proved that no link is switched without a new
    entry, which names the volunteer, has no other link, and is never edited or removed. The rest of
    an entry, the entries that have no links, and how they're listed are only tested.
11. **Only you remove your announcements, and nothing else changes.** It's proved that nobody else can,
    except by deleting their own story, and that the code that removes them touches just those. It's
    only tested that the routes do nothing more, and that no id is used again.

The tests compare the server with a plain model after each of many random steps, and take such steps
while announcements are half made. They add crashes, disk faults and requests at the same time. They
also play scenes with and without a reader's secret, and compare what others are sent.

## How long it takes

These times are from four cores. `slow/full_size.sh reading_with_many_spellings` builds 20,000 stories of ten ideas, and gives the
five most used ideas 10 spellings or 300. Bob excludes nearly all that he follows, so each of his
pages looks at 1,000 stories, which is the most that one does.

| | 10 spellings | 300, all merged with one | 300, each with the next |
|-|-|-|-|
| A page of Bob's feed | 8 ms | 10 ms | 11 ms |
| A page of his inbox | 11 ms | 12 ms | 12 ms |
| Answering all of 72 requests for his feed at once | 0.2 s | 0.25 s | 0.25 s |
| Filling an inbox with 17,000 chapters after a link, and listing it | 1.3 s | 1.5 s | 1.5 s |

A page walks each spelling that its stories lead to once, and so does each batch of deliveries. A
feed also reads the newest stories under each spelling, so if writers use all 300, Bob's page takes
27 ms. Applying or undoing a link among 300 spellings takes about 3 ms.

test/sizes.py and test/preview_limits.py run the largest inputs through the built server, and smaller
versions of the next cases. `WRITERS=70` gives the first, and `slow/full_size.sh preview_limits` the others.

| Stories | A page of a preview | Filling inboxes |
|-|-|-|
| 140,000 under one tag with few synonyms, all of which a merger reaches | 2 s | 40 s, for ten |
| 20,000 of 10 tags, with 300 spellings of the five most used ideas. A merger reaches a tenth | 0.03 s | |
| The same, where a category reaches most of them | 0.15 s | 3 s, for one |

test/changes.py runs the largest changes, and `slow/full_size.sh changes` does so among 20,000 stories with 300
spellings of the five most used ideas. For one that undoes 100 mergers and adds 100 categories, a
page of the preview takes 0.12 s, the apply 0.01 s and the undo 0.01 s. Filling an inbox with the
20,000 chapters that it brings takes 2 to 3 s.

Each page of a preview goes through those stories again, so a small `limit` makes the whole slower.
test/reading_with_many_spellings.py and test/each_job_with_many_spellings.py check that spellings slow none of these jobs by much.

`slow/full_size.sh announcing` times announcements to 3,000 readers. Its large archive has 20,000 stories of five
chapters, and 9,000 subscriptions that were made after them.

| | |
|-|-|
| A new chapter in the large archive, with or without a volunteer merging every ten seconds | 0.2 s |
| A merger there that owes one announcement, until the server is at rest | 0.6 s |
| A change of eleven mergers there that owes none | 0.2 s |
| 300 chapters, posted back to back or tagged afterwards | 11 s |
| The same, 50 ms apart | 18 s |
| 2,000 chapters for 100 readers, from the last post | under 1 s |

Deliveries take turns with backfills, so a new chapter took 0.8 s while a merger was bringing six
million announcements. It does wait for its own story's earlier new chapters, and takes turns with
other stories'. A backfill tries each subscription that names a topic that its story has gained, unless
all of those are newer than the last chapter. If it has gained over a hundred or so followed topics at
once, or its writer has retagged it, it tries those that name any of its topics.

test/large_category.py puts 120,000 tags under one category, and `slow/full_size.sh large_category` tries other
shapes of it. Merging misspellings with that category takes 0.2 s, whether there's one or 200, and so
does an undo that brings them back. A step walks its links' tags once for all of them if it makes more
than ten active, or fewer once there are over 5,000 links. If anyone follows a tag that they lead to,
its catch-up then looks at every story at either end of its mergers.

test/removing.py removes a story's 2,000 announcements in 0.03 s. With `EPICS=24` it removes 48,000,
and a page of that inbox then takes 0.1 ms, about as long as one that never had them.

## The code

Start with src/links.stet, which says what a story's tags mean, and src/feed.stet, which says who
sees it. src/state.stet has the tables, src/rules.stet the rules on them, src/access.stet says who may do what,
and the handlers are in src/routes/. src/changes.stet and src/decisions.stet say which links a change
switches, and src/history.stet records it. src/delivery.stet, src/backfill.stet and
src/catch_up.stet fill the inboxes, by way of src/announcing.stet.
src/spread.stet and src/scope.stet have the shortcuts that spare catch-ups and previews most stories,
and src/folding.stet lets feeds, deliveries and previews take all the spellings of a tag as one.
