# Following Freely Written Tags

An HTTP story feed. Writers tag their stories however they like, and volunteers connect the tags.
Readers subscribe to combinations of tags and exclude others, and their feeds and inboxes follow
every change in what the tags mean. SPEC.md has the brief, and NOTES.md the decisions it left open.

## Running it

    stet build
    ADMIN_NAME=root ADMIN_PASSWORD='a long passphrase' tmp/main

It listens on `HOST` and `PORT` (127.0.0.1:8080), and keeps its data in the folder `DATA` (data/).
A preview that takes longer than `PREVIEW_TIME_LIMIT` (2m) gets 504, and never a partial answer.

**Appoint only volunteers whom you'd trust with readers' tastes.** A preview names readers, so a
volunteer can learn who follows or excludes any tag, by previewing a link to it from their own story.

Back up before you first start it on data from an earlier build, since there's no going back. If
two saved links differ only by a control character or a Braille blank, it changes nothing, logs their
ids and won't start. Undo and discard one of them with the earlier build. On data from before
announcements could be removed, the first start rebuilds the inboxes' indexes, which took a second
for 200,000 announcements. Whatever an earlier build was still announcing is finished as if it were
new chapters, so those that are really new may have to share the server with it.

Here Wren writes "h/c", Ann follows "Hurt/Comfort", and the admin merges the two:

```sh
api() { curl -s "127.0.0.1:8080$2" -H "Authorization: Bearer $1" ${3:+--json "$3"}; echo; }
field() { sed -E "s/.*\"$1\":\"([^\"]*)\".*/\1/"; }
enter() { curl -s "127.0.0.1:8080/$1" -d "name=$2&password=a+long+passphrase" | field token; }
wren=$(enter join wren) ann=$(enter join ann) root=$(enter login root)

api $ann /subscriptions '{"tags": ["Hurt/Comfort", "Star Trek"]}'
story=$(api $wren /stories '{"title": "Tea", "sources": ["star trek"], "tags": ["h/c"]}' | field id)
api $wren /stories/$story/chapters '{"title": "Earl Grey", "text": "It was hot."}'

link=$(api $root /links '{"kind": "synonym", "tag": "h/c", "target": "Hurt/Comfort"}' | field id)
api $root /links/$link/preview      # Ann would gain Tea.
api $root /links/$link/apply '{}'
sleep 1; api $ann /inbox            # It has Earl Grey, and the story still says "h/c".
api $root /links/$link/undo '{}'
api $ann /feed                      # It's empty again.
```

A *change* applies and undoes up to 200 links in one step, so no reader is ever served by half of it.
Here "MCD" was merged with the wrong idea, and the admin moves it:

```sh
wrong=$(api $root /links '{"kind": "synonym", "tag": "MCD", "target": "Major Character Death"}' | field id)
api $root /links/$wrong/apply '{}'

change=$(api $root /changes '{
  "note": "Move MCD",
  "apply": [{"kind": "synonym", "tag": "MCD", "target": "Minor Character Death"}],
  "undo": ["'$wrong'"]
}' | cut -d'"' -f4)
api $root /changes/$change/preview      # Who would gain or lose stories by the whole move.
api $root /changes/$change/apply '{}'   # "MCD" now goes with the Minor, and not the Major.
api $root '/history?tag=MCD'            # Who moved it, and who made the wrong link.
api $root /changes/$change/undo '{}'    # It's back, unless someone has decided otherwise since.
```

## Routes

| Who | Route | Body or query |
|-|-|-|
| Anyone | `POST /join`, `POST /login` | `name`, `password`. The reply has a bearer `token`. |
| | `GET /stories/:id`, `GET /stories/:id/chapters/:number` | |
| Members | `POST /logout`, `DELETE /me` | Leaving needs `password`, ten minutes after a login. |
| as writers | `POST /stories`, `PUT /stories/:id` | `title`, `sources`, `tags` |
| | `POST /stories/:id/chapters` | `title`, `text` |
| | `GET /me/stories`, `DELETE /stories/:id` | |
| as readers | `POST` or `GET /subscriptions`, `DELETE /subscriptions/:id` | `tags`, all of which a story needs |
| | `POST` or `GET /exclusions`, `DELETE /exclusions/:id` | `tag` |
| | `GET /feed` | |
| | `GET /inbox`, `POST /inbox/:id/read` | `?unread=true` |
| | `DELETE /inbox/:id`, which removes one announcement | |
| | `DELETE /inbox`, which removes all of one story's | `?story=`, its id, which is required |
| Volunteers | `GET /tags` | `?prefix=` |
| | `POST /links`, which only proposes one | `kind`, `tag`, `target`, and a meaning's `source` |
| | `GET /links`, `DELETE /links/:id` | `?tag=` |
| | `GET /links/:id/preview`, of applying it, or of undoing it if it's active | |
| | `POST /links/:id/apply`, `POST /links/:id/undo` | `?revision=` from the preview, to get 409 if any link or change has been applied or undone since |
| | `POST /changes`, which only proposes one | `note`, `apply` (links, as for `POST /links`), `undo` (their ids) |
| | `GET /changes`, `GET` or `DELETE /changes/:id` | |
| | `GET /changes/:id/preview`, `POST /changes/:id/apply` or `/undo` | As for a link |
| | `GET /history`, of every apply and undo | `?tag=` |
| The admin | `PUT` or `DELETE /volunteers/:name` | |

A link's `kind` is one of these:
- `synonym`: the tag and the target are the same idea. This is a merger.
- `broader`: the target is a category that includes the tag.
- `meaning`: in stories from `source`, the tag means the target, as "Robin" means "Nico Robin" in
  One Piece. A story that's tagged only "Nico Robin" then reaches those who follow "Robin", but not
  those who follow a category of "Robin". Excluding either one hides it.

A change names 1 to 200 links, none twice, and its `note` has 1 to 500 characters. A link is active or
not as the latest decision on it says, whether that's an active change or an apply or undo of that
link alone. Undoing a change withdraws only its own decisions. A link that a change names can't be
discarded, and gets 409 `in_change` if it's inactive.

An entry in the history has `at`, `by` (null once that volunteer has left), `action`, `change` (null
for a lone link) and the `links` that it really switched, each as it was just afterwards.

Removing an announcement is for good, and works on one that's hidden because its story is out of the
feed. It isn't unsubscribing: the story stays in the feed, and its later chapters are announced.

A story's new chapters arrive in the order that they came out, so the latest is on top. The older ones
that a tag change brings are in order among themselves, and go above whatever had arrived before them.

There are some limits that may surprise:
- A source that a story has only among its tags, or only by a meaning, brings no meanings, even for an
  exclusion.
- `revision` counts only in the query, and removing by story takes no `unread` filter.
- A preview shows feeds, so a link can announce older chapters of a story that's already in one.
  Undoing it leaves those.

A list comes as `{"items": […], "next": …}`, with up to `?limit=` items (50, and at most 200). Pass
`next` as `?from=` until it's null. **A page of a feed, an inbox or a preview can be short, or even
empty, and still have a `next`,** because a request looks at only so many rows. A page of very large
changes or history entries can be short too. An error comes as `{"error": code, "message": text}`. A
write that repeats an `Idempotency-Key` header is done once.

## What's proved, and what's tested

The numbers are those of the rules in NOTES.md. A story's *topics* are the tags that it's followed
under, and those that it's excluded under, which include them. A *delivery* announces a story's new
chapters, in batches, and a *backfill* the older ones that a tag change brings. After a link is
applied, a *catch-up* asks for backfills of the stories that have gained a topic.

The proofs trust the store and sign-in. They don't say that any work ends, or how soon. They go by a
plain search for topics, and the quicker one that the server runs is proved to find the same.
Several rules also rest on these, which are only tested:
- Routes act on what was asked for, and save stories, subscriptions, exclusions and links as sent.
- Wordings that differ only in case, spacing or invisible characters are the same tag.
- A story has no more topics than its links give. So it isn't followed under the categories of a
  name that it has only by meaning.
- The pages of a feed or an inbox are in order, list nothing twice, and leave out only what they should.

1. **Exclusions.** Proved: every story on a page of `GET /feed` or `GET /inbox` is followed under all
   the tags of one of the caller's saved subscriptions, and excluded under none of their exclusions.
   A story is excluded under all that its tags and sources lead to by synonyms, categories and
   meanings, and under the ambiguous names for those. If it's excluded under a tag, it's excluded
   under that tag's synonyms and categories. A meaning counts only if the story's `sources` have its
   source, or a synonym or narrower tag of that. Having it among the `tags` isn't enough.
2. **Wording.** Proved: turning a request into a story, and a story into a reply, keeps each tag's
   wording and place. Nobody but its writer changes a story's title, tags or chapters.
3. **Never twice.** A reader and a chapter have room for one announcement, whose row stays if they
   remove it. Proved: no route or job replaces it with a new one, or brings a removed one back.
   Checked at every save: the row is deleted only with its story or its reader.
4. **Every chapter.** Each of these steps is proved by itself:
   - In every route and job, a new chapter is put in a delivery that hasn't begun, and a change of a
     story's tags asks for a backfill for everyone.
   - Applying or undoing a link or a change asks for a catch-up of every story that it brings to a
     subscription. A catch-up passes no story without asking for a backfill of each followed topic
     that it has gained, going by the history.
   - A delivery or a backfill announces a chapter only to readers who subscribed before it came out.
     Its first batch skips none of those that it's for, apart from those that it leaves to later
     batches. A backfill is for all who follow a topic that it was asked for. A delivery is for
     everyone, until tags change or it's in a long backlog. From then on it's for at least those whom
     the story goes on matching.
   - A story is followed under all that its tags and sources lead to by synonyms, categories and
     meanings, and under the ambiguous names for those, their synonyms, and their names in turn.
   - With no exclusion in the way, a story is let into a feed exactly when it's followed under all of
     some subscription's tags. The tags that a feed searches by miss no such story.

   Only tested: that later batches skip nobody, and that the steps add up to every chapter arriving.
   The tests have crashes, disk faults, races, and changes in the middle of a delivery.
5. **Undoing.** Proved: a story's topics depend only on the links that are active, so an undone one
   leaves no trace in them. No route or job adds or removes an active link, or edits a link except by
   applying or undoing it, with a new revision. Only tested: that this alters nothing in the link but
   its status.
6. **Previews.** The compiler checks that one saves nothing. Proved: given the links to be switched,
   the readers and stories that it picks to compare include all that those make a difference to.
   Only tested: that it's given the right links, and judges each story as a feed would. So are its
   counts, its pages, even those that are cut short, and its 504.
7. **Access.** Proved: nobody but its reader changes a subscription or an exclusion, or marks an
   announcement once it has arrived. A page of a feed, with its order and cursor, is the same whatever
   other readers follow, exclude or have in their inboxes. Checked at every save: only volunteers edit
   links and changes. Only tested: that an announcement arrives unread, who can list what, and that no
   other reply but a preview depends on another reader's rows. Nothing hides how long things take, so
   when announcements come, and in what order different stories' do, can depend on what others follow.
8. **No stale links.** Proved: what a page of a feed or an inbox shows, and what a batch of a delivery
   or a backfill announces, is right by the links that it's given. Only tested: the same for a preview, and that
   the very next request is given the new links, even after a kill.
9. **Whole changes.** Proved: applying or undoing a change settles all of its links in one step, each
   as its latest decision says, and touches no other link. The store is trusted to save that step
   whole or not at all. Only tested: that readers see no half of it, with crashes, disk faults and
   reads at the same time.
10. **Overlapping work.** Proved: applying a change adds its decisions and keeps the earlier ones, and
    undoing it removes its own and no others. Checked at every save: a link is as its latest decision
    says. Only tested: that undoing a change is then just as if it had never been applied, whatever
    links were applied or undone alone, even before there were changes.
11. **History.** Proved: no route or job switches a link without a new entry that has it. An entry has
    no link that it didn't switch, names the caller, and is never edited or removed. Only tested: its
    time, action, change and order of links, the entries that have no links, and how it's listed.
12. **Who removes.** Proved: nobody but its reader marks an announcement as removed. A writer who
    deletes a story still takes its announcements along, as rule 3 allows.
13. **Removing.** Proved: the code that removes one announcement, or all of a reader's for a story,
    marks just those, and leaves every other as it was. It can edit no other table. Only tested: that
    the routes do nothing else, and that no id is used again.
14. **In moments.** Only tested: src/promptness.tests counts the batches that a new chapter takes while
    tags keep changing, and those that uploads and mergers take. test/announcing.py times them.
15. **In order.** Only tested: src/midway.tests checks the place of each announcement as it arrives,
    with tag changes and new subscriptions between the batches. src/order.tests adds crashes. That
    none comes twice is rule 3.

src/against_model.tests compares feeds, inboxes and previews with a plain model after each of many
random steps, and src/midway.tests takes such steps while deliveries are half done.
src/privacy.tests plays scenes with and without a reader's secret, and compares what others are sent.

## How long it takes

These times are from four cores. slow/feed_cost.sh builds 20,000 stories of ten ideas, and gives the
five most used ideas 10 spellings or 300. Bob excludes nearly all that he follows, so each of his
pages looks at 1,000 stories, which is the most that one does.

| | 10 spellings | 300, all merged with one | 300, each with the next |
|-|-|-|-|
| A page of Bob's feed | 8 ms | 10 ms | 11 ms |
| A page of his inbox | 11 ms | 12 ms | 12 ms |
| Answering all of 72 requests for his feed at once | 0.2 s | 0.25 s | 0.25 s |
| Filling an inbox with 17,000 chapters after a link, and listing it | 1.3 s | 1.5 s | 1.5 s |

A page walks each spelling that its stories lead to once, and so does each batch of deliveries. A
feed also reads the newest stories under each spelling, so if writers use all 300, Bob's page takes
27 ms. Applying or undoing a link among 300 spellings takes about 3 ms.

test/sizes.py and test/spellings.py run the largest inputs through the built server, and smaller
versions of the next cases. `WRITERS=70` gives the first, and slow/spellings.sh the others.

| Stories | A page of a preview | Filling inboxes |
|-|-|-|
| 140,000 under one tag with few synonyms, all of which a merger reaches | 2 s | 40 s, for ten |
| 20,000 of 10 tags, with 300 spellings of the five most used ideas. A merger reaches a tenth | 0.03 s | |
| The same, where a category reaches most of them | 0.15 s | 3 s, for one |

test/changes.py runs the largest changes, and slow/changes.sh does so among 20,000 stories with 300
spellings of the five most used ideas. For one that undoes 100 mergers and adds 100 categories, a
page of the preview takes 0.12 s, the apply 0.01 s and the undo 0.01 s. Filling an inbox with the
20,000 chapters that it brings takes 2 to 3 s.

Each page of a preview goes through those stories again, so a small `limit` makes the whole slower.
test/feed_cost.py and test/spelling_cost.py check that spellings slow none of these jobs by much.

slow/announcing.sh times announcements to 3,000 readers. Its large archive has 20,000 stories of five
chapters, and 9,000 subscriptions that were made after them.

| | |
|-|-|
| A new chapter in the large archive, with or without a volunteer merging every ten seconds | 0.2 s |
| A merger there that owes one announcement, until the server is at rest | 0.6 s |
| A change of eleven mergers there that owes none | 0.2 s |
| 300 chapters, posted back to back or tagged afterwards | 11 s |
| The same, 50 ms apart | 18 s |
| 2,000 chapters for 100 readers, from the last post | under 1 s |

Deliveries take turns with backfills, so a new chapter took 0.8 s while a merger was bringing six
million announcements. It does wait for its own story's earlier new chapters, and takes turns with
other stories'. A backfill tries each subscription that names a topic that its story has gained, unless
all of those are newer than the last chapter. If it has gained over a hundred or so followed topics at
once, or its writer has retagged it, it tries those that name any of its topics.

test/large_category.py puts 120,000 tags under one category, and slow/large_category.sh tries other
shapes of it. Merging misspellings with that category takes 0.2 s, whether there's one or 200, and so
does an undo that brings them back. A step walks its links' tags once for all of them if it makes more
than ten active, or fewer once there are over 5,000 links. If anyone follows a tag that they lead to,
its catch-up then looks at every story at either end of its mergers.

test/removing.py removes a story's 2,000 announcements in 0.03 s. With `EPICS=24` it removes 48,000,
and a page of that inbox then takes 0.1 ms, about as long as one that never had them.

## The code

Start with src/links.stet, which says what a story's tags mean, and src/feed.stet, which says who
sees it. src/state.stet has the tables and the rules on them, src/access.stet says who may do what,
and the handlers are in src/routes/. src/changes.stet and src/decisions.stet say which links a change
switches, and src/history.stet records it. src/delivery.stet, src/backfill.stet and
src/catch_up.stet fill the inboxes, by way of src/announcing.stet.
src/spread.stet and src/scope.stet have the shortcuts that spare catch-ups and previews most stories,
and src/folding.stet lets feeds, deliveries and previews take all the spellings of a tag as one.
