# Following Freely Written Tags

An HTTP story feed. Writers tag their stories however they like, and volunteers connect the tags.
Readers subscribe to combinations of tags and exclude others, and their feeds and inboxes follow
every change in what the tags mean. SPEC.md has the brief, and NOTES.md the decisions it left open.

## Running it

    stet build
    ADMIN_NAME=root ADMIN_PASSWORD='a long passphrase' tmp/main

It listens on `HOST` and `PORT` (127.0.0.1:8080), and keeps its data in the folder `DATA` (data/).
A preview that takes longer than `PREVIEW_TIME_LIMIT` (2m) gets 504, and never a partial answer.

Here Wren writes "h/c", Ann follows "Hurt/Comfort", and the admin merges the two:

```sh
api() { curl -s "127.0.0.1:8080$2" -H "Authorization: Bearer $1" ${3:+--json "$3"}; echo; }
field() { sed -E "s/.*\"$1\":\"([^\"]*)\".*/\1/"; }
enter() { curl -s "127.0.0.1:8080/$1" -d "name=$2&password=a+long+passphrase" | field token; }
wren=$(enter join wren) ann=$(enter join ann) root=$(enter login root)

api $ann /subscriptions '{"tags": ["Hurt/Comfort", "Star Trek"]}'
story=$(api $wren /stories '{"title": "Tea", "sources": ["star trek"], "tags": ["h/c"]}' | field id)
api $wren /stories/$story/chapters '{"title": "Earl Grey", "text": "It was hot."}'

link=$(api $root /links '{"kind": "synonym", "tag": "h/c", "target": "Hurt/Comfort"}' | field id)
api $root /links/$link/preview      # Ann would gain Tea.
api $root /links/$link/apply '{}'
sleep 1; api $ann /inbox            # It has Earl Grey, and the story still says "h/c".
api $root /links/$link/undo '{}'
api $ann /feed                      # It's empty again.
```

## Routes

| Who | Route | Body or query |
|-|-|-|
| Anyone | `POST /join`, `POST /login` | `name`, `password`. The reply has a bearer `token`. |
| | `GET /stories/:id`, `GET /stories/:id/chapters/:number` | |
| Members | `POST /logout`, `DELETE /me` | Leaving needs `password`, ten minutes after a login. |
| as writers | `POST /stories`, `PUT /stories/:id` | `title`, `sources`, `tags` |
| | `POST /stories/:id/chapters` | `title`, `text` |
| | `GET /me/stories`, `DELETE /stories/:id` | |
| as readers | `POST` or `GET /subscriptions`, `DELETE /subscriptions/:id` | `tags`, all of which a story needs |
| | `POST` or `GET /exclusions`, `DELETE /exclusions/:id` | `tag` |
| | `GET /feed` | |
| | `GET /inbox`, `POST /inbox/:id/read` | `?unread=true` |
| Volunteers | `GET /tags` | `?prefix=` |
| | `POST /links`, which only proposes one | `kind`, `tag`, `target`, and a meaning's `source` |
| | `GET /links`, `DELETE /links/:id` | `?tag=` |
| | `GET /links/:id/preview`, of applying it, or of undoing it if it's active | |
| | `POST /links/:id/apply`, `POST /links/:id/undo` | `?revision=` from the preview, to get 409 if any link has been applied or undone since |
| The admin | `PUT` or `DELETE /volunteers/:name` | |

A link's `kind` is one of these:
- `synonym`: the tag and the target are the same idea. This is a merger.
- `broader`: the target is a category that includes the tag.
- `meaning`: in stories from `source`, the tag means the target, as "Robin" means "Nico Robin" in
  One Piece.

A list comes as `{"items": […], "next": …}`, with up to `?limit=` items (50, and at most 200). Pass
`next` as `?from=` until it's null. **A page of a feed, an inbox or a preview can be short, or even
empty, and still have a `next`,** because a request looks at only so many rows. An error comes as
`{"error": code, "message": text}`. A write that repeats an `Idempotency-Key` header is done once.

## What's proved, and what's tested

The numbers are those of the rules in NOTES.md. The proofs trust the store and sign-in.

1. **Exclusions.** Proved: the test that lets a story into a feed or an inbox refuses it if any chain
   of synonyms and categories leads from its tags or sources to an excluded tag, whatever the
   subscriptions, and none of the reader's saved exclusions is left out of that test. A tag also
   counts as its meaning in a source that the story names. That the two routes use this test, and
   that meanings hold under other spellings of the tag or the source, is only tested.
2. **Wording.** Proved: turning a request into a story, and a story into a reply, keeps each tag's
   wording and place, and no route or job changes a story's title or tags except for its writer.
   The same rule for adding and removing chapters is checked at every change.
3. **Never twice.** A reader and a chapter have room for one announcement. Proved: no route or job
   replaces it with a new one. That it's removed only with its story or reader is checked at every
   change.
4. **Every chapter.** Proved: with no exclusion in the way, a story passes the test exactly when it
   counts as having all of some subscription's tags. Finding those stories and delivering their
   chapters is only tested, including under crashes, disk faults and races.
5. **Undoing.** Proved: the tags that a story counts as having depend only on the links that are
   active, so an undone one leaves no trace. The route that undoes a link is only tested.
6. **Previews.** The compiler checks that one saves nothing. What it shows is only tested.
7. **Access.** Proved: no route or job changes a subscription or an exclusion except for its reader.
   That only volunteers change links is checked at every change. Who can list what is only tested.

src/against_model.tests compares feeds, inboxes and previews with a plain model after each of many
random steps. test/sizes.py runs the largest inputs through the built server. With 140,000 stories
under one tag, a preview that reached them all took 13 s, and filling ten inboxes took 47 s.

## The code

Start with src/links.stet, which says what a story's tags mean, and src/feed.stet, which says who
sees it. src/state.stet has the tables and the rules on them, src/access.stet says who may do what,
and the handlers are in src/routes/. src/delivery.stet and src/catch_up.stet fill the inboxes.
