// A reader's subscriptions and exclusions.
import error
import json { Json }
import server/http { Created, Reply, Request, Response, SignedIn }
import server/private_rows { Private }
import server/verbs { Verbs }
import ../access
import ../interests { Exclusion, Subscription }
import ../state { database }
import ../tags { Tag, Wording }
import ./paging { Page, PageQuery }

pub fn add_routes(edit router: http.Router<Text>) {
  router.write("POST /subscriptions", subscribe)
  router.read("GET /subscriptions", list_subscriptions)
  router.write("DELETE /subscriptions/:id", unsubscribe)
  router.write("POST /exclusions", exclude)
  router.read("GET /exclusions", list_exclusions)
  router.write("DELETE /exclusions/:id", lift_exclusion)
}

type Combination = List<Wording> where 1 <= it.size <= 10
data SubscriptionInput is Json { tags: Combination }
data SubscriptionView is Json { id: Text, tags: List<Text> }

fn subscribe(caller: SignedIn<Text>, request: Request, input: SubscriptionInput) -> Response {
  subscription = Subscription { tags: tags.from_wordings(input.tags) }
  database.write(request, caller, (state, tx) => {
    id = tx.new_id()
    state.subscriptions.insert((tx.user_id, id), Private(tx.user_id, subscription))
    Created(SubscriptionView { id, tags: input.tags }).respond()
  })
}

fn list_subscriptions(
  caller: SignedIn<Text>,
  request: Request,
  wanted: PageQuery,
) -> Page<SubscriptionView> {
  database.read(request, state => {
    viewer = access.viewer_for(caller)
    own = state.subscriptions.all().under(caller.id)
    paging.reply(own.page(wanted.from, wanted.limit, ((_, id), stored) => {
      SubscriptionView { id, tags: tags.wordings(viewer.open(stored).tags) }
    }))
  })
}

fn unsubscribe(caller: SignedIn<Text>, request: Request, id: Str) -> Response {
  database.write(request, caller, (state, tx) => {
    if not state.subscriptions.has((tx.user_id, id)) { fail error.not_found() }

    state.subscriptions.remove((tx.user_id, id))
    http.empty(204)
  })
}

data ExclusionInput is Json { tag: Wording }
data ExclusionView is Json { id: Text, tag: Text }

fn exclude(caller: SignedIn<Text>, request: Request, input: ExclusionInput) -> Response {
  exclusion = Exclusion { tag: Tag(input.tag) }
  database.write(request, caller, (state, tx) => {
    id = tx.new_id()
    state.exclusions.insert((tx.user_id, id), Private(tx.user_id, exclusion))
    Created(ExclusionView { id, tag: input.tag }).respond()
  })
}

fn list_exclusions(
  caller: SignedIn<Text>,
  request: Request,
  wanted: PageQuery,
) -> Page<ExclusionView> {
  database.read(request, state => {
    viewer = access.viewer_for(caller)
    own = state.exclusions.all().under(caller.id)
    paging.reply(own.page(wanted.from, wanted.limit, ((_, id), stored) => {
      ExclusionView { id, tag: viewer.open(stored).tag.wording }
    }))
  })
}

fn lift_exclusion(caller: SignedIn<Text>, request: Request, id: Str) -> Response {
  database.write(request, caller, (state, tx) => {
    if not state.exclusions.has((tx.user_id, id)) { fail error.not_found() }

    state.exclusions.remove((tx.user_id, id))
    http.empty(204)
  })
}
