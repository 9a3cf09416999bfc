// Shows volunteers who applied or undid what.
import json { Json }
import server/http { Request }
import server/members { Members }
import server/verbs { Verbs }
import ../access { Volunteer }
import ../history { Action, ChangeName, Entry }
import ../state { database }
import ../tags
import ./link_json { LinkView }
import ./paging { Page, TagPageQuery }

pub fn add_routes(edit router: http.Router<Text>) { router.read("GET /history", list) }

data EntryView { at: Moment, by: Text?, action: Action, change: ChangeName?, links: List<LinkView> }
EntryView is Json { writes_null = true }

fn EntryView.new(accounts: Members, entry: Entry) -> EntryView {
  EntryView {
    at: entry.at,
    by: accounts.get(entry.by)?.name,
    action: entry.action,
    change: entry.change,
    links: entry.links.map((id, link) => LinkView(id, link)),
  }
}

fn list(_: Volunteer, request: Request, wanted: TagPageQuery) -> Page<EntryView> {
  accounts = database.members()
  database.read(request, state => {
    paging.reply(
      if wanted.tag is some(wording) {
        naming = state.history.all_with_key(it => it.named, tags.key_of(wording))
        naming.reversed().page(wanted.from, wanted.limit, (_, entry) => EntryView(accounts, entry))
      } else {
        state.history.all()
          .reversed()
          .page(wanted.from, wanted.limit, (_, entry) => EntryView(accounts, entry))
      }
    )
  })
}
