// The stored tables. edits.stet changes them, and rules.stet says how they may change.
part edits, edits_proof, quotas, rules

import server/private_rows { Private }
import server/saved_state { Tx }
import server/store
import ./backfill { Backfills }
import ./catch_up { CatchUps }
import ./changes { Change, Changes }
import ./clearing { Clearings }
import ./decisions { Decisions }
import ./delivery { Deliveries }
import ./history { ChangeName, Entry, History }
import ./inbox { Announcements }
import ./interests { contents, Exclusions, ReaderKey, Subscriptions }
import ./links { Links, lone_switch, switch_all, topics_of }
import ./roles
import ./stories { Chapter, ChapterKey, Chapters, ChapterText, ChapterTexts, Stories, Story }

pub type State {
  pub stories: Stories = store.Table(),
  pub chapters: Chapters = store.Table(),
  pub texts: ChapterTexts = store.Table(),
  pub links: Links = store.Table(),
  pub links_revision: Int = 0,  // how many times a link or a change has been applied or undone
  pub changes: Changes = store.Table(),
  pub decisions: Decisions = store.Table(),
  pub history: History = store.Table(),
  pub subscriptions: Subscriptions = store.Table(),
  pub exclusions: Exclusions = store.Table(),
  pub announcements: Announcements = store.Table(),
  pub deliveries: Deliveries = store.Table(),
  pub backfills: Backfills = store.Table(),
  pub catch_ups: CatchUps = store.Table(),
  pub clearings: Clearings = store.Table(),
}

pub State is store.Tables

// The tables that hold nothing of any reader's. Code that's given only these can't leak that.
pub data Catalog { stories: read Stories, chapters: read Chapters, links: read Links }

pub fn State.catalog(self) -> Catalog {
  Catalog { stories: @stories, chapters: @chapters, links: @links }
}

pub const database = saved_state.Database<State>.new()
