// One step of a background job, which is one change to the store. Other changes wait for it, so it
// stops after about `batch` rows.
import server/store
import ./inbox { LastIds }
import ./interests { Subscriptions }
import ./links { Links }
import ./matching { Demand }
import ./state { State }

pub type BatchSize = Size where it >= 1

// All the stories in a step share its `demand`, and so the work on their tags' spellings.
pub type JobStep {
  pub readonly now: Moment,
  pub readonly batch: BatchSize,
  pub demand: Demand,
  pub last_ids: LastIds = Map(),
  pub rows: Int = 0,  // about how many it has done
}

// Pass copies of the two tables, since the step goes on to edit their state.
pub fn JobStep.new(
  links: Links,
  subscriptions: Subscriptions,
  now: Moment,
  batch: BatchSize,
) -> JobStep {
  claim result.demand.is_of(links, subscriptions)

  JobStep { now, batch, demand: Demand(links, subscriptions) }
}

pub spec fn JobStep.is_of(self, state: State) -> Bool {
  @demand.is_of(state.links, state.subscriptions)
}

// About how many steps of a folding take as long as one announcement.
const folding_steps_per_row = 100

pub fn JobStep.is_full(self) -> Bool {
  max(@rows, @demand.folding.steps / folding_steps_per_row) >= @batch
}

// Returns the time to give a row that has more to do. It then goes behind those that are due now.
pub fn next_turn(now: Moment) -> Moment { now + 1ms }

// Returns the rows for a step to work on in turn: its own, and then those that came due after it.
pub fn queue<K: store.SavedKey + Key + Copy + Owned, V: Copy + Owned, By: store.Indexes<K, V>>(
  rows: store.Table<K, V, store.InMemory, By>,
  due_times: pure fn(By) -> store.Index<Moment>,
  key: K,
  due: Moment,
  now: Moment,
  batch: BatchSize,
) -> Set<K> {
  Set.of([key] + rows.all_by(due_times).from(due).through(now).limit(batch).keys())
}
