// A story feed whose subscriptions and exclusions follow what freely written tags mean. The routes
// are in routes/, and state.stet has the data. NOTES.md lists the rules that must always hold, and
// README.md says what checks each of them.

import cores
import settings
import system
import server/auth
import server/config
import server/http
import server/members
import server/private_rows
import server/saved_state
import server/saved_state_disk
import ./access
import ./backfill
import ./catch_up
import ./clearing
import ./delivery
import ./earlier_builds
import ./roles
import ./routes/accounts
import ./routes/changing
import ./routes/following
import ./routes/history_list
import ./routes/linking
import ./routes/previewing
import ./routes/reading
import ./routes/tag_list
import ./routes/writing
import ./state { database }

// These are the only ways to look inside a saved subscription or exclusion.
claim never uses private_rows.read_as except [
  access.viewer_for,
  access.subscription_matches,
  access.sealed_filter,
]

fn add_routes(edit router: http.Router<Text>, preview_time_limit: http.TimeLimit) {
  accounts.add_routes(edit router)
  writing.add_routes(edit router)
  tag_list.add_routes(edit router)
  linking.add_routes(edit router)
  changing.add_routes(edit router)
  history_list.add_routes(edit router)
  previewing.add_routes(edit router, preview_time_limit)
  following.add_routes(edit router)
  reading.add_routes(edit router)
  delivery.add_jobs(edit router)
  backfill.add_jobs(edit router)
  catch_up.add_jobs(edit router)
  clearing.add_jobs(edit router)
  router.health("/healthz", () => true)
}

fn sign_in(request: http.SignInRequest) -> auth.SignIn<Text> {
  members.identify_caller(request, database.members())
}

pub fn main() {
  system.private_file_modes()  // so that this machine's other users can't read what it saves
  host = settings.host("HOST") else "127.0.0.1"
  port = settings.port("PORT") else 8080
  preview_time_limit = http.TimeLimit.of(settings.duration("PREVIEW_TIME_LIMIT") else 2m)
    else fail settings.invalid("PREVIEW_TIME_LIMIT", "must be more than 0")
  http_config = http.Config {
    max_body: 256 << 10,
    staff_role: roles.admin,
    logged_params: ["id"],  // The log shows each write's :id, so it mustn't be a secret.
  }

  // Check the settings first, since opening the data may upgrade it, and that can't be undone.
  http_config.validate(host)
  with saved_state.Store = saved_state_disk.open(database) {
    earlier_builds.adopt_work()
    members.add_admin_from_env("ADMIN_NAME", "ADMIN_PASSWORD", database, roles.admin)
    cores.each(config.core_count(port), _ => {
      http.serve(
        host,
        port,
        http_config,
        sign_in,
        http.coded_errors,
        router => add_routes(edit router, preview_time_limit),
        store: database.upkeep(),
      )
    })
  }
}
