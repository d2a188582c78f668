// A service that aligns labs' raw hub dumps into versioned series, one for each sensor.
// NOTES.md lists what must never happen, and README.md says what stops each of those things.

import cores
import settings
import system
import server/api_keys
import server/auth
import server/config
import server/http
import server/members
import server/private_rows
import server/saved_state
import server/saved_state_disk
import ./access
import ./accounts
import ./dumps
import ./hubs
import ./keys
import ./labs
import ./series
import ./state { database }
import ./turns
import ./worker

// These are the only ways to look inside a lab's rows.
claim never uses private_rows.read_as except [
  access.viewer_for,
  access.viewer_or_collector,
  access.viewer_for_worker,
  state.State.rules,
]

// A lab's keys are only reached through these handlers, whose claims say that they check access.
claim never uses api_keys.create except [keys.create]
claim never uses api_keys.add except [api_keys.create]
claim never uses api_keys.list except [keys.list]
claim never uses api_keys.revoke except [keys.revoke, api_keys.create]
claim never uses api_keys.revoke_team_keys

fn add_routes(edit router: http.Router<Text>, workers: Int) {
  accounts.add_routes(edit router)
  labs.add_routes(edit router)
  keys.add_routes(edit router)
  hubs.add_routes(edit router)
  dumps.add_routes(edit router)
  series.add_routes(edit router)
  router.background(() => worker.run(workers))
  router.health("/healthz", () => true)
}

fn sign_in(request: http.SignInRequest) -> auth.SignIn<Text> {
  members.identify_caller(request, database.members())
}

fn main() {
  system.private_file_modes()  // so that this machine's other users can't read what it saves
  host = settings.host("HOST") else "127.0.0.1"
  port = settings.port("PORT") else 8080
  workers = settings.int("WORKERS", 1, 64) else 4
  http_config = http.Config { max_body: 65_536 }

  // Check the settings first, since opening the data may upgrade it, and that can't be undone.
  http_config.validate(host)
  with saved_state.Store =
        saved_state_disk.open(database, saved_state.Options { files: worker.file_quotas }),
      turns.Lines = turns.OpenLines.new() {
    cores.each(config.core_count(port), _ => {
      http.serve(
        host,
        port,
        http_config,
        sign_in,
        http.coded_errors,
        router => add_routes(edit router, workers),
        store: database.upkeep(),
      )
    })
  }
}
