// An HTTP service that tracks a lab's samples, from their arrival to the release of their results.
// NOTES.md lists what must always hold, and `State.rules` in state.stet holds every change to it.

import cores
import settings
import system
import server/auth
import server/config
import server/http
import server/saved_state
import ./lab_tests
import ./state { database, manager }

const manager_rank = 1

fn add_routes(edit router: http.Router<Text>) {
  lab_tests.add_routes(edit router)
  router.health("/healthz", () => true)
}

fn sign_in(manager_token: config.Tokens, request: http.SignInRequest) -> auth.SignIn<Text> {
  auth.by_proof(auth.verify_token(request.bearer(), manager_token), manager_rank)
}

fn main() {
  system.private_file_modes()  // so that this machine's other users can't read what it saves
  host = settings.host("HOST") else "127.0.0.1"
  port = settings.port("PORT") else 8080
  manager_token = config.token_from_env("MANAGER_TOKEN", "{manager}")

  http_config = http.Config { max_body: 65_536, staff_role: manager_rank, logged_params: ["id"] }

  // Check the settings first, since opening the data may upgrade it, and that can't be undone.
  http_config.validate(host)
  with saved_state.Store = database.open() {
    cores.each(config.core_count(port), _ => {
      http.serve(
        host,
        port,
        http_config,
        request => sign_in(manager_token, request),
        http.coded_errors,
        add_routes,
        store: database.upkeep(),
      )
    })
  }
}
