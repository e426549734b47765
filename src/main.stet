// An HTTP service that tracks a lab's samples, from their arrival to the release of their results.
// NOTES.md lists what must always hold, and `State.rules` in state.stet holds every change to it.

must only panic explicitly

import codec
import cores
import settings
import system
import server/auth
import server/config
import server/http
import server/saved_state
import ./lab_tests
import ./people
import ./samples
import ./aliquots
import ./custody
import ./disposal
import ./runs
import ./recording
import ./results
import ./reviews
import ./reports
import ./corrections
import ./deadlines
import ./orders
import ./worklist
import ./state { database, manager }

// The library calls whoever has this rank `Staff`, so a route that takes one is the manager's.
const manager_rank = 1

fn add_routes(edit router: http.Router<Text>) {
  lab_tests.add_routes(edit router)
  people.add_routes(edit router)
  samples.add_routes(edit router)
  aliquots.add_routes(edit router)
  custody.add_routes(edit router)
  disposal.add_routes(edit router)
  runs.add_routes(edit router)
  recording.add_routes(edit router)
  results.add_routes(edit router)
  reviews.add_routes(edit router)
  reports.add_routes(edit router)
  corrections.add_routes(edit router)
  deadlines.add_routes(edit router)
  orders.add_routes(edit router)
  worklist.add_routes(edit router)
  router.health("/healthz", () => true)
}

fn sign_in(manager_token: config.Tokens, request: http.SignInRequest) -> auth.SignIn<Text> {
  if auth.verify_token(request.bearer(), manager_token) is some(proof) {
    return auth.by_proof(proof, manager_rank)
  }

  // A person's roles are read where they're needed, so that a change to them applies at once.
  auth.by_hash(request.bearer(), hash => {
    (name, _) = database.state().people.find(it => it.token, codec.hex(hash)) else return :unknown
    :found(name, 0)
  })
}

fn main() {
  system.private_file_modes()  // so that this machine's other users can't read what it saves
  host = settings.host("HOST") else "127.0.0.1"
  port = settings.port("PORT") else 8080
  manager_token = config.token_from_env("MANAGER_TOKEN", "{manager}")

  http_config = http.Config {
    max_body: 65_536,
    staff_role: manager_rank,
    logged_params: ["id", "name"],
  }

  // Check the settings first, since opening the data may upgrade it, and that can't be undone.
  http_config.validate(host)
  with saved_state.Store = database.open() {
    cores.each(config.core_count(port), _ => {
      http.serve(
        host,
        port,
        http_config,
        request => sign_in(manager_token, request),
        http.coded_errors,
        add_routes,
        store: database.upkeep(),
      )
    })
  }
}
