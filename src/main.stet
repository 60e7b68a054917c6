// A calibration lab's certificate service. The files beside this one have the routes, and lab/ has
// the stored data and all that decides what happens to it. NOTES.md lists the rules that must
// always hold, and README.md says how each is checked.

import codec
import cores
import settings
import system
import server/auth
import server/config
import server/http
import server/saved_state
import ./certificates
import ./checks
import ./flags
import ./lab/records { Role }
import ./lab/state { database, store_options }
import ./people
import ./recalls
import ./standards

fn add_routes(edit router: http.Router<Text>) {
  people.add_routes(edit router)
  standards.add_routes(edit router)
  certificates.add_routes(edit router)
  checks.add_routes(edit router)
  flags.add_routes(edit router)
  recalls.add_routes(edit router)
  router.health("/healthz", () => true)
}

// A manager's token comes from a setting, and everyone else's was issued by a manager.
fn sign_in(managers: config.Tokens, request: http.SignInRequest) -> auth.SignIn<Text> {
  if auth.verify_token(request.bearer(), managers) is some(proof) {
    return auth.by_proof(proof, Role.manager.level)
  }

  auth.by_hash(request.bearer(), hash => {
    (id, role) = database.state().token_holder(codec.hex(hash)) else return :unknown
    :found(id, role.level)
  })
}

fn main() {
  system.private_file_modes()  // so that this machine's other users can't read what it saves
  host = settings.host("HOST") else "127.0.0.1"
  port = settings.port("PORT") else 8080
  managers = config.tokens_from_env("MANAGER_TOKENS")
  http_config = http.Config {
    max_body: 256 << 10,
    staff_role: Role.technician.level,
    logged_params: ["id", "check"],
  }

  // Check the settings first, since opening the data may upgrade it, and that can't be undone.
  http_config.validate(host)
  with saved_state.Store = database.open(store_options) {
    cores.each(config.core_count(port), _ => {
      http.serve(
        host,
        port,
        http_config,
        request => sign_in(managers, request),
        http.coded_errors,
        add_routes,
        store: database.upkeep(),
      )
    })
  }
}
