// An HTTP service that decides when a small search index should revisit each of its pages.
// NOTES.md lists the rules that must always hold, and README.md says what checks each one.

import cores
import settings
import system
import server/auth
import server/config
import server/http
import server/members
import server/saved_state
import ./accounts
import ./backlog
import ./daily_list
import ./owners
import ./page_routes
import ./site_routes
import ./state { database, keeper_role }

fn add_routes(edit router: http.Router<Text>) {
  accounts.add_routes(edit router)
  backlog.add_routes(edit router)
  daily_list.add_routes(edit router)
  owners.add_routes(edit router)
  page_routes.add_routes(edit router)
  site_routes.add_routes(edit router)
  router.health("/healthz", () => true)
}

fn sign_in(keepers: config.Tokens, request: http.SignInRequest) -> auth.SignIn<Text> {
  if auth.verify_token(request.bearer(), keepers) is some(proof) {
    return auth.by_proof(proof, keeper_role)
  }

  members.identify_caller(request, database.members())
}

fn main() {
  system.private_file_modes()  // so that this machine's other users can't read what it saves
  host = settings.host("HOST") else "127.0.0.1"
  port = settings.port("PORT") else 8080
  keepers = config.tokens_from_env("KEEPER_TOKENS")
  http_config = http.Config { max_body: 65_536, staff_role: keeper_role }

  // Check the settings first, since opening the data may upgrade it, and that can't be undone.
  http_config.validate(host)
  with saved_state.Store = database.open(saved_state.Options { members: accounts.options }) {
    cores.each(config.core_count(port), _ => {
      http.serve(
        host,
        port,
        http_config,
        request => sign_in(keepers, request),
        http.coded_errors,
        add_routes,
        store: database.upkeep(),
      )
    })
  }
}
