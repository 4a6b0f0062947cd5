// An HTTP service that turns changed interface messages into translation jobs. NOTES.md lists the
// rules that must always hold.
import cores
import settings
import system
import server/auth
import server/config
import server/http
import server/members
import server/saved_state
import ./accounts
import ./answers
import ./catalogs
import ./glossary
import ./languages
import ./people
import ./privacy
import ./replacements
import ./state { admin_role, database }
import ./translating

// So a saved catalog stays as it was last submitted, until it's deleted.
claim never uses state.State.put_catalog except [catalogs.submit]
claim never uses state.State.remove_catalog except [catalogs.delete]

// A request that fetches a catalog is sent just what was put together for it, as JSON.
claim before http.route_answers(_, _, answer) inside http.run_route {
  every catalogs.fetch(_, _, _, _, _) returned fetched {
    answer is not :passed(reply) or identical(reply, http.json_of(200, fetched))
  }
}

fn add_routes(edit router: http.Router<Text>) {
  accounts.add_routes(edit router)
  languages.add_routes(edit router)
  glossary.add_routes(edit router)
  people.add_routes(edit router)
  catalogs.add_routes(edit router)
  translating.add_routes(edit router)
  answers.add_routes(edit router)
  replacements.add_routes(edit router)
  router.health("/healthz", () => true)
}

fn sign_in(request: http.SignInRequest) -> auth.SignIn<Text> {
  members.identify_caller(request, database.members())
}

fn main() {
  system.private_file_modes()  // so that this machine's other users can't read what it saves
  host = settings.host("HOST") else "127.0.0.1"
  port = settings.port("PORT") else 8080
  http_config = http.Config {
    max_body: 65_536,
    staff_role: admin_role,
    logged_params: ["id", "language", "name", "team"],
  }

  // Check the settings first, since opening the data may upgrade it, and that can't be undone.
  http_config.validate(host)
  with saved_state.Store = database.open() {
    members.add_admin_from_env("ADMIN_NAME", "ADMIN_PASSWORD", database, role: admin_role)
    cores.each(config.core_count(port), _ => {
      http.serve(
        host,
        port,
        http_config,
        sign_in,
        http.coded_errors,
        add_routes,
        store: database.upkeep(),
      )
    })
  }
}
