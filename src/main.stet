// A relay that lets several recipients download a file while it's still arriving. NOTES.md lists
// what must always hold, and README.md says what makes sure of it.

import cores
import settings
import system
import server/attachments
import server/auth
import server/config
import server/http
import server/rules
import server/saved_state
import ./privacy
import ./receiving
import ./sending
import ./relay
import ./state { database }

// In the file of tokens, those with this role or a higher one may send. Anyone there may receive.
const sender_role = 1

// The shares take the place of the library's quota.
const store_options = saved_state.Options {
  files: attachments.Options { max_bytes_per_owner: system.no_limit },
}

fn add_routes(edit router: http.Router<Text>) {
  sending.add_routes(edit router)
  receiving.add_routes(edit router)
  router.health("/healthz", () => true)
}

fn sign_in(request: http.SignInRequest) -> auth.SignIn<Text> {
  auth.by_token(request.bearer(), settings.Given<config.Tokens>.get())
}

fn main() {
  system.private_file_modes()  // so that this machine's other users can't read the recordings
  host = settings.host("HOST") else "127.0.0.1"
  port = settings.port("PORT") else 8080
  people = config.tokens_from_file(settings.path("TOKENS") else "tokens.txt")
  disk_size = settings.size("DISK", :binary, min: 1, max: 1 << 50, unit: 1) else (1 << 30)
  http_config = http.Config { max_body: 65_536, staff_role: sender_role, logged_params: ["id"] }

  // Check the settings first, since opening the data may upgrade it, and that can't be undone.
  http_config.validate(host)
  with saved_state.Store = database.open(store_options), settings.Given = settings.give(people) {
    database.change(rules.no_caller(), (state, tx) => {
      tx.allow_when_full()
      relay.resume(edit state, disk_size, tx.now)
    })

    cores.each(config.core_count(port), _ => {
      http.serve(
        host,
        port,
        http_config,
        sign_in,
        http.coded_errors,
        add_routes,
        store: database.upkeep(),
      )
    })
  }
}
