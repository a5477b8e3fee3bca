// An HTTP service that despikes and bin-averages CTD casts. Any number of copies can share the
// database. NOTES.md lists the rules that must always hold.

import cores
import settings
import system
import server/account
import server/api_keys_sql
import server/config
import server/db { Db }
import server/http
import server/session
import server/session_sql
import ./access
import ./casts
import ./corrections
import ./cruises
import ./database
import ./downloads
import ./labs { SetupCode }
import ./people
import ./reprocessing
import ./sessions
import ./trims
import ./uploads
import ./vessels

// An invitation or a key outlasts the session that makes it, so a stolen session alone mustn't be
// enough. These two each claim that they check the password first.
claim never uses access.Manager.invitations except [people.invite]
claim never uses api_keys_sql.add except [vessels.add_key]

fn add_routes(edit router: http.Router<Text>) {
  // A repeated write is recognized by the names in it, or does no harm.
  router.ignore_idempotency_keys()
  labs.add_routes(edit router)
  sessions.add_routes(edit router)
  people.add_routes(edit router)
  vessels.add_routes(edit router)
  cruises.add_routes(edit router)
  uploads.add_routes(edit router)
  casts.add_routes(edit router)
  trims.add_routes(edit router)
  corrections.add_routes(edit router)
  downloads.add_routes(edit router)
  reprocessing.add_routes(edit router)
  router.health("/healthz", () => true)
}

fn read_setup_code() -> SetupCode {
  code = settings.secret("SETUP_CODE") else fail config.invalid("SETUP_CODE", "it isn't set")
  if code.expose().size < 16 {
    fail config.invalid("SETUP_CODE", "it's under 16 bytes, so it could be guessed")
  }

  SetupCode(code.expose())
}

// HOSTS lists the names that the server answers to, and DATABASE_URL names the database.
pub fn main() {
  system.private_file_modes()
  host = settings.host("HOST") else "127.0.0.1"
  port = settings.port("PORT") else 8080
  setup_code = read_setup_code()
  http_config = http.Config { max_body: 65_536 }
  account.reserve_hash_memory()
  session.bearer_only()

  // Check the settings first, since a migration can't be undone.
  http_config.validate(host)

  // A write to a lab's rows locks the lab first, so they take turns, and a large upload never has
  // to be run again.
  var opened = db.open_from_settings(db.all_read_committed())
  opened.migrate<database.Migrations>()

  cores.each(config.core_count(port), _ => {
    with Db = opened,
        session.Sessions = session_sql.in_db(),
        settings.Given = settings.give(setup_code) {
      http.serve(host, port, http_config, access.sign_in, http.json_errors, add_routes)
    }
  })
}
