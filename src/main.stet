// A preservation store: it keeps originals and their converted copies, and plans conversions away
// from obsolete formats. NOTES.md lists the rules that must always hold.

import cores
import settings
import system
import server/attachments
import server/auth
import server/config
import server/http
import server/members
import server/saved_state
import ./access { Role }
import ./accounts
import ./catalog_routes
import ./curation
import ./damage { Reports, UnsavedReports }
import ./reading
import ./repairs
import ./state { database }
import ./uploads
import ./withdrawals

fn add_routes(edit router: http.Router<Text>) {
  accounts.add_routes(edit router)
  catalog_routes.add_routes(edit router)
  uploads.add_routes(edit router)
  reading.add_routes(edit router)
  curation.add_routes(edit router)
  withdrawals.add_routes(edit router)
  damage.add_routes(edit router)
  repairs.add_routes(edit router)
  router.health("/healthz", () => true)
}

fn sign_in(request: http.SignInRequest) -> auth.SignIn<Text> {
  members.identify_caller(request, database.members())
}

fn main() { serve(uploads.quota) }

// The quota is a parameter so that a test can reach it.
pub fn serve(quota: attachments.Options) {
  system.private_file_modes()  // so that this machine's other users can't read what it saves
  host = settings.host("HOST") else "127.0.0.1"
  port = settings.port("PORT") else 8080
  http_config = http.Config {
    max_body: 65_536,
    staff_role: access.curator_rank,
    logged_params: ["id", "name"],
  }

  // Check the settings first, since opening the data may upgrade it, and that can't be undone.
  http_config.validate(host)
  with saved_state.Store = database.open(saved_state.Options { files: quota }),
      Reports = UnsavedReports.new() {
    members.add_admin_from_env("CURATOR_NAME", "CURATOR_PASSWORD", database, Role.head_curator.rank)
    cores.each(config.core_count(port), _ => {
      http.serve(
        host,
        port,
        http_config,
        sign_in,
        http.coded_errors,
        add_routes,
        store: database.upkeep(),
      )
    })
  }
}
