// A discussion service that gives each reader posts in forms that they can use. NOTES.md lists what
// must always hold, and README.md says what checks each of those rules.

import cores
import error
import settings
import system
import server/auth
import server/config
import server/http
import server/members
import server/saved_state
import ./accounts { JoinCode }
import ./alternatives
import ./media
import ./profile
import ./queue
import ./read_marks
import ./state { admin_role, database }
import ./subtitles
import ./threads

fn add_routes(edit router: http.Router<Text>) {
  accounts.add_routes(edit router)
  profile.add_routes(edit router)
  media.add_routes(edit router)
  threads.add_routes(edit router)
  alternatives.add_routes(edit router)
  subtitles.add_routes(edit router)
  read_marks.add_routes(edit router)
  queue.add_routes(edit router)
  router.health("/healthz", () => true)
}

fn sign_in(request: http.SignInRequest) -> auth.SignIn<Text> {
  members.identify_caller(request, database.members())
}

// HOSTS lists the names that the server answers to, and DATA is the folder for its data.
pub fn main() {
  system.private_file_modes()  // so that this machine's other users can't read what it saves
  host = settings.host("HOST") else "127.0.0.1"
  port = settings.port("PORT") else 8080
  secret = settings.secret("JOIN_CODE") else fail error.other("JOIN_CODE isn't set")
  http_config = http.Config { staff_role: admin_role }

  // Check the settings first, since opening the data may upgrade it, and that can't be undone.
  http_config.validate(host)
  with saved_state.Store = database.open(saved_state.Options { files: media.quota }),
      settings.Given = settings.give(JoinCode { secret }) {
    members.add_admin_from_env("ADMIN_NAME", "ADMIN_PASSWORD", database, admin_role)
    cores.each(config.core_count(port), _ => {
      http.serve(
        host,
        port,
        http_config,
        sign_in,
        http.coded_errors,
        add_routes,
        store: database.upkeep(),
      )
    })
  }
}
