// Signing up, logging in and leaving.
import error
import settings
import sha256
import server/account
import server/http { Anyone, NoLimit, Request, Response, SignedIn, Staff }
import server/members
import server/rate
import server/verbs { Verbs }
import ./state { database, State }

// The secret that the studio gives its people. Every member can read every thread.
pub data JoinCode { secret: settings.Secret }

pub fn add_routes(edit router: http.Router<Text>) {
  router.write("POST /logout", log_out)
  router.write("DELETE /members/:name", remove)

  // These hash a password, so they get a longer time limit.
  router.with(members.slow, group => {
    group.write("POST /join", join)
    group.write("POST /login", log_in)
    group.write("DELETE /me", leave)
  })

  database.background(
    edit router,
    operator => members.clean_up_removed(operator, database, State.remove_member),
  )
}

// This slows down anyone who guesses at the code.
type JoinAttempts {}
JoinAttempts is http.Limit { rate = rate.Rate { name: "join_attempts", n: 600, per: 1h } }

fn join(_: Anyone<JoinAttempts>, request: Request) -> Response {
  code = settings.Given<JoinCode>.get().secret.expose()
  if not sha256.constant_time_eq(account.text_in(request, "code"), code) {
    fail error.forbidden("That isn't the studio's join code.", code: "wrong_code")
  }

  members.sign_up_by_name(request, database)
}

// server/members limits this itself.
fn log_in(_: Anyone<NoLimit>, request: Request) -> Response {
  members.log_in_by_name(request, database)
}

fn log_out(caller: SignedIn<Text>, request: Request) -> Response {
  members.log_out(request, caller, database)
}

// Ten minutes after logging in, a member has to send their password to do this.
fn leave(caller: SignedIn<Text>, request: Request) -> Response {
  password = account.password_if_sent(request)
  members.delete_account(request, caller, password, database, password_grace: 600s)
}

// Someone who has left the studio mustn't keep reading, or count as a reader in the queue.
fn remove(admin: Staff<Text>, request: Request, name: Str) -> Response {
  database.write(request, admin, (_, tx) => {
    member = error.found(tx.members.any_by_name(name))
    members.remove_account(edit tx, member.id, members.as_staff(admin), database)
    http.empty(204)
  })
}
