// The routes by which a reader says which forms they accept.
import json { Json }
import server/http { Request, Response, SignedIn }
import server/verbs { Verbs }
import ./forms { Forms }
import ./state { database }

pub fn add_routes(edit router: http.Router<Text>) {
  router.read("GET /me/forms", show)
  router.write("PUT /me/forms", set)
}

data Profile is Json { accepts: Forms }

fn show(caller: SignedIn<Text>) -> Profile {
  Profile { accepts: database.state().own_forms(caller) }
}

fn set(caller: SignedIn<Text>, request: Request, profile: Profile) -> Response {
  database.write(request, caller, (state, tx) => {
    state.set_forms(tx, profile.accepts)
    http.empty(204)
  })
}
