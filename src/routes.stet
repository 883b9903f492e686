// The server's routes.
import server/backend
import server/http
import ./account
import ./circulation
import ./desk
import ./digest
import ./drafting
import ./forum
import ./outcomes
import ./people
import ./posts
import ./publishing
import ./reset
import ./state { database }
import ./stopping
import ./subscribing
import ./suggestions
import ./takedowns
import ./threads

pub fn config() -> http.Config {
  http.Config {
    logged_params: ["id"],  // The log shows each mutation's id, so it mustn't be a secret.
  }
}

// A file's add_routes serves its queries and mutations.
pub fn add(edit router: backend.Router) {
  account.add_routes(edit router)
  circulation.add_routes(edit router)
  desk.add_routes(edit router)
  digest.add_routes(edit router)
  drafting.add_routes(edit router)
  forum.add_routes(edit router)
  outcomes.add_routes(edit router)
  people.add_routes(edit router)
  posts.add_routes(edit router)
  publishing.add_routes(edit router)
  reset.add_routes(edit router)
  stopping.add_routes(edit router)
  subscribing.add_routes(edit router)
  suggestions.add_routes(edit router)
  takedowns.add_routes(edit router)
  threads.add_routes(edit router)
  stopping.add_one_click(edit router)
  backend.add_sign_out(edit router, database)
}

// Says who sent each request.
pub fn identify(request: backend.Credentials) -> backend.Identity {
  backend.identify(request, database.members())
}
