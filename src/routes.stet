// The server's routes.
import server/backend
import server/http
import server/jobs
import ./account
import ./account_mail
import ./circulation
import ./delivery
import ./desk
import ./digest
import ./drafting
import ./forum
import ./mailing
import ./outcomes
import ./people
import ./posts
import ./publishing
import ./reset
import ./state { database }
import ./stopping
import ./subscribing
import ./suggestions
import ./takedowns
import ./threads

// To keep one user from filling the server, add `calls_per_tenant` (`stet doc OVERLOAD`).
pub fn config() -> http.Config {
  http.Config {
    logged_params: ["id"],  // The log shows each mutation's id, so it mustn't be a secret.
  }
}

// A file's add_routes serves its queries and mutations.
pub fn add(edit router: backend.Router) {
  account.add_routes(edit router)
  circulation.add_routes(edit router)
  desk.add_routes(edit router)
  digest.add_routes(edit router)
  drafting.add_routes(edit router)
  forum.add_routes(edit router)
  outcomes.add_routes(edit router)
  people.add_routes(edit router)
  posts.add_routes(edit router)
  publishing.add_routes(edit router)
  reset.add_routes(edit router)
  stopping.add_routes(edit router)
  subscribing.add_routes(edit router)
  suggestions.add_routes(edit router)
  takedowns.add_routes(edit router)
  threads.add_routes(edit router)
  stopping.add_one_click(edit router)
  backend.add_sign_out(edit router, database)
  router.background(() => account_mail.send_codes(database))
  router.background(() => account_mail.send_links(database))
  router.background(() => delivery.send_confirmations())
  router.background(() => delivery.send_issues())
  router.background(() => {
    jobs.when_due(
      database,
      db => db.backlogs.times(it => it.due),
      (db, tx, number) => mailing.queue_batch(edit db, edit tx, number),
    )
  })

  router.background(() => {
    jobs.when_due(database, db => db.requests.times(it => it.forgotten), subscribing.forget_request)
  })
}

// Says who sent each request.
pub fn identify(request: backend.Credentials) -> backend.Identity {
  backend.identify(request, database.members())
}
