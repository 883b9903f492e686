// The work that runs beside the routes, for as long as the server does.
import server/backend
import server/jobs
import ./account_mail
import ./delivery
import ./mailing
import ./state { database }
import ./subscribing

pub fn start(edit router: backend.Router) {
  router.background(() => account_mail.send_codes(database))
  router.background(() => account_mail.send_links(database))
  router.background(() => delivery.send_confirmations())
  router.background(() => delivery.send_issues())

  router.background(() => {
    jobs.when_due(
      database,
      db => db.backlogs.times(it => it.due),
      (db, tx, number) => mailing.queue_batch(edit db, edit tx, number),
    )
  })

  router.background(() => {
    jobs.when_due(database, db => db.requests.times(it => it.forgotten), subscribing.forget_request)
  })
}
