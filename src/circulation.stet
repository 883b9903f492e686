// The numbers that editors see about mail. None of them names an address.
import fields
import server/backend { Staff }
import ./lineup
import ./mailing
import ./state { State }

pub data Audience { whole: Int, in_part: Int }

// How many addresses would get the next issue. This is apart from its preview, so that a change in
// it doesn't hold up publishing.
export query audience(_: Staff, db: State) -> Audience {
  (number, followed_up) = (lineup.next_number(db), lineup.follow_ups(db))
  var found = Audience { whole: 0, in_part: 0 }
  for row in db.readers.all() {
    saved = row.value()
    if saved.gets(:every_issue, number) {
      found.whole += 1
    } else if mailing.wants_some(saved, number, followed_up) {
      found.in_part += 1
    }
  }

  found
}

pub data Report { key number: Int, title: Text, sent: Int, waiting: Int, failed: Int, dropped: Int }

pub Report is fields.Fields

// There's one for each issue that had a reader, newest first.
export query reports(_: Staff, db: State) -> List<Report> {
  db.tallies.all().reversed().to_list().map(((number, tally)) => Report {
    number,
    title: db.issues.read(number, it => copy it.title)
      else panic("only a published issue is mailed"),
    sent: tally.sent,
    waiting: tally.waiting(),
    failed: tally.failed,
    dropped: tally.dropped,
  })
}
