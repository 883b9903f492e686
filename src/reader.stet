// What's saved about people who get the digest by mail. They have an address, and no account.
import codec
import sha256
import server/store

pub type Topic = every_issue | story(thread_id: Text)

// An address has one of these for as long as it gets anything, or has a request.
pub data Reader {
  stop_code: Text,
  since: Map<Topic, Int> = Map(),  // what it has confirmed, and the first issue that each is for
}

pub fn Reader.gets(self, topic: Topic, number: Int) -> Bool {
  @since.get(topic) is some(first) and first <= number
}

pub data ReaderIndexes { stop_key: store.Index<Text>, story: store.Index<Text> }

pub ReaderIndexes is store.Indexes<Text, Reader> {
  fn add_keys(edit self, _address: Text, saved: Reader) {
    @stop_key.add_unique(key_of(saved.stop_code))
    for topic, _ in saved.since {
      if topic is :story(id) { @story.add(id) }
    }
  }
}

// A request outlasts its link, since it still counts toward its address's limit.
pub data Request {
  address: Text,
  topic: Topic,
  code: Text,
  expires: Moment,
  counts_until: Moment,
  is_open: Bool = true,  // false once it has been confirmed or canceled
}

pub fn Request.is_waiting(self, now: Moment) -> Bool { @is_open and now < @expires }

pub data RequestIndexes {
  address: store.Index<Text>,
  open_until: store.Index<Moment>,
  forgotten: store.Due,
}

pub RequestIndexes is store.Indexes<Text, Request> {
  fn add_keys(edit self, _key: Text, request: Request) {
    @address.add(request.address)
    if request.is_open { @open_until.add(request.expires) }
    @forgotten.add(request.counts_until)
  }
}

// The part of an issue's mail that has yet to be put in the outbox. That's a mail for each address,
// starting at `from`, that wants some of the issue. Nothing that's confirmed later can add to it.
pub data Backlog {
  from: Text = "",  // "" sorts before every address, so a new backlog has them all
  due: Moment,      // when its next batch is queued
}

pub data BacklogIndexes { due: store.Due }

pub BacklogIndexes is store.Indexes<Int, Backlog> {
  fn add_keys(edit self, _number: Int, backlog: Backlog) { @due.add(backlog.due) }
}

pub type Fate = sent | failed | dropped

// What has become of an issue's mail. The rest of the total is in its backlog or the outbox.
pub data Tally { total: Int, sent: Int = 0, failed: Int = 0, dropped: Int = 0 }

pub Tally is store.Row { total as "owed" }

pub fn Tally.waiting(self) -> Int { @total - @sent - @failed - @dropped }

pub fn new_code() -> Text { codec.hex(Random.bytes(16)) }

// Rows are found by a code's hash, so the time that a search takes gives none of the code away.
pub fn key_of(code: Str) -> Text { codec.hex(sha256.sha256(code)) }
