// What the editors have chosen and written for the next issue. Follow-ups aren't listed here, but
// are worked out afresh each time (lineup.stet), so none can be dropped or arrive unnoticed.
import server/store
import ./issue { Introduction, Line }
import ./state { Title }

pub data Heading { title: Title, introduction: Introduction }
pub data Wording { headline: Title, line: Line }

// `outcome_steps` is the thread's when this was saved.
pub data WriteUp { wording: Wording, outcome_steps: Int }

pub WriteUp is store.Row { outcome_steps as "outcomes_seen" }

// Threads' ids, in the editor's order. None is there twice.
pub type Picks = List<Text>
  where every later in 0..it.size {
    every earlier in 0..later { it[earlier] != it[later] }
  }

pub data Manuscript {
  heading: Heading? = none,
  picks: Picks = [],
  write_ups: Map<Text, WriteUp> = Map(),  // by the thread's id
}
