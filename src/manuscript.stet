// What the editors have chosen and written for the next issue. Follow-ups aren't listed here, but
// are worked out afresh each time (lineup.stet), so none can be dropped or arrive unnoticed.
import ./issue { Introduction, Line }
import ./state { Title }

pub data Heading { title: Title, introduction: Introduction }
pub data Wording { headline: Title, line: Line }

// `outcomes_seen` is the thread's `outcome_steps` when this was saved.
pub data WriteUp { wording: Wording, outcomes_seen: Int }

// Threads' ids, in the editor's order. None is there twice.
pub type Picks = List<Text>
  where every later in 0..it.size {
    every earlier in 0..later { it[earlier] != it[later] }
  }

pub data Manuscript {
  heading: Heading? = none,
  picks: Picks = [],
  write_ups: Map<Text, WriteUp> = Map(),  // by the thread's id
}
