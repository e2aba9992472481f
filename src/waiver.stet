// Waivers, and the combinations that they hold.
import error
import json { Json }
import time { DayNumber }
import server/store
import ./combination { Combination }
import ./ledger
import ./state { State }
import ./terms { Terms }

const max_open_waivers = 5_000
const max_overlap = 10

pub type Title = Text where 1 <= it.char_count() <= 200
pub type Choice = List<Combination> where 1 <= it.size <= 1_000

pub type Status = open | expired
pub Status is Json

pub data Waiver { title: Title, owner: Text, terms: Terms, status: Status = :open }

// A waiver ends when its day comes, even if that hasn't been saved yet.
pub fn Waiver.status_on(self, day: DayNumber) -> Status {
  if @status is :open and day >= @terms.expires_on { :expired } else { @status }
}

pub data WaiverIndexes { status: store.Index<Text> }

pub WaiverIndexes is store.Indexes<Text, Waiver> {
  fn add_keys(edit self, _id: Text, waiver: Waiver) { @status.add(waiver.status.name) }
}

// One combination's place in one waiver. It's released when the waiver ends.
pub type Hold = held | released
pub Hold is Json

pub data HoldIndexes { held: store.Index<Combination> }

pub HoldIndexes is store.Indexes<(Text, Combination), Hold> {
  fn add_keys(edit self, key: (Text, Combination), hold: Hold) {
    if hold is :held { @held.add(key.1) }
  }
}

pub fn open(edit state: State, id: Str, waiver: Waiver, chosen: [Combination], today: DayNumber) {
  insert(edit state, id, waiver)
  for at, combination in chosen {
    if not state.records.has(combination) {
      fail error.conflict("no build has reported combinations[{at}]", code: "unknown_combination")
    }

    ledger.settle(edit state, combination, today)
    state.holds.put((id, combination), :held)
    if state.holds.count_by(it => it.held, combination) > max_overlap {
      fail error.conflict("combinations[{at}] is in {max_overlap} waivers already", code: "quota")
    }
  }
}

fn insert(edit state: State, id: Str, waiver: Waiver) {
  if state.waivers.count_by(it => it.status, Status.open.name) >= max_open_waivers {
    fail error.conflict("there may be {max_open_waivers} open waivers at most", code: "quota")
  }

  state.waivers.insert(id, waiver)
}
