// A lead clears away the retired combinations of a driver that's no longer tested.
import json { Json }
import time { DayNumber }
import server/http { Request, Response }
import server/verbs { Verbs }
import ./access { Lead }
import ./combination { Combination }
import ./ledger
import ./name { Name }
import ./state { State, database }
import ./waiver

pub fn add_routes(edit router: http.Router<Text>) {
  // Forgetting a full farm that's in many waivers can take longer than the usual 30 s.
  router.with(
    http.Options { time_limit: 10m },
    group => group.write("POST /combinations/forget", forget),
  )
}

data OldDriver is Json { driver: Name }
data Receipt is Json { forgotten: Int }

fn forget(lead: Lead, request: Request, sent: OldDriver) -> Response {
  database.write(request, lead.caller, (state, tx) => {
    forgotten = forget_driver(edit state, sent.driver, ledger.day_of(tx.now))
    http.json_of(200, Receipt { forgotten })
  })
}

// Returns how many it forgot. A retired combination gains no days, so no count needs settling.
pub fn forget_driver(edit state: State, driver: Str, today: DayNumber) -> Int {
  chosen = retired_on(state, driver)
  if chosen.is_empty() { return 0 }
  for combination in chosen {
    _ = state.records.update(combination, record => { record.is_forgotten = true })
  }

  places = places_of(state, chosen)
  for place in places { state.holds.remove(place) }
  for id in Set.of(places.map(place => place.0)) {
    if state.holds.count_by(it => it.held_by, id) == 0 and waiver.is_open(state, id, today) {
      _ = state.waivers.update(id, emptied => { emptied.status = :withdrawn })
    }
  }

  chosen.size
}

// The driver's retired combinations, apart from those that are forgotten already.
fn retired_on(state: State, driver: Str) -> Set<Combination> {
  var found = Set<Combination>()
  for row in state.records.all_with_key(it => it.is_retired, true) {
    if row.key().driver == driver and not row.value().is_forgotten { found.add(row.key()) }
  }

  found
}

// Wherever a waiver lists one of these. No index has those that were trimmed or released, so this
// reads every hold.
fn places_of(state: State, chosen: Set<Combination>) -> List<(Text, Combination)> {
  var found = List<(Text, Combination)>()
  for row in state.holds.all() {
    key = row.key()
    if chosen.has(key.1) { found.push(key) }
  }

  found
}
