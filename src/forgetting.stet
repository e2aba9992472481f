// A lead clears away the retired combinations of a driver that's no longer tested.
import json { Json }
import time { DayNumber }
import server/http { Request, Response }
import server/verbs { Verbs }
import ./access { Lead }
import ./combination { Combination, Record }
import ./ledger
import ./name { Name }
import ./standing
import ./state { State, database }
import ./waiver { Waiver }

pub fn add_routes(edit router: http.Router<Text>) {
  // Forgetting a full farm that's in many waivers can take longer than the usual 30 s.
  router.with(
    http.Options { time_limit: 10m },
    group => group.write("POST /combinations/forget", forget),
  )
}

data OldDriver is Json { driver: Name }
data Receipt is Json { forgotten: Int }

fn forget(lead: Lead, request: Request, sent: OldDriver) -> Response {
  database.write(request, lead.caller, (state, tx) => {
    forgotten = forget_driver(edit state, sent.driver, ledger.day_of(tx.now))
    http.json_of(200, Receipt { forgotten })
  })
}

// Returns how many it forgot. A retired combination gains no days, so no count needs settling.
pub fn forget_driver(edit state: State, driver: Str, today: DayNumber) -> Int {
  // **What blocks stays the same,** today and on any other day.
  claim every key: Combination, day: DayNumber {
    if (old state).records.row(key) is some(earlier)
        and state.records.row(key) is some(later)
        and standing.is_blocking(old state, key, earlier, day) returns blocked
        and standing.is_blocking(state, key, later, day) returns blocks {
      blocks == blocked
    }
  } by {
    if state.records.row(key) is some(record) and not record.is_retired {
      standing.blocks_alike(old state, state, key, record, day)
    }
  }

  // It forgets all that's retired on the driver, and leaves the others alone.
  claim every key: Combination {
    identical(
      state.records.row(key),
      if is_due(old state, driver, key) {
        marked(old state, key)
      } else {
        (old state).records.row(key)
      },
    )
  }

  claim every key: (Text, Combination) {
    state.holds.row(key)
      == if is_due(old state, driver, key.1) { none } else { (old state).holds.row(key) }
  }

  claim only_withdraws(old state, state, today)

  chosen = retired_on(state, driver)
  if chosen.is_empty() { return 0 }
  for combination in chosen {
    invariant every key: Combination {
      identical(
        state.records.row(key),
        if chosen.has(key) and not _rest.has(key) {
          marked(old state, key)
        } else {
          (old state).records.row(key)
        },
      )
    }

    _ = state.records.update(combination, record => { record.is_forgotten = true })
  }

  places = places_of(state, chosen)
  for at, place in places {
    invariant every key: (Text, Combination) {
      state.holds.row(key) == if places[..at].has(key) { none } else { (old state).holds.row(key) }
    }

    state.holds.remove(place)
  }

  for id in Set.of(places.map(place => place.0)) {
    invariant only_withdraws(old state, state, today)

    if state.holds.count_by(it => it.held_by, id) == 0 and waiver.is_open(state, id, today) {
      _ = state.waivers.update(id, emptied => { emptied.status = :withdrawn })
    }
  }

  chosen.size
}

spec fn is_due(state: State, driver: Str, key: Combination) -> Bool {
  key.driver == driver
    and state.records.row(key) is some(record)
    and record.is_retired
    and not record.is_forgotten
}

spec fn marked(state: State, key: Combination) -> Record? {
  Record { ..try state.records.row(key), is_forgotten: true }
}

// No waiver has changed, except by being withdrawn while it was in force, with nothing left.
spec fn only_withdraws(before: State, after: State, today: DayNumber) -> Bool {
  every id: Text {
    identical(after.waivers.row(id), before.waivers.row(id))
      or (after.holds.rows_with(it => it.held_by, id).size() == 0
        and before.waivers.row(id) is some(was)
        and was.status_on(today) is :open
        and identical(after.waivers.row(id), some(Waiver { ..was, status: :withdrawn })))
  }
}

// The driver's retired combinations, apart from those that are forgotten already.
fn retired_on(state: State, driver: Str) -> Set<Combination> {
  claim every key: Combination { result.has(key) == is_due(state, driver, key) }

  var found = Set<Combination>()
  for row in state.records.all_with_key(it => it.is_retired, true) {
    invariant every key: Combination {
      found.has(key) == (is_due(state, driver, key) and not _rest.rows_left().has(key))
    }

    if row.key().driver == driver and not row.value().is_forgotten { found.add(row.key()) }
  }

  found
}

// Wherever a waiver lists one of these. No index has those that were trimmed or released, so this
// reads every hold.
fn places_of(state: State, chosen: Set<Combination>) -> List<(Text, Combination)> {
  claim every key: (Text, Combination) {
    result.has(key) == (chosen.has(key.1) and state.holds.row(key) is not none)
  }

  var found = List<(Text, Combination)>()
  for row in state.holds.all() {
    invariant every key: (Text, Combination) {
      found.has(key)
        == (chosen.has(key.1)
          and state.holds.row(key) is not none
          and not _rest.rows_left().has(key))
    }

    place = row.key()
    if chosen.has(place.1) { found.push(place) }
  }

  found
}
