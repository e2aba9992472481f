// What blocks today's build, and what will block the next release.
import error
import json { Json }
import time { Date, DayNumber }
import server/http { Request, SignedIn }
import server/verbs { Verbs }
import ./access
import ./combination { Combination }
import ./ledger { day_of }
import ./milestones
import ./paging { PageSize }
import ./standing { Standing }
import ./state { State, database }

pub fn add_routes(edit router: http.Router<Text>) {
  router.with(access.people_and_machines, group => {
    group.read("GET /blockers/today", for_today)
    group.read("GET /blockers/release", for_release)
  })
}

data Wanted is http.Query { from: Text = "", limit: PageSize = paging.usual_size }

// The counts are of the whole list, and `items` is one page of it.
data BlockerList {
  release: Text?,
  date: Date,
  is_blocked: Bool,
  blocking: Int,
  excused: Int,
  items: List<Standing>,
  next: Text?,
}

BlockerList is Json { writes_null = true }

fn for_today(_: SignedIn<Text>, request: Request, wanted: Wanted) -> BlockerList {
  today = day_of(Clock.now())
  database.read(request, state => blockers_on(state, today, wanted))
}

fn for_release(_: SignedIn<Text>, request: Request, wanted: Wanted) -> BlockerList {
  today = day_of(Clock.now())
  database.read(request, state => {
    (name, release) = milestones.next_release(state, today)
      else fail error.conflict("no release is planned", code: "no_release")
    BlockerList { ..blockers_on(state, release.date.day_number(), wanted), release: name }
  })
}

spec fn blocks(state: State, key: Combination, day: DayNumber) -> Bool {
  state.records.row(key) is some(record) and standing.blocks(state, key, record, day)
}

fn blockers_on(state: State, day: DayNumber, wanted: Wanted) -> BlockerList {
  // **A build is blocked exactly when some combination blocks it,** whichever page is asked for.
  claim result.is_blocked == any key: Combination { blocks(state, key, day) }

  var blocking = 0, excused = 0
  for row in state.records.all_with_key(it => it.is_failing, true) {
    invariant every key: Combination {
      if blocks(state, key, day) { blocking > 0 or _rest.rows_left().has(key) }
    }

    invariant blocking == 0 or any key: Combination { blocks(state, key, day) }

    if standing.is_blocking(state, row.key(), row.value(), day) {
      blocking += 1
    } else {
      excused += 1
    }
  }

  failing = state.records.all_with_key(it => it.is_failing, true)
  page = failing.page(wanted.from, wanted.limit, (combination, record) => {
    if not standing.is_blocking(state, combination, record, day) { return none }
    some(standing.of(state, combination, record, day))
  })

  BlockerList {
    release: none,
    date: Date.from_day_number(day),
    is_blocked: blocking > 0,
    blocking,
    excused,
    items: page.items,
    next: page.next,
  }
}
