// Programmers request and manage waivers here.
import error
import format
import json { Json }
import time { Date, DayNumber }
import server/http { Created, Request, Response, SignedIn }
import server/jobs
import server/saved_state { Tx }
import server/verbs { Verbs }
import ./access
import ./ledger { day_of }
import ./paging { Page, PageSize }
import ./policy { Score }
import ./standing { Standing }
import ./state { State, database }
import ./terms { Terms }
import ./until { Until }
import ./waiver { Choice, Hold, Status, Title, Waiver }

pub fn add_routes(edit router: http.Router<Text>) {
  router.read("GET /waivers", list)
  router.read("GET /waivers/:id", show)

  // allow(mass-assignment): a Combination is only a key, and the sender chooses all of it.
  router.write("POST /waivers", create)

  // allow(mass-assignment): as above.
  router.write("POST /waivers/:id/split", split)
  router.write("PATCH /waivers/:id", rename)
  router.write("DELETE /waivers/:id", withdraw)

  router.background(() => {
    jobs.when_due(database, state => state.waivers.times(it => it.expires), waiver.expire)
  })
}

data Entry is Json { hold: Hold, standing: format.Flat<Standing> }

data WaiverView is Json {
  id: Text,
  title: Text,
  owner: Text,
  status: Status,
  limit: Score,
  expires_on: Date,
  milestone: Text?,
  allowed_days: Int,
  split_from: Text?,
  combinations: List<Entry>? = none,  // Lists and renames leave these out.
}

fn summary(id: Str, row: Waiver, today: DayNumber) -> WaiverView {
  WaiverView {
    id,
    title: row.title,
    owner: row.owner,
    status: row.status_on(today),
    limit: row.terms.limit,
    expires_on: Date.from_day_number(row.terms.expires_on),
    milestone: row.milestone,
    allowed_days: row.terms.allowance,
    split_from: row.split_from,
  }
}

fn details(state: State, id: Str, today: DayNumber) -> WaiverView {
  row = error.found(state.waivers.get(id))
  entries = state.holds.all().under(id).to_list().map((((_, combination), hold)) => {
    record = ledger.record_of(state, combination)
    Entry { hold, standing: format.Flat { value: standing.of(state, combination, record, today) } }
  })

  WaiverView { ..summary(id, row, today), combinations: entries }
}

data Search is http.Query { status: Status?, from: Text = "", limit: PageSize = paging.usual_size }

fn list(_: SignedIn<Text>, request: Request, search: Search) -> Page<WaiverView> {
  today = day_of(Clock.now())
  database.read(request, state => {
    page = state.waivers.all().page(search.from, search.limit, (id, row) => {
      is_wanted = search.status is none or search.status == row.status_on(today)
      if is_wanted { some(summary(id, row, today)) } else { none }
    })

    Page { items: page.items, next: page.next }
  })
}

fn show(_: SignedIn<Text>, request: Request, id: Str) -> WaiverView {
  today = day_of(Clock.now())
  database.read(request, state => details(state, id, today))
}

data NewWaiver is Json { title: Title, limit: Score, until: Until, combinations: Choice }

fn create(caller: SignedIn<Text>, request: Request, new: NewWaiver) -> Response {
  database.write(request, caller, (state, tx) => {
    (id, today) = (tx.new_id(), day_of(tx.now))
    expires_on = new.until.expiry(state, today)
    terms = Terms { limit: new.limit, expires_on, allowance: state.policy.free_days }
    row = Waiver {
      title: new.title,
      owner: tx.user_id,
      terms,
      milestone: new.until.milestone_name(),
    }

    waiver.open(edit state, id, row, new.combinations, today)
    Created(details(state, id, today)).respond()
  })
}

// Fails unless the waiver is in force, and the caller may change it.
pub fn find_to_manage(state: State, tx: Tx, id: Str) -> Waiver {
  row = waiver.find_open(state, id, day_of(tx.now))
  if not access.may_manage(tx, row.owner) {
    fail error.forbidden("only its owner or a lead may change a waiver", code: "not_owner")
  }

  row
}

fn withdraw(caller: SignedIn<Text>, request: Request, id: Str) -> Response {
  database.write(request, caller, (state, tx) => {
    _ = find_to_manage(state, tx, id)
    waiver.close(edit state, id, :withdrawn, day_of(tx.now))
    http.empty(204)
  })
}

data NewTitle is Json { title: Title }

fn rename(caller: SignedIn<Text>, request: Request, id: Str, new: NewTitle) -> Response {
  database.write(request, caller, (state, tx) => {
    renamed = Waiver { ..find_to_manage(state, tx, id), title: new.title }
    state.waivers.put(id, renamed)
    http.json_of(200, summary(id, renamed, day_of(tx.now)))
  })
}

data Part is Json { title: Title, combinations: Choice }

fn split(caller: SignedIn<Text>, request: Request, id: Str, part: Part) -> Response {
  database.write(request, caller, (state, tx) => {
    _ = find_to_manage(state, tx, id)
    new_id = tx.new_id()
    waiver.split(edit state, id, new_id, part.title, part.combinations)
    Created(details(state, new_id, day_of(tx.now))).respond()
  })
}
