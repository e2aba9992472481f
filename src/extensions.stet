// A request for more time, which a lead approves or denies. Approval moves the waiver's end, and
// gives it the policy's `max_days` in place of `free_days`.
import error
import json { Json }
import time { DayNumber }
import server/http { Created, Request, Response, SignedIn }
import server/store
import server/verbs { Verbs }
import ./access { Lead }
import ./ledger { day_of }
import ./paging { Page, PageSize }
import ./state { State, database }
import ./terms { Terms }
import ./until { Until }
import ./waiver { Waiver }
import ./waiver_routes

pub type Reason = Text where 1 <= it.char_count() <= 2_000
pub type Decision = pending | approved(lead: Text) | denied(lead: Text)

pub data Extension {
  waiver: Text,
  until: Until,
  reason: Reason,
  requested_by: Text,
  decision: Decision = :pending,
}

pub data ExtensionIndexes { pending_for: store.Index<Text> }

pub ExtensionIndexes is store.Indexes<Text, Extension> {
  fn add_keys(edit self, _id: Text, extension: Extension) {
    if extension.decision is :pending { @pending_for.add_unique(extension.waiver) }
  }
}

pub fn add_routes(edit router: http.Router<Text>) {
  router.read("GET /extensions", list)
  router.write("POST /waivers/:id/extensions", ask)
  router.write("POST /extensions/:id/approve", approve)
  router.write("POST /extensions/:id/deny", deny)
}

// A request lapses if its waiver ends before anyone decides.
type Status = pending | approved | denied | lapsed

data ExtensionView is Json {
  id: Text,
  waiver: Text,
  until: Until,
  reason: Text,
  requested_by: Text,
  status: Status,
  decided_by: Text?,
}

fn Extension.view(self, id: Str, state: State, today: DayNumber) -> ExtensionView {
  (status, decided_by): (Status, Text?) = match @decision {
    :pending => (if waiver.is_open(state, @waiver, today) { :pending } else { :lapsed }, none)
    :approved(lead) => (:approved, lead)
    :denied(lead) => (:denied, lead)
  }

  ExtensionView {
    id,
    waiver: @waiver,
    until: @until,
    reason: @reason,
    requested_by: @requested_by,
    status,
    decided_by,
  }
}

data Search is http.Query { status: Status?, from: Text = "", limit: PageSize = paging.usual_size }

fn list(_: SignedIn<Text>, request: Request, search: Search) -> Page<ExtensionView> {
  today = day_of(Clock.now())
  database.read(request, state => {
    page = state.extensions.all().page(search.from, search.limit, (id, extension) => {
      view = extension.view(id, state, today)
      if search.status is none or search.status == view.status { some(view) } else { none }
    })

    Page { items: page.items, next: page.next }
  })
}

// The same end is allowed, for a waiver that only lacks days.
fn new_expiry(state: State, current: Waiver, until: Until, today: DayNumber) -> DayNumber {
  expiry = until.expiry(state, today)
  if expiry < current.terms.expires_on {
    fail error.conflict("an extension can't end before the waiver does", code: "ends_sooner")
  }

  expiry
}

data NewExtension is Json { until: Until, reason: Reason }

fn ask(caller: SignedIn<Text>, request: Request, id: Str, new: NewExtension) -> Response {
  database.write(request, caller, (state, tx) => {
    (new_id, today) = (tx.new_id(), day_of(tx.now))
    _ = new_expiry(state, waiver_routes.find_to_manage(state, tx, id), new.until, today)
    extension = Extension {
      waiver: id,
      until: new.until,
      reason: new.reason,
      requested_by: tx.user_id,
    }

    if state.extensions.has_conflict(new_id, extension) {
      fail error.conflict("another extension is waiting for a lead", code: "already_pending")
    }

    state.extensions.insert(new_id, extension)
    Created(extension.view(new_id, state, today)).respond()
  })
}

fn decide(edit state: State, id: Str, decision: Decision) -> Extension {
  var extension = error.found(state.extensions.get(id))
  if extension.decision is not :pending {
    fail error.conflict("a lead has decided already", code: "already_decided")
  }

  extension.decision = decision
  state.extensions.put(id, extension)
  extension
}

fn approve(lead: Lead, request: Request, id: Str) -> Response {
  database.write(request, lead.caller, (state, tx) => {
    today = day_of(tx.now)
    extension = decide(edit state, id, :approved(tx.user_id))
    if not access.may_approve(tx, extension.requested_by) {
      fail error.forbidden("another lead has to approve this", code: "own_extension")
    }

    current = waiver.find_open(state, extension.waiver, today)
    expires_on = new_expiry(state, current, extension.until, today)
    ledger.settle(edit state, waiver.held_by(state, extension.waiver), today)
    state.waivers.put(extension.waiver, Waiver {
      ..current,
      terms: Terms { ..current.terms, expires_on, allowance: state.policy.max_days },
      milestone: extension.until.milestone_name(),
    })

    http.json_of(200, extension.view(id, state, today))
  })
}

fn deny(lead: Lead, request: Request, id: Str) -> Response {
  database.write(request, lead.caller, (state, tx) => {
    today = day_of(tx.now)
    extension = decide(edit state, id, :denied(tx.user_id))
    _ = waiver.find_open(state, extension.waiver, today)
    http.json_of(200, extension.view(id, state, today))
  })
}
