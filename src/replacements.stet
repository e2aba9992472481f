// A lead says here that a driver has been updated, or that a scene has a new name.
import error
import json { Json }
import server/http { Created, Request, Response, SignedIn }
import server/store
import server/verbs { Verbs }
import ./access { Lead }
import ./combination { Combination }
import ./ledger { day_of }
import ./name { Name }
import ./paging { Page, PageSize }
import ./state { State, database }
import ./takeover

pub type Field = driver | scene

pub data Replacement {
  field: Field,
  from: Name,
  to: Name,
  gpu: Name?,  // If it has one, it only applies to that card.
  declared_by: Text,
  handed_over: Int = 0,  // How many combinations took over as it was declared.
}

pub data ReplacementIndexes { to: store.Index<(Text, Text)> }

pub ReplacementIndexes is store.Indexes<Text, Replacement> {
  fn add_keys(edit self, _id: Text, replacement: Replacement) {
    @to.add((replacement.field.name, replacement.to))
  }
}

fn Field.of(self, combination: Combination) -> Str {
  match self {
    :driver => combination.driver
    :scene => combination.scene
  }
}

// Whether the combination is on a card that this applies to, and has that name in its field.
fn Replacement.matches(self, combination: Combination, name: Str) -> Bool {
  @field.of(combination) == name and (@gpu is none or @gpu == combination.gpu)
}

// The combination that this leads back to, or none if it doesn't lead from this one.
pub fn Replacement.back_from(self, combination: Combination) -> Combination? {
  if not @matches(combination, @to) { return none }
  match @field {
    :driver => Combination { ..combination, driver: @from }
    :scene => Combination { ..combination, scene: @from }
  }
}

// The id of each replacement that leads from this combination, with the one that it leads back to.
pub fn leading_from(state: State, combination: Combination) -> List<(Text, Combination)> {
  var found = List<(Text, Combination)>()
  for field in Field.all {
    for row in state.replacements.all_with_key(it => it.to, (field.name, field.of(combination))) {
      if row.value().back_from(combination) is some(earlier) { found.push((row.key(), earlier)) }
    }
  }

  found
}

pub fn add_routes(edit router: http.Router<Text>) {
  router.read("GET /replacements", list)

  // Handing over a full farm at once can take longer than the usual 30 s.
  router.with(http.Options { time_limit: 10m }, group => group.write("POST /replacements", declare))
}

data ReplacementView is Json {
  id: Text,
  field: Field,
  from: Text,
  to: Text,
  gpu: Text?,
  declared_by: Text,
  handed_over: Int,
}

fn Replacement.view(self, id: Str) -> ReplacementView {
  ReplacementView {
    id,
    field: @field,
    from: @from,
    to: @to,
    gpu: @gpu,
    declared_by: @declared_by,
    handed_over: @handed_over,
  }
}

data Wanted is http.Query { from: Text = "", limit: PageSize = paging.usual_size }

fn list(_: SignedIn<Text>, request: Request, wanted: Wanted) -> Page<ReplacementView> {
  database.read(request, state => {
    page = state.replacements.all().page(wanted.from, wanted.limit, (id, row) => some(row.view(id)))
    Page { items: page.items, next: page.next }
  })
}

data NewReplacement is Json { field: Field, from: Name, to: Name, gpu: Name? }
  where from != to, "from and to must differ"

fn declare(lead: Lead, request: Request, new: NewReplacement) -> Response {
  database.write(request, lead.caller, (state, tx) => {
    id = tx.new_id()
    var replacement = Replacement {
      field: new.field,
      from: new.from,
      to: new.to,
      gpu: new.gpu,
      declared_by: tx.user_id,
    }

    check_reported(state, replacement)
    before = copy state
    state.replacements.insert(id, replacement)
    replacement.handed_over =
      takeover.after_declaring(before, edit state, id, replacement, day_of(tx.now))
    state.replacements.put(id, replacement)
    Created(replacement.view(id)).respond()
  })
}

// Fails unless there's something to replace, so that a misspelling doesn't go unnoticed.
fn check_reported(state: State, replacement: Replacement) {
  for row in state.records.all() {
    if replacement.matches(row.key(), replacement.from) { return }
  }

  fail error.conflict("no build has reported what this replaces", code: "unknown_combination")
}
