// A lead says here that a driver has been updated, or that a scene has a new name.
import error
import json { Json }
import server/http { Created, Request, Response, SignedIn }
import server/verbs { Verbs }
import ./access { Lead }
import ./combination { Combination }
import ./name { Name }
import ./paging { Page, PageSize }
import ./state { State, database }

pub type Field = driver | scene

pub data Replacement {
  field: Field,
  from: Name,
  to: Name,
  gpu: Name?,  // If it has one, it only applies to that card.
  declared_by: Text,
  handed_over: Int = 0,  // How many combinations took over as it was declared.
}

// Whether the combination is on a card that this applies to, and has that name in its field.
fn Replacement.matches(self, combination: Combination, name: Str) -> Bool {
  has_name = match @field {
    :driver => combination.driver == name
    :scene => combination.scene == name
  }

  has_name and (@gpu is none or @gpu == combination.gpu)
}

pub fn add_routes(edit router: http.Router<Text>) {
  router.read("GET /replacements", list)
  router.write("POST /replacements", declare)
}

data ReplacementView is Json {
  id: Text,
  field: Field,
  from: Text,
  to: Text,
  gpu: Text?,
  declared_by: Text,
  handed_over: Int,
}

fn Replacement.view(self, id: Str) -> ReplacementView {
  ReplacementView {
    id,
    field: @field,
    from: @from,
    to: @to,
    gpu: @gpu,
    declared_by: @declared_by,
    handed_over: @handed_over,
  }
}

data Wanted is http.Query { from: Text = "", limit: PageSize = paging.usual_size }

fn list(_: SignedIn<Text>, request: Request, wanted: Wanted) -> Page<ReplacementView> {
  database.read(request, state => {
    page = state.replacements.all().page(wanted.from, wanted.limit, (id, row) => some(row.view(id)))
    Page { items: page.items, next: page.next }
  })
}

data NewReplacement is Json { field: Field, from: Name, to: Name, gpu: Name? }
  where from != to, "from and to must differ"

fn declare(lead: Lead, request: Request, new: NewReplacement) -> Response {
  database.write(request, lead.caller, (state, tx) => {
    id = tx.new_id()
    replacement = Replacement {
      field: new.field,
      from: new.from,
      to: new.to,
      gpu: new.gpu,
      declared_by: tx.user_id,
    }

    check_reported(state, replacement)
    state.replacements.insert(id, replacement)
    Created(replacement.view(id)).respond()
  })
}

// Fails unless there's something to replace, so that a misspelling doesn't go unnoticed.
fn check_reported(state: State, replacement: Replacement) {
  for row in state.records.all() {
    if replacement.matches(row.key(), replacement.from) { return }
  }

  fail error.conflict("no build has reported what this replaces", code: "unknown_combination")
}
