// A lead says here which combinations aren't tested any more.
import json { Json }
import server/http { Request, Response }
import server/verbs { Verbs }
import ./access { Lead }
import ./ledger
import ./state { database }
import ./waiver

pub fn add_routes(edit router: http.Router<Text>) {
  // allow(mass-assignment): a Combination is only a key, and the sender chooses all of it.
  router.write("POST /combinations/retire", retire)
}

data Retirement is Json { combinations: waiver.Choice }

// Without this, the last failure on a card that has left the farm would block every build. The next
// build's result brings a combination back, so it can't be used in place of a waiver.
fn retire(lead: Lead, request: Request, sent: Retirement) -> Response {
  database.write(request, lead.caller, (state, tx) => {
    ledger.check_listed(state, sent.combinations)
    ledger.retire(edit state, sent.combinations, ledger.day_of(tx.now))
    http.empty(204)
  })
}
