// The limit on how many combinations a farm tests. Those that are retired don't count.
import error
import ./combination { Record }
import ./state { State }

pub const max_combinations = 200_000

// Fails if a batch leaves too many tested, and also adds more than it retires. One that's only
// retired may always come back, so a farm can be past the limit, and it may then still swap old
// combinations for new ones.
pub fn check_batch(before: State, after: State, limit: Int) {
  if count_tested(after) > limit and adds_more_than_it_retires(before, after) {
    fail error.conflict("there may be {limit} combinations that aren't retired", code: "quota")
  }
}

fn count_tested(state: State) -> Int {
  state.records.size() - state.records.count_by(it => it.is_retired, true)
}

// To add one is to report it for the first time, or to bring it back from being forgotten.
fn adds_more_than_it_retires(before: State, after: State) -> Bool {
  var added = 0, retired = 0
  _ = after.records.all_changes(before.records, (_, was, now) => {
    if not is_listed(was) and is_listed(now) { added += 1 }
    if is_tested(was) and not is_tested(now) { retired += 1 }
    true
  })

  added > retired
}

fn is_listed(record: Record?) -> Bool { record?.is_forgotten == some(false) }
fn is_tested(record: Record?) -> Bool { record?.is_retired == some(false) }
