// The studio's calendar.
import error
import json { Json }
import time { Date, DayNumber }
import server/http { Request, Response, SignedIn }
import server/verbs { Verbs }
import ./access { Lead }
import ./ledger { day_of }
import ./name { Name }
import ./state { State, database }
import ./waiver

const max_milestones = 10_000

pub data Milestone { date: Date, is_release: Bool }

// The earliest release that's today or later, with its name. Of two on one day, it's the first by
// name.
pub fn next_release(state: State, today: DayNumber) -> (Text, Milestone)? {
  claim if result is some((name, release)) {
    state.milestones.row(name) == some(release)
      and release.is_release
      and release.date.day_number() >= today
  }

  claim every name: Text {
    if state.milestones.row(name) is some(other)
        and other.is_release
        and other.date.day_number() >= today {
      result is some((_, release)) and release.date <= other.date
    }
  }

  state.milestones.all()
    .to_list()
    .filter(((_, milestone)) => milestone.is_release and milestone.date.day_number() >= today)
    .min_by(((_, milestone)) => milestone.date)
}

pub fn add_routes(edit router: http.Router<Text>) {
  router.read("GET /milestones", list)
  router.write("PUT /milestones/:name", set)
}

data MilestoneView is Json { name: Text, date: Date, is_release: Bool }
data Milestones is Json { milestones: List<MilestoneView> }

fn Milestone.view(self, name: Str) -> MilestoneView {
  MilestoneView { name, date: @date, is_release: @is_release }
}

fn list(_: SignedIn<Text>, request: Request) -> Milestones {
  database.read(request, state => {
    views = state.milestones.all().to_list().map(((name, milestone)) => milestone.view(name))
    Milestones { milestones: views.sorted_by(view => view.date) }
  })
}

data Plan is Json { date: Date, is_release: Bool }

fn set(lead: Lead, request: Request, name: Name, plan: Plan) -> Response {
  database.write(request, lead.caller, (state, tx) => {
    (day, today) = (plan.date.day_number(), day_of(tx.now))
    error.check(day > today, "the date must be after today", code: "past_date")
    milestone = Milestone { date: plan.date, is_release: plan.is_release }
    state.milestones.put(name, milestone)
    if state.milestones.size() > max_milestones {
      fail error.conflict("there may be {max_milestones} milestones at most", code: "quota")
    }

    waiver.follow_milestone(edit state, name, day, today)
    http.json_of(200, milestone.view(name))
  })
}
