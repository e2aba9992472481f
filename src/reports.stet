// How each combination stands.
import json { Json }
import server/http { Request, SignedIn }
import server/verbs { Verbs }
import ./access
import ./combination { Combination, Record }
import ./name { Name }
import ./paging { Page, PageSize }
import ./policy { Score }
import ./state { database }

pub fn add_routes(edit router: http.Router<Text>) {
  router.with(access.people_and_machines, group => { group.read("GET /combinations", list) })
}

data Standing { combination: Combination, score: Score?, consecutive_passes: Int }
Standing is Json { writes_null = true }

fn standing(combination: Combination, record: Record) -> Standing {
  Standing {
    combination,
    score: record.history.outcomes.first()?.score,
    consecutive_passes: record.history.consecutive_passes(),
  }
}

data Search is http.Query {
  scene: Name?,
  gpu: Name?,
  driver: Name?,
  quality: Name?,
  from: Text = "",
  limit: PageSize = paging.usual_size,
}

fn Search.matches(self, combination: Combination) -> Bool {
  (@scene is none or @scene == combination.scene)
    and (@gpu is none or @gpu == combination.gpu)
    and (@driver is none or @driver == combination.driver)
    and (@quality is none or @quality == combination.quality)
}

fn list(_: SignedIn<Text>, request: Request, search: Search) -> Page<Standing> {
  database.read(request, state => {
    page = state.records.all().page(search.from, search.limit, (combination, record) => {
      if search.matches(combination) { some(standing(combination, record)) } else { none }
    })

    Page { items: page.items, next: page.next }
  })
}
