// Lists how each combination stands.
import server/http { Request, SignedIn }
import server/verbs { Verbs }
import ./access
import ./combination { Combination, Record }
import ./ledger { day_of }
import ./name { Name }
import ./paging { Page, PageSize }
import ./standing { Standing }
import ./state { database }

pub fn add_routes(edit router: http.Router<Text>) {
  router.with(access.people_and_machines, group => { group.read("GET /combinations", list) })
}

data Search is http.Query {
  scene: Name?,
  gpu: Name?,
  driver: Name?,
  quality: Name?,
  from: Text = "",
  limit: PageSize = paging.usual_size,
}

fn Search.matches(self, combination: Combination) -> Bool {
  (@scene is none or @scene == combination.scene)
    and (@gpu is none or @gpu == combination.gpu)
    and (@driver is none or @driver == combination.driver)
    and (@quality is none or @quality == combination.quality)
}

fn list(_: SignedIn<Text>, request: Request, search: Search) -> Page<Standing> {
  today = day_of(Clock.now())
  database.read(request, state => {
    page = state.records.all().page(search.from, search.limit, (combination, record) => {
      if search.matches(combination) and not record.is_forgotten {
        some(standing.of(state, combination, record, today))
      } else {
        none
      }
    })

    Page { items: page.items, next: page.next }
  })
}
