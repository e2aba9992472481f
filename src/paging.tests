import server/scenarios
import ./studio { with_team }

test "every list takes a page size from 1 to 1,000" with scenarios {
  with_team(team => {
    for path in ["/combinations", "/blockers/today", "/waivers", "/extensions", "/replacements"] {
      for limit in [1, 1_000] { expect team.pat.get("{path}?limit={limit}").status() == 200 }
      for limit in [0, 1_001] {
        refusal = team.pat.get("{path}?limit={limit}")
        expect refusal.status() == 400 and refusal.text_at("field") == "limit"
      }
    }
  })
}
