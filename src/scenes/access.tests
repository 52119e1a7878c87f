// Calls every route as each kind of caller, and in generated sequences.
import server/access_test { Customer }
import server/request_search
import server/scenarios
import ./office { hire, log_in, Office, town_code, with_meeting }
import ./papers { add_bees, keep, repeal_cats }

with scenarios

const chief_routes: List<Text> = [
  "POST /editions",
  "POST /clerks",
  "DELETE /clerks/:id",
  "PUT /exemptions",
  "DELETE /meetings/:id",
  "POST DELETE /meetings/:id/rulings/*",
  "POST /meetings/:id/commit",
]

fn with_open_meeting(scene: fn()) { with_meeting(town_code, _ => scene()) }

// Discards the open meeting, takes another all the way and leaves a third open, so that the tests
// below have a working request to copy for each route.
fn set_up_office(name: Str) -> Customer {
  chief = log_in("chief")
  clerk = hire(chief, name)
  _ = chief.put("/exemptions", `{"phrases": ["Section 8 housing"]}`)
  listed = clerk.get("/meetings")
  _ = chief.delete("/meetings/{listed.text_at("meetings.{listed.int_at("meetings.size") - 1}.id")}")
  for is_committed in [true, false] {
    office = Office(chief, clerk, name)
    office.adopt("a", [add_bees])
    office.adopt("b", [repeal_cats])
    _ = office.rule([keep("a#1"), keep("b#1")])
    office.answer_first("sections 2 through 4")
    if is_committed { expect office.commit(4).status() == 200 }
  }

  Customer { people: [chief, clerk], refused: chief_routes.map(route => (clerk, route)) }
}

test "a clerk can't use the chief clerk's routes, and a stranger sees nothing" {
  set_time_limit(5m)
  access_test.run(with_open_meeting, set_up_office, [:shared("/*")])
}

// This sends thousands of generated requests, and fails if one breaks a rule in state.stet, causes
// a panic or gets a 500.
test "no sequence of requests breaks a rule" (seed: request_search.Seed) {
  set_time_limit(120s)
  request_search.run(with_open_meeting, seed, set_up_office)
}
