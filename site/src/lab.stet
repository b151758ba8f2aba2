// The scenario that's on the page. The address follows it, so it can be shared, a reload keeps it
// and Back undoes a change.
import router
import ./rules/address
import ./rules/lessons { Lesson }
import ./rules/scenario { Scenario }

pub var scenario = scenario_in_address()

pub live comparison = @scenario.compare()

fn scenario_in_address() -> Scenario {
  query = address.find_query(name => router.query(name)) else return Lesson.lost_packet.scenario()
  address.read_scenario(query)
}

pub fn read_address() { @scenario = scenario_in_address() }

// Changes in a row to the same field make one step for Back.
pub fn set(next: Scenario, field: Str = "") {
  @scenario = next
  router.step(address.write_scenario(next), name: field)
}
