// The scenario that's on the page. The address follows it, so a link shares it, a reload keeps it
// and Back undoes a change.
import router
import ./rules/address
import ./rules/lessons { Lesson }
import ./rules/scenario { Scenario }

pub var scenario = scenario_in_address()

pub live comparison = @scenario.compare()

fn scenario_in_address() -> Scenario {
  message = router.query("message") else return Lesson.lost_packet.scenario()
  address.read_scenario(
    message,
    router.query("window") else "",
    router.query("timeout") else "",
    router.query("mishaps") else "",
    bits: router.query("bits") else "",
    narrow: router.query("narrow") else "",
  )
}

pub fn read_address() { @scenario = scenario_in_address() }

// Changes in a row to the same field make one step for Back.
pub fn set(next: Scenario, field: Str = "") {
  @scenario = next
  mishaps = address.write_mishaps(next.mishaps)
  Scenario { message, window, timeout, .. } = next
  var target: Href = if next.bits is some(bits) {
    "?message={message}&window={window}&timeout={timeout}&bits={bits}&mishaps={mishaps}"
  } else {
    "?message={message}&window={window}&timeout={timeout}&mishaps={mishaps}"
  }

  if next.narrowing is some(narrowing) {
    target = "{target}&narrow={address.write_narrowing(narrowing)}"
  }

  router.step(target, name: field)
}
