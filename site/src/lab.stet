// The scenario that's on the page, and the ways to change it.
import ./rules/link { Mishap, Trip }
import ./rules/scenario { Scenario }

pub var scenario = Scenario {
  message: "Packet storm",
  mishaps: Map.of([2], number => (Trip { leg: :packet, number }, Mishap.lost)),
}

pub live comparison = @scenario.compare()
