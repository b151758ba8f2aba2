import test_tabs { BoundingBox, BrowserTab, css, open_tab }
import ../rules/address
import ../rules/samples { Sample }
import ../rules/settings { Settings }
import ../testing/steps { menu_of, open_at, point_at_middle }

with test_tabs

fn moving(tag: Str) -> Text { css(".crossing:has(#{tag}) .head.moving") }

test "a moving packet opens its own menu where it meets an ACK's dot" {
  tab = open_at("/", 6)
  for method in Method.all {
    expect menu_of(tab, moving("flight-{method.name}-packet-3-1")) == ["Packet 3"]
    expect menu_of(tab, css("#flight-{method.name}-ack-1-1")) == ["ACK 1", "Reply to packet 1"]
  }

  tab.type("Time", "24")
  expect menu_of(tab, moving("flight-go_back_n-packet-4-2")) == ["Packet 4 (copy 2)"]
  expect menu_of(tab, css("#flight-go_back_n-ack-2-2")) == ["ACK 2", "Reply to packet 2 (copy 2)"]
}

test "a resend opens its own menu as it leaves from under an alarm" {
  (method, tick) = each((Method.go_back_n, 19), (Method.selective_repeat, 12))
  tab = open_at("/", tick)
  expect menu_of(tab, moving("flight-{method.name}-packet-2-2")) == ["Packet 2 (copy 2)"]
  expect tab.is_visible(css(".{method.name} .timeout svg"))
}

fn tag_of(method: Method, flight: Flight) -> Text {
  "flight-{method.name}-{flight.trip.leg.name}-{flight.trip.number}-{flight.trip.attempt}"
}

// Only a tag or another packet may take a click from a packet. The packet's own box counts as one.
fn is_in_the_clear(tab: BrowserTab, packet: Str) -> Bool {
  box = tab.bounding_box(packet)
  middle = BoundingBox {
    x: box.x + box.width / 2.0 - 1.0,
    y: box.y + box.height / 2.0 - 1.0,
    width: 2.0,
    height: 2.0,
  }

  tab.bounding_boxes(css(".tag, .packet .head.moving")).count(it => it.overlaps(middle)) == 1
}

// Packets meet dots, crosses, timeouts' bars and alarms here, and the last run ends in a mix-up.
test "at every tick of a storm, each moving packet and each tag gets a click on its middle" {
  set_time_limit(4m)
  (width, settings) = each(
    (360, Settings { method: :go_back_n, window: 4, timeout: 6 }),
    (730, Settings { method: :selective_repeat, window: 5, timeout: 7 }),
    (360, Settings { method: :selective_repeat, window: 5, timeout: 7, bits: 2 }),
  )

  Settings { method, bits, .. } = settings
  scenario = Sample { count: 6, settings, clicks: 8, seed: 1 }.scenario()
  run = scenario.run(method)
  expect run.stops() == (bits is not none)
  tab = open_tab("/{address.write_scenario(scenario)}")
  tab.resize(width, 900)
  tab.click(method.title)
  var clear = 0, covered = 0
  for tick, frame in run.frames {
    tab.type("Time", "{tick}")
    for flight in frame.in_flight {
      tag = tag_of(method, flight)
      point_at_middle(tab, css("#{tag}"))
      if flight.trip.leg == :ack or frame.mix_up?.flight == flight { continue }
      if is_in_the_clear(tab, moving(tag)) {
        point_at_middle(tab, moving(tag))
        clear += 1
      } else {
        covered += 1
      }
    }
  }

  expect clear > covered
}
