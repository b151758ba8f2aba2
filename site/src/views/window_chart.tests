import test_tabs { css, open_tab }
import ../testing/addresses { lost_packet, no_mishaps, too_few_numbers }
import ../testing/steps { open_at_end }

with test_tabs

test "one loss costs go-back-N a whole window, and selective repeat one packet" {
  tab = open_at_end("/")
  expect tab.texts(css(".resends .bar:has(.go_back_n)")).join(" ") == "1 2 3 4 5 6 7 8"
  expect tab.texts(css(".resends .bar:has(.selective_repeat)")).join(" ") == "1 1 1 1 1 1 1 1"
  expect tab.attribute(css(".resends [aria-pressed=true] .go_back_n"), "style") == "--share: 0.5;"
  expect tab.texts(css(".ticks [aria-pressed=true] .bar")) == ["44", "37"]
}

test "clicking a window size replays with it" {
  tab = open_at_end("/")
  tab.click("Ticks to finish with window 1: Go-back-N 106, Selective repeat 106")
  expect tab.value("Window size") == "1"
  expect tab.is_visible("Tick 0 of 106")
}

test "the charts use the chosen timeout, count every copy, and stop at the last new ACK" {
  // Copies leave at ticks 0, 5 and 10. The second one's ACK is back at 13, and the third's at 18.
  tab = open_at_end("/?message=a&timeout=5&mishaps=packet-0-1-lost")
  expect tab.texts(css(".ticks .bar")) == List.filled(16, "13")
  expect tab.texts(css(".resends .bar")) == List.filled(16, "2")
}

test "a bar for 1 is an eighth as high as a bar for 8" {
  tab = open_at_end("/")
  widest = ".resends [aria-label*='window 8']"
  expect tab.texts(css("{widest} .bar")) == ["8", "1"]
  heights = tab.bounding_boxes(css("{widest} i")).map(box => box.height)
  expect heights[0] > 0.0 and heights[0] == 8.0 * heights[1]
}

test "every bar is as high as its own figure, on its chart's scale, or else a hairline" {
  set_time_limit(2m)

  // Selective repeat wins the first, go-back-N the second, and in the third nothing is resent.
  tab = open_at_end(each("/", "/?message=abcdef&mishaps=ack-1-1-lost", "/?message=abcdef"))
  for cost in Cost.all {
    figures = tab.texts(css(".{cost.name} .bar")).filter_map(text => text.to_int())
    bars = tab.bounding_boxes(css(".{cost.name} .bar i"))
    expect figures.size == 16 and bars.size == 16
    highest = figures.max() else panic("there are 16")
    for at, figure in figures {
      expected = if figure == 0 { 1.0 } else { 60.0 * F64(figure) / F64(highest) }

      // Chromium lays out in 64ths of a pixel.
      expect (bars[at].height - expected).abs() <= 1.0 / 64.0
    }
  }
}

test "a run that stops has a mark in place of its bar, and its window can still be chosen" {
  tab = open_at_end(too_few_numbers)
  expect tab.texts(css(".ticks .bar:nth-child(1)"))
    == ["78", "36", "28", "", "20", "13", "13", "13"]
  expect tab.texts(css(".ticks .bar:nth-child(2)")) == ["78", "45", "", "", "", "", "", ""]
  for cost in Cost.all {
    expect tab.count(css(".{cost.name} .mix-up-mark")) == 7
    expect tab.count(css(".{cost.name} .bar i")) == 9
  }

  expect tab.texts(css(".charts header small:has(.mix-up-mark)")) == ["Stopped"]
  tab.click("Ticks to finish with window 4: Go-back-N stopped, Selective repeat stopped")
  expect tab.value("Window size") == "4" and tab.value("Sequence numbers") == "2"
}

test "a run that stops doesn't count toward the scale" {
  // Go-back-N resends 3 packets with this window, and with a window of 5 it stops after
  // resending 5.
  tab = open_tab(too_few_numbers)
  tab.type("Timeout", "8")
  tab.click("Skip to the end")
  expect tab.attribute(css(".resends [aria-pressed=true] .go_back_n"), "style") == "--share: 1;"
}

test "the charts apply a narrowing at each window size" {
  tab = open_at_end("{no_mishaps}&narrow=2-2")
  expect tab.texts(css(".ticks .bar")) == List<Text>.filled(2, "96") + List<Text>.filled(14, "49")
}

test "the charts mark just the window sizes at which a method runs out of numbers" {
  tab = open_at_end("/?message=Packet%20storm&bits=3&mishaps=ack-0-1-lost")
  expect tab.texts(css(".ticks .bar:nth-child(1)"))
    == ["106", "50", "35", "28", "26", "22", "21", "20"]
  expect tab.texts(css(".ticks .bar:nth-child(2)")) == ["106", "59", "44", "37", "", "", "", ""]
  expect tab.texts(css(".ticks button:has(.bar:nth-child(2) .mix-up-mark) .size"))
    == ["5", "6", "7", "8"]
}

test "a narrowing can save every window size from a mix-up" {
  tab = open_at_end("{lost_packet}&bits=2&narrow=2-2")
  expect tab.count(css(".charts .mix-up-mark")) == 0
  expect tab.texts(css(".ticks .bar:nth-child(1)")).join(" ") == "106 60 60 60 60 60 60 60"
  expect tab.texts(css(".ticks .bar:nth-child(2)")).join(" ") == "106 59 59 59 59 59 59 59"
}
