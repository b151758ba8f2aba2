// The two methods side by side, on one clock. A phone shows one at a time.
import page
import widgets/tabs
import ../display/geometry { y_of }
import ../lab
import ../playback
import ../rules/settings { Method }
import ../screen
import ./commentary { Commentary }
import ./ends { Ends }
import ./ladder { Ladder }
import ./report { Report }
import ./transport { Transport }

// The present is kept this many pixels from the edges of the ladders' box.
const follow_margin = 36.0

pub view Stage() {
  var chosen = Method.go_back_n

  <main class="stage">
    if lab.scenario.message.is_empty() {
      <p class="empty">
        "There's nothing to send. Type a message, and each letter becomes a packet."
      </p>
    } else if screen.fits_both_methods {
      <Lanes methods={Method.all}/>
    } else {
      <tabs.Tabs
        id="methods"
        aria-label="Method"
        items={Method.all}
        selected={@chosen}
        on.select={@chosen = value}
      >
        view label(method) { {method.title} }
      </tabs.Tabs>
      <tabs.Panel id="methods" class="one-method"><Lanes methods={[@chosen]}/></tabs.Panel>
    }
  </main>
}

view Lanes(methods: [Method]) {
  <div class="lanes heads">
    for method in methods { <Ends method={method}/> }
  </div>
  <Ladders methods={methods}/>
  <div class="lanes">
    for method in methods { <Commentary method={method}/> }
  </div>
  <Transport/>
}

view Ladders(methods: [Method]) {
  task follow {
    restart on playback.time, report.is_open

    await next_draw()
    scroll_to_present()
  }

  // Reaching for the ladders stops the clock, so that nothing moves out from under the pointer.
  <div id="ladders" class="ladders" on.pointerdown={playback.pause()} on.wheel={playback.pause()}>
    <div id="sheet" class="sheet">
      <div class="lanes">
        for method in methods { <Ladder method={method}/> }
      </div>
      <div class="present" style.translate="0 {y_of(playback.time)}px"></div>
    </div>
    if playback.is_at_end { <Report/> }
  </div>
}

// This scrolls just the ladders' own box. Scrolling into view would move a phone's whole page.
fn scroll_to_present() {
  frame = page.rect("#ladders") else return
  sheet = page.rect("#sheet") else return
  present = y_of(playback.time)
  scrolled = frame.y - sheet.y
  top = if playback.is_at_end {
    sheet.height
  } else {
    min(max(scrolled, present + follow_margin - frame.height), present - follow_margin)
  }

  Window.scroll("ladders", 0, top.round().to_int() else return)
}
