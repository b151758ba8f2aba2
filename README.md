# Packets Lost and Resent

A web page that steps a message across an unreliable link, with go-back-N and selective repeat side
by side. It has no server. It's written in Stet, whose pages are experimental, and it has been tried
only in Chromium.

    stet run --watch                 # serves it, and prints the address
    stet prove --thorough
    stet test --thorough --scripts   # needs Node 22.15 or later, Python 3 and Chromium
    stet release                     # writes the site to site/dist

## Using it

1. Type a message, and choose a window size, a timeout and how many bits a sequence number has. Or
   pick one of eight classic cases.
2. Play, step or rewind. Each method's ladder grows, with both ends' buffers beside and above it,
   and a commentary below.
3. Click any packet or ACK to lose it, delay it or let it through. Both methods replay from there.
   "Narrow window", beside the clock, slows both senders from the tick that the clock shows.
4. At the end, a report says what each had to send again, and what other window sizes would cost.
   It counts the mishaps that each method met, and says that their luck differed if any struck just
   one. It starts open, can be folded down to its verdict, and stays as it's left until a reload.
   For "Resends when an earlier copy wasn't lost", a discarded or late copy counts as not lost.

A click on a moving packet opens its own menu, even where it meets an ACK's dot, a cross or an
alarm. The alarm is still drawn over it. There are two limits: a tag stays on top of everything, and
where two packets coincide, either may get the click. A mix-up's mark lies over the packets that it
freezes.

Go-back-N's commentary says that its timer starts again when an ACK slides the window and leaves a
sent packet unacknowledged. If it times out while it still owes resends, the commentary says that
it's starting over, and names the packets that it hadn't reached. The commentary keeps its height,
and scrolls if there's more to say. Only a mix-up, which is told last, makes it grow.

Whatever removes or disables the thing that has the focus, the keyboard is left somewhere to go on
from. After a replay, a rewind, Back or a change of layout, that's the play button. In a phone's
sheet it's the list of mishaps, as it is after an erasure that starts no replay. An empty message
has no play button, so the message's field gets the focus, or else "Set up". A menu gives it back
to where it was, if it can. The focus otherwise stays put.

With forced colors, as in Windows' high contrast, a cell shows its state by its fill and its bands,
just as in the key. On the time bar a loss is then a diamond and a timeout a ring. In the charts,
go-back-N's bars are solid, selective repeat's are hollow, and the chosen window has a thick frame.
A screen reader can read each buffer cell's packet, state and letter. Cells are never announced as
they change.

From 360 pixels wide up, the charts keep every figure, apart from its neighbors. Where eight pairs
of bars don't fit in a row, they take two rows on the same scale. Where a buffer's two-digit numbers
would run together, it numbers only every other cell.

The scenario is kept in the address, so a link shares it and Back undoes a change. "How it works"
has a key to the drawing, and the keyboard's shortcuts. A phone shows one method at a time. A link
with no `message` opens "Lost packet", whatever else it has. A link's message loses any line breaks,
and all past 600 bytes, since the field couldn't hold them.

## The model

The brief leaves these open, and they're settled as follows.

- A packet carries one letter. Only a message's first 24 letters are sent, and the page says so if
  there are more. Packets are counted from 0. A window is 1 to 8 packets, and a timeout 5 to 20
  ticks.
- The sender sends at most one packet a tick, resends first. A crossing takes 4 ticks. An ACK that
  comes just as a timer runs out is in time.
- **Go-back-N** has cumulative ACKs, and its receiver discards what's out of order. It sends no ACK
  until it has packet 0. There's one timer, which starts again when the window slides or its oldest
  packet is sent. A timeout calls for every unacknowledged packet, though one whose ACK comes before
  its turn is spared. Repeated ACKs never cause a resend. The timer doesn't wait for the sender to
  finish going back, so if it runs out first, the sender starts over from its oldest packet.
- **Selective repeat** acknowledges, times and resends each packet by itself, and its receiver holds
  what comes early.
- A mishap strikes one copy of one packet, or the reply to that copy, under both methods. If a
  method never sends that copy, the list of mishaps says so. A mishap that only one method meets
  still counts in the comparison. Erasing one that neither meets starts no replay, even in a phone's
  sheet.
- There can be 60 mishaps at once, including any that neither method meets, and a 61st is refused.
  That keeps a shared link from hanging the page.

### Sequence numbers

- They're unlimited, or have 1 to 4 bits. With k bits, packet n and ACK n carry n modulo 2^k. The
  largest safe window is 2^k − 1 for go-back-N, and 2^(k−1) for selective repeat. A larger one is
  allowed, with a warning. A link has `bits=2`, and anything missing or invalid means unlimited.
- The receiver takes a packet for the first in its own window that has the same number, and that
  window runs on past the message's end. The sender takes an ACK for that of the first packet with
  the same number, from its oldest unacknowledged one through the highest that it has sent.
- A wrong match is a **mix-up**, and stops that method's run, even if its sender has finished. A
  tick goes: arrivals in the order in which they left, then timers, then sending. The mixed-up
  arrival has no effect, nothing later in the tick happens, and timers and flights freeze. The
  commentary blames the window if it's above the method's safe size, and otherwise a delay.
- Tags, buffers and margins show the carried number. Sentences and mishaps count from the message's
  start, and the commentary and a tag's menu add the carried number where it differs.
- If a method stops, the verdict says when, and how many letters it had delivered, and compares
  neither resends nor time. Its figures and luck count up to the stop. In the charts, a run that
  stops has a mark in place of its bar, and doesn't count toward the scale.

These were left open, and are settled as follows.

- A method has met a mishap once it has sent what the mishap is on, even if that then freezes. But a
  loss that was still to come gets no cross, and no mark on the time bar.
- A tag's or a cell's name for screen readers adds the carried number, as a tag's menu does.
- Each choice of bits is its own step for Back, and a link with unlimited numbers has no `bits`.
- The buffers have cells only for the message, so a receiver's window isn't drawn past its end.

### Narrowing the window

- A scenario can narrow the sender's window once, at one tick, under both methods. That comes after
  the tick's arrivals and timers, and before its sending. The sender's buffer, margin and "2 of 2
  out" show the window that it has. The receiver's window, the timers, the warning about safe
  windows and the blame for a mix-up all go by the chosen window.
- It does nothing to a run that has ended, or whose chosen window is no larger than the new size.
  The charts apply it at each window size.
- A second narrowing replaces the first, and the replay starts at the earlier of their ticks. It's
  listed with the mishaps, but never counted as one. Clear and the classic cases remove it, and
  changing a setting keeps it. A link has `narrow=8-3`: the tick, from 0 up, and the size, from 1
  to 7. Anything else there is ignored.
- If any packet is already out beyond the new size, the window closes by stages, so that it's never
  exceeded. It still reaches to the last unacknowledged packet, and draws in as ACKs come: "4 of 4
  out", "3 of 3 out", "2 of 2 out". It does so even when few packets are out, as in "2 of 8 out".
  The commentary tells each stage.
- New packets go by the new size from the narrowing's own tick. Those that are out are timed and
  resent as ever, so resends aren't slowed.
- A run has ended once it stops or its link falls silent. So a narrowing at its very last tick does
  nothing, but one that comes while a spare copy is still crossing is shown.
- The clock pauses while the control's menu is open. Each narrowing is its own step for Back.
- Erasing a narrowing replays from its tick, or from the start if it's done in a phone's sheet. If
  both runs end before that tick, it starts no replay, even in the sheet.
- A link's tick and size are plain digits, and a tick that doesn't fit in an Int is ignored.

## What's proved

These hold for both methods, at every tick, and for any message, window, timeout, bits, mishaps and
narrowing. The proofs are about the runs behind the page. None says what a control does, what the
page draws, or that a run ever ends. No rule is left to a check at run time.

When a mix-up stops a run, whatever is still on the link counts as never having come. That includes
the packet or ACK that was mixed up.

| Rule | Where |
|-|-|
| The delivered text is an exact beginning of the typed message, with nothing doubled or out of order. | `Scenario.run`, `Exchange.delivered_text` |
| When the sender has every ACK, or a run ends without a mix-up, the whole message has been delivered, up to its first 24 letters. | `Scenario.run`, `Scenario.letters`, `Exchange.delivered_text` |
| The sender never has more unacknowledged packets than its current window, which is never larger than the chosen one. | `Scenario.run` |
| With a current window of w, packet n leaves only once all packets up to n − w are acknowledged. No packet is more than the chosen window ahead of what's been delivered. | `sends_only_within_window`, `sender_stays_close` |
| The window is the chosen one until a narrowing takes effect, and it never widens. | `step.obeys`, `Scenario.run`, `Run` |
| From a narrowing's tick, new packets keep to the new size. Those already out may exceed it, and may be resent. The window stays wider only to reach the last of them, or because a mix-up has just stopped the run. | `step.obeys`, `Scenario.run`, `new_packets_go_by_new_size` |
| A packet is resent only if no ACK for it has come, and its timer has run out since its last copy left. For selective repeat, that's a whole timeout after that copy. For go-back-N, it's a whole timeout in which the window didn't slide and its oldest packet wasn't sent. | `resends_only_after_timeout` |
| A timer starts again just when "The model" says, and an ACK that comes at the last moment is in time. After a mix-up, no timer runs out and no packet is sent. | `Exchange.tick`, `rules/step.stet` |
| The sender takes a packet as acknowledged just when an ACK for it has come, and never believes that one has arrived when it hasn't. | `acks_match_the_sender`, `Exchange` |
| A run stops only at a mix-up, and never with unlimited numbers. Neither end acts on a mixed-up arrival, or on any after it. | `Exchange`, `is_mistaken`, `Exchange.receive_packet`, `Exchange.receive_ack`, `Scenario.run` |
| If the chosen window is safe and nothing is delayed, a run never stops, whatever is lost. | `rules/safety.stet` |
| Both runs use the chosen window, timeout, bits and narrowing. Each packet or ACK meets the mishap that's listed under its name, and no other. | `Scenario.compare` |
| A lost packet never gives the receiver a letter, and a lost ACK never acknowledges a packet. One that isn't lost does neither until its crossing and any delay are over. | `receives_only_what_arrives`, `acks_match_the_sender` |
| A run starts at tick 0 and skips no tick. The list of packets and ACKs that the ladder and the report use is exactly what went on the link, in order of time. | `Run`, `flights_match_the_link`, `flights_match_the_sender` |
| The counts of packets sent, resent and needlessly resent are right. Every copy after the first is a resend, and it's needless if any earlier copy wasn't lost. | `Run.tally`, `Run.final_tally`, `resends_are_the_repeats` |
| The verdict mentions luck exactly when some mishap is on a packet or ACK that only one method sends. | `luck_is_told_when_it_differs` |
| A link's window, timeout, bits and narrowing are used if they're valid, and it gives at most 60 mishaps. Numbers are unlimited unless it gives bits. This covers only a link that has a `message`. Any other is ignored, and opens "Lost packet". | `read_scenario` |
| A link's message is kept, less its line breaks. If it's over 600 bytes, its first 597 to 600 are kept. | `read_scenario` |

## What's only tested

- That a run always ends, and its exact course: that a crossing is 4 ticks, that the receiver takes
  in a packet as soon as it arrives, which packet goes next and which ACK answers it. So too the
  report's discards, timeouts and finishing tick. Every packet, ACK and figure is compared with
  separate textbook models, in `rules/model.tests`. That covers every window and timeout, up to 24
  letters and 60 mishaps, and a packet that's lost 60 times. With 1 to 4 bits, so is where a run
  stops, and what was taken for what. The models narrow too, and the window is compared at each tick.
- That an ACK is named after the copy that it answers, which decides the mishap that it meets. That
  a lost packet has no other effect on the receiver, such as drawing a repeated ACK.
- That until a narrowing's tick, all else about a run is also what it would be without it.
- That until it stops, a run is tick for tick what it would be with unlimited numbers. That the safe
  sizes are no smaller than those given above.
- How many mishaps each method met, and how many it alone met. When the commentary says that a timer
  starts again or that go-back-N is starting over, and the packets that it names. These are compared
  with the models on generated scenarios.
- Folding the report, where the focus goes, and each bar's height, which is in proportion to its
  figure but never less than a pixel.
- Where one letter ends and the next begins. Writing a link, splitting it into its parts, reading
  its mishaps, and ignoring a window, timeout or narrowing that's invalid.
- That each control changes its own part of the scenario, and no other, and where the replay begins.
- All that the page shows: the ladders, buffers, commentary, report, charts, warnings, marks and
  morals. Page tests read these back, and compare them with answers that were worked out by hand.
  For six runs, two of which stop and two of which narrow, they also compare the page with the
  models at every tick. They don't read every detail, so a slip in the drawing can still pass.
- That the receiver's margin accounts for every packet that arrives, and that every tag's middle can
  be clicked, on generated ladders. On a crowded one, a tag may overlap others or sit below its line.
- That the page can be read with forced colors, light and dark. `test/forced_colors.py` checks its
  pixels, under Chromium's emulation. Cells' names are tested, but not with a real screen reader.
- That the charts' figures and bars and the buffers' numbers stand apart. `test/spacing.py` measures
  them at twelve widths, in whatever fonts the machine has.
- That a moving packet gets a click on its middle, at every tick of three crowded runs.

## The code

It's all in site/src, but for the scripts in test/, which look at the built page in Chromium.

| | |
|-|-|
| `rules/` | The sender, the receiver, the link and whole runs, with their claims. Start at `exchange.stet`. |
| `rules/step.stet`, `rules/history.stet`, `rules/safety.stet` | What one tick may do, and what follows for a whole run. Only proofs use them. |
| `display/` | Plain functions that turn a run into positions, cells and words. |
| `lab`, `playback`, `changes` | The scenario, the clock, and the changes that move both. |
| `focus` | Where the keyboard's focus goes when what had it has gone. |
| `views/` | The markup, with each file's styles and page tests beside it. |

The page uses Stet's look, icons, menus, dialog, tabs, toasts, tooltips, shortcuts and
extra/data_table. It leaves out extra/undo, since the browser's history already does that job.
There's no part for charts, so the bars are drawn by hand.
