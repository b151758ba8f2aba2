# Packets Lost and Resent

This is a web page for a networking student. It steps a message across an unreliable link, with two
sliding window methods side by side: go-back-N and selective repeat. The student loses or delays any
packet, watches both methods recover, and sees what each had to send again.

It's proved that the delivered text is an exact beginning of the message, that the sender never
exceeds its window, and that a packet is resent only after a timeout. What the page draws is only
tested. [The details](#whats-proved) follow the rules.

## Try it

The page has no server. It's written in Stet, whose pages are experimental, and it has been tried
only in Chromium. With Stet and Node 22.15 or later, run this here, and open the address it prints:

    stet run --watch

The page opens on "Lost packet", one of eight classic cases. Each method has a ladder diagram, on
which time runs downward in ticks. Both ends' buffers are above and beside it, and a commentary is
below. To lose a packet yourself, in a window as wide as a laptop's:

1. Press "Clear" to mend the link, and change the message to `Hello`. Five packets cross, and their
   acknowledgments (ACKs) come back. The clock stops at "Tick 16 of 16".
2. Press "Rewind to the start". On either ladder, click the tag "1 e", and choose "Lose it". Both
   methods replay from there, and packet 1 ends at a red cross.
3. Watch the receivers. Go-back-N's discards "llo", while selective repeat's holds those letters
   until packet 1 comes again. Both deliver "Hello".
4. At tick 29, read the report. It says "Go-back-N resent 4 packets, and selective repeat resent 1
   packet", and "Selective repeat finished 10 ticks sooner". Its charts show what other window sizes
   would cost.

You can also change the window size, the timeout and the bits in a sequence number. "How it works"
has a key to the drawing, and the keyboard's shortcuts. A phone shows one method at a time, and
keeps the settings in a sheet behind "Set up".

## The rules

### Packets and timers

- A packet carries one letter, and packets are counted from 0. Only a message's first 24 letters are
  sent, and the page says so if there are more.
- A window is 1 to 8 packets, a timeout is 5 to 20 ticks, and a crossing takes 4 ticks. The sender
  sends at most one packet a tick, and resends go first.
- In each tick, arrivals come first, in the order in which they left. Then come timers, any
  narrowing, and sending. So an ACK that comes just as a timer runs out is in time.
- **Go-back-N** has cumulative ACKs. Its receiver discards what's out of order, and sends no ACK
  until it has packet 0. Its one timer starts again when the window slides or its oldest packet is
  sent. A timeout calls for every unacknowledged packet, but spares one whose ACK comes before its
  turn. If the timer runs out again before the sender has finished going back, it starts over from
  its oldest packet. Repeated ACKs never cause a resend.
- **Selective repeat** acknowledges, times and resends each packet by itself, and its receiver holds
  what comes early.
- A run ends when its link falls silent, or when a mix-up stops it.

### Mishaps

- A mishap is a loss or a delay. It strikes one copy of one packet, or the reply to that copy, under
  both methods. Click any packet or ACK to lose it, delay it or let it through, and both methods
  replay from there.
- A method meets a mishap by sending what it's on. If a method never does, the list of mishaps says
  so. A mishap that only one method meets counts in the comparison, and erasing one that neither
  meets starts no replay, even in a phone's sheet.
- There can be 60 mishaps at once, met or not, and a 61st is refused. That keeps a shared address
  from hanging the page.

### Sequence numbers and mix-ups

- Numbers are unlimited, or have 1 to 4 bits. With k bits, packet n and ACK n carry n modulo 2^k.
  The largest safe window is 2^k − 1 for go-back-N, and 2^(k−1) for selective repeat. A larger one
  is allowed, with a warning.
- The receiver takes a packet for the first in its own window that has the same number. That window
  runs on past the message's end, though it isn't drawn there. The sender takes an ACK for that of
  the first packet with the same number, from its oldest unacknowledged one through the highest that
  it has sent.
- A wrong match is a **mix-up**, and stops that method's run, even if its sender has finished. The
  mixed-up arrival has no effect, nothing later in the tick happens, and timers and flights freeze.
  A frozen flight's mishap counts as met, but a loss that was still to come gets no cross, and no
  mark on the time bar.
- Tags, buffers and margins show the carried number. Sentences, tips and mishaps count from the
  message's start. The commentary, a tag's menu and the names of tags and cells for screen readers
  add the carried number where it differs.

### Narrowing the window

- "Narrow window" gives both senders a smaller window, from the tick that the clock shows. The clock
  pauses while its menu is open.
- The sender's buffer, its margin and "2 of 2 out" show the **current** window. The receiver's
  window, the timers, the warning about safe windows and the blame for a mix-up all go by the
  **chosen** one.
- New packets go by the new size from the narrowing's own tick, but resends aren't slowed. If any
  packet is already out beyond the new size, the window closes by stages, so that it's never
  exceeded. It reaches to the last unacknowledged packet, and draws in as ACKs come: "4 of 4 out",
  "3 of 3 out", "2 of 2 out". It does so even when few packets are out, as in "2 of 8 out".
- A narrowing does nothing if the chosen window is no larger than the new size, or if the run ends
  at or before its tick. One that comes while a spare copy is still crossing is shown.
- A scenario has at most one. A second replaces the first, and the replay starts at the earlier of
  their ticks.
- It's listed with the mishaps, but never counted as one. "Clear" and the classic cases remove it,
  and changing a setting keeps it. Erasing it replays from its tick, or from the start in a phone's
  sheet. If both runs end before that tick, there's no replay, even in the sheet.

### The commentary

- It says that go-back-N's timer starts again when an ACK slides the window and leaves a sent packet
  unacknowledged. When go-back-N starts over, it says so, and names the packets that it hadn't
  reached.
- It tells each stage of a narrowing. It blames a mix-up on the window if that's above the method's
  safe size, and otherwise on a delay.
- It keeps its height, and scrolls if there's more to say. Only a mix-up, which is told last, makes
  it grow.

### The report

- It comes at the end, and starts open. It can be folded down to its verdict, and stays as it's left
  until a reload.
- It counts the mishaps that each method met, and says that their luck differed if any struck just
  one. For "Resends when an earlier copy wasn't lost", a discarded or late copy counts as not lost.
- If a method stops, the verdict says when, and how many letters it had delivered, and compares
  neither resends nor time. That method's figures and luck count up to the stop.
- The charts apply the same mishaps and narrowing at each window size. A run that stops has a mark
  in place of its bar, and doesn't count toward the scale.

### The address and Back

The page's address holds the scenario, and so shares it. This one has every part:

    ?message=Hello&window=4&timeout=10&bits=3&mishaps=packet-1-1-lost.ack-2-1-4&narrow=8-3

- An address with no `message` opens "Lost packet", whatever else it has. A message loses any line
  breaks, and all past 600 bytes, since the field couldn't hold them.
- `narrow` gives the tick, from 0 up to the largest Int, and the size, from 1 to 7, in plain digits.
- A part that's missing or invalid is ignored. Unlimited numbers are written with no `bits`.
- Back undoes a change. Keys pressed in a row in one field are one step, but each choice of bits,
  and each narrowing, is its own.

### Clicks and the keyboard's focus

- A click on a moving packet opens its own menu, even where it meets an ACK's dot, a cross or an
  alarm that's drawn over it. But a tag is on top of everything, a mix-up's mark lies over the
  packets that it freezes, and where two packets coincide, either may get the click.
- The focus stays put unless what has it is removed or disabled, and then it's handed on. A menu
  gives it back to where it was, if it can. After a replay, a rewind, Back or a change of layout,
  the play button gets it.
- In a phone's sheet the list of mishaps gets it, as it does after an erasure that starts no replay.
  An empty message has no play button, so the message's field gets it, or else "Set up".

### Screen readers, forced colors and small screens

- A screen reader can read each buffer cell's packet, state and letter, but cells are never
  announced as they change. The commentary is announced after a step, and not while the clock plays.
- With forced colors, as in Windows' high contrast, a cell shows its state by its fill and its
  bands, just as in the key. On the time bar, a loss is a diamond and a timeout a ring. In the
  charts, go-back-N's bars are solid, selective repeat's are hollow, and the chosen window has a
  thick frame.
- From 360 pixels wide up, the charts keep every figure, apart from its neighbors. Where eight pairs
  of bars don't fit in a row, they take two rows on the same scale. Where a buffer's two-digit
  numbers would run together, it numbers only every other cell.

## What's proved

These hold for both methods, at every tick, and for any message, window, timeout, bits, mishaps and
narrowing. The proofs are about the runs behind the page. None says what a control does, what the
page draws, or that a run ever ends. No rule is left to a check at run time.

When a mix-up stops a run, whatever is still on the link counts as never having come. That includes
the packet or ACK that was mixed up.

| Rule | Where |
|-|-|
| The delivered text is an exact beginning of the typed message, with nothing doubled or out of order. | `Scenario.run`, `Exchange.delivered_text` |
| When the sender has every ACK, or a run ends without a mix-up, the whole message has been delivered, up to its first 24 letters. | `Scenario.run`, `Scenario.letters`, `Exchange.delivered_text` |
| The sender never has more unacknowledged packets than its current window, which is never larger than the chosen one. | `Scenario.run` |
| With a current window of w, packet n leaves only once all packets up to n − w are acknowledged. No packet is more than the chosen window ahead of what's been delivered. | `sends_only_within_window`, `sender_stays_close` |
| The window is the chosen one until a narrowing takes effect, and it never widens. | `step.obeys`, `Scenario.run`, `Run` |
| From a narrowing's tick, new packets keep to the new size. Those already out may exceed it, and may be resent. The window stays wider only to reach the last of them, or because a mix-up has just stopped the run. | `step.obeys`, `Scenario.run`, `new_packets_go_by_new_size` |
| A packet is resent only if no ACK for it has come, and its timer has run out since its last copy left. For selective repeat, that's a whole timeout after that copy. For go-back-N, it's a whole timeout in which the window didn't slide and its oldest packet wasn't sent. | `resends_only_after_timeout` |
| A timer starts again just when "Packets and timers" says, and an ACK that comes at the last moment is in time. After a mix-up, no timer runs out and no packet is sent. | `Exchange.tick`, `rules/step.stet` |
| The sender takes a packet as acknowledged just when an ACK for it has come, and never believes that one has arrived when it hasn't. | `acks_match_the_sender`, `Exchange` |
| A run stops only at a mix-up, and never with unlimited numbers. Neither end acts on a mixed-up arrival, or on any after it. | `Exchange`, `is_mistaken`, `Exchange.receive_packet`, `Exchange.receive_ack`, `Scenario.run` |
| If the chosen window is safe and nothing is delayed, a run never stops, whatever is lost. | `rules/safety.stet` |
| Both runs use the chosen window, timeout, bits and narrowing. Each packet or ACK meets the mishap that's listed under its name, and no other. | `Scenario.compare` |
| A lost packet never gives the receiver a letter, and a lost ACK never acknowledges a packet. One that isn't lost does neither until its crossing and any delay are over. | `receives_only_what_arrives`, `acks_match_the_sender` |
| A run starts at tick 0 and skips no tick. The list of packets and ACKs that the ladder and the report use is exactly what went on the link, in order of time. | `Run`, `flights_match_the_link`, `flights_match_the_sender` |
| The counts of packets sent, resent and needlessly resent are right. Every copy after the first is a resend, and it's needless if any earlier copy wasn't lost. | `Run.tally`, `Run.final_tally`, `resends_are_the_repeats` |
| The verdict mentions luck exactly when some mishap is on a packet or ACK that only one method sends. | `luck_is_told_when_it_differs` |
| An address's window, timeout, bits and narrowing are used if they're valid, and it gives at most 60 mishaps. Numbers are unlimited unless it gives bits. This covers only an address that has a `message`. Any other is ignored, and opens "Lost packet". | `read_scenario` |
| An address's message is kept, less its line breaks. If it's over 600 bytes, its first 597 to 600 are kept. | `read_scenario` |

## What's only tested

- **The course of a run** is compared with separate textbook models, in `rules/model.tests`. That
  checks that it ends, when each packet and ACK leaves and arrives, the window at each tick, and
  what a mix-up takes for what. The runs cover every window and timeout, 1 to 4 bits, narrowings, up
  to 24 letters and 60 mishaps, and a packet that's lost 60 times.
- **Some rules** have tests alone. An ACK meets the mishap of the copy that it answers, and a lost
  packet draws no ACK. Until a narrowing's tick, a run is what it would be without it, and until it
  stops, what it would be with unlimited numbers. The safe sizes are no smaller than those given
  above.
- **The report and the commentary** are compared with the models on generated scenarios. That covers
  the discards, timeouts and finishing tick, and the mishaps that each method met, or alone met. It
  also covers when a timer is said to start again or go-back-N to start over, and the packets named.
- **Input** is tested for splitting a message into letters, and for writing an address, finding its
  parts, reading its mishaps and ignoring what's invalid.
- **The controls** are tested for what each changes, where the replay begins and where the focus
  goes.
- **All that the page shows** is read back, and compared with answers that were worked out by hand.
  That includes the example above, and each bar's height, which is in proportion to its figure but
  never less than a pixel. For six runs, the page is also compared with the models at every tick. A
  slip in some detail of the drawing can still pass.
- **Generated ladders** show that the receiver's margin accounts for every packet that arrives, and
  that every tag's middle can be clicked. On a crowded one, a tag may overlap others or sit below
  its line. A click on each moving packet is tried at every tick of three crowded runs.
- **Forced colors,** light and dark, are checked by their pixels, under Chromium's emulation. Cells'
  names are tested, but not with a real screen reader.
- **The spacing** of the charts' figures and bars and the buffers' numbers is measured at twelve
  widths, in whatever fonts the machine has.

## Working on the code

A change has to pass the first two of these. The tests need Chromium and Python 3, as well as Node.

    stet prove --thorough
    stet test --thorough --scripts
    stet test site/src/focus.tests   # runs one file's tests
    stet release                     # writes the site to site/dist

To run one script in test/ by itself, build the page and say where it is. The script prints nothing
if all is well. As root, also set `STET_NO_BROWSER_SANDBOX=1`.

    stet build
    SITE=site/tmp/site test/spacing.py

Paths in this map are under site/src, except for test/. A file's tests and styles are beside it.

| Where | What |
|-|-|
| `rules/` | The sender, the receiver, the link and whole runs, with their claims. Start at `exchange.stet`. |
| `rules/step.stet`, `rules/history.stet`, `rules/safety.stet`, `rules/proofs/` | What one tick may do, and what follows for a whole run. Only proofs use them. |
| `rules/model.tests`, `rules/samples.tests` | The textbook models, which share no logic with the rules, and generated scenarios. |
| `rules/address.stet` | The address's format, both to write and to read. |
| `display/` | Plain functions that turn a run into positions, cells and words. |
| `lab.stet`, `playback.stet`, `changes.stet` | The scenario, the clock, and the student's changes. |
| `keys.stet` | The clock's actions, which its buttons and the shortcuts share. |
| `focus.stet` | Where the keyboard's focus goes when what had it has gone. |
| `app.stet`, `screen.stet`, `views/` | The markup, and which layout the window has room for. |
| `testing/` | The steps and addresses that page tests share. |
| `test/` | Scripts that check forced colors and spacing on the built page, in Chromium. |

The page uses Stet's look, icons, menus, dialog, tabs, toasts, tooltips, shortcuts and
extra/data_table. It leaves out extra/undo, since the browser's history already does that job.
There's no part for charts, so the bars are drawn by hand.
