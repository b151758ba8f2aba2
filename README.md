# Packets Lost and Resent

A web page that steps a message across an unreliable link, with go-back-N and selective repeat side
by side. It has no server. It's written in Stet, whose pages are experimental, and it has been tried
only in Chromium.

    stet run --watch                 # serves it, and prints the address
    stet prove --thorough
    stet test --thorough --scripts   # needs Node 22.15 or later, and Chromium
    stet release                     # writes the site to site/dist

## Using it

1. Type a message, and choose a window size and a timeout. Or pick one of six classic cases.
2. Play, step or rewind. Each method's ladder grows, with both ends' buffers beside and above it,
   and a commentary below.
3. Click any packet or ACK to lose it, delay it or let it through. Both methods replay from there.
4. At the end, a report says what each had to send again, and what other window sizes would cost.

The scenario is kept in the address, so a link shares it and Back undoes a change. "How it works"
has a key to the drawing, and the keyboard's shortcuts. A phone shows one method at a time.

## The model

The brief leaves these open, so they were decided here.

- A packet carries one letter, and only a message's first 24 letters are sent. Packets are numbered
  from 0, and numbers are never reused. A window is 1 to 8 packets, and a timeout 5 to 20 ticks.
- The sender sends at most one packet a tick, resends first. A crossing takes 4 ticks. An ACK that
  comes just as a timer runs out is in time.
- **Go-back-N** has cumulative ACKs, and its receiver discards what's out of order. It sends no ACK
  until it has packet 0. There's one timer, which starts again when the window slides or its oldest
  packet is sent. A timeout calls for every unacknowledged packet, though one whose ACK comes before
  its turn is spared. Repeated ACKs never cause a resend.
- **Selective repeat** acknowledges, times and resends each packet by itself, and its receiver holds
  what comes early.
- A mishap strikes one copy of one packet, or the reply to that copy, under both methods. If a
  method never sends that copy, the list of mishaps says so. There can be 60 mishaps at once.

## What's proved

These hold for both methods, and for any letters, window, timeout and mishaps.

| Rule | Where |
|-|-|
| The delivered text is always an exact beginning of the letters sent, with nothing doubled or out of order. Once the sender has every ACK, it's all of them. | `Exchange`, `Exchange.delivered_text` |
| The sender never has more unacknowledged packets than its window, and no packet on the link is more than a window ahead of what's been delivered. | `never_exceeds_window`, `sender_stays_close` |
| A packet goes on the link again only if it's unacknowledged and its method's timer has run out. | `Exchange.tick`, `Sender.check_timers`, `Sender.send` |
| The sender never believes that a packet has arrived when it hasn't. | `Exchange` |

## What's only tested

- That a run always ends, and that each packet leaves at exactly the right tick. Generated scenarios
  are compared with separate textbook models of both methods, in `rules/model.tests`.
- Splitting a message into letters, and reading a scenario from an address.
- All that the page shows: the ladders, buffers, commentary, report, charts and each classic case's
  moral. Page tests read these back, and compare them with answers that were worked out by hand.

## The code

It's all in site/src.

| | |
|-|-|
| `rules/` | The sender, the receiver, the link and whole runs, with their claims. Start at `exchange.stet`. |
| `display/` | Plain functions that turn a run into positions, cells and words. |
| `lab`, `playback`, `changes` | The scenario, the clock, and the changes that move both. |
| `views/` | The markup, with each file's styles and page tests beside it. |

The page uses Stet's look, icons, menus, dialog, tabs, toasts, tooltips, shortcuts and
extra/data_table. It leaves out extra/undo, since the browser's history already does that job.
There's no part for charts, so the bars are drawn by hand.
