# Reviews

## 2027-01-08, after "Narrow window" (5e19b59)

One small bug, in the keyboard's focus. No fault was found in the brief's three rules, or in any
figure that the page gives.

### What was tried

All of it was on the built page, in Chromium.

- 276 random scenarios, most with a narrowing, against a model newly written from README.md. The
  captions, counts and delivered text agreed at all 13,063 ticks. So did every tag's tick, the
  report's figures and both charts.
- Narrowing at tick 0, at a timeout, after a lost packet, and at the largest tick that an Int holds.
- Picking a case three times, editing after Back, Back and Forward after typing, an empty message,
  Back with a menu open, and the shortcuts inside menus, the time bar and the speed select.
- Emoji, Hebrew, Devanagari, wide spaces, markup, `x&narrow=0-1#y` and an input method, and links
  with broken escapes or huge numbers.
- 24 letters with 60 losses and a narrowing (1,392 ticks). No step took over 1.5 s.
- Screens from 320×568 to 1366×768, and a phone on its side.

### Bugs

1. **Back drops the focus if a menu was opened with the mouse.** It's minor: Tab and the shortcuts
   still work, though a screen reader may lose its place.
   - Input: open the page. Click "Stop and wait", "Lost packet" and "Narrow window". With the menu
     still open, go Back.
   - Or: open the page, click "Lost ACK", skip to the end and rewind to tick 20. Click go-back-N's
     packet 7, and go Back with its menu open.
   - Right answer: the play button has the focus. The menu had it, and Back took away the menu and
     disabled or removed its button. README.md says that the play button then gets it, and it does
     if the menu was opened with Enter.
   - What happened: nothing has the focus (`document.activeElement` is the body).

### For the owner to decide

1. **Should a narrowing wait for packets that are already out?** The ticket says that the new size
   shows from the narrowing's tick. README.md has the window close by stages instead, so that it's
   never exceeded. Two results of that may surprise a student.
   - It waits even when no more packets are out than the new size allows. Open
     `?message=Packet%20storm&window=8&timeout=20&mishaps=packet-0-1-lost.packet-7-1-lost&narrow=16-2`.
     Selective repeat has only packets 0 and 7 out, and shows "2 of 8 out" from tick 16 until tick
     28. "2 of 2 out" would meet both the ticket and the brief, though packet 7 would then lie
     outside the window's frame.
   - Resends don't slow down. Open
     `?message=Packet%20storm&window=8&mishaps=packet-0-1-lost&narrow=8-1`. After narrowing to 1 at
     tick 8, go-back-N resends all eight packets in ticks 10 to 17, showing "8 of 8 out".
2. **Should a link with no `message` be ignored altogether?** `?narrow=8-3` or `?window=2&bits=2`
   opens "Lost packet", with window 4 and no narrowing, and says nothing. The page never writes such
   a link, but a teacher might.
3. **Should a moving packet always be clickable?** README.md promises that only of tags. On the
   opening page at tick 6, ACK 1's dot covers the middle of packet 3, so a click there opens ACK 1's
   menu. At tick 12 an alarm covers selective repeat's resend, and a click does nothing.
4. **Is a three-line commentary enough?** At 390×800, open
   `?message=Packet%20storm&window=8&mishaps=packet-2-1-lost&narrow=9-2`. At selective repeat's tick
   16, "narrows to 2" can be read only by scrolling the commentary.

## 2027-01-08, a second look (815a402)

Two small bugs, neither of which gives a wrong figure or loses any work. This review looked where
the first didn't, so it didn't compare the runs with a model again.

### What was tried

All of it was on the built page, in Chromium. Phones and touch were emulated.

- 694 random clicks, taps, keys, Backs and Forwards, 170 of them on a phone. After each, at a random
  tick, the page was just what a fresh load of its link draws. Each tag's menu changed its own trip.
- 120 random scenarios with 1 to 4 bits, at 740 px, where the two ladders are narrowest. All 13,837
  tags could be hit in the middle, and none of the 58 mix-ups was cut off in the commentary.
- 451 quick changes to a slider and then Back, typing after a reload, Ctrl+Z after a classic case,
  leaving the site and coming back, and double clicks on a tag, an eraser and a bar.
- The shortcuts inside the help, the phone's sheet, its tabs and the report's table.
- Dark mode, high contrast, a 24 px default font, turning a tablet, and the accessibility tree.
- A processor slowed four times. With 24 letters and 60 losses, skipping to the end took 6.4 s, and
  the replay ran at 4 frames a second. At full speed, that was 1.4 s and 16 frames.

### Bugs

1. **A rewind, a replay or Back drops the focus if it's on the report's table.** It's minor, and
   needs no mouse or menu, unlike the first review's.
   - Input: open the page, click "Lost ACK" and skip to the end. Tab from "Fold" to the table. Press
     Home or P, or go Back.
   - Right answer: the play button has the focus. The table is a stop for Tab, and README.md says
     that the play button gets the focus from a control that's removed. It does from "Fold".
   - What happened: nothing has the focus (`document.activeElement` is the body).
2. **Not every change in a phone's sheet replays.** It's harmless, since these changes alter neither
   run, so it may be the sentence that should change.
   - Input: at 390×800, open `?message=Packet%20storm&mishaps=packet-2-2-lost` and skip to the end.
     Tap "Set up", erase the mishap, and tap "Done". Erasing `narrow=99-1` does the same.
   - Right answer: a replay from tick 0. README.md says of the sheet that it "replays from the start,
     as every change there does".
   - What happened: the clock stays at "Tick 27 of 27".

### For the owner to decide

1. **Should the buffers be readable without color?** With forced colors, as in Windows' high
   contrast, the opening page draws every cell of a sender alike, whether it's unsent, awaiting an
   ACK, timed out, resent or acknowledged. Timer bars, moving ACKs and the time bar's marks vanish.
   In the charts, only the chosen window has bars, and its figures are white on pale gray. No cell's
   state is in the accessibility tree either. The commentary and the report's table still read well.
2. **Should numbers run together on a small phone?** At 360×740, skip to the end of the opening
   page. "Ticks to finish" has "106106" over window 1, and no gap between one window's bars and the
   next's. With 24 letters, the sender's buffer is numbered "1011121314151617181920212223".
3. **Is "Resends of a packet that wasn't lost" the right name?** Open
   `?message=Packet%20storm&mishaps=packet-2-1-lost.packet-3-2-lost`. Go-back-N's figure is 7, of 8
   resends, though the student lost two packets and each was resent. Packet 3's third copy counts
   because its first arrived and was discarded. That's README.md's rule, but the page doesn't give it.
