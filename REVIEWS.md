# Reviews

## 2027-01-08, of 2480ca5

Two bugs. Both were seen in the built page, in Chromium.

### Bugs

**1. With nothing focused, the same hold of Space lands differently on a slow device.**
- Input: choose round 8 and reload, so that nothing has the focus, as whenever the page has just
  opened. Slow the processor six times (DevTools' CPU throttling). Hold Space for 1.95 s by the
  clock, let the slices land, and do that ten times.
- Right answer: "Every slice saved! You held for 1.94 s." each time. SPEC.md says that the same hold
  always produces the same landings, and README.md that a press is timed to the millisecond.
- Seen: 1.94 s four times, 1.96 s once, 1.92 s four times ("4 of 5 slices saved.") and 1.90 s once
  ("3 of 5"). So half of the winning holds lost, and each counted as a try. In round 1, two of ten
  holds of 1.11 s lost as 1.08 s. With the wind button focused, all twenty were right. So were all
  twenty with nothing focused at full speed.
- To see it every time: on a new page, send Space's down and up at once, with their own times 1.21 s
  apart, as `hold_space` in test/focus.py does. It says "You held for 0.04 s." or so. With the wind
  button focused, it says 1.20 s.

**2. On a phone, a double tap on "Next service" spends one of the new service's shoves.**
- Input: at 360 by 640 with touch, end service 1 with 24 holds of 0.10 s. Scroll down 80 px, which
  brings the bill's heading to the foot of the screen. Tap "Next service" twice, 150 ms apart.
- Right answer: service 2 with 24 shoves and no pins. The player only asked for the next service,
  and hasn't seen its tables. A service is played once and no shove comes back, so the loss is for
  good.
- Seen: "Service 2, order 1 of 5", "23 shoves left" and a losing try at 0.08 s, which a reload
  keeps. It's the same at 844 by 390 and 667 by 375. It didn't happen where "See the bill" had done
  the scrolling, or at 1280 by 800 and 1366 by 650.

### For the owner to decide

README.md names all of these but the last two.
- **"Stiffer spring" stops before round 8's spring in 68 of the 100 rounds,** since the next step
  would leave no window that a person could hit. The ticket gives only round 8's limit. Rounds 57,
  76 and 97 never have the button for this reason, and the page doesn't say why.
- **27 stiffer springs are won by just holding on,** which takes no timing. They include all four of
  round 2's, and round 6's at +0.40 s. Nine more are won by a tap of under 0.16 s.
- **With 37 springs, "The widest window" is less than the yellow on the strip.** Round 1 at +1.00 s
  says 0.16 s, and is yellow from 0.10 to 0.44 s.
- **A release that's never reported costs a shove.** The pusher stayed wound, and the next press of
  Space, for 0.30 s, was a try at 2.40 s.
- **One unreadable value sets every round's score aside, with no notice.** I wrote it by hand.
- **Storage can give a shove back.** Two tabs that shoved at the same instant kept 8 of 16 tries.
  With the storage full, the page says that it couldn't save, and a reload returns the shove.
- **A tab that still runs the page from before stiffer springs misreads their tries.** It showed a
  loss at 1.40 s with +0.20 s as "Saved in 1 try". It didn't forget the spring, as README.md says it
  will. It refused to save at all: "Your changes couldn't be saved on this device."
- **The only way back to a round's own spring is to win with the stiffer one,** since "Play again"
  is on the victory panel.
- **A double click on "Next round" skips a round** if that one already shows its victory panel.

### Tried, and found right

- All 343 springs on offer, in Chromium: the strip against golden/ moved by 0.20 s a step, the
  spring's words, the window, and that the button shows only where it should.
- The bills of 30 random services, against sums made from golden/. The bill's accessibility tree is
  the same as before the plain table.
- Two tabs that stiffen, play again and move on during each other's falls, and a reload in a fall.
- The frame after a click, Space, Escape, Tab and Shift+Tab. Double clicks on "Stiffer spring" and
  double taps on "See the bill". Round 9's practice win at the three phone sizes.

I didn't try another browser, a real phone, a screen reader or the sounds, or run the gate.
