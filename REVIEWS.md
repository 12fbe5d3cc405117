# Reviews

## 2027-01-08, of 2480ca5

Two bugs. Both were seen in the built page, in Chromium.

### Bugs

**1. With nothing focused, the same hold of Space lands differently on a slow device.**
- Input: choose round 8 and reload, so that nothing has the focus, as whenever the page has just
  opened. Slow the processor six times (DevTools' CPU throttling). Hold Space for 1.95 s by the
  clock, let the slices land, and do that ten times.
- Right answer: "Every slice saved! You held for 1.94 s." each time. SPEC.md says that the same hold
  always produces the same landings, and README.md that a press is timed to the millisecond.
- Seen: 1.94 s four times, 1.96 s once, 1.92 s four times ("4 of 5 slices saved.") and 1.90 s once
  ("3 of 5"). So half of the winning holds lost, and each counted as a try. In round 1, two of ten
  holds of 1.11 s lost as 1.08 s. With the wind button focused, all twenty were right. So were all
  twenty with nothing focused at full speed.
- To see it every time: on a new page, send Space's down and up at once, with their own times 1.21 s
  apart, as `hold_space` in test/focus.py does. It says "You held for 0.04 s." or so. With the wind
  button focused, it says 1.20 s.

**2. On a phone, a double tap on "Next service" spends one of the new service's shoves.**
- Input: at 360 by 640 with touch, end service 1 with 24 holds of 0.10 s. Scroll down 80 px, which
  brings the bill's heading to the foot of the screen. Tap "Next service" twice, 150 ms apart.
- Right answer: service 2 with 24 shoves and no pins. The player only asked for the next service,
  and hasn't seen its tables. A service is played once and no shove comes back, so the loss is for
  good.
- Seen: "Service 2, order 1 of 5", "23 shoves left" and a losing try at 0.08 s, which a reload
  keeps. It's the same at 844 by 390 and 667 by 375. It didn't happen where "See the bill" had done
  the scrolling, or at 1280 by 800 and 1366 by 650.

### For the owner to decide

README.md names all of these but the last two.
- **"Stiffer spring" stops before round 8's spring in 68 of the 100 rounds,** since the next step
  would leave no window that a person could hit. The ticket gives only round 8's limit. Rounds 57,
  76 and 97 never have the button for this reason, and the page doesn't say why.
- **27 stiffer springs are won by just holding on,** which takes no timing. They include all four of
  round 2's, and round 6's at +0.40 s. Nine more are won by a tap of under 0.16 s.
- **With 37 springs, "The widest window" is less than the yellow on the strip.** Round 1 at +1.00 s
  says 0.16 s, and is yellow from 0.10 to 0.44 s.
- **A release that's never reported costs a shove.** The pusher stayed wound, and the next press of
  Space, for 0.30 s, was a try at 2.40 s.
- **One unreadable value sets every round's score aside, with no notice.** I wrote it by hand.
- **Storage can give a shove back.** Two tabs that shoved at the same instant kept 8 of 16 tries.
  With the storage full, the page says that it couldn't save, and a reload returns the shove.
- **A tab that still runs the page from before stiffer springs misreads their tries.** It showed a
  loss at 1.40 s with +0.20 s as "Saved in 1 try". It didn't forget the spring, as README.md says it
  will. It refused to save at all: "Your changes couldn't be saved on this device."
- **The only way back to a round's own spring is to win with the stiffer one,** since "Play again"
  is on the victory panel.
- **A double click on "Next round" skips a round** if that one already shows its victory panel.

### Tried, and found right

- All 343 springs on offer, in Chromium: the strip against golden/ moved by 0.20 s a step, the
  spring's words, the window, and that the button shows only where it should.
- The bills of 30 random services, against sums made from golden/. The bill's accessibility tree is
  the same as before the plain table.
- Two tabs that stiffen, play again and move on during each other's falls, and a reload in a fall.
- The frame after a click, Space, Escape, Tab and Shift+Tab. Double clicks on "Stiffer spring" and
  double taps on "See the bill". Round 9's practice win at the three phone sizes.

I didn't try another browser, a real phone, a screen reader or the sounds, or run the gate.

## 2027-01-08, a second review, of 3bde969

Two small bugs, both seen in the built page, in Chromium. Neither costs a try or a score. The code
hasn't changed since the review above, so its two bugs are still open, and they're worse than these.

### Bugs

**1. After a win, the falling butter takes presses that are meant for the victory panel's buttons.**
- Input: at 360 by 640 with touch, win round 1 at 1.20 s. Tap the middle of "Next round" 1.30 s
  after the panel appears, by when it has long stopped moving.
- Right answer: round 2 opens. The butter is only decoration, and the button was pressed.
- Seen: nothing happens, and the player has to tap again. Of 20 taps from 0.60 to 1.55 s, those at
  1.25, 1.30 and 1.35 s were lost. With a mouse at 1280 by 800, so were clicks on "Play again" at
  1.10 and 1.20 s. With reduced motion, where no butter falls, none of 40 presses was lost.

**2. While a special is open, the chef's hat doesn't go to the first that you haven't won.**
- Input: win rounds 9 and 10, at 0.94 and 0.70 s, and go on to round 11. Press "Previous special"
  twice, and then the chef's hat.
- Right answer: round 11. README.md says, with no exception, "The chef's hat goes to the first that
  you haven't won".
- Seen: round 9 stays open.

### For the owner to decide

README.md names none of these.
- **On a phone, a swipe that starts on the wind button costs a shove.** The button spans the foot of
  the upright screen, and README.md says to scroll down for the dial. A swipe of 200 px up from it
  didn't scroll, and was a losing try at 0.16 s in service 1.
- **A finger can't read an earlier try's hold.** At all three phone sizes, a tap, a second tap and a
  long press on a pin show nothing. A mouse on the same pin shows "Try 1: 0.58 s".
- **After a crash, a click as the page opens can lose wins for good.** I won round 1, waited 7 s,
  won rounds 3 and 5, and killed the browser 4 s later. On reopening, a click on round 2's tab left
  three of the nine pats, even after a reload. The click has to come within about 0.1 s of the page
  being drawn, or 0.4 s with the processor slowed six times, so few people will meet it. Any later
  click kept all nine.
- **In a short laptop window, the wind button covers the outcome** until you scroll. That's so in
  rounds 1 and 8 at 1280 by 550, and in round 1 at 1024 by 590. At 1280 by 550, round 1's slice also
  lands partly off the screen.
- **A long tooltip takes a press from the wind button.** With eight close tries in round 8, at 1280
  by 800, the latest pin's tooltip covers the top of the button, and a hold there winds nothing.
- **In high contrast (forced colors), earned pats show only on the open round's tab,** and not on
  the victory panel or the other tabs. The legend's three swatches are all blank.
- **On a touch screen, the first wind after the page opens has no ratchet sound.** Later ones do.

### Tried, and found right

- About 3,200 random steps that mixed the mouse, Space, Escape, Tab, the dial, the panels, the tabs
  and reloads. Nothing panicked, and no score or spent shove was undone. The stamps and the results
  agreed with golden/ at all 566 checks, and so did every saved score and served order.
- All 92 specials, won in order. The slowest opened in 0.6 s. With 300 tries on a strip, a fall
  still ran at 60 frames a second.
- A round, a stiffer spring and an order with the storage full, and with it refused altogether.
- A reload straight after a shove, also with the clock set back a day. Going Back to a cached page
  after the service had moved on.
- Space's and Enter's key repeat, the dial's last shove on a phone, dark mode and a tablet's size.
- The sounds' loudness, as measured in the page during a wind and a release.

I didn't try another browser, a real phone or a screen reader, or listen to the sounds.
`stet release` passed, but I didn't run the gate or the scripts in test/.
