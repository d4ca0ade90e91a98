# Reviews

## 9 January 2027, at e12c4d4

I built the page and played it in Chromium. One small bug turned up, and none in the rules.

### What I tried

- All six shifts, played to the end by a script that levels by inching at an open gate. Full house
  lasted 13 minutes, with no slowing down. In each report, the receipts added up to the takings and
  the losses to their totals.
- Six more shifts of random gate, inch and lever presses, at 10 to 125 frames a second. The load always
  matched the list of who's aboard, the motor was cut whenever the gate was open, and nobody crossed a
  step beyond their badge. Over 600 inches each moved the hoist 9.7 to 10.5 mm.
- Space, Enter and Esc held down, double clicks, a pause in the middle of a drag, an inch while paused,
  a Russian keyboard, and short and long touches in eight sizes of window.
- A reload in the middle of a shift, a worse shift after a better one, full storage, and odd numbers
  for Full house.

### Bug: Esc doesn't pause while a tooltip is showing

- **Input:** Start The gala, rest the mouse on the Pause button until its tooltip says "Pause Esc", and
  press Esc.
- **Right answer:** The game pauses. README.md says that Esc pauses, and so does that tooltip.
- **What it did:** The tooltip went away and the shift ran on. Five seconds later, The Maestro's
  patience had gone from 0:44 to 0:39. It takes a second Esc to pause.

It also happens without pointing at anything on purpose:

- Click Pause, press Esc to carry on, and leave the mouse where it is. The next Esc doesn't pause.
- Click Sound, move the mouse away, press W and wait a moment. "Sound M" appears, and Esc doesn't pause.

Once a tooltip is showing, an arrow key clears it, and Esc then pauses as usual.

### For the owner to decide

These aren't ruled out by the spec or README.md, but could cost a player something.

- **A second finger can't work the gate or Pause.** On a touch screen, with one finger on the lever (even
  at the brake), a tap on "Open the gate" or Pause did nothing. Nor did a tap on the gate's button with
  a finger still on "Inch up". This was Chromium's emulated touch, at 360 by 640 and 640 by 360.
- **An inch can leave the gate shut without a word.** In Breakfast, open the gate 246 mm high in the
  lobby and press W. The gate stays shut at 255 mm, and S brings the car back but doesn't reopen it. It
  also stays shut if ↑ is tapped during an inch. README.md gives both rules, but the help says only "An
  open gate shuts, and then reopens", and the advice doesn't say why it hasn't.
