# Reviews

Since these two reviews, their three bugs and both findings about a second finger have been fixed. The
owner has kept the reversing of the lever and the rounding of the tip for speed as they are.

## 9 January 2027, at e12c4d4

I built the page and played it in Chromium. One small bug turned up, and none in the rules.

### What I tried

- All six shifts, played to the end by a script that levels by inching at an open gate. Full house
  lasted 13 minutes, with no slowing down. In each report, the receipts added up to the takings and
  the losses to their totals.
- Six more shifts of random gate, inch and lever presses, at 10 to 125 frames a second. The load always
  matched the list of who's aboard, the motor was cut whenever the gate was open, and nobody crossed a
  step beyond their badge. Over 600 inches each moved the hoist 9.7 to 10.5 mm.
- Space, Enter and Esc held down, double clicks, a pause in the middle of a drag, an inch while paused,
  a Russian keyboard, and short and long touches in eight sizes of window.
- A reload in the middle of a shift, a worse shift after a better one, full storage, and odd numbers
  for Full house.

### Bug: Esc doesn't pause while a tooltip is showing

- **Input:** Start The gala, rest the mouse on the Pause button until its tooltip says "Pause Esc", and
  press Esc.
- **Right answer:** The game pauses. README.md says that Esc pauses, and so does that tooltip.
- **What it did:** The tooltip went away and the shift ran on. Five seconds later, The Maestro's
  patience had gone from 0:44 to 0:39. It takes a second Esc to pause.

It also happens without pointing at anything on purpose:

- Click Pause, press Esc to carry on, and leave the mouse where it is. The next Esc doesn't pause.
- Click Sound, move the mouse away, press W and wait a moment. "Sound M" appears, and Esc doesn't pause.

Once a tooltip is showing, an arrow key clears it, and Esc then pauses as usual.

### For the owner to decide

These aren't ruled out by the spec or README.md, but could cost a player something.

- **A second finger can't work the gate or Pause.** On a touch screen, with one finger on the lever (even
  at the brake), a tap on "Open the gate" or Pause did nothing. Nor did a tap on the gate's button with
  a finger still on "Inch up". This was Chromium's emulated touch, at 360 by 640 and 640 by 360.
- **An inch can leave the gate shut without a word.** In Breakfast, open the gate 246 mm high in the
  lobby and press W. The gate stays shut at 255 mm, and S brings the car back but doesn't reopen it. It
  also stays shut if ↑ is tapped during an inch. README.md gives both rules, but the help says only "An
  open gate shuts, and then reopens", and the advice doesn't say why it hasn't.

## 9 January 2027, a second look, at de91e86

I played the built page in Chromium, where the review above hadn't looked. Two small bugs turned up,
both rare, and none in the rules or the saved records. The code hasn't changed since that review, so its
bug is still open.

### What I tried

- The records with two tabs earning by turns, after leaving and going Back, after closing the tab or the browser
  in the middle of a shift, and with storage blocked. None was lost, and blocked storage shows a notice.
- Letting go of the lever outside the window, two mouse buttons, two fingers, turning the phone during a
  drag, Tab, Ctrl+S, the number pad, and pausing with a key or the mouse still down.
- Crashing into each buffer at full speed while pressing Space. The gate never opened.
- Nine minutes of Full house, and then its controls in over 100 sizes of window, from 360 to 2560 pixels
  wide. All stayed in view. I also looked at it in forced colors.
- The offered number in Thai, Persian, Arabic and Japanese locales, and on both sides of the date line.
  Neighboring days draw unrelated guests.
- Whether the hum stops at a pause and at M. I read the volumes that the page set, and didn't listen.

### Bug: the number pad's arrow can leave the lever stuck at full power

- **Input:** In Breakfast, with Num Lock on, hold Shift and the number pad's 8, which is then ↑. The car
  crawls up. Let go of Shift, and then of the 8. I had no real keyboard, so I sent Chromium the events:
  Numpad8 going down as "ArrowUp" with Shift, Shift coming up, and Numpad8 coming up as "8".
- **Right answer:** The car stops, since no key is down. README.md says that letting go puts the brake on.
- **What it did:** The lever went to full and stayed there, and the car ran from the lobby into the top
  buffer. The motor was still on 14 seconds later. A tap of ↑ freed it.

### Bug: the sound shows as on but is silent, after it's switched on in another tab

- **Input:** With the sound off, start Breakfast. Open the game in a second tab, start a shift there and
  press M. Go back to the first tab, carry on, work the gate and drive.
- **Right answer:** The first tab plays its sounds, or else its Sound button still shows off.
- **What it did:** The button showed on, and the page started no sound at all. Pressing M twice put it right.

### For the owner to decide

- **The tip for speed is gone before the badge reaches 0:00.** In Breakfast, Little Pip got out with 0:09
  on the badge, and paid "0¢ for speed". README.md calls patience "the time until their tip for speed is
  gone". It's under a cent, and could be taken as rounding.
- **Reversing the lever stops the car with no spill and no heat.** In Afternoon tea, take Mabel up from
  floor 2 with ↑ held for four seconds. Letting go leaves 8% of the tea, and takes the brake from 25 to
  63 °C. Holding ↓ until the car has nearly stopped leaves all the tea, and the brake at 24 °C, for half a
  meter more. That may be a fair trick, but it gets around both the tea and the fading brake.
- **A second finger that brushes the lever takes it from the first.** When the second lifts, the brake goes
  on, and the first finger moves nothing though it's still on the lever. "Inch up" then works, though
  README.md says that it does nothing while the lever is held. This was emulated touch, at 360 by 640.
- **In forced colors, the patience discs are blank rings,** so the column of floors doesn't show how long
  each guest has left. The bars under the load and the brake vanish too, but their figures remain.
