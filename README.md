# Mind the Step

A game about an old hotel elevator that has a hand lever and no automatic leveling. Fetch each guest,
stop exactly level, and open the gate. A full car overruns going down, an empty one rushes upward, the
brake fades as it warms, and the long cable bounces, and lifts the car as each guest steps off. There
are five shifts of a few minutes each. Each ends in a report that draws every approach beside its tip.

It's a page of HTML and SVG, written in Stet. Stet's pages are experimental, and this one has been
tried only in Chromium.

    stet run --watch    # serves it at http://127.0.0.1:8080 (needs Node 22.15 or later)
    stet test           # runs the tests, some of them in Chromium
    stet prove          # proves the claims
    stet release        # writes the site to site/dist

## Playing

| | |
|-|-|
| Hold ↑ or ↓, or drag the lever | Drive. Letting go puts the brake on, and a tap inches the car |
| Shift, with an arrow | Slow to a crawl |
| Space, or the gate's button | Open or shut the gate |
| Esc, M | Pause, and switch the sound |

A guest's badge shows the biggest step that they'll cross, and the floor that they want. They tip for
a small step each time that they cross, and for speed when they get out. A tea cart also pays for the
tea that's left, which spills if you brake from more than 0.8 m/s. A sleepwalker pays for staying
asleep, and wakes at the third clunk of the brake. Hitting a buffer hard is bad for both.

The brief left these open, and they were decided here:

- The load includes you, at 64 kg. The car takes 550 kg, and a guest who wouldn't fit waits.
- Guests cross one at a time, and those getting out go first. They judge the step as it is at that
  instant, bounce and all, to the nearest millimeter.
- The gate opens only when the hoist has stopped, with the car within 250 mm of a landing.
- An approach is the last 3 m to a floor where the gate opened. Leveling again there is another try at
  the same approach. Its drawing leaves out long waits, and all but the last 30 seconds before each try.
- A shift has the same guests every time. The browser keeps your best takings in each, even from a
  shift that you ended early. A reload loses the shift that's under way.

## What's proved

These hold for every input to the code in site/src/rules, which the page can't go around.

- **Each guest decides from the step and their own tolerance.** Nobody gets in or out unless the gate
  is fully open, the car is at their floor, and the step is within their tolerance. If someone who
  fits accepts the step, the doorway doesn't stay empty. (shift.stet, guests.stet)
- **The load is exactly the sum** of the operator, each guest aboard and their things, and it's never
  more than 550 kg. (shift.stet)
- **The motor never drives the car while the gate is open,** even by a crack. The hoist stays where it
  is, though the cable may still stretch. With the gate shut, the motor gets the lever's setting.
  (car.stet)
- The gate stays fully open while someone is in the doorway. (shift.stet)
- At any load and temperature the brake slows the hoist, and holds it once it has stopped. The hoist
  never passes a buffer. (hoist.stet)
- A smaller step never earns a smaller tip for leveling. Entering a crossing in the logbook adds just
  its tip to the total. (tips.stet, logbook.stet)

## What's only tested

- How the car moves: that the load and the brake's heat change its stopping distance, and how the cable
  stretches and bounces. The step that guests judge comes from that cable.
- The amounts of the tips, the tea and the sleep, and that each crossing is entered under the right
  approach.
- That a careful operator can finish each shift with three stars.
- All that the page shows, including that a badge has the guest's real tolerance. Page tests play a whole
  shift by the keys, and read back the gauge, the dials, the lists and the report's drawings.
- The keys, the pointer, touch, pausing, the saved records, and fitting a phone.

The sound is tested only to play without an error. Nobody has listened to it, and the difficulty was set
by scripted operators and not by people.

## The code

In site/src, rules/ is the whole simulation, with no vars or views. game.stet holds the state and runs
it in ticks of 4 ms, and hands.stet turns keys and pointers into a hand on the lever. scene/ draws the
hotel, panel/ the controls, and report/ the shift report.

The page uses Stet's look, icons, dialog, tooltips and shortcuts. It leaves these parts:

- extra/data_table, since the report is a run of drawings in the order that they happened, and the list
  of who is aboard is a few lines with nothing to sort.
- Toasts, since the advice changes from second to second, and has to stay in one place under the car.
- The shortcuts' help sheet. The arrows and Shift are held and not pressed, so they aren't commands, and
  the sheet would leave them out.
