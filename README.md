# Mind the Step

This is a game about working an old hotel elevator, which has a hand lever and no automatic leveling.
You fetch each guest, stop exactly level and open the gate, and they tip you for how well you did. A full
car overruns going down, an empty one rushes upward, the brake fades as it warms, and the long cable
bounces, and lifts the car as each guest steps off.

There are five fixed shifts of a few minutes each, and Full house, which goes on until you can't keep up.
Each ends in a report that draws every approach beside its tip.

## Your first tip

The game is a page of HTML and SVG, written in Stet. With Stet and Node 22.15 or later, run this in the
project's folder:

    stet run

1. Open http://127.0.0.1:8080 and choose **The gala**. Big Sal is waiting in the lobby with a piano. His
   badge says that he'll cross a step of up to 20 mm, and the gauge says that the car is "14 mm low".
2. Press **W** to inch the car up, and wait four seconds. The gauge now says "4 mm low".
3. Press **Space** to open the gate. The advice under the scene says "Big Sal gets in, and tips 34¢."

To learn the lever, press Esc, end the shift and start Breakfast from "All shifts". Only Breakfast has a
chalk mark, which shows where the car would stop.

## How to play

| Press | To |
|-|-|
| Hold ↑ or ↓, or drag the lever | Drive. Letting go puts the brake on, and a tap nudges the car |
| Shift, with an arrow | Slow to a crawl |
| W or S, or "Inch up" or "Inch down" | Move the car 10 mm, which is called an *inch* |
| Space, or the gate's button | Open or shut the gate |
| Esc | Pause |
| M | Switch the sound on or off |

The lever works the *hoist*, which is the motor and brake that wind the cable at the top of the shaft.
The car hangs from that cable, so it can go on bouncing after the hoist has stopped. The *step* is the
height between the car's floor and the nearest landing.

A string ties a badge to each guest's head. It shows the floor that they want, and their *tolerance*,
which is the biggest step that they'll cross. Its foot counts down their *patience*, which is the time
until their tip for speed is gone. The column of floors has a disc for each waiting guest, which empties
as theirs runs out. The scene draws up to eight guests in the car and eight on each landing. Any more who
are aboard or at the car's floor are listed above it, by name and picture, and a long list scrolls.

A touch screen has two limits. The lever and the inch buttons don't hear a finger that lands while
another is sliding over the scene. The menu's and the report's buttons need a lone tap.

Two quirks have been left in. Reversing the lever slows the car with no spill and no heat, and rounding
can take the tip for speed to 0¢ a few seconds before a badge reaches 0:00.

## The rules

A rule under **Proved** holds for any guests, however the controls are worked, apart from
[four gaps](#what-the-proofs-leave-out). A rule under **Only tested** has been tried on examples. The three
in bold come from SPEC.md.

### The hoist and the gate

Proved:

- **The motor never drives the car while the gate is open,** even by a crack. The hoist stays where it
  is, though the cable may still stretch.
- With the gate shut, the motor follows the lever, or an inch if the lever is left alone. Nothing else
  powers it. From rest, the hoist starts the way that it's driven, unless it's against the buffer at that
  end of the shaft.
- At any load and temperature, the brake slows the hoist and then holds it. Standing still and driving
  only cool the brake. The hoist never passes a buffer, or goes faster than 3 m/s.
- A request to open the gate succeeds if the hoist has stopped and the step is within 250 mm, and
  otherwise fails. The car may bounce further after that.
- Only the gate's button and an inch work the gate. It moves as it was asked, and waits only for someone
  in the doorway or for an inch to end.

Only tested:

- The brake warms as it rubs, and the load and the brake's heat change how far the car slides.
- No shaking or crash bounces an open gate to another floor, and the chalk mark is right to a millimeter.

### Inching

Proved:

- A press starts an inch if the hoist is at rest, the lever isn't held (even at the brake) and no inch is
  unfinished. Any other press does nothing, then or later, and nothing else starts one.
- An inch moves the hoist 9 to 11 mm the way that was asked, in every shift and at any load and
  temperature, unless it's canceled or a buffer cuts it short. It never goes backward or further than
  that, never stalls once the gate has shut, and takes no notice of where the landing is.
- An inch shuts an open gate first. As soon as the hoist has stopped, the gate opens if you want it open
  and the step is still within 250 mm, and otherwise it stays shut. Space and the gate's button don't
  cancel an inch, but change whether you want it open.
- Moving the lever cancels what's left of an inch, including the opening of the gate.
- An inch never skids or bumps. It stops like any other move, with a clunk and with Full house's heat.

Only tested:

- Once the gate has shut, an inch takes under a second. It spills no tea, but a sleepwalker hears it stop.
- An inch's key or button counts once, as it goes down. A pause puts an inch off, and a press during the
  pause does nothing.

### Guests

Proved:

- **Each guest decides from the step and their own tolerance.** Nobody gets in or out unless the gate is
  fully open, the car is at their floor, and the step is within their tolerance. They judge it at that
  instant, bounce and all, to the nearest millimeter. If someone fits and accepts the step, an open
  doorway doesn't stay empty, so a rider who refuses it holds nobody up.
- **The load is exactly the sum** of you, at 64 kg, each guest aboard and their things. A guest who would
  take it over 550 kg waits. The hoist works against that whole load.
- Guests cross one at a time, and those getting out go first. Each has the doorway for 1.1 seconds, and
  the gate stays fully open for all of it.
- A guest rings when the shift's clock reaches their time, unless Full house's calls have stopped. From
  there they only go forward, by riding and getting out, or by the stairs. They keep their name,
  tolerance, weight and journey, and never get back spilled tea or lost sleep.
- The clock never hurries while anyone is waiting or aboard.
- A shift ends by itself when nobody is waiting, aboard, in the doorway or still to ring, and not before.

Only tested:

- A fixed shift has the same guests every time, and each kind of guest has its own tolerance and luggage.
- In every shift, the clock hurries to the next call while nobody needs the car.
- The advice names the guest who will cross first, once the car has settled.

### Full house

Proved:

- Its guests are drawn from a number from 1 to 99999999. The same number gives the same guests and calls,
  however it's played. Each guest travels between two different floors, and fits an empty car.
- The first guest rings at once, and there's always another to come until three have taken the stairs.
  The calls then stop.
- A guest who is still waiting when their patience ends takes the stairs, even if they were only waiting
  for their turn at the doorway. One who can get in at that very instant does. Those who leave never
  return, and add nothing to the load or the takings. Nobody else takes the stairs, so riders never give
  up, and nor does anyone in a fixed shift.
- The brake gains an extra 12 °C each time that it brings the hoist to rest, up to its usual 180 °C. That
  happens in no other shift.

Only tested:

- The menu offers today's date on your device as the number, as in 20270109.
- The gaps between calls average 30 seconds at first, shrink evenly to 5 seconds at ten minutes, and stay
  there. Each is from half its average to half as much again. All nine kinds of guest are equally likely,
  and so are all journeys. No name comes twice in a shift.
- A stop against a buffer isn't the brake's, so it doesn't add the 12 °C.
- The column of floors marks any floor where someone will leave within 15 seconds, with stripes and a
  warning sign. The advice says for five seconds who has just left, and goes on saying that the calls have
  stopped.
- The report gives the number, how long the shift lasted on its clock, and who took the stairs. Stars come
  at $4, $8 and $12.

### Tips and the report

A guest tips for a small step each time that they cross, and for speed when they get out. A tea cart also
pays for the tea that's left, and a sleepwalker for staying asleep. An *approach* is the last 3 m to a
floor where the gate opened.

Proved:

- Every crossing is recorded exactly once, under the latest approach, with its own guest, step and tip. No
  record is made up, lost or moved.
- The takings are the sum of those tips. They never fall, and no guest gives more than they would for one
  perfect ride.
- With all else the same, a smaller step or a quicker ride never earns a smaller tip.
- At each crossing, what was earned and what was lost add up to a perfect crossing's tip. A loss is to the
  step, to delay, or to spilled tea or waking. Each is only what its own cause took away, and each total
  is the sum of the losses to that cause.
- Opening the gate records an approach to that floor, or continues the latest one there. A new approach is
  drawn from the recorded path since the car was last over 3 m away.

Only tested:

- Tea spills if you brake from more than 0.8 m/s, and a sleepwalker wakes at the third clunk of the brake.
  Hitting a buffer hard is bad for both.
- Each tip is under the stop at which it was paid. Reopening the gate, by hand or after an inch, is
  another try at the same approach, unless the car has been nearer to another floor in between.
- The recorded path leaves out long waits, and all but the last 30 seconds before each try. Misses aren't
  drawn.
- The report shows each tip's losses and their three totals, and the best takings from before the shift
  began, unless they were nothing. It leads to the next fixed shift, except after Small hours or Full
  house.
- The browser keeps your best takings in each fixed shift and for each number, even from a shift that you
  ended early or left. A reload loses the shift itself.

### Keys, touches and sound

Proved, for the presses and releases that the page hears:

- The first finger or mouse on the lever keeps it until it lifts, and no other pointer or key moves the
  lever meanwhile. Another that lands in that time does nothing to the lever for the whole of its touch.
- A key takes the lever only as it goes down, and lets go when it lifts, whatever it types by then. No
  other key's lifting lets go for it, apart from Command's.
- With no key or pointer holding it, the lever is at the brake.

Only tested:

- The lever follows only a key or a pointer that's still down, and the later of two arrows counts. A pause
  or an interrupted touch frees it. Opening the context menu or letting go of Command lets go of the
  arrows, since either can hide a key's lifting from the page.
- One press of Esc pauses a running shift, whatever is showing or has the focus.
- A tap on the gate's button, Sound, Pause or the pause's own buttons counts once, as the finger lifts,
  wherever another finger is. A touch that slides or is interrupted isn't a tap.
- Every tab shares the sound's switch. A tab that shows it as on plays from the next key, click or tap
  there, at the latest. One that shows it as off is silent.

## What the proofs leave out

- The page is only tested. That includes hearing keys and touches, turning them into the lever's setting
  and into presses, pausing, the saved records, and all that's shown or heard.
- The cable is only tested. The proofs say how the hoist moves, but not where the car then hangs or how it
  bounces. They take the car's height as given.
- The amounts of the tips are only tested, and so are a few figures that the claims take from the code,
  such as your 64 kg and the brake's 180 °C.
- A proof says nothing about a panic. Overflow of the clock, the counts and the sums, and a few indexes
  and ranges, are checked as the game runs. No test has failed those checks.

## What else the tests try

A scripted, careful operator finishes each fixed shift with three stars. In Full house it lasts 8 to 15
minutes and earns three on each of 20 days, and on most of them if it dawdles for four seconds at every
stop. The tests fix how its shifts end, so that the records stay comparable.

The tests of the page play a whole shift by the keys, and read each kind of guest's tolerance and weight
back from every place that shows them. They find every face, badge and string in the clear, on generated
lines of guests and in crowds of up to 28. They fit the page to windows from a small phone's, 360 by 640
either way up, to a desktop's.

Stet's pages are experimental, and this one has been tried only in Chromium. All keys and touches were
emulated. Nobody has listened to the sound, and the difficulty was set by scripts and not by people.

## Working on the code

    stet run --watch    # serves the page, and reloads it after each edit
    stet test           # runs the tests, some of them in Chromium
    stet test --scripts # also runs the scripts in test/ (needs Python 3.10 or later)
    stet prove          # proves the claims
    stet release        # writes the site to site/dist

In site/src, rules/ is the whole simulation and all its claims, with no vars or views. Start at
rules/shift.stet, which names a shift's rules and says which file has each. The page can change a shift
only through its methods, and the claims cover any method that's added later, though a plain function in
the same module could go around them.

game.stet holds the state and runs it in ticks of 4 ms, and counts no frame as more than a tenth of a
second. lever_input.stet hears the keys and pointers that hold the lever. scene/ draws the hotel, panel/
the controls, and report/ the shift report. A button that's used during a shift is a `Button` from
buttons.stet, so that a second finger can tap it, unless it acts as it goes down.

A module's tests are beside it. Those that span the page are in care.tests, full_house.tests and
inching.tests. Tests of the page share helpers.tests, and can choose a shift's guests through
staging.stet. The scripts in test/ try the number pad and count the tones, which a page test can't.

The page uses Stet's look, icons, dialog, tooltips and shortcuts, though it hears Esc itself, ahead of the
tooltips. It leaves these parts:

- It has no extra/data_table, since the report is a run of drawings in the order that they happened, and
  the lists of guests are a few lines with nothing to sort.
- It has no toasts, since the advice changes from second to second, and has to stay under the car.
- It has no help sheet of shortcuts, which would leave out the arrows and Shift, since those are held and
  not pressed.
