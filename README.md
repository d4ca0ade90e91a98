# Mind the Step

A game about an old hotel elevator that has a hand lever and no automatic leveling. Fetch each guest,
stop exactly level, and open the gate. A full car overruns going down, an empty one rushes upward, the
brake fades as it warms, and the long cable bounces, and lifts the car as each guest steps off. There
are five shifts of a few minutes each, and Full house, which goes on until you can't keep up. Each ends
in a report that draws every approach beside its tip.

It's a page of HTML and SVG, written in Stet. Stet's pages are experimental, and this one has been
tried only in Chromium.

    stet run --watch    # serves it at http://127.0.0.1:8080 (needs Node 22.15 or later)
    stet test           # runs the tests, some of them in Chromium
    stet prove          # proves the claims
    stet release        # writes the site to site/dist

## Open questions

The ticket for inching doesn't settle these. Each says what the game does today, and then the
alternative.

- An inch has to work in the middle of serving a landing, but the brief says that the motor never drives
  the car while the gate is open. So the inch shuts the gate, moves the car and opens the gate again,
  which takes about 1.3 seconds. Should the brief allow an inch with the gate open instead?
- The gate's button doesn't cancel an inch. It only says whether the gate is to open afterward. Should it
  cancel one that's still waiting for the gate to shut?
- Opening the gate again after an inch is another try in the report, as it is when done by hand. Should
  it be left out of the count?

## Playing

| | |
|-|-|
| Hold ↑ or ↓, or drag the lever | Drive. Letting go puts the brake on, and a tap nudges the car |
| Shift, with an arrow | Slow to a crawl |
| W or S, or "Inch up" or "Inch down" | Move the car 10 mm |
| Space, or the gate's button | Open or shut the gate |
| Esc, M | Pause, and switch the sound |

A guest's badge shows the biggest step that they'll cross, and the floor that they want. They tip for
a small step each time that they cross, and for speed when they get out. A tea cart also pays for the
tea that's left, which spills if you brake from more than 0.8 m/s. A sleepwalker pays for staying
asleep, and wakes at the third clunk of the brake. Hitting a buffer hard is bad for both.

The foot of a badge counts down its guest's patience, which is the time until their tip for speed is
gone. The column of floors has a disc for each waiting guest, which empties as theirs runs out. A string
ties each badge to its guest's head. The scene draws up to eight in the car and eight on each landing.
Any more who are aboard or at the car's floor are listed above it, by name and picture, and a long list
scrolls.

The report says what each tip lost to the step, to delay, and to spilled tea or waking. It totals those
three, and gives the best takings from before the shift began, unless they were nothing.

The brief left these open, and they were decided here:

- The load includes you, at 64 kg. The car takes 550 kg, and a guest who wouldn't fit waits.
- Guests cross one at a time, and those getting out go first. They judge the step as it is at that
  instant, bounce and all, to the nearest millimeter, and don't wait for it to settle. A rider who
  refuses the step holds nobody up.
- The gate unlocks only when the hoist has stopped, with the car within 250 mm of a landing.
- An approach is the last 3 m to a floor where the gate opened. Leveling again there is another try at
  the same approach, unless the car has been nearer to another floor in between. Its drawing leaves out
  long waits, and all but the last 30 seconds before each try. Misses aren't drawn.
- A shift has the same guests every time. The browser keeps your best takings in each, even from a
  shift that you ended early or left. A reload loses the shift itself.
- In every shift, the clock hurries to the next call while nobody needs the car.
- The report of Small hours leads to no next shift.

### Inching

- One press has the motor move the hoist 10 mm, give or take 1, and the brake stop it. That's so in every
  shift, at any load and temperature, and wherever the landing is.
- It works whenever the hoist is at rest. If the gate is open, the inch shuts it, once anyone in the
  doorway is through, and opens it again as soon as the hoist has stopped. It stays shut if the inch has
  left the car more than 250 mm from the landing, or if you had already asked for it to shut.
- During an inch, Space and the gate's button change whether the gate opens afterward. As ever, a request
  to open it is refused while the hoist is moving.
- A press does nothing, then or later, if the hoist is moving, the lever is held (even at the brake), an
  inch is unfinished or the game is paused. A key or a button counts once, as it goes down.
- Moving the lever cancels what's left of an inch, including the opening of the gate. A buffer cuts it
  short, and a pause only puts it off.
- Its stop counts like any other. It warms the brake in Full house, and a sleepwalker hears the clunk. It
  spills no tea.

### Full house

- Its guests are drawn from a number from 1 to 99999999. The menu offers today's date on your device, as
  in 20270109. The same number gives the same guests and calls, however it's played, until the calls stop.
- The first guest rings at once. The gaps between calls average 30 seconds at first, shrink evenly to 5
  seconds at ten minutes, and stay there. Each is from half its average to half as much again. Every kind
  of guest and every journey is as likely as another, and no name comes twice in a shift.
- A guest who is still waiting when their patience ends takes the stairs, pays nothing and never
  returns, even if they were only waiting for their turn at the doorway. One who can get in at that very
  instant does. Riders never give up.
- After the third takes the stairs nobody else rings, and the shift ends when nobody is waiting or aboard.
- The brake also gains 12 °C each time that it brings the hoist to rest, up to its usual 180 °C. A stop
  against a buffer isn't the brake's.
- The column of floors marks any floor where someone will leave within 15 seconds, with stripes and a
  warning sign. The advice says for five seconds who has just left, and goes on saying that the calls
  have stopped.
- The report gives the number, how long the shift lasted on its clock, and who took the stairs.
- The browser keeps the best takings for each number. Stars come at $4, $8 and $12.

## What's proved

These hold for any list of guests and any handling of the lever, the gate and the inches. The page can
start a new shift, but can change one only through its methods, and the claims cover any method that's
added later. A plain function that's added beside those methods could go around the rules about what may
change. The files are in site/src/rules.

- **Each guest decides from the step and their own tolerance.** Nobody gets in or out unless the gate
  is fully open, the car is at their floor, and the step is within their tolerance. If the gate is open
  and someone who fits accepts the step, the doorway doesn't stay empty. (shift.stet, guests.stet)
  The step is measured from the cable's end to the nearest landing. Where that end is, and that a badge
  shows the tolerance, are only tested.
- **The load is exactly the sum** of the operator, each guest aboard and their things. A guest who would
  take it over 550 kg waits. The hoist works against that whole load. (shift.stet) That the cable does
  too is only tested.
- **The motor never drives the car while the gate is open,** even by a crack. The hoist stays where it
  is, though the cable may still stretch. With the gate shut, the hoist gets the lever's setting, or an
  inch's while the lever is left alone, and from rest it starts that way unless a buffer is there.
  (shift.stet, car.stet, hoist.stet) Turning keys and pointers into that setting is only tested.
- **An inch moves the hoist 9 to 11 mm, the way that was asked,** at any load and temperature, unless the
  lever cancels it or the buffer ahead cuts it short. It never goes backward or past 11 mm, and once the
  gate has shut, each tick takes it further or slows it. The car clunks as it stops, and never skids or
  bumps. (shift.stet, car.stet) How long it takes, and what that does to sleep and tea, are only tested.
- **An inch takes no notice of the landing.** Between the buffers, its power depends only on its way and
  how far it has gone. (inch.stet)
- **Only a press starts an inch,** and does so just when the hoist is at rest, the lever isn't held and no
  inch is unfinished. Any other press changes nothing. With no inch under way, only the lever powers the
  motor, and only the gate's button works the gate. (shift.stet, car.stet) That a pause shuts out a press,
  that a held key or button counts once, and that whole shifts end as they did before are only tested.
- **A guest only goes forward,** from expected to waiting, and then to aboard and delivered or else to
  the stairs. So each who has rung is exactly one of those four, and none can skip the ride. They ring
  when the shift's clock reaches their time, unless three have taken the stairs. They keep their name,
  tolerance, weight and journey, and never get back spilled tea or lost sleep. A shift is over just when
  nobody is waiting, aboard, in the doorway or still to ring. The clock never hurries while a guest is
  waiting or aboard. (shift.stet)
- **Only a waiting guest whose patience has ended takes the stairs,** and only in Full house. There, nobody
  is left waiting after that instant, and nobody leaves who fits and accepts the step at an open, empty
  doorway. One who has left never returns, and adds nothing to the load or the takings. (shift.stet)
- **The same number gives the same guests and calls,** however it's played, and there's always another to
  come until three have taken the stairs. The first rings at once, and each travels between two
  different floors and fits an empty car. (shift.stet, bookings.stet) That their names differ, that all
  nine kinds come, and the gaps' averages are only tested.
- **At each crossing, what was earned and what was lost add up to a perfect crossing's tip.** Each loss
  is just what its own cause took away, and each total is the sum of its kind. (shift.stet, tips.stet,
  logbook.stet)
- **Guests cross one at a time.** Each has the doorway for 1.1 seconds, and the gate stays fully open for
  all of it. Nobody gets in while a rider is ready to get out. (shift.stet)
- **Every crossing is entered in the logbook exactly once,** with its own guest, step and tip. Nothing
  else adds an entry, loses one or moves it to another approach. The takings are the sum of those tips.
  They never fall, and never exceed one perfect ride's tips from each guest. (shift.stet, logbook.stet)
  The amounts of the tips, and of a perfect ride's, are only tested.
- When the gate opens, the logbook has an approach to that floor, and a crossing goes under the latest
  approach. (shift.stet, logbook.stet) That the car is still at that floor when the guest crosses is
  only tested, since it depends on the cable.
- A new approach's drawing begins with just the heights that were noted since the car was last over 3 m
  away. (logbook.stet) Noting them is only tested.
- A request to open the gate succeeds just when the hoist has stopped and the step is within 250 mm, and
  nothing else opens it. The car may bounce further after that. The gate then moves as it was asked,
  and waits only for someone in the doorway, or for an inch. When an inch ends without being cancelled,
  the gate opens just if the player wanted it open and the step is still within 250 mm. (shift.stet,
  car.stet)
- At any load and temperature the brake slows the hoist, and holds it once it has stopped. The hoist
  never passes a buffer, or 3 m/s. (hoist.stet)
- Each stop by the brake adds 12 °C in Full house, up to the limit, and nothing in another shift. Standing
  still and driving only cool it. (hoist.stet, shift.stet) The dial's reading is only tested.
- With all else the same, a smaller step or a quicker ride never earns a smaller tip. (tips.stet)

A proof says nothing about a tick that panics. That the clock, the counts and the sums of tips don't
overflow is checked at run time, as are a few indexes and ranges. No test has failed those checks.

## What's only tested

- How the car moves: that the load and the brake's heat change its stopping distance, and how the cable
  stretches and bounces. The step that guests judge comes from that cable. On generated runs, no shaking
  or crash bounces an open gate to another floor, and the chalk mark is right to a millimeter.
- The amounts of the tips, the tea and the sleep, and each kind of guest's tolerance and luggage.
- That each tip is under the stop at which it was paid, on generated runs of stops.
- That the advice names the guest who will cross first, once the car has settled.
- That a careful operator can finish each shift with three stars. In Full house, the same script lasts 8
  to 15 minutes and earns three on each of 20 days, and on most of them if it dawdles for four seconds
  at every stop.
- All that the page shows, since no claim can say what a view draws. For a guest of every kind, a page
  test reads their tolerance back from the badge, waiting and aboard, and from the gauge, the list and
  the report, and adds up the list against the load's dial. Others try generated lines of guests, and
  every set from each old shift, and find every face, badge and string in the clear once they've stopped
  walking. Eight riders and six waiting, and ten and eighteen, are measured in Chromium on a desktop and
  a phone. Others play a whole shift by the keys, and watch the gate shut with the lever held.
- The keys, the pointer, touch, pausing, the saved records, and fitting windows from a small phone's,
  360 by 640 either way up, to a desktop's. The inches' buttons are measured and touched on both.

The sound is tested only to play without an error. Nobody has listened to it, and the difficulty was set
by scripted operators and not by people.

## The code

In site/src, rules/ is the whole simulation, with no vars or views. game.stet holds the state and runs
it in ticks of 4 ms, and hands.stet turns keys and pointers into a hand on the lever. scene/ draws the
hotel, panel/ the controls, and report/ the shift report. A test of the page can choose a shift's guests
through the port in game.stet.

The page uses Stet's look, icons, dialog, tooltips and shortcuts. It leaves these parts:

- extra/data_table, since the report is a run of drawings in the order that they happened, and the lists
  of who is aboard, who is out of sight and who took the stairs are a few lines with nothing to sort.
- Toasts, since the advice changes from second to second, and has to stay in one place under the car.
- The shortcuts' help sheet. The arrows and Shift are held and not pressed, so they aren't commands, and
  the sheet would leave them out.
