# Mind the Step

A game about an old hotel elevator that has a hand lever and no automatic leveling. Fetch each guest,
stop exactly level, and open the gate. A full car overruns going down, an empty one rushes upward, the
brake fades as it warms, and the long cable bounces, and lifts the car as each guest steps off. There
are five shifts of a few minutes each, and Full house, which goes on until you can't keep up. Each ends
in a report that draws every approach beside its tip.

It's a page of HTML and SVG, written in Stet. Stet's pages are experimental, and this one has been
tried only in Chromium.

    stet run --watch    # serves it at http://127.0.0.1:8080 (needs Node 22.15 or later)
    stet test           # runs the tests, some of them in Chromium
    stet test --scripts # also runs the scripts in test/ (needs Python 3.10 or later)
    stet prove          # proves the claims
    stet release        # writes the site to site/dist

## Playing

| | |
|-|-|
| Hold ↑ or ↓, or drag the lever | Drive. Letting go puts the brake on, and a tap nudges the car |
| Shift, with an arrow | Slow to a crawl |
| W or S, or "Inch up" or "Inch down" | Move the car 10 mm |
| Space, or the gate's button | Open or shut the gate |
| Esc, M | Pause, and switch the sound |

A guest's badge shows the biggest step that they'll cross, and the floor that they want. They tip for
a small step each time that they cross, and for speed when they get out. A tea cart also pays for the
tea that's left, which spills if you brake from more than 0.8 m/s. A sleepwalker pays for staying
asleep, and wakes at the third clunk of the brake. Hitting a buffer hard is bad for both.

The foot of a badge counts down its guest's patience, which is the time until their tip for speed is
gone. The column of floors has a disc for each waiting guest, which empties as theirs runs out. A string
ties each badge to its guest's head. The scene draws up to eight in the car and eight on each landing.
Any more who are aboard or at the car's floor are listed above it, by name and picture, and a long list
scrolls.

The report says what each tip lost to the step, to delay, and to spilled tea or waking. It totals those
three, and gives the best takings from before the shift began, unless they were nothing.

The brief left these open, and they were decided here:

- The load includes you, at 64 kg. The car takes 550 kg, and a guest who wouldn't fit waits.
- Guests cross one at a time, and those getting out go first. They judge the step as it is at that
  instant, bounce and all, to the nearest millimeter, and don't wait for it to settle. A rider who
  refuses the step holds nobody up.
- The gate unlocks only when the hoist has stopped, with the car within 250 mm of a landing.
- An approach is the last 3 m to a floor where the gate opened. Leveling again there is another try at
  the same approach, unless the car has been nearer to another floor in between. Its drawing leaves out
  long waits, and all but the last 30 seconds before each try. Misses aren't drawn.
- A shift has the same guests every time. The browser keeps your best takings in each, even from a
  shift that you ended early or left. A reload loses the shift itself.
- In every shift, the clock hurries to the next call while nobody needs the car.
- The report of Small hours leads to no next shift.

### Keys, touches and sound

- One press of Esc pauses a running shift, whatever is showing or has the focus.
- A tap on the gate's button, Sound, Pause or the pause's own buttons counts once, as the finger lifts,
  wherever another finger is. A touch that slides or is interrupted isn't a tap.
- The first finger or mouse on the lever keeps it until it lifts, its touch is interrupted or the game
  pauses. Another that lands meanwhile does nothing to the lever for the whole of that touch.
- The lever follows only a key or a pointer that's still down. Letting go of the key that took it lets go
  of it, whatever that key types by then. Opening the context menu or letting go of Command lets go of the
  arrows too, since either can hide a key's lifting from the page.
- Every tab shares the sound's switch. A tab that shows it as on plays from the next key, click or tap
  there, at the latest.

### Inching

- One press has the motor move the hoist 10 mm, give or take 1, and the brake stop it. That's so in every
  shift, at any load and temperature, and wherever the landing is.
- It works whenever the hoist is at rest. If the gate is open, the inch shuts it, once anyone in the
  doorway is through, and opens it again as soon as the hoist has stopped. It stays shut if the inch has
  left the car more than 250 mm from the landing, or if you had already asked for it to shut. The motor
  never runs with the gate open, and the reopening counts as another try in the report.
- Space and the gate's button don't cancel an inch, but change whether the gate opens afterward. As ever,
  a request to open it is refused while the hoist is moving.
- A press does nothing, then or later, if the hoist is moving, the lever is held (even at the brake), an
  inch is unfinished or the game is paused. A key or a button counts once, as it goes down.
- Moving the lever cancels what's left of an inch, including the opening of the gate. A buffer cuts it
  short, and a pause only puts it off.
- Its stop counts like any other. It warms the brake in Full house, and a sleepwalker hears the clunk. It
  spills no tea.

### Full house

- Its guests are drawn from a number from 1 to 99999999. The menu offers today's date on your device, as
  in 20270109. The same number gives the same guests and calls, however it's played, until the calls stop.
- The first guest rings at once. The gaps between calls average 30 seconds at first, shrink evenly to 5
  seconds at ten minutes, and stay there. Each is from half its average to half as much again. Every kind
  of guest and every journey is as likely as another, and no name comes twice in a shift.
- A guest who is still waiting when their patience ends takes the stairs, pays nothing and never
  returns, even if they were only waiting for their turn at the doorway. One who can get in at that very
  instant does. Riders never give up.
- After the third takes the stairs nobody else rings, and the shift ends when nobody is waiting or aboard.
- The brake also gains 12 °C each time that it brings the hoist to rest, up to its usual 180 °C. A stop
  against a buffer isn't the brake's.
- The column of floors marks any floor where someone will leave within 15 seconds, with stripes and a
  warning sign. The advice says for five seconds who has just left, and goes on saying that the calls
  have stopped.
- The report gives the number, how long the shift lasted on its clock, and who took the stairs.
- The browser keeps the best takings for each number. Stars come at $4, $8 and $12.

## What's proved

These rules hold for any guests, however the lever, the gate and the inches are worked. Their claims are
in site/src/rules. The *hoist* is the machine that winds the cable, and the car hangs from that cable.

Four gaps apply to them all:

- **The page is only tested.** That includes hearing keys and touches, turning them into the lever's
  setting and into presses, pausing, and all that's shown, such as a badge's tolerance, the dials and the
  report.
- **The cable is only tested.** So the proofs say how the hoist moves, but not where the car then hangs
  or how it bounces. They take the car's height as given, and measure the step to the nearest landing.
- **The amounts of the tips are only tested,** and so is what spills tea or wakes a sleepwalker.
- **A proof says nothing about a panic.** Overflow of the clock, the counts and the sums, and a few
  indexes and ranges, are checked as the game runs. No test has failed those checks.

### The brief's three rules

- **Each guest decides from the step and their own tolerance.** Nobody gets in or out unless the gate is
  fully open, the car is at their floor, and the step is within their tolerance. If someone fits and
  accepts the step, an open doorway doesn't stay empty. (shift.stet, guests.stet)
- **The load is exactly the sum** of the operator, each guest aboard and their things. Nobody gets in who
  would take it over 550 kg. The hoist works against that whole load. (shift.stet)
- **The motor never drives the car while the gate is open,** even by a crack. The hoist stays where it
  is, though the cable may still stretch. (shift.stet, car.stet)

### Holding the lever

These are in holds.stet and lever.stet. They cover the presses and releases that the page hears. That it
hears them all, and that a pause frees the lever, are only tested.

- **A pointer that has the lever keeps it until it lifts,** and no other pointer or key moves the lever
  meanwhile. A pointer takes it only by landing when no other has it.
- **A key lets go of the lever when it lifts,** whatever it types by then, and takes it only as it goes
  down. No other key's lifting lets go for it, apart from Command's. Which way the keys drive, and that
  the later of two counts, are only tested.
- With no key or pointer holding it, the lever is at the brake.

### The hoist and the gate

These are in hoist.stet, car.stet and shift.stet.

- With the gate shut, the motor follows the lever, or an inch if the lever is left alone. Nothing else
  powers it. From rest, the hoist starts the way that it's driven, unless a buffer is there.
- At any load and temperature, the brake slows the hoist and then holds it. The hoist never passes a
  buffer, or goes faster than 3 m/s.
- In Full house, and in no other shift, each stop by the brake adds an extra 12 °C, up to the limit.
  Standing still and driving only cool the brake. Braking also warms it as it rubs, in every shift, but
  that's only tested.
- A request to open the gate succeeds if the hoist has stopped and the step is within 250 mm, and
  otherwise fails. The car may bounce further after that.
- Only the gate's button and an inch work the gate. It moves as it was asked, and waits only for someone
  in the doorway or for an inch to end.

### Inches

These are in inch.stet, car.stet and shift.stet.

- **An inch moves the hoist 9 to 11 mm, the way that was asked,** at any load and temperature, unless the
  lever cancels it or a buffer cuts it short. It never goes backward or past 11 mm, and never stalls
  once the gate has shut. How long it takes is only tested.
- **An inch takes no notice of the landing.** Between the buffers, its power depends only on its
  direction and how far it has gone.
- A press starts an inch if the hoist is at rest, the lever isn't held and no inch is unfinished. Any
  other press changes nothing, and nothing else starts one.
- An inch stops with a clunk, and never skids or bumps.
- After an inch that wasn't cancelled, the gate opens if the player wanted it open and the step is still
  within 250 mm. Otherwise it stays shut.

### Guests

These are in shift.stet and bookings.stet.

- **A guest only goes forward.** They ring and wait, and then either ride and get out, or take the
  stairs. They keep their name, tolerance, weight and journey, and never get back spilled tea or lost
  sleep.
- Each rings when the shift's clock reaches their time, unless three have taken the stairs. The clock
  never hurries while anyone is waiting or aboard.
- **Guests cross one at a time.** Each has the doorway for 1.1 seconds, and the gate stays fully open for
  all of it. Nobody gets in while a rider is ready to get out.
- **Guests take the stairs only in Full house, and only when their patience ends.** Anyone who is still
  waiting then leaves, but never from an open, empty doorway if they fit and accept the step. They
  never return, and add nothing to the load or the takings.
- **The same number gives the same guests and calls,** however it's played. The first rings at once, and
  there's always another to come until three have taken the stairs. Each travels between two different
  floors, and fits an empty car. That their names differ, that all nine kinds come, and the average gap
  between calls are only tested.
- A shift ends by itself when nobody is waiting, aboard, in the doorway or still to ring, and not before.

### Tips and the report's figures

These are in shift.stet, tips.stet and logbook.stet.

- **Every crossing is recorded exactly once,** with its own guest, step and tip. No record is made up,
  lost or moved to another approach.
- **The takings are the sum of those tips.** They never fall, and no guest gives more than they would for
  one perfect ride.
- **At each crossing, what was earned and what was lost add up to a perfect crossing's tip.** Each loss
  is only what its own cause took away, and each total is the sum of the losses to that cause.
- With all else the same, a smaller step or a quicker ride never earns a smaller tip.
- Opening the gate records an approach to that floor, or continues the latest one there. Each crossing
  goes under the latest approach. That the car hasn't bounced to another floor by then is only tested.
- A new approach is drawn from the recorded path since the car was last over 3 m away. Recording that
  path is only tested.

The page can change a shift only through its methods, and the claims cover any method that's added
later. A plain function that's added in the same file could go around the rules about what may change.

## What's only tested

- How the car moves: that the load and the brake's heat change its stopping distance, and how the cable
  stretches and bounces. The step that guests judge comes from that cable. On generated runs, no shaking
  or crash bounces an open gate to another floor, and the chalk mark is right to a millimeter.
- The amounts of the tips, the tea and the sleep, and each kind of guest's tolerance and luggage.
- That each tip is under the stop at which it was paid, on generated runs of stops.
- That the advice names the guest who will cross first, once the car has settled.
- That a careful operator can finish each shift with three stars. In Full house, the same script lasts 8
  to 15 minutes and earns three on each of 20 days, and on most of them if it dawdles for four seconds
  at every stop.
- That each shift, played by that script, ends just as it did before there was any inching.
- All that the page shows, since no claim can say what a view draws. For a guest of every kind, a page
  test reads their tolerance back from the badge, waiting and aboard, and from the gauge, the list and
  the report, and adds up the list against the load's dial. Others try generated lines of guests, and
  every set from each old shift, and find every face, badge and string in the clear once they've stopped
  walking. Eight riders and six waiting, and ten and eighteen, are measured in Chromium on a desktop and
  a phone. Others play a whole shift by the keys, and watch the gate shut with the lever held.
- The keys, the pointer, touch, pausing, the saved records, and fitting windows from a small phone's,
  360 by 640 either way up, to a desktop's. The inches' buttons are measured and touched on both.
- That Esc pauses with the pointer and the focus on any control, and that a tap counts once beside another
  finger, whichever lands and lifts first. Generated strokes on a keyboard with a number pad are compared
  with a list of the keys that are down.
- That the built page lets go for the number pad's keys, and that it starts its tones when the sound shows
  as on, and none when it shows as off. The scripts in test/ do these, since a page test can't.

All keys and touches were emulated. Nobody has listened to the sound, and the difficulty was set by
scripted operators and not by people.

## The code

In site/src, rules/ is the whole simulation, with no vars or views. game.stet holds the state and runs
it in ticks of 4 ms, and hands.stet keeps what the keys and pointers are holding. A button that's used
during a shift is a `Button` from buttons.stet, so that a second finger can tap it, unless it acts as it
goes down. scene/ draws the hotel, panel/ the controls, and report/ the shift report. A test of the page
can choose a shift's guests through the port in game.stet.

The page uses Stet's look, icons, dialog, tooltips and shortcuts, though it hears Esc itself, ahead of
the tooltips. It leaves these parts:

- extra/data_table, since the report is a run of drawings in the order that they happened, and the lists
  of who is aboard, who is out of sight and who took the stairs are a few lines with nothing to sort.
- Toasts, since the advice changes from second to second, and has to stay in one place under the car.
- The shortcuts' help sheet. The arrows and Shift are held and not pressed, so they aren't commands, and
  the sheet would leave them out.
