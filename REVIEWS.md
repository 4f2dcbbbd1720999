# Reviews

## 2027-01-08, second review, of 70f8586

Three more small bugs. I found no panic, no lost save, and no pass that was wrongly called clean or a
slip. I looked where the review below didn't, and didn't try its findings again. The code hasn't changed
since. Each bug was seen in the built page, in Chromium, in real time, with its own key and touch events.

### Bugs, worst first

**1. Coming in a beat early is called "a press too many", even with too few presses.**
- Input: line 1, steady. Come in on the fourth clap: -450–250, 450–540 and 900–990. Or make only the
  first of those presses. Or start on time and hurry the owl: 0–500, 580–670 and 1030–1120. It happens
  backward too: on line 3, -450–225, 450–540, 1350–1440 and 1800–1890.
- Right: a knock, and a remark that is true, such as "First was early." None of these passes has more
  presses than the line has notes, and README.md says that the guide says which note slipped.
- Seen: each shows "That was a press too many.", and the guide says "Too many." A player whose eyes are
  shut is told nothing else, so would mend it by leaving out a note.

**2. On a small upright phone, the birds' heads and the piece's name are off the screen.**
- Input: by touch, at 375 by 553, choose line 3 and tap the key. Play three clean passes, sit out two
  tries, play one clean pass, and sit out two more.
- Right: the birds and "Last two birds" are in sight. README.md says that the name is, on a phone,
  upright or sideways, and the owner called it a fault when a sideways phone lost its birds.
- Seen: the page scrolls itself down 270 pixels, on loading and on opening a lesson. Only the birds'
  lower halves show, and Pause and Settings cover most of what is left of the last one. The name is 79
  pixels above the screen. A swipe can't bring them back without a pause, since it is a note. The birds
  are also cut off at 360 by 560 and 320 by 568, and in a window of 960 by 490, but not at 360 by 640.

**3. "Measure the delay" turns a very long delay into the shortest one.**
- Input: in Settings, begin measuring, and tap 620 ms after each of the ten claps. Then play line 1 just
  as late. Few speakers are that slow, so this is the least likely of the three.
- Right: 500 ms, the most that can be set, as taps that are 550 ms late get. Or a refusal. With 500 set
  by hand, that playing is clean.
- Seen: "Set to -100 ms." is shown and saved. The same playing then gets "You missed the first note".

### For the owner to decide

- **Scrolling Settings can change the sound delay.** At 844 by 390, a swipe upward that began on the
  middle of the slider scrolled the dialog, and also saved a delay of 200 ms. Exact playing was then
  "early". That is how Chromium's sliders work, but this one decides whether any pass can be clean.
- **Tapping Pause again can throw the lesson away.** At 360 by 640 and 375 by 635, Pause floats over the
  lessons during play, and moves away once it is tapped. A tap on the same spot a second later opened
  line 6, and line 1's lamp was lost. A quick double tap did no harm.
- **Measuring the delay is hard with eyes shut.** Its result is never spoken. Pressing Done two seconds
  after the last clap, with all ten tapped, drops the measurement without a word. And a click with no
  press before it, as assistive software may send, doesn't start it.
- **At 568 by 270, the legend is printed over the guide's words** as the first duet opens. They are
  clear of each other at 568 by 320 and 640 by 280.

### Tried, and found right

- The whole game from a first visit, by the space bar alone: eight lines, three duets, the song and three
  of the quarry's lines. That was brisk, with one speaker and ears only, and each press up to a fifth of
  a beat out. Every pass was clean and every lesson was saved. No sound was sent more than 30 ms late,
  the loudest sample was under half of full scale, and the script's memory didn't grow.
- Line 8, brisk, with the processor slowed four times and ten times.
- Sound that is suspended for six seconds before a backward try. The game waits, and after a pause and
  carrying on, that try is still there to be passed.
- The space bar after a click on the disabled legend, and after a double click on Pause. Closing Settings
  by a click or a tap outside it doesn't carry on by mistake.
- Measuring delays of 200 and 550 ms. Windows of 1280 by 551, 1366 by 625, 768 by 950 and 2560 by 1300.

## 2027-01-08, of 41e4276

Three small bugs, all in what the guide tells the player. I found no lost progress and no panic, and
no wrong verdict apart from the first gap below. Each was seen in the built page, in Chromium.

### Bugs, worst first

**1. After a click on a locked lesson, the space bar does nothing.**
- Input: begin line 3, play a clean pass and press Escape. Click the locked "Duet on line 5" with the
  mouse, and press the space bar. Or click "The morning song" on a first visit, and press the space bar.
- Right: the game carries on, or the birds wake. The guide has said "Press the key to carry on", the
  key reads "Space bar, or press here", and README.md says that the space bar does as the guide says,
  wherever the focus was.
- Seen: nothing happens and nothing is said, however often it is pressed. Enter and Escape don't help.
  The right arrow does bring the key back, but opens line 4 and loses the lamp.

**2. As the birds turn back, the page gives the vulture's rule both ways at once.**
- Input: line 3, steady. Play three clean passes, and then 0–675, 900–990, 1350–1440 and 2250–2340 for
  both backward tries. That is the natural mistake of leaving the rest after the rasp.
- Right: nothing shown tells the player to rest first, since the next pass is forward. The owner called
  the same clash wrong for "Begin from the other end." (TICKET.md).
- Seen: "The vulture’s rest now comes before its rasp. Play it their way once more.", while the legend
  says "Tap, then rest". The guide says "Rest, then rasp. They turn back. Play along." Those spoken
  words follow README.md's rule, so changing them is the owner's choice.

**3. Opening Settings during a lesson makes the guide ask for a key that doesn't work.**
- Input: begin line 3, open Settings, and press the space bar when the guide asks for it.
- Right: the guide asks for the key only when the space bar will do as it says (README.md). A player
  whose eyes are shut meets this whenever they change the pace in mid-lesson.
- Seen: the guide says "Paused. The birds will take it from the top of this pass. Press the key to
  carry on." The space bar goes to the Pace list, and the game stays paused behind Settings.

### For the owner to decide

- **A stray tap can pass if the page stalls.** README.md names this gap. On line 6, by touch, I played
  all seven notes and then tapped in the closing rest, during a stall of one second. Both times it was
  "Clean" and lit a lamp. With no stall, or with the space bar, it was a slip.
- **Escape doesn't pause while a tooltip shows.** README.md names this too. With the mouse resting on
  a lesson's button, the first Escape left the game running. In a backward try, that could cost a miss.
- **After "Help in pieces" is changed, the pause screen still promises "the top of this pass",** with
  the lamps lit. Carrying on then starts afresh, as it should. Only the switch's hint warns of that.
- **One arrow key during a pause throws away the lamps and the piece,** with no way back. That is as
  README.md says, but it is the loss that the last ticket was about.
- **Nobody has yet listened to the page,** and nor could I. So I can't say whether a real voice finishes
  a remark before it is cut off at the brisk pace.

### Tried, and found right

- In the simulated browser, 22 random lessons against a model of my own: every line and duet, with
  slips, tries sat out, sound delays from -100 to 500, and a new pace before about half of the passes.
  The lamps, pieces, legend, footsteps and count always agreed.
- In Chromium, in real time, with its own key, mouse and touch events: lines 1, 3 and 6; the last duet
  through two new paces; the song through one; the arrow keys inside Settings; and a key held from
  carrying on.
- Two tabs that each pass a line, and storage that is full, blocked or holds junk.
- Screens of 844 by 390, 667 by 331, 390 by 800 and 320 by 568.
