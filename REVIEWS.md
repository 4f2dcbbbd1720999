# Reviews

## 2027-01-08, of 41e4276

Three small bugs, all in what the guide tells the player. I found no lost progress and no panic, and
no wrong verdict apart from the first gap below. Each was seen in the built page, in Chromium.

### Bugs, worst first

**1. After a click on a locked lesson, the space bar does nothing.**
- Input: begin line 3, play a clean pass and press Escape. Click the locked "Duet on line 5" with the
  mouse, and press the space bar. Or click "The morning song" on a first visit, and press the space bar.
- Right: the game carries on, or the birds wake. The guide has said "Press the key to carry on", the
  key reads "Space bar, or press here", and README.md says that the space bar does as the guide says,
  wherever the focus was.
- Seen: nothing happens and nothing is said, however often it is pressed. Enter and Escape don't help.
  The right arrow does bring the key back, but opens line 4 and loses the lamp.

**2. As the birds turn back, the page gives the vulture's rule both ways at once.**
- Input: line 3, steady. Play three clean passes, and then 0–675, 900–990, 1350–1440 and 2250–2340 for
  both backward tries. That is the natural mistake of leaving the rest after the rasp.
- Right: nothing shown tells the player to rest first, since the next pass is forward. The owner called
  the same clash wrong for "Begin from the other end." (TICKET.md).
- Seen: "The vulture’s rest now comes before its rasp. Play it their way once more.", while the legend
  says "Tap, then rest". The guide says "Rest, then rasp. They turn back. Play along." Those spoken
  words follow README.md's rule, so changing them is the owner's choice.

**3. Opening Settings during a lesson makes the guide ask for a key that doesn't work.**
- Input: begin line 3, open Settings, and press the space bar when the guide asks for it.
- Right: the guide asks for the key only when the space bar will do as it says (README.md). A player
  whose eyes are shut meets this whenever they change the pace in mid-lesson.
- Seen: the guide says "Paused. The birds will take it from the top of this pass. Press the key to
  carry on." The space bar goes to the Pace list, and the game stays paused behind Settings.

### For the owner to decide

- **A stray tap can pass if the page stalls.** README.md names this gap. On line 6, by touch, I played
  all seven notes and then tapped in the closing rest, during a stall of one second. Both times it was
  "Clean" and lit a lamp. With no stall, or with the space bar, it was a slip.
- **Escape doesn't pause while a tooltip shows.** README.md names this too. With the mouse resting on
  a lesson's button, the first Escape left the game running. In a backward try, that could cost a miss.
- **After "Help in pieces" is changed, the pause screen still promises "the top of this pass",** with
  the lamps lit. Carrying on then starts afresh, as it should. Only the switch's hint warns of that.
- **One arrow key during a pause throws away the lamps and the piece,** with no way back. That is as
  README.md says, but it is the loss that the last ticket was about.
- **Nobody has yet listened to the page,** and nor could I. So I can't say whether a real voice finishes
  a remark before it is cut off at the brisk pace.

### Tried, and found right

- In the simulated browser, 22 random lessons against a model of my own: every line and duet, with
  slips, tries sat out, sound delays from -100 to 500, and a new pace before about half of the passes.
  The lamps, pieces, legend, footsteps and count always agreed.
- In Chromium, in real time, with its own key, mouse and touch events: lines 1, 3 and 6; the last duet
  through two new paces; the song through one; the arrow keys inside Settings; and a key held from
  carrying on.
- Two tabs that each pass a line, and storage that is full, blocked or holds junk.
- Screens of 844 by 390, 667 by 331, 390 by 800 and 320 by 568.
