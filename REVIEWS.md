# Reviews

## 8 January 2027, after *Take it back* (1286a8f)

One bug, which needs two windows. I found none with one window.

### What I tried

- **The built site in Chromium,** with real mouse, key and touch events: the steps of the ticket's seven cases, a held Enter, Escape with the focus in various places, leaving the page and coming back, blocked storage, a save that was cut short or edited, an old save, and windows from 200 by 100 up to 3000 wide.
- **The largest office.** I filled the floor on the last day (131 cubicles), and took back all that would go. The slowest *Add a cubicle* took 0.2 s. Another visit had 900 random clicks, keys and scrolls on the Express, and then a reload. Neither gave an error.
- **The proved rules,** in 24 more crowded visits of forty days, with up to 39 clicks a day, mostly on the cord, and cubicles taken back at once or days later. The cord, the lines, the names, the dates and the saves all held, and a cubicle that was taken straight back left exactly the office that there had been.
- **Two windows,** both in view, with one playing while I used the other.

### Bug: a second window that's playing can silently undo what you do, and remove a station

**Input.** Open two 1440 by 900 windows on a new office, both paused, and go to the twenty-first call, Start Knitting. Press *Play* in the second, so that its next morning comes 14 seconds later on Stopping. Between about 40 and 80 ms before that, click the cord at (50, 22) in the first.

**The right answer.** Both windows have the new station, Years of Jam, and go on to 31 July 1997 with 49 cubicles. SPEC.md says that stations keep their names for good, and README.md that two windows share one office.

**What it did.** The first window saved the station and said "New station: Years of Jam, opens October 1998". Then the station and its cubicle went, from the page and from the save, with no message. There were 48 cubicles, and *Take it back* was disabled.

Other presses at about the same moment go wrong too:

| In the first window | The right answer | What it did |
|-|-|-|
| The same click, a few milliseconds later | The day goes on to 31 July | The saved day reached 31 July, and then went back to 9 June |
| *Take it back*, after a click on (66, 17) | The cubicle goes | It said "Cubicle taken back.", and the cubicle came back for good, with the button disabled |
| The same press, a few milliseconds later | The day doesn't change, as the ticket requires | The saved day went back from 31 July to 9 June |
| *Start again*, then *Clear the floor* | The first day | The old office came back, on 31 July 1997, with no message |

**How often.** With clicks aimed at that moment, the station was lost in 3 of 16 tries on Stopping, and 4 of 36 on the Express. With no aiming, and the other window on the Express, 1 of 200 cubicles from *Add a cubicle* was lost. I saw it in two real Chromium windows, driven through the DevTools protocol. The project's tests with two tabs don't show it.

### For the owner to decide

README.md admits the first three.

1. **Should a station that you've just built be taken back too?** After the first call, click the cord at (42, 11). *Take it back* refuses, and the only cure is still *Start again*, which is what the ticket complained of. It's common: 109 of 200 presses of *Add a cubicle* built a station. The refusal also uses up that cubicle's turn, so pressing again removes an earlier one that you may have wanted, with no redo. SPEC.md does say that stations are for good, so I haven't called this a bug.
2. **Should a damaged save be kept?** With its last character cut off, an office of 21 calls gave way to the first day. The page said so, but five seconds of play saved over the old one.
3. **Should the older stations be put in order?** Play site/src/samples/busy_office.json to its end. Its dates run backwards in several places, and the line ends with four calls to Mum from October 1994, after Hello, It's Daddy.
4. **May a name cover a colleague's stop?** In both of my crowded offices, An Hour Out was written across Anita's door, at (30, 27). The name can still be read. README.md says only that their lines may run under a name.

## 8 January 2027, a second look at the same code (9cedc6a)

Two more bugs, both with one window, and neither loses data. I didn't retry the bug or the questions above, which are still open.

### What I tried

- **Other settings,** in the built site in Chromium: three far-off time zones and languages, dark mode, high contrast, browser zoom, and small phones, upright and on their side.
- **Things failing under the page:** the browser's graphics restarting, storage filling up in mid-story, and a killed browser. With storage full, the page said that it couldn't save, played on, and saved everything once there was room.
- **Other input:** double clicks, a long press, a two-finger tap, Enter held on *Add a cubicle*, and a real download of the map.
- **A long sitting.** Three whole stories in a row on the Express took 79 seconds each, with no error, and about 5 MB of heap after each.
- **The rules, without the page.** I asked for a cubicle at each of the cord's 9,142 points over the forty days, and played 400 random visits. No place that had been found was then refused. In the visits, the cord moved every morning and every colleague had a line.

### Bug 1: the map goes blank when the browser's graphics restart

A browser can lose and restore its canvases while a page is open, as when a graphics driver resets. I caused that with the DevTools command `Browser.crashGpuProcess`, so I can't say how often visitors meet it.

**Input.** In a 1440 by 900 window, paused, go to the twenty-first call, Start Knitting. Let the view settle, with the mouse off the map, and send that command.

**The right answer.** The map comes back along with the rest of the picture. The office hasn't changed, and the map's description still gives 46 cubicles and a red line from Martin's desk to the window.

**What it did.** The wall, the window and the people came back, on an empty floor. There was no cord, cubicle, station, colleague's line or key, and no message. It was still so a minute later. This happened in all six tries, with Chromium's GPU drawing on or off.

- Paused, the map came back when I moved the mouse over a station that I couldn't see.
- Playing on Stopping, it was blank for over six seconds, until dusk.
- After the last call, playing in a 390 by 800 touch window, it was still blank 30 seconds later. A tap on the empty-looking floor at (14, 3) brought it back, but hit the unseen cord, and built Use the Bathwater for good.

### Bug 2: after a zoom, Enter doesn't click the middle of the view

**Input.** In a 1440 by 900 window, paused, go to the twenty-first call. Give the map the focus and press Enter, so that the page says "Bring a place to the middle with the arrow keys, and press Enter again." Zoom the browser to 125%, which I emulated as 1152 by 720 at 1.25 pixels each, and press Enter again.

**The right answer.** It clicks the middle of the view, as that message and README.md say. Zooming before the first Enter does so, and builds at (41, 21).

**What it did.** It built at (55, 33). The preview did show that place first, which makes this a small bug. The same steps after the first call built a station for good, What Lunchtime's For at (52, 6), where without the zoom the page says that there's no room. At 200% the second Enter did nothing.

### For the owner to decide

5. **Should a double click in the *Start again* dialog reach the map?** Its second click lands on the floor behind. After the twenty-first call, a double click on *Clear the floor* left the new office with a cubicle at (61, 9). In a 1280 by 720 window, one on *Cancel* added a cubicle at (71, 32) to the office that was being kept. Neither was a station.
6. **May messages cover the controls on a short phone?** In a 375 by 553 window, after the twenty-first call, tap (66, 17), (50, 22), (14, 3) and (3, 46). Press *Take it back* three times, a second apart. Each refusal says "Press again", but the three of them cover every button in the bar, and a fourth press takes nothing back. They clear within seconds. At 360 by 640 and 390 by 800 the bar stayed clear.
7. **Is it all right that a killed browser loses the latest play without a word?** README.md admits this. Killed a second after I built Years of Jam, it reopened sixteen calls earlier, without that station. I had skipped through those calls just before. Killed 75 seconds after, it lost nothing.
