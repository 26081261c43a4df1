# Reviews

## 8 January 2027, after *Take it back* (1286a8f)

One bug, which needs two windows. I found none with one window.

### What I tried

- **The built site in Chromium,** with real mouse, key and touch events: the steps of the ticket's seven cases, a held Enter, Escape with the focus in various places, leaving the page and coming back, blocked storage, a save that was cut short or edited, an old save, and windows from 200 by 100 up to 3000 wide.
- **The largest office.** I filled the floor on the last day (131 cubicles), and took back all that would go. The slowest *Add a cubicle* took 0.2 s. Another visit had 900 random clicks, keys and scrolls on the Express, and then a reload. Neither gave an error.
- **The proved rules,** in 24 more crowded visits of forty days, with up to 39 clicks a day, mostly on the cord, and cubicles taken back at once or days later. The cord, the lines, the names, the dates and the saves all held, and a cubicle that was taken straight back left exactly the office that there had been.
- **Two windows,** both in view, with one playing while I used the other.

### Bug: a second window that's playing can silently undo what you do, and remove a station

**Input.** Open two 1440 by 900 windows on a new office, both paused, and go to the twenty-first call, Start Knitting. Press *Play* in the second, so that its next morning comes 14 seconds later on Stopping. Between about 40 and 80 ms before that, click the cord at (50, 22) in the first.

**The right answer.** Both windows have the new station, Years of Jam, and go on to 31 July 1997 with 49 cubicles. SPEC.md says that stations keep their names for good, and README.md that two windows share one office.

**What it did.** The first window saved the station and said "New station: Years of Jam, opens October 1998". Then the station and its cubicle went, from the page and from the save, with no message. There were 48 cubicles, and *Take it back* was disabled.

Other presses at about the same moment go wrong too:

| In the first window | The right answer | What it did |
|-|-|-|
| The same click, a few milliseconds later | The day goes on to 31 July | The saved day reached 31 July, and then went back to 9 June |
| *Take it back*, after a click on (66, 17) | The cubicle goes | It said "Cubicle taken back.", and the cubicle came back for good, with the button disabled |
| The same press, a few milliseconds later | The day doesn't change, as the ticket requires | The saved day went back from 31 July to 9 June |
| *Start again*, then *Clear the floor* | The first day | The old office came back, on 31 July 1997, with no message |

**How often.** With clicks aimed at that moment, the station was lost in 3 of 16 tries on Stopping, and 4 of 36 on the Express. With no aiming, and the other window on the Express, 1 of 200 cubicles from *Add a cubicle* was lost. I saw it in two real Chromium windows, driven through the DevTools protocol. The project's tests with two tabs don't show it.

### For the owner to decide

README.md admits the first three.

1. **Should a station that you've just built be taken back too?** After the first call, click the cord at (42, 11). *Take it back* refuses, and the only cure is still *Start again*, which is what the ticket complained of. It's common: 109 of 200 presses of *Add a cubicle* built a station. The refusal also uses up that cubicle's turn, so pressing again removes an earlier one that you may have wanted, with no redo. SPEC.md does say that stations are for good, so I haven't called this a bug.
2. **Should a damaged save be kept?** With its last character cut off, an office of 21 calls gave way to the first day. The page said so, but five seconds of play saved over the old one.
3. **Should the older stations be put in order?** Play site/src/samples/busy_office.json to its end. Its dates run backwards in several places, and the line ends with four calls to Mum from October 1994, after Hello, It's Daddy.
4. **May a name cover a colleague's stop?** In both of my crowded offices, An Hour Out was written across Anita's door, at (30, 27). The name can still be read. README.md says only that their lines may run under a name.
