# Change Here for Mum

Every lunchtime Martin rings his mum, and carries the phone to the window to tell her the weather. The cord is a red line on a transit map. An office grows up in its way, and each cubicle that it passes becomes a station, named for something he says. The page shows one day from every seven weeks, so forty calls cover five years of two lives. That takes twelve minutes, or 80 seconds on the Express.

    stet run --watch      # serves it at http://127.0.0.1:8080
    stet test --scripts   # needs Node 22.15 or later, and Chromium
    stet prove            # proves the rules below
    stet release          # writes the site to site/dist

It's written in Stet, whose pages are experimental. It has only been tried in Chromium.

## Using it

- **Watch,** or press *Next call* to go at your own speed. It starts paused if your device asks for less motion.
- **Touch a station,** on the map or in the list, to recall its call. The window goes back to that day, and today waits until you press *Back to today* or Escape.
- **Press *Read down the line*,** once he has made the last call, to recall each station in turn. It begins at the top, or after the one that's recalled.
- **Click the floor** to add a cubicle. It goes there, or up to five steps away if that place is taken or kept for the story. On the cord it makes a new bend and a new station, if there's room for a name. Rest the mouse to see what a click would do, along with the name of a station that wouldn't be open yet.
- **Press *Take it back*,** the curved arrow beside *Add a cubicle*, to take away the latest cubicle that you added, however many days ago. Another press takes the one before. It won't take one that became a station.
- **The terminus and the colleagues' stops** have no call to recall, and aren't floor. A touch on one, on the room for its name or sign, or as near as would recall a station, builds nothing. It still ends a recollection, and a station that's within reach comes first. Until a stop is drawn, its place is ordinary floor.
- **A double click on a dialog's button or a message's** does only what one click does. The map ignores a press that's within 0.7 seconds and 40 pixels of the last one there. A double click on the floor builds two.
- **With no mouse,** press Enter on the map to point at the middle of the view, bring a place there with the arrow keys, and press Enter again to click it. It keeps to the middle if the window is resized or zoomed. Escape stops pointing.
- **Drag, scroll or pinch** to look closer. The arrow keys, + and - work when the map has the focus. *Show all* goes back to the page's own view, even from the close-up that a recalled station gets on a small screen. Touching that station again moves the view as touching any other would.
- **Save the map** downloads it as a picture. The office stays in your browser until you *Start again*, though a browser that's killed may lose the last minute.

If the saved office can't be opened, the page starts from the first day and says so, until you dismiss the message or *Start again*. The damaged save isn't kept for you: the new office is saved over it within seconds of playing, and the page has no way to get it back.

The last day doesn't end. Once it has stood still for eight seconds, at the window or paused, his bubble goes, and his words stay on the card.

On a crowded floor, a station's name may cover the stop at a colleague's door. On a short screen, several messages at once may cover the controls for a few seconds.

## Two windows

They share one office, and both say when a station opens. Pausing or recalling a call holds only that window's clock, so the other can still move the day on.

**They take turns to change it,** so two changes that come together both count, as if made one after the other. Two presses of *Next call* make two calls, but two windows that play to the same morning pass only one day. The page shows and announces a change once it has been made.

**A press waits up to two seconds for other windows,** once its own window's earlier changes are over. After that, or if you hide its window while it's waiting, it's refused with "The office was busy, so that wasn't done. Try again." A call or a morning that comes by playing isn't refused, and the clock stands until it gets a turn. Closing or hiding a window frees its turn, though if the browser puts it to sleep at the very moment that it asks for one, the other's next press is refused, and the one after that works. One that hangs in the middle of a change holds the others up until it recovers or is closed.

A change can still be lost to another window in these cases:

- The page isn't served over https or from localhost, so the browser gives it no locks, or the other window has an older version of the page open.
- The page has said that it couldn't save.
- The browser still hasn't passed a save on to the other window ten seconds later, or by the time that the window which made it has gone. In Chromium that takes milliseconds, and a test that closes a window straight after its change loses nothing.

## Taking a cubicle back

A press frees the cubicle's floor at once, and the lines find their way without it. Every other cubicle stays where it is, a station keeps the bend that it was given, and the day doesn't change. A press ends a recollection. Holding Enter down counts as one press, and there's no redo.

**A station can't be taken back,** open or not, because stations keep their names for good. If your latest cubicle is one, the page says so and changes nothing, and the next press goes on to the one that you added before it. *Add a cubicle* tries the cord first, so what it builds is often a station.

**The button knows only what you've added in this window since the page was opened.** A reload forgets that, and so does *Start again* in either window. With nothing left that it knows of, it's disabled.

## Your own stations

They have red rings, and each belongs where it stands. A *stretch* is the part of the finished line between two of the story's stations, or from the last to the window, so there are forty.

- **Its date** is the middle working day between its two neighbours on the finished line, or the earlier of two middle ones. The neighbours may be yours, or the story's that haven't come yet. With no working day between them it has the earlier one's date, and beyond Hello, It's Daddy it's from that same day. Working days are Monday to Friday, except 25 and 26 December and 1 January, so he may ring from the office at Easter or on a bank holiday.
- **Its words.** The first that you build on a stretch has a call written for that stretch. The rest have small talk: one kind before How Long Have You Known, another for Mum's last winter, a third from With You by Four, in which she never answers, and after Hello, It's Daddy, more of his call to Iris. When a kind runs out it repeats, with "Again" added to its names, and after that a number.
- **It opens** when he makes the call at the far end of its stretch, or the last call for the last stretch, and the page says so. One that's built later is open at once. Until then it has a dashed ring, and shows only its name and the month that it opens. Touching it holds the day and moves the view, but the office stays on today, without its speech bubbles. The card's arrows go along the cord, through open and unopened stations alike.

**Stations that you added before they joined the story can still be out of order.** They stay open, with the names, words, dates and weather that they had, and new stations are dated as if they weren't there. So in an office that has some, the dates may run backwards at those stations, and he may be talking to Mum after her funeral. Only *Start again* clears them.

## The rules

### Proved

These hold of every office, whatever is built in it and whenever, and of any saved one that opens. The claims are in site/src/rules, and promises.stet is the place to start.

- **He can always reach the window.** The cord runs unbroken from his desk to the window.
- **The cord never crosses or touches itself,** at a point or between two.
- **Every line stays at clean map angles.** The cord and the colleagues' lines run at multiples of 45 degrees, and no corner turns by more than a right angle.
- **Every line stays inside the walls, and goes through no cubicle.**
- **A colleague's line calls at their stops.** It goes from their errand, past their door, to their haunt. From the day that they reroute, it goes by the window to Martin's desk instead.
- **Finding the colleagues' lines never crashes the page,** even if someone has no way through. They just get no line.
- **Cubicles don't overlap.** They stand inside the walls, with an aisle between any two. The room for a name has no cubicle, other name or cord in it.
- **The cubicles that the cord passes are exactly the stations.** To pass one is to come within a step of it.
- **Every station gets its name.** Yours join the list of stations when they're built, and the story's when he rings.
- **Stations keep their names.** Building, taking back, ringing and a new morning never move, remove or rename a station, or change its call.
- ***Start again* only runs once you've agreed to it** (app.stet). That nothing else replaces the office isn't proved.
- **Taking a cubicle back removes just that one,** and doesn't change the day or whether he has rung. Building, ringing and a new morning never move or remove a cubicle.
- **It never takes a station, or a cubicle that the office put there.** A refusal changes nothing. Any other cubicle can go, if it was saved as yours. That the page saves yours that way, and that a press asks for just your latest, are only tested.
- **The story's stations are in order** along the cord, and in the list of stations.
- **Down the red line, the dates never run backwards.** This leaves out the older stations of yours that are described above, and a story's station whose call was changed by editing the save. That a new one of yours gets the middle day is only tested.
- **A station of yours opens with the call at the end of its stretch,** or the last call, and stays open. Until then the office gives out a month in place of its call. That it's the right month, and that the page shows no more than that and the name, are only tested.
- **No open station recalls a day later than today, or one before his first.**
- **No call is dated 25 December, 26 December or 1 January.**
- **Two calls with the same date have the same weather.**

**The proofs follow one office through one change at a time, and don't cover saving it.** That two windows make their changes one at a time is only tested.

The proofs also say nothing of what's drawn, such as whether a name's letters fit its room. They cover each colleague's line that's found, but not that one is found, or how long that takes. Nor do they say that a cubicle is ever built, that the cord ever moves, or that he ever rings. Some take Stet's libraries on trust.

### Checked as it runs

- **Each cord is checked before it's used,** and its rules, including the order of the dates, are proved from that check. The office always holds a right of way that has passed, and the cord falls back on it if a shortcut fails. A cubicle that has no room, or would spoil the right of way or that order, is refused.
- **The first floor plan** is checked whenever an office is made. The page would stop if it failed, and a test shows that it passes.
- **A saved office** is checked as it's opened, against the rules for the cord, the cubicles, the days recalled and their order. If it breaks one, the page starts a new one, and says so. One that's been edited by hand isn't checked for having the story's cubicles, or the right names, and is played as it stands.

### Only tested

- That cubicles do get built: at least two each morning if you leave them room, and yours near where you ask. One test fills the floor on the first day, and then plays the whole story. Sixteen more visits build at random, and are saved and read back each day.
- That the cord moves every morning, even if you've built all along its way ahead.
- That your stations get the right date and the right kind of words, and that none is refused for its date. A slow model checks each one in those sixteen visits, and with a station on every point of the line.
- That the weather suits the season, and that each stretch's call is written for its date's weather.
- That the older stations keep their words, dates and weather. One that would fall on 25 or 26 December is from 27 December, and one on 1 January from 2 January.
- That no stretch's call, and no new name, uses a word such as "Anita" or "cat" before the story does. Whether they follow from the story, and give nothing else away, was checked by reading.
- What's shown of a station that isn't open, and the messages when it's built and when it opens. test/canvas_unopened.mjs reads its ring and its name on the map, in the preview and in the saved picture, and the wall calendar while it's touched.
- That every colleague does have a line, even if you build all round their stops. On a crowded floor they may share track, run under a name, or loop round from their door and meet their own line.
- That each name is different, and is taken from its call, apart from an "Again" or a number.
- That each station's name can be read on the canvas, once, within its room, at its own station, and for the story's, not before its call. test/canvas_names.mjs reads them from the built site: on the first days, at night, in a busy office and in the saved picture.
- That the page's own view, *Show all* and the saved picture hold every line that has arrived, from end to end, with its stops and their names, and none behind the zoom buttons.
- That no bubble is left over a station or its name once the story has come to rest.
- That a station's ring, cubicle and name recall its own call at any zoom, and that a click does what a resting mouse showed.
- That touching a station or a stop never builds a cubicle. test/canvas_stops.mjs clicks on every ring and word that the story puts on the map, and other tests try the stops at three zooms.
- That Enter shows and does what a mouse in the middle of the view would, after a resize or a zoom too.
- That a double click or tap on a dialog's button, or a message's, never reaches the map.
- That touching the recalled station again moves the view and the list as touching another would.
- That *Take it back* goes through this window's cubicles, latest first, says why it can't take one, and forgets them on a reload or *Start again*. That the floor can then be built on, and the lines go back. test/canvas_take_back.mjs compares every pixel of the map and the saved picture with those from before the click.
- That the picture comes back by itself when the browser's graphics restart. test/canvas_restart.mjs crashes them, and compares every pixel.
- That the page says when a save couldn't be opened, and only then.
- That two windows lose no change. test/windows_together.mjs races two real windows, and test/windows_lagging.mjs compares every pair of changes with a plain model while one window hears late. test/windows_waiting.mjs has the refusal, and windows that stall, sleep or close.
- Saving, reloading, playing offices that earlier versions saved or that were edited, and the controls.
- What else is drawn. Tests read back the list, the call, the date, a few pages of the wall calendar and his first bubble, and sample the canvas for the cord, Anita's line, Martin, the night, the tree and the sun. The other words on the canvas, and the rest of the picture, were checked by eye.

## The code

- site/src/rules has the floor, the routing and the script, with no vars or views. stretch.stet chooses the call for a station of yours. A save holds its date and its number, and not its words, so editing or adding to stretch_calls.stet or small_talk.stet would change stations that are already built.
- site/src/paint draws a scene on a canvas.
- site/src has the state and the views. Every change to the office goes through turns.stet, and a claim in app.stet lists the code that may save.
- test has the scripts that read the canvas or race two windows. They're JavaScript, since they have to watch the browser's own drawing calls, and act in two windows at once.

A cubicle that you add is saved with a random receipt, so a window that missed *Start again* can't mistake another for its own. The list of what a window has added is only in its memory.

A saved office is checked against the floor's fixtures, so moving a landmark could shut one out. `stet check` reports such a change.

It uses Stet's look, icons, dialog, toasts and tooltips, extra/gestures, and extra/zoomable's buttons. It leaves out the `Zoomable` frame, which enlarges a finished picture, because this canvas is redrawn sharply at each scale and widens its own view as the office grows. It leaves out widgets/shortcuts because Escape is the only key that the whole page has.
