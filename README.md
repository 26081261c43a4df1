# Change Here for Mum

This is a web page that tells a story as a transit map. Every lunchtime Martin rings his mum, and carries the phone to the window to tell her the weather. The cord is the red line. An office grows up in its way, and each cubicle that it passes becomes a station, named for something he says. You can watch, add cubicles of your own, and touch a station to recall its call.

The page shows one day from every seven weeks, so forty calls cover five years of two lives. That takes twelve minutes, or 80 seconds on the Express.

## A first visit

Run this in the project's folder, and open http://127.0.0.1:8080. It needs Stet, and Node 22.15 or later.

    stet run --watch

1. Wait four seconds for lunchtime, and press *Pause*. If your device asks for less motion, the page starts paused, so press *Next call* instead. The card says "Hello, It's Me" and "Monday 3 October 1994 · Rain".
2. Click the red line where it slopes up towards the window. The cord bends round a new cubicle, and the page says "New station: What Lunchtime's For, opens December 1999".
3. Press *Next call* twice. More cubicles arrive, and the card says "Mind the Ice".
4. Press *Did You Eat* in the list. The card has that call, with "Never mind that. Did you eat?", and the bar says "Held while you remember".
5. Press *Back to today* and then *Play*, and the story goes on.

The office stays in your browser, so press *Start again* and *Clear the floor* to take the visit again.

Stet's pages are experimental, and this one has only been tried in Chromium.

## Using it

- **Watch** at one of three paces, or press *Next call* to go at your own speed.
- **Touch a station,** on the map or in the list, to recall its call. The window goes back to that day, and today waits until you press *Back to today* or Escape, or press a button that changes the office. The card's arrows go along the cord, through open and unopened stations alike.
- **Click the floor** to add a cubicle. It goes there, or up to five steps away if that place is taken or kept for the story. On the cord it makes a new bend and a new station, if there's room for a name. Rest the mouse to see what a click would do.
- **Press *Add a cubicle*** to have the page choose the place. It tries the cord first, so what it builds is often a station.
- **Press *Take it back*,** the curved arrow, to take away the latest cubicle that you added, however many days ago. Another press takes the one before.
- **Drag, scroll or pinch** to look closer, or use the arrow keys, + and - when the map has the focus. *Show all* goes back to the page's own view.
- **With no mouse,** press Enter on the map to point at the middle of the view, bring a place there with the arrow keys, and press Enter again to click it. Escape stops pointing.
- **Press *Read down the line*,** once he has made the last call, to recall each station in turn. It begins at the top, or after the one that's recalled.
- **Press *Save the map*** to download it as a picture.

## What is proved

These rules hold of every office, whatever is built in it and whenever, and of any saved one that opens. Their claims are in site/src/rules, and promises.stet is the place to start.

**The lines**

- He can always reach the window. The cord runs unbroken from his desk, and never crosses or touches itself, at a point or between two.
- The cord and the colleagues' lines run at multiples of 45 degrees, and no corner turns by more than a right angle. They stay inside the walls, and go through no cubicle.
- A colleague's line goes from their errand, past their door, to their haunt. From the day that they reroute, it goes by the window to Martin's desk instead. Finding these lines never crashes the page, and anyone with no way through just gets no line.

**The cubicles**

- Cubicles stand inside the walls, with an aisle between any two. The room for a name has no cubicle, other name or cord in it.
- Building, ringing and a new morning never move or remove a cubicle.
- Taking a cubicle back removes just that one, and doesn't change the day or whether he has rung. Any that was saved as yours can go, unless it's a station, open or not. One that the office put there can't, and a refusal changes nothing.

**The stations**

- The stations are exactly the cubicles that the cord comes within a step of. Yours join the list when they're built, and the story's when he rings.
- Stations keep their names for good. Building, taking back, ringing and a new morning never move, remove or rename one, or change its call.
- *Start again* only clears the office once you've agreed to it. This claim is in app.stet.
- The story's stations are in order along the cord and in the list, and down the line the dates never run backwards. The rule for dates leaves out [asides](#asides), and a story's station whose call was changed by editing the save.
- A station of yours opens with the call at the far end of its [stretch](#your-own-stations), or the last call for the last stretch, and stays open. So one that's built later is open at once. Until it opens, the office gives out a month in place of its call.
- No open station recalls a day later than today, or one before his first.
- No call is dated 25 December, 26 December or 1 January, and two calls with the same date have the same weather.

Some of these proofs rest on checks that the page makes as it runs. Each cord is checked against its rules, including the order of the dates, before it's used. The office always holds a *right of way*, a route for the finished line that has passed, and the cord falls back on that if a shortcut fails. A cubicle is refused if it has no room, or would spoil the right of way or that order. The first floor plan is checked whenever an office is made. The page would stop if that failed, and a test shows that it passes.

The proofs follow one office through one change at a time. They don't cover saving it, two windows, or anything that's drawn, and they don't show that only *Start again* can replace it. Nor do they say that a cubicle is ever built, that the cord ever moves, that he ever rings, or that a colleague's line is found, or how quickly. Some take Stet's libraries on trust.

## What is only tested

The controls above and the fine print below aren't proved. Tests work the controls, save and reload, and play offices that were edited or that earlier versions saved. They also check these rules.

- **The office grows.** At least two cubicles come each morning if you leave them room, and yours go near where you ask. The cord moves every morning, even if you've built all along its way ahead. One test fills the floor on the first day, and then plays the whole story. Sixteen more visits build at random, and are saved and read back each day.
- **Every colleague has a line,** even if you build all round their stops.
- **Your stations get the right date, kind of words and opening month,** and none is refused for its date. A slow model checks the date and the words of each one in those sixteen visits, and with a station on every point of the line.
- **The weather suits the season,** and each stretch's call is written for its date's weather.
- **Each name is different, and is taken from its call,** apart from an "Again" or a number. No stretch's call, and no new name, uses a word such as "Anita" or "cat" before the story does.
- **Each station's name can be read on the canvas,** once, within its room and at its own station, and the story's not before its call. It's read on the first days, at night, in a busy office and in the saved picture.
- **The whole map is in sight.** The page's own view, *Show all* and the saved picture hold every line that has arrived, from end to end, with its stops and their names, and none is behind the zoom buttons.
- **A touch does what it seems to.** A station's ring, cubicle and name recall its own call at any zoom, and never build. A click does what a resting mouse showed. Enter shows and does what a mouse in the middle of the view would, even after the window is resized or zoomed.
- **The page saves your cubicles as yours,** and *Take it back* asks for just your latest. Every pixel of the map and the saved picture is then as it was before the click.
- **Two windows make their changes one at a time.** One test races two real windows, another compares every pair of changes with a plain model while one window hears late, and a third has windows stall, sleep and close.
- **The picture comes back by itself,** pixel for pixel, when the browser's graphics restart.

Tests also read back the list, the call, the date, a few pages of the wall calendar, the key to the lines and two speech bubbles. They sample the canvas for the cord, Anita's line, Martin, the night, the tree, the sun and Mum's swimming badge. The rest of the picture was checked by eye. Whether the calls follow from the story, and give nothing else away, was checked by reading.

## The fine print

### Your own stations

A station that you build has a red ring, and belongs where it stands. A *stretch* is the part of the finished line between two of the story's stations, or from the last to the window, so there are forty.

- **Its date** is the middle working day between its two neighbours on the finished line, or the earlier of two middle ones. The neighbours may be yours, or the story's that haven't come yet. With no working day between them it has the earlier one's date, and beyond Hello, It's Daddy it's from that same day. Working days are Monday to Friday, except for the three holidays above, so he may ring from the office at Easter or on a bank holiday.
- **Its words** were written for its stretch, if it's the first that you build there. The rest have small talk: one kind before How Long Have You Known, another for Mum's last winter, a third from With You by Four, in which she never answers, and after Hello, It's Daddy, more of his call to Iris. When a kind runs out it repeats, with "Again" added to its names, and after that a number.
- **Until it opens,** it has a dashed ring, and shows only its name and the month that it opens. A resting mouse shows that name before you build. Touching it holds the day and moves the view, but the office stays on today, without its speech bubbles. The page says when it's built, and when it opens.

### Asides

An aside is a station that you added in an early version of the page, before your stations joined the story. It stays open, with the name, words, date and weather that it had, except that one from 25 or 26 December is now from 27 December, and one from 1 January is from 2 January. New stations are dated as if it weren't there. So the dates may run backwards at an aside, and he may be talking to Mum after her funeral. Only *Start again* clears asides.

### Taking a cubicle back

A press frees the cubicle's floor at once, to be built on again, and the lines find their way without it. A station keeps the bend that it was given. Holding Enter down counts as one press, and there's no redo.

If your latest cubicle is a station, the page says why it can't go, and the next press goes on to the one that you added before it.

The button knows only what you've added in this window since the page was opened. A reload forgets that, and so does *Start again* in any window. With nothing left that it knows of, it's disabled.

### The map

- The terminus and the colleagues' stops have no call to recall, and aren't floor. A touch on one, on the room for its name or sign, or as near as would recall a station, builds nothing. It still ends a recollection, and a station that's within reach comes first. Until a stop is drawn, its place is ordinary floor.
- A double click or tap on a dialog's button, or a message's, does only what one click does. The map ignores a press that's within 0.7 seconds and 40 pixels of the last one there. A double click on the floor builds two.
- On a small screen, a recalled station gets a close-up, which *Show all* leaves. Touching the recalled station again moves the view and the list as touching any other would.
- The last day doesn't end. Once it has stood still for eight seconds, at the window or paused, his bubble goes, so that none is left over a station or its name. His words stay on the card.
- On a crowded floor, colleagues' lines may share track, run under a name, or loop round from their door and meet themselves. A station's name may cover the stop at a colleague's door.
- On a short screen, several messages at once may cover the controls for a few seconds.

### The saved office

A saved office is checked as it's opened, against the rules for the cord, the cubicles, the days recalled and their order. One that's been edited by hand isn't checked for having the story's cubicles, or the right names, and is played as it stands. A browser that's killed may lose the last minute of saves.

If the save is damaged or breaks a rule, the page starts from the first day. Then, and only then, it says that the office couldn't be opened, until you dismiss the message or *Start again*. The new office is saved over the old one within seconds of playing, and the page has no way to get that back.

### Two windows

All the windows or tabs of a browser share one office, and each says when a station opens. Pausing or recalling a call holds only that window's clock, so another can still move the day on.

Windows take turns to change the office, so two changes that come together both count, as if made one after the other. Two presses of *Next call* make two calls, but two windows that play to the same morning pass only one day. The page shows and announces a change once it has been made.

A press waits up to two seconds for other windows, once its own window's earlier changes are over. After that, or if you hide its window while it's waiting, it's refused with "The office was busy, so that wasn't done. Try again." A call or a morning that comes by playing isn't refused, and the clock stands until it gets a turn.

Closing or hiding a window frees its turn. If the browser puts it to sleep at the very moment that it asks for one, another window's next press is refused, and the one after that works. A window that hangs in the middle of a change holds the others up until it recovers or is closed.

A change can still be lost to another window in these cases:

- The page isn't served over https or from localhost, so the browser gives it no locks.
- The other window has a version of the page from before windows took turns.
- The page has said that it couldn't save.
- The browser still hasn't passed a save on to the other window ten seconds later, or by the time that the window which made it has gone. In Chromium that takes milliseconds, and a test that closes a window straight after its change loses nothing.

## The code

    stet test --scripts   # runs the tests, and needs Chromium
    stet prove            # proves the claims
    stet release          # writes the site to site/dist

- **site/src/rules** has the floor, the routing and the script, with no vars or views. There, stretch.stet chooses the call for a station of yours.
- **site/src/paint** draws a scene on a canvas.
- **site/src** has the state and the views.
  - store.stet keeps the office, and every change to it goes through turns.stet. A claim in app.stet lists the code that may save.
  - day_clock.stet brings each call and morning, and presses.stet has the changes that a visitor asks for. transition.stet animates them, and notices.stet words their messages.
  - pointing.stet aims and clicks on the map, target.stet finds what's at a place, and double_click_guard.stet keeps stray clicks off it.
  - The page's tests share helpers.tests, and samples.tests has offices that earlier versions saved.
- **test** has the scripts that read the canvas or race two windows. They're JavaScript, since they have to watch the browser's own drawing calls, and act in two windows at once.

Three things need care because of what people have saved:

- A save holds the date and the number of a station of yours, and not its words. So editing or adding to stretch_calls.stet or small_talk.stet would change stations that are already built.
- A save is checked against the floor's fixtures, so moving a landmark could shut one out. `stet check` reports such a change.
- A cubicle that you add is saved with a random receipt, so that a window which missed *Start again* can't mistake another for its own. The list of what a window has added, in additions.stet, is only in its memory.

The page uses Stet's look, icons, dialog, toasts and tooltips, extra/gestures, and extra/zoomable's buttons. It leaves out the `Zoomable` frame, which enlarges a finished picture, because this canvas is redrawn sharply at each scale and widens its own view as the office grows. It leaves out widgets/shortcuts because Escape is the only key that the whole page has.
