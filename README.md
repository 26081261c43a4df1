# Change Here for Mum

Every lunchtime Martin rings his mum, and carries the phone to the window to tell her the weather. The cord is a red line on a transit map. An office grows up in its way, and each cubicle that it passes becomes a station, named for something he says. The page shows one day from every seven weeks, so forty calls cover five years of two lives. That takes twelve minutes, or 80 seconds on the Express.

    stet run --watch    # serves it at http://127.0.0.1:8080
    stet test           # needs Node 22.15 or later, and Chromium
    stet release        # writes the site to site/dist

It's written in Stet, whose pages are experimental. It has only been tried in Chromium.

## Using it

- **Watch,** or press *Next call* to go at your own speed. It starts paused if your device asks for less motion.
- **Touch a station,** on the map or in the list, to recall its call. The window goes back to that day, and today waits until you press *Back to today* or Escape.
- **Click the floor** to add a cubicle. It goes there, or up to five steps away if that place is taken or kept for the story. On the cord it makes a new bend and a new station, if there's room for a name. Rest the mouse to see what a click would do.
- **Drag, scroll or pinch** to look closer. The arrow keys, + and - work when the map has the focus. *Show all* goes back to the page's own view, even from the close-up that a recalled station gets on a small screen.
- **Save the map** downloads it as a picture. The office stays in your browser until you *Start again*.

The stations that you add have red rings, and are named from small talk. One on an old stretch of the line recalls a lunchtime from about then. One that's ahead of the story recalls a recent one, and none is later than Mum's last summer, so their dates can be out of order. Any from his first week recalls Monday 3 October 1994, in the rain.

The last day doesn't end. Once it has stood still for eight seconds, at the window or paused, his bubble goes, and his words stay on the card.

## The rules

These are proved of every office, whatever is built in it and whenever. The claims are in office.stet, cord.stet and promises.stet, in site/src/rules.

- **He can always reach the window.** The cord runs unbroken from his desk to the window, through no cubicle, and never crosses itself.
- **The cord stays at map angles,** which are multiples of 45 degrees.
- **Stations keep their names.** No change to an office moves, removes or renames a cubicle, or takes a name off the map. *Start again* makes a new office.
- **The cubicles that the cord passes are exactly the stations.** To pass one is to come within a step of it.
- **The story's stations are in order** along the cord, and in the list that the page is given.
- **No station recalls a day later than today, or one before his first.** This one isn't checked of a saved office that has been edited by hand.
- **Two calls with the same date have the same weather.**

The route search itself isn't proved. What it finds is checked each time. The office always holds a right of way that has passed that check, and the cord falls back on it if a shortcut fails. A cubicle that would spoil the right of way is refused. The first floor plan is checked whenever an office is made.

These are only tested:

- That cubicles do get built: at least two each morning if you leave them room, and yours near where you ask. One test fills the floor on the first day, and then plays the whole story.
- That the colleagues' lines keep to map angles, go through no cubicle, and come to go by the window. On a crowded floor they may share track, or run under a name.
- That cubicles and the room for their names don't overlap, and that the cord stays inside the walls.
- That the page's own view, *Show all* and the saved picture hold every line that has arrived, from end to end, with its stops and their names, and none behind the zoom buttons. The picture's framing is tested, and the file itself was checked by eye.
- That each name is different, and is taken from its call.
- That no bubble is left over a station or its name once the story has come to rest.
- Saving, reloading, two tabs at once, and the controls.
- What's drawn. Tests read back the list, the call and the date, and sample the canvas for the cord, Anita's line, Martin, his bubble, the night, the tree and the sun. The words on the canvas, and the rest of the picture, were checked by eye.

## The code

- site/src/rules has the floor, the routing and the script, with no vars or views.
- site/src/paint draws a scene on a canvas.
- site/src has the state and the views.

It uses Stet's look, icons, dialog, toasts and tooltips, extra/gestures, and extra/zoomable's buttons. It leaves out the `Zoomable` frame, which enlarges a finished picture, because this canvas is redrawn sharply at each scale and widens its own view as the office grows. It leaves out widgets/shortcuts because Escape is the only key that the whole page has.
