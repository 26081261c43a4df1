// This runs in the window before the page does. It notes what's written on each canvas, and can
// then say which of those words still show in its pixels, and where the map's rings and words are.
{
  const written = new WeakMap()
  const linesOn = canvas => written.get(canvas) ?? []

  function after(type, method, note) {
    const original = type.prototype[method]
    type.prototype[method] = function (...args) {
      original.apply(this, args)
      note(this, ...args)
    }
  }

  const add = (pen, lines) => written.set(pen.canvas, [...linesOn(pen.canvas), ...lines])
  after(CanvasRenderingContext2D, "clearRect", pen => written.delete(pen.canvas))
  after(CanvasRenderingContext2D, "drawImage", (pen, layer) => add(pen, linesOn(layer)))

  // The page saves its pen just before it moves to write, so that's the frame that the words are in.
  const frames = new WeakMap()
  after(CanvasRenderingContext2D, "save", pen => frames.set(pen, pen.getTransform()))
  after(CanvasRenderingContext2D, "fillText", (pen, words, x, y, width) => {
    const style = { font: pen.font, textAlign: pen.textAlign, textBaseline: pen.textBaseline }
    const place = pen.getTransform().translate(x, y)
    add(pen, [{ words, width, style, place, frame: frames.get(pen) }])
  })
  after(HTMLCanvasElement, "toBlob", canvas => (window.savedPicture = canvas))

  // Sets a line again as a stencil, and compares the picture inside its letters with that around
  // them. They're alike if it was covered, faded out, off the edge or written in the paper's color.
  function examine({ words, width, style, place, frame }, picture, stencil) {
    stencil.reset()
    Object.assign(stencil, style).setTransform(place)
    stencil.fillText(words, 0, 0, width)

    const height = place.d * style.font.match(/([\d.]+)px/)[1]
    const metrics = stencil.measureText(words)
    const length = place.a * Math.min(metrics.width, width ?? Infinity)
    const left = place.e - length * { left: 0, center: 0.5, right: 1 }[style.textAlign]
    const box = [left, place.f - height / 2, length + 1, height + 1]
    const [mask, pixels] = [stencil, picture].map(it => it.getImageData(...box).data)
    const [ink, paper] = [[], []]
    for (let i = 0; i < mask.length; i += 4) {
      const brightness = (pixels[i] + pixels[i + 1] + pixels[i + 2]) / 3
      if (mask[i + 3] > 200) ink.push(brightness)
      if (mask[i + 3] === 0) paper.push(brightness)
    }

    const mean = numbers => numbers.reduce((a, b) => a + b, 0) / numbers.length
    const contrast = Math.abs(mean(ink) - mean(paper))
    const isLegible = contrast > 64
    const edges = {
      left: (left - frame.e) / frame.a,
      right: (left + length - frame.e) / frame.a,
      top: (place.f - place.d * metrics.actualBoundingBoxAscent - frame.f) / frame.d,
      bottom: (place.f + place.d * metrics.actualBoundingBoxDescent - frame.f) / frame.d,
    }

    const middle = { x: left + length / 2, y: place.f }
    return { words, isLegible, contrast, height, edges, margin: place.e, ...middle }
  }

  // Each phrase that can be read, with the middle of its first line, in the canvas's own pixels.
  // The `edges` of its letters are in its own frame, which for a name is the floor.
  window.readCanvas = canvas => {
    const blank = () =>
      new OffscreenCanvas(canvas.width, canvas.height).getContext("2d", { willReadFrequently: true })
    const [picture, stencil] = [blank(), blank()]
    picture.drawImage(canvas, 0, 0)

    const phrases = []
    for (const line of linesOn(canvas).map(it => examine(it, picture, stencil))) {
      if (!line.isLegible) continue
      const last = phrases.at(-1)
      const drop = (line.y - last?.y) / line.height
      if (line.margin === last?.margin && 0.9 < drop && drop < 1.3) {
        last.words += ` ${line.words}`
        last.edges.left = Math.min(last.edges.left, line.edges.left)
        last.edges.right = Math.max(last.edges.right, line.edges.right)
        last.edges.bottom = line.edges.bottom
      } else {
        phrases.push(line)
      }
    }

    return phrases
  }

  // The map is drawn on a layer of its own, and these are the marks on that.
  const layers = new WeakMap()
  const marks = new WeakMap()
  after(CanvasRenderingContext2D, "drawImage", (pen, layer) => layers.set(pen.canvas, layer))
  after(CanvasRenderingContext2D, "clearRect", pen => marks.set(pen.canvas, []))

  // Notes a mark's middle and its four edges in pixels, and its place in the frame that it's in.
  function mark(pen, what, frame, left, top, right, bottom) {
    const [x, y] = [(left + right) / 2, (top + bottom) / 2]
    const pixels = [[x, y], [left, y], [right, y], [x, top], [x, bottom]]
      .map(([x, y]) => pen.getTransform().transformPoint({ x, y }).toJSON())
    const middle = frame.inverse().transformPoint(pixels[0])
    marks.get(pen.canvas)?.push({ what, place: [middle.x, middle.y].map(Math.round), pixels, frame })
  }

  after(CanvasRenderingContext2D, "fillText", (pen, words, x, y, width) => {
    const ink = pen.measureText(words)
    const squeeze = Math.min(1, (width ?? Infinity) / ink.width)
    const [left, right] = [-ink.actualBoundingBoxLeft * squeeze, ink.actualBoundingBoxRight * squeeze]
    const [top, bottom] = [-ink.actualBoundingBoxAscent, ink.actualBoundingBoxDescent]
    mark(pen, words, frames.get(pen), x + left, y + top, x + right, y + bottom)
  })

  // A ring is anything that's round, white, and larger than a mug.
  let shape = null
  after(CanvasRenderingContext2D, "beginPath", () => (shape = null))
  after(CanvasRenderingContext2D, "arc", (_, x, y, radius) => {
    shape = { radius, edges: [x - radius, y - radius, x + radius, y + radius] }
  })
  after(CanvasRenderingContext2D, "roundRect", (_, x, y, width, height, radius) => {
    shape = { radius, edges: [x, y, x + width, y + height] }
  })
  after(CanvasRenderingContext2D, "fill", pen => {
    const isRing = shape?.radius > 0.25 && pen.fillStyle === "#ffffff"
    if (isRing) mark(pen, "a ring", pen.getTransform(), ...shape.edges)
  })

  window.mapLayer = canvas => layers.get(canvas)
  window.readMarks = canvas => marks.get(layers.get(canvas))

  // The terminus is always drawn, and its frame is the floor.
  window.pixelOf = (canvas, x, y) =>
    readMarks(canvas).find(it => `${it.place}` === "50,1").frame.transformPoint({ x, y }).toJSON()

  // The middles of the dashed rings on a canvas, in steps of the floor.
  const dashedRings = new WeakMap()
  window.readDashedRings = canvas => dashedRings.get(layers.get(canvas) ?? canvas)
  after(CanvasRenderingContext2D, "clearRect", pen => dashedRings.set(pen.canvas, []))
  after(CanvasRenderingContext2D, "arc", (pen, x, y) => {
    if (pen.getLineDash().length > 0) dashedRings.get(pen.canvas).push([x, y])
  })

  // A change is made in the task that gives it a lock. If it's denied one, or that turn is over,
  // it sets a timer to ask again, unless it has given up.
  let asking = 0
  const { request } = LockManager.prototype
  LockManager.prototype.request = function (name, options, use) {
    asking++
    return request.call(this, name, options, lock => {
      if (lock && name === `turn after ${localStorage.getItem("turn") ?? ""}`) asking--
      else setTimeout(() => asking--, 100)
      return use(lock)
    })
  }
  window.settle = async () => {
    do await new Promise(resolve => setTimeout(resolve))
    while (asking > 0)
  }

  // Frames come only when the test asks, so a slow machine sees the same pictures as a fast one.
  const waiting = new Map()
  let requests = 0
  let now = 0
  window.requestAnimationFrame = draw => {
    waiting.set(++requests, draw)
    return requests
  }
  window.cancelAnimationFrame = request => waiting.delete(request)
  window.play = async seconds => {
    for (let frame = 0; frame < 4 * seconds; frame++) {
      now += 250
      const due = [...waiting.values()]
      waiting.clear()
      for (const draw of due) draw(now)
      await settle()
    }
  }
}
