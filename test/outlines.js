// Paints a page that's in outlines, to see that it's nothing but black lines on white, that each thing
// to count has a line around it, and that the lemonade's bubbles show.
//
// look.js calls `startOutlines`. This uses geometry.js and pixels.js.

const isDark = (color) => color[0] < 128;

// The side of the largest square that's all of one shade which passes the test, in millimeters.
function largestPatch({ data, width, height }, test) {
  let [above, row, largest] = [new Uint16Array(width), new Uint16Array(width), 0];
  for (let y = 1; y < height - ZOOM; y++) {
    for (let x = 1, at = 4 * (y * width + 1); x < width - ZOOM; x++, at += 4) {
      const shade = data[at];
      const isEven = shade === data[at - 4] && shade === data[at - 4 * width] && shade === data[at - 4 * width - 4];
      row[x] = !test(shade) ? 0 : isEven ? 1 + Math.min(row[x - 1], above[x], above[x - 1]) : 1;
      largest = Math.max(largest, row[x]);
    }
    [above, row] = [row, above];
  }
  return millimeters(largest / ZOOM);
}

function lookAtInk(pixels) {
  const { data } = pixels;
  let [colored, black] = [0, 0];
  for (let at = 0; at < data.length; at += 4) {
    if (data[at] !== data[at + 1] || data[at] !== data[at + 2]) colored++;
    if (data[at + 3] === 255) black += 1 - data[at] / 255;
  }
  return {
    colored,
    shareBlack: black / (data.length / 4),
    largestGray: largestPatch(pixels, (shade) => 0 < shade && shade < 255),
    largestBlack: largestPatch(pixels, (shade) => shade === 0),
  };
}

// A thing's body is its widest closed shape, such as a present's box or a flower's petals.
function bodyOf(thing) {
  const shapes = thing.children.length ? all(":scope > rect, :scope > ellipse, :scope > path[fill='#fff']", thing) : [thing];
  return shapes.reduce((a, b) => (b.getBBox().width > a.getBBox().width ? b : a));
}

// The patches of white in a box of pixels that have a dark line all around them, each as its pixels.
function enclosedPatches(pixels, box) {
  const [[left, top], [right, bottom]] = box;
  const seen = new Set();
  const isNew = (pixel) => !isDark(colorAt(pixels, pixel)) && !seen.has(`${pixel}`) && seen.add(`${pixel}`);
  const isOnBorder = ([x, y]) => x === left || x === right || y === top || y === bottom;

  return pixelsIn(box).flatMap((start) => {
    if (!isNew(start)) return [];
    const patch = [start];
    for (const [x, y] of patch) {
      if (!isOnBorder([x, y])) patch.push(...[[x - 1, y], [x + 1, y], [x, y - 1], [x, y + 1]].filter(isNew));
    }
    return patch.some(isOnBorder) ? [] : [patch];
  });
}

// A bubble is a round patch of white with a line around it. This goes by the pixels alone, so it
// doesn't matter how one is drawn or lost. Returns how wide the white of each is, in millimeters.
function bubblesIn(pixels, box) {
  const spread = (values) => Math.max(...values) - Math.min(...values) + 1;
  return enclosedPatches(pixels, box)
    .map((patch) => [0, 1].map((axis) => spread(patch.map((pixel) => pixel[axis]))))
    .filter(([width, height]) => width < 1.5 * height && height < 1.5 * width)
    .map((sides) => millimeters(Math.min(...sides) / ZOOM));
}

function measureOutline(body, page) {
  const toPixel = pixelFinder(body, page);
  const edge = pointsAlong(body, 60).map((point) => toPixel(point.x, point.y));
  const { x, y, width, height } = body.getBBox();
  const inside = pixelsIn([[1, 1], [9, 9]])
    .map(([i, j]) => new DOMPoint(x + (width * i) / 10, y + (height * j) / 10))
    .filter((point) => body.isPointInFill(point))
    .map((point) => toPixel(point.x, point.y));
  const box = [toPixel(x, y), toPixel(x + width, y + height)];
  const isLemonade = body.closest(".lemonade") !== null;

  return (pixels) => ({
    bubbles: isLemonade ? bubblesIn(pixels, box) : null,
    shareEdged: shareOf(edge, (pixel) => isDark(colorAt(pixels, pixel))),
    shareBlank: shareOf(inside, (pixel) => !isDark(colorAt(pixels, pixel))),
  });
}

// Returns a function that looks at the outlines, which can be called once their picture has loaded.
function startOutlines(page, things) {
  const looks = things.map((thing) => measureOutline(bodyOf(thing), page));
  const image = imageOf(page);

  return () => {
    const pixels = pixelsOf(image, ZOOM);
    return { ...lookAtInk(pixels), things: looks.map((look) => look(pixels)) };
  };
}
