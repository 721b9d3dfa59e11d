// Paints a page and reads its pixels, for paint.js, marks.js and outlines.js. It uses no other script.

// At this size, even the thinnest stroke of a character fills some pixels.
const ZOOM = 3;

// Starts to load a picture of the page.
function imageOf(page) {
  const image = new Image();
  image.src = "data:image/svg+xml," + encodeURIComponent(new XMLSerializer().serializeToString(page));
  return image;
}

function imageWithout(page, elements) {
  for (const element of elements) element.setAttribute("display", "none");
  const image = imageOf(page);
  for (const element of elements) element.removeAttribute("display");
  return image;
}

function pixelsOf(image, zoom = 1) {
  const [width, height] = [image.width * zoom, image.height * zoom];
  const canvas = new OffscreenCanvas(width, height).getContext("2d", { willReadFrequently: true });
  canvas.scale(zoom, zoom);
  canvas.drawImage(image, 0, 0);  // Giving a size would stretch the page to a whole number of pixels.
  return canvas.getImageData(0, 0, width, height);
}

function colorAt(pixels, [x, y]) {
  const at = 4 * (y * pixels.width + x);
  return [pixels.data[at], pixels.data[at + 1], pixels.data[at + 2]];
}

// Returns a function from an element's own coordinates to a pixel of the zoomed page.
function pixelFinder(element, page) {
  const origin = page.getBoundingClientRect();
  const toScreen = element.getScreenCTM();
  return (x, y) => {
    const point = new DOMPoint(x, y).matrixTransform(toScreen);
    return [Math.floor((point.x - origin.x) * ZOOM), Math.floor((point.y - origin.y) * ZOOM)];
  };
}

function pixelsIn([[left, top], [right, bottom]]) {
  const pixels = [];
  for (let y = top; y <= bottom; y++) {
    for (let x = left; x <= right; x++) pixels.push([x, y]);
  }
  return pixels;
}

const shareOf = (items, test) => items.filter(test).length / Math.max(items.length, 1);
