// What's on top at a point may still be see-through, or too faint to see, so this paints a page with
// some things left out, and compares the pixels.
//
// look.js calls `startPainting`. This uses geometry.js and pixels.js.

// The pixels of an area that differ by more than `tolerance`, out of 255, in some color.
function changedPixels(before, after, area, tolerance) {
  const changed = [];
  for (let y = Math.round(area.top); y < Math.round(area.bottom); y++) {
    for (let x = Math.round(area.left); x < Math.round(area.right); x++) {
      const at = 4 * (y * before.width + x);
      const differs = (color) => Math.abs(before.data[at + color] - after.data[at + color]) > tolerance;
      if (differs(0) || differs(1) || differs(2)) changed.push([x, y]);
    }
  }
  return changed;
}

// Returns a test of whether a picture's own edge runs through a pixel. Smoothing gives such a pixel
// a trace of whatever is cropped just outside, which isn't in the picture at any size.
function edgeOf(picture, origin) {
  const toPicture = picture.parentNode.getScreenCTM().inverse();
  const [width, height] = [picture.width.baseVal.value, picture.height.baseVal.value];
  const isInside = (x, y) => {
    const point = new DOMPoint(origin.x + x, origin.y + y).matrixTransform(toPicture);
    return 0 <= point.x && point.x <= width && 0 <= point.y && point.y <= height;
  };
  return ([x, y]) => new Set([isInside(x, y), isInside(x + 1, y), isInside(x, y + 1), isInside(x + 1, y + 1)]).size > 1;
}

// The smallest box that holds all that isn't white, in millimeters.
function inkedArea({ data, width, height }) {
  let [left, right, top, bottom] = [width, 0, height, 0];
  // The last row and column of an A4 page are only partly on the paper.
  for (let y = 0; y < height - 1; y++) {
    for (let x = 0, at = 4 * y * width; x < width - 1; x++, at += 4) {
      if ((data[at] & data[at + 1] & data[at + 2]) === 255) continue;
      left = Math.min(left, x);
      right = Math.max(right, x + 1);
      top = Math.min(top, y);
      bottom = y + 1;
    }
  }
  return { left: millimeters(left), right: millimeters(right), top: millimeters(top), bottom: millimeters(bottom) };
}

// Returns a function that compares the pictures, which can be called once they have loaded.
function startPainting(page, hiddenProps, shownThings) {
  const origin = page.getBoundingClientRect();
  const edges = [...page.querySelectorAll(".picture")].map((picture) => edgeOf(picture, origin));
  const areas = shownThings
    .map((thing) => thing.getBoundingClientRect())
    .map((box) => new DOMRect(box.x - origin.x, box.y - origin.y, box.width, box.height));
  const images = [[], hiddenProps, shownThings].map((elements) => imageWithout(page, elements));

  return () => {
    const [whole, withoutHidden, withoutShown] = images.map((image) => pixelsOf(image));
    const traces = changedPixels(whole, withoutHidden, new DOMRect(0, 0, whole.width, whole.height), 0);
    return {
      inkedArea: inkedArea(whole),
      fromHidden: traces.filter((pixel) => !edges.some((isOnEdge) => isOnEdge(pixel))).length,
      sharesPainted: areas.map((area) => changedPixels(whole, withoutShown, area, 48).length / (area.width * area.height)),
    };
  };
}
