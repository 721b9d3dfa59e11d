// Paints a page with and without its marks, which are its text and the lines that a reader needs, to
// see whether each stands out from what's behind it.
//
// look.js calls `startMarks`. This uses geometry.js and pixels.js.

// Shows just the text, whole and in black, to say where its ink ought to be.
const STENCIL_STYLE = `
  * { visibility: hidden; opacity: 1; overflow: visible; clip-path: none; mask: none; filter: none }
  :root { background: #fff; visibility: visible }
  text, text * { visibility: visible; fill: #000; fill-opacity: 1; stroke: none }`;

function stencilOf(page) {
  const copy = page.cloneNode(true);
  copy.appendChild(document.createElementNS(page.namespaceURI, "style")).textContent = STENCIL_STYLE;
  return imageOf(copy);
}

function luminance(color) {
  const [red, green, blue] = color.map((level) =>
    level <= 10 ? level / 255 / 12.92 : ((level / 255 + 0.055) / 1.055) ** 2.4);
  return 0.2126 * red + 0.7152 * green + 0.0722 * blue;
}

// Whether two colors have a contrast of 3 to 1, which is WCAG's least for large text and for drawings.
function standsOut(color, behind) {
  const [a, b] = [luminance(color) + 0.05, luminance(behind) + 0.05];
  return Math.max(a / b, b / a) >= 3;
}

const isAlike = (color, other) => color.every((level, i) => Math.abs(level - other[i]) <= 48);

// The first and last pixel of each character's box. Text that isn't displayed has none.
function characterBoxes(text, page) {
  const toPixel = pixelFinder(text, page);
  return [...text.textContent.slice(0, text.getNumberOfChars())].flatMap((character, i) => {
    if (character === " ") return [];
    const box = text.getExtentOfChar(i);
    return [[toPixel(box.x, box.y), toPixel(box.x + box.width, box.y + box.height)]];
  });
}

function measureText(text, page) {
  const { a, b, d } = text.getScreenCTM();
  const boxes = characterBoxes(text, page);
  const lefts = boxes.map(([[left]]) => left);
  const measured = {
    words: text.textContent,
    area: areaOf(text),
    size: millimeters(parseFloat(getComputedStyle(text).fontSize) * Math.min(a, d)),
    isUpright: Math.abs(b) < a / 10 && d > 0 && lefts.every((left, i) => i === 0 || lefts[i - 1] <= left),
  };

  // A character needs its ink to show, and the gaps in it to stay open.
  return ({ whole, bare, stencil }) => {
    const shares = boxes.map(pixelsIn).flatMap((pixels) => {
      const ink = pixels.filter((pixel) => colorAt(stencil, pixel)[0] < 32);
      const gaps = pixels.filter((pixel) => colorAt(stencil, pixel)[0] === 255);
      return [
        shareOf(ink, (pixel) => standsOut(colorAt(whole, pixel), colorAt(bare, pixel))),
        shareOf(gaps, (pixel) => isAlike(colorAt(whole, pixel), colorAt(bare, pixel))),
      ];
    });
    return { ...measured, shareClear: Math.min(1, ...shares) };
  };
}

// A line is clear where it's painted in its own color, and that differs from what would be there.
function measureLine(line, page) {
  const { a, b, c, d } = line.getScreenCTM();
  const style = getComputedStyle(line);
  const color = style.stroke.match(/\d+/g)?.slice(0, 3).map(Number);
  const toPixel = pixelFinder(line, page);
  const pixels = pointsAlong(line, 100).map((point) => toPixel(point.x, point.y));
  const measured = {
    kind: line.closest("[class]").classList[0],
    width: millimeters(parseFloat(style.strokeWidth) * Math.min(Math.hypot(a, b), Math.hypot(c, d))),
  };

  return ({ whole, bare }) => {
    const isClear = (pixel) => isAlike(colorAt(whole, pixel), color) && standsOut(color, colorAt(bare, pixel));
    return { ...measured, shareClear: color ? shareOf(pixels, isClear) : 0 };
  };
}

// Returns a function that looks at the marks, which can be called once their pictures have loaded.
function startMarks(page, texts, lines) {
  const textLooks = texts.map((text) => measureText(text, page));
  const lineLooks = lines.map((line) => measureLine(line, page));
  const images = [imageOf(page), imageWithout(page, [...texts, ...lines]), stencilOf(page)];

  return () => {
    const [whole, bare, stencil] = images.map((image) => pixelsOf(image, ZOOM));
    return {
      texts: textLooks.map((look) => look({ whole, bare, stencil })),
      lines: lineLooks.map((look) => look({ whole, bare })),
    };
  };
}
