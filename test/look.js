// Shows each <template>'s page in turn, and reports what's really on top at each point, without knowing
// the program's geometry.
//
// solve.py calls `reportOnPages`. This uses geometry.js, and has paint.js, marks.js and outlines.js look
// at the pixels.

const isOnTop = (element, point) => element.contains(document.elementFromPoint(...point));
const nameOf = (prop) => prop.classList[1];
const countables = (prop) => all(".count", prop);
const isInView = (thing) => samplePoints(thing, 4).some((point) => isOnTop(thing, point));
const isGlimpsed = (prop) => samplePoints(prop, 12).some((point) => isOnTop(prop, point));

// Whether all of an element is inside the <svg> that clips it.
function fitsIn(element, svg) {
  const area = svg.viewBox.baseVal;
  const box = element.getBBox();
  const shift = element.transform.baseVal.consolidate().matrix;
  const [left, top] = [box.x + shift.e, box.y + shift.f];
  return (
    left >= area.x && left + box.width <= area.x + area.width &&
    top >= area.y && top + box.height <= area.y + area.height
  );
}

function lookAtProp(prop, picture) {
  const points = samplePoints(prop, 12);
  const isBehindGuest = (point) => {
    const stack = document.elementsFromPoint(...point);
    return stack.some((element) => prop.contains(element)) && !prop.contains(stack[0]);
  };
  return {
    isGlimpsed: isGlimpsed(prop),
    isWhole: fitsIn(prop, picture) && fitsIn(prop, prop.ownerSVGElement) && !points.some(isBehindGuest),
    count: countables(prop).filter(isInView).length,
  };
}

// The objects that have the middle of each of their countable things inside a ring.
function propsInside(ring, props) {
  const toRing = ring.getScreenCTM().inverse();
  const isInside = (thing) =>
    ring.isPointInFill(new DOMPoint(...middleOf(thing)).matrixTransform(toRing));
  return props.filter((prop) => countables(prop).every(isInside)).map(nameOf);
}

// The number that can be read on a badge, or null if it's covered.
const numberOn = (badge) =>
  isOnTop(badge.nextElementSibling, middleOf(badge)) ? badge.nextElementSibling.textContent : null;

// Whether a ring's line runs under some part of a badge.
function touches(ring, badge) {
  const toBadge = badge.getScreenCTM().inverse().multiply(ring.getScreenCTM());
  return pointsAlong(ring, 200).some((point) => badge.isPointInFill(point.matrixTransform(toBadge)));
}

// A reader matches a number to a ring by its color, and by its touching the ring. In outlines,
// there's only the touch to go by.
function lookAtRing(ring, card, props, style) {
  const area = ring.getBoundingClientRect();
  const isOnRing = (badge) => {
    const [x, y] = middleOf(badge);
    return area.left < x && x < area.right && area.top < y && y < area.bottom;
  };
  const color = getComputedStyle(ring).stroke;
  const isMatch = (badge) =>
    style === "outline" ? touches(ring, badge) : isOnRing(badge) && getComputedStyle(badge).fill === color;
  const badges = all(".badge", card).filter(isMatch);
  return { numbers: badges.map(numberOn), props: propsInside(ring, props) };
}

// An arrow's head is the part that's off its middle line.
function pointsRight(arrow) {
  const [x, y] = middleOf(arrow);
  const reach = arrow.getBoundingClientRect().height / 4;
  const head = pointsAlong(arrow, 40)
    .map((point) => point.matrixTransform(arrow.getScreenCTM()))
    .filter((point) => Math.abs(point.y - y) > reach);
  return head.reduce((sum, point) => sum + point.x - x, 0) > 0;
}

function lookAtLegendEntry(entry) {
  const arrowX = xOf(entry.querySelector(".arrow"));
  const things = countables(entry).filter(isInView);
  const area = entry.getBoundingClientRect();
  const labels = all(".label").filter((label) => area.left < xOf(label) && xOf(label) < area.right);
  return {
    name: nameOf(entry),
    labels: labels.map((label) => label.textContent),
    counts: [things.filter((thing) => xOf(thing) < arrowX).length, things.filter((thing) => xOf(thing) > arrowX).length],
  };
}

// The answer boxes, and the words that are level with them, from left to right.
function answerRow() {
  const row = document.querySelector(".box").getBoundingClientRect();
  return all(".box, text")
    .filter((element) => row.top < middleOf(element)[1] && middleOf(element)[1] < row.bottom)
    .sort((a, b) => xOf(a) - xOf(b))
    .map((element) => element.textContent || "box");
}

function lookAtCard(card) {
  const picture = card.querySelector(".picture");
  const letter = card.querySelector(".letter");
  const border = picture.nextElementSibling;  // The picture's own box takes in what's cropped.
  return { letter: letter.textContent, letterArea: areaOf(letter), area: areaOf(border), source: picture.outerHTML };
}

function lookAtSheetCard(card) {
  const picture = card.querySelector(".picture");
  const props = all(".prop", picture).map((prop) => [nameOf(prop), lookAtProp(prop, picture)]);
  return { ...lookAtCard(card), props: Object.fromEntries(props) };
}

function lookAtKeyCard(card, style) {
  const props = all(".picture .prop", card);
  return {
    ...lookAtCard(card),
    rings: all(".link", card).map((link) => lookAtRing(link.lastChild, card, props, style)),
    counts: Object.fromEntries(props.map((prop) => [nameOf(prop), countables(prop).filter(isInView).length])),
  };
}

function lookAtKey(style) {
  return {
    order: document.querySelector(".order").textContent,
    reasons: all(".reason").map((reason) => ({
      number: numberOn(reason.parentNode.querySelector(".badge")),
      words: reason.textContent,
      area: areaOf(reason),
    })),
    photos: all(".print").map((card) => lookAtKeyCard(card, style)),
  };
}

function lookAtSheet() {
  return {
    legend: all(".legend").map(lookAtLegendEntry),
    arrowsPointRight: all(".arrow").map(pointsRight),
    answerRow: answerRow(),
    photos: all(".print").map(lookAtSheetCard),
  };
}

// What a page gains in a set, and all the other things that it has to keep away from.
function lookAtAdditions() {
  const added = all(".number, .name");
  const others = all("text, .box, .print > rect, body > svg > rect ~ rect").filter((other) => !added.includes(other));
  return {
    added: Object.fromEntries(added.map((element) => [element.textContent || "line", areaOf(element)])),
    otherAreas: others.map(areaOf),
  };
}

// The marking list is nothing but text.
function lookAtContents(style) {
  if (document.querySelector(".order")) return lookAtKey(style);
  return document.querySelector(".box") ? lookAtSheet() : {};
}

// All that can be told of a page without painting it.
function lookAtLayout(page, style) {
  const lowest = all("text").reduce((a, b) => (middleOf(a)[1] > middleOf(b)[1] ? a : b));
  return {
    paper: areaOf(page),
    stretch: page.getScreenCTM().a / page.getScreenCTM().d,
    foot: lowest.textContent,
    ...lookAtAdditions(),
    ...lookAtContents(style),
  };
}

// Returns a function that looks at the page's pixels, which can be called once its pictures have loaded.
function startPixels(page, style) {
  const shown = all(".prop").filter(isGlimpsed);
  const hidden = all(".prop").filter((prop) => !shown.includes(prop));
  const things = [...shown, ...all(".legend")].flatMap(countables);
  const comparePaint = startPainting(page, hidden, things);
  const lookAtOutlines = style === "outline" ? startOutlines(page, things) : () => null;
  const lookAtMarks = startMarks(page, all("text"), all(".link > :last-child, .box, .arrow, path.name"));
  return () => ({ ...lookAtMarks(), paint: comparePaint(), outlines: lookAtOutlines() });
}

// Replaces the body with a report on each page, in JSON. The style is "color" or "outline".
function reportOnPages(style) {
  const layouts = [];
  const pixelLooks = [];
  for (const template of all("template")) {
    document.body.replaceChildren(template.content);
    const page = document.body.firstElementChild;
    layouts.push(lookAtLayout(page, style));
    pixelLooks.push(startPixels(page, style));
  }

  // The window isn't loaded until all of the pictures are.
  window.onload = () => {
    document.body.textContent = JSON.stringify(layouts.map((layout, i) => ({ ...layout, ...pixelLooks[i]() })));
  };
}
