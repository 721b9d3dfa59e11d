// Runs in the browser for solve.py. It shows each <template>'s page in turn, and reports what's
// really on top at each point, without knowing the program's geometry. solve.py sets IS_OUTLINED.

function samplePoints(element, steps) {
  const box = element.getBoundingClientRect();
  const points = [];
  for (let i = 0.5; i < steps; i++) {
    for (let j = 0.5; j < steps; j++) {
      points.push([box.left + (box.width * i) / steps, box.top + (box.height * j) / steps]);
    }
  }
  return points;
}

const pointsAlong = (line, steps) =>
  Array.from({ length: steps }, (_, i) => line.getPointAtLength((line.getTotalLength() * i) / steps));
const isOnTop = (element, point) => element.contains(document.elementFromPoint(...point));
const nameOf = (prop) => prop.classList[1];
const all = (selector, within = document) => [...within.querySelectorAll(selector)];
const countables = (prop) => all(".count", prop);
const middleOf = (element) => samplePoints(element, 1)[0];
const xOf = (element) => middleOf(element)[0];
const millimeters = (pixels) => (pixels * 25.4) / 96;
const isInView = (thing) => samplePoints(thing, 4).some((point) => isOnTop(thing, point));
const isGlimpsed = (prop) => samplePoints(prop, 12).some((point) => isOnTop(prop, point));

// An element's box, in millimeters from the top left corner of the paper.
function areaOf(element) {
  const paper = document.body.firstElementChild.getBoundingClientRect();
  const box = element.getBoundingClientRect();
  return {
    left: millimeters(box.left - paper.left), right: millimeters(box.right - paper.left),
    top: millimeters(box.top - paper.top), bottom: millimeters(box.bottom - paper.top),
  };
}

// Whether all of an element is inside the <svg> that clips it.
function fitsIn(element, svg) {
  const area = svg.viewBox.baseVal;
  const box = element.getBBox();
  const shift = element.transform.baseVal.consolidate().matrix;
  const [left, top] = [box.x + shift.e, box.y + shift.f];
  return (
    left >= area.x && left + box.width <= area.x + area.width &&
    top >= area.y && top + box.height <= area.y + area.height
  );
}

function lookAtProp(prop, picture) {
  const points = samplePoints(prop, 12);
  const isBehindGuest = (point) => {
    const stack = document.elementsFromPoint(...point);
    return stack.some((element) => prop.contains(element)) && !prop.contains(stack[0]);
  };
  return {
    isGlimpsed: isGlimpsed(prop),
    isWhole: fitsIn(prop, picture) && fitsIn(prop, prop.ownerSVGElement) && !points.some(isBehindGuest),
    count: countables(prop).filter(isInView).length,
  };
}

// The objects that have the middle of each of their countable things inside a ring.
function propsInside(ring, props) {
  const toRing = ring.getScreenCTM().inverse();
  const isInside = (thing) =>
    ring.isPointInFill(new DOMPoint(...middleOf(thing)).matrixTransform(toRing));
  return props.filter((prop) => countables(prop).every(isInside)).map(nameOf);
}

// The number that can be read on a badge, or null if it's covered.
const numberOn = (badge) =>
  isOnTop(badge.nextElementSibling, middleOf(badge)) ? badge.nextElementSibling.textContent : null;

// Whether a ring's line runs under some part of a badge.
function touches(ring, badge) {
  const toBadge = badge.getScreenCTM().inverse().multiply(ring.getScreenCTM());
  return pointsAlong(ring, 200).some((point) => badge.isPointInFill(point.matrixTransform(toBadge)));
}

// A reader matches a number to a ring by its color, and by its touching the ring. In outlines,
// there's only the touch to go by.
function lookAtRing(ring, print, props) {
  const area = ring.getBoundingClientRect();
  const isOnRing = (badge) => {
    const [x, y] = middleOf(badge);
    return area.left < x && x < area.right && area.top < y && y < area.bottom;
  };
  const color = getComputedStyle(ring).stroke;
  const isMatch = (badge) => (IS_OUTLINED ? touches(ring, badge) : isOnRing(badge) && getComputedStyle(badge).fill === color);
  const badges = all(".badge", print).filter(isMatch);
  return { numbers: badges.map(numberOn), props: propsInside(ring, props) };
}

// An arrow's head is the part that's off its middle line.
function pointsRight(arrow) {
  const [x, y] = middleOf(arrow);
  const reach = arrow.getBoundingClientRect().height / 4;
  const head = pointsAlong(arrow, 40)
    .map((point) => point.matrixTransform(arrow.getScreenCTM()))
    .filter((point) => Math.abs(point.y - y) > reach);
  return head.reduce((sum, point) => sum + point.x - x, 0) > 0;
}

function lookAtLegendEntry(entry) {
  const arrowX = xOf(entry.querySelector(".arrow"));
  const things = countables(entry).filter(isInView);
  const area = entry.getBoundingClientRect();
  const labels = all(".label").filter((label) => area.left < xOf(label) && xOf(label) < area.right);
  return {
    name: nameOf(entry),
    labels: labels.map((label) => label.textContent),
    counts: [things.filter((thing) => xOf(thing) < arrowX).length, things.filter((thing) => xOf(thing) > arrowX).length],
  };
}

// The answer boxes, and the words that are level with them, from left to right.
function answerRow() {
  const row = document.querySelector(".box").getBoundingClientRect();
  return all(".box, text")
    .filter((element) => row.top < middleOf(element)[1] && middleOf(element)[1] < row.bottom)
    .sort((a, b) => xOf(a) - xOf(b))
    .map((element) => element.textContent || "box");
}

function lookAtPrint(print, isKey) {
  const picture = print.querySelector(".picture");
  const props = all(".prop", picture);
  const letter = print.querySelector(".letter");
  const border = picture.nextElementSibling;  // The picture's own box takes in what's cropped.
  const seen = { letter: letter.textContent, letterArea: areaOf(letter), area: areaOf(border), source: picture.outerHTML };
  if (isKey) {
    seen.rings = all(".link", print).map((link) => lookAtRing(link.lastChild, print, props));
    seen.counts = Object.fromEntries(props.map((prop) => [nameOf(prop), countables(prop).filter(isInView).length]));
  } else {
    seen.props = Object.fromEntries(props.map((prop) => [nameOf(prop), lookAtProp(prop, picture)]));
  }
  return seen;
}

function lookAtKey() {
  return {
    order: document.querySelector(".order").textContent,
    reasons: all(".reason").map((reason) => ({
      number: numberOn(reason.parentNode.querySelector(".badge")),
      words: reason.textContent,
      area: areaOf(reason),
    })),
    prints: all(".print").map((print) => lookAtPrint(print, true)),
  };
}

function lookAtSheet() {
  return {
    legend: all(".legend").map(lookAtLegendEntry),
    arrowsPointRight: all(".arrow").map(pointsRight),
    answerRow: answerRow(),
    prints: all(".print").map((print) => lookAtPrint(print, false)),
  };
}

// What a page gains in a set, and all the other things that it has to keep away from.
function lookAtAdditions() {
  const added = all(".number, .name");
  const others = all("text, .box, .print > rect, body > svg > rect ~ rect").filter((other) => !added.includes(other));
  return {
    added: Object.fromEntries(added.map((element) => [element.textContent || "line", areaOf(element)])),
    otherAreas: others.map(areaOf),
  };
}

// The marking list is nothing but text.
function lookAtContents() {
  if (document.querySelector(".order")) return lookAtKey();
  return document.querySelector(".box") ? lookAtSheet() : {};
}

const pages = all("template").map((template) => {
  document.body.replaceChildren(template.content);
  const lowest = all("text").reduce((a, b) => (middleOf(a)[1] > middleOf(b)[1] ? a : b));
  const page = document.body.firstElementChild;
  const shown = all(".prop").filter(isGlimpsed);
  const hidden = all(".prop").filter((prop) => !shown.includes(prop));
  const things = [...shown, ...all(".legend")].flatMap(countables);
  return {
    paper: areaOf(page),
    stretch: page.getScreenCTM().a / page.getScreenCTM().d,
    foot: lowest.textContent,
    comparePaint: startPainting(page, hidden, things),
    lookAtOutlines: IS_OUTLINED ? startOutlines(page, things) : () => null,
    lookAtMarks: startMarks(page, all("text"), all(".link > :last-child, .box, .arrow, path.name")),
    ...lookAtAdditions(),
    ...lookAtContents(),
  };
});

// The page isn't loaded until all of paint.js's pictures are.
window.onload = () => {
  const seen = pages.map((page) => ({ ...page, ...page.lookAtMarks(), paint: page.comparePaint(), outlines: page.lookAtOutlines() }));
  document.body.textContent = JSON.stringify(seen);
};
