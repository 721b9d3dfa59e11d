// Runs in the browser for solve.py. It shows each <template>'s page in turn, and reports what's
// really on top at each point, without knowing the program's geometry.

function samplePoints(element, steps) {
  const box = element.getBoundingClientRect();
  const points = [];
  for (let i = 0.5; i < steps; i++) {
    for (let j = 0.5; j < steps; j++) {
      points.push([box.left + (box.width * i) / steps, box.top + (box.height * j) / steps]);
    }
  }
  return points;
}

const isOnTop = (element, point) => element.contains(document.elementFromPoint(...point));
const nameOf = (prop) => prop.classList[1];
const countables = (prop) => [...prop.querySelectorAll(".count")];

// Whether all of an element is inside the <svg> that clips it.
function fitsIn(element, svg) {
  const area = svg.viewBox.baseVal;
  const box = element.getBBox();
  const shift = element.transform.baseVal.consolidate().matrix;
  const [left, top] = [box.x + shift.e, box.y + shift.f];
  return (
    left >= area.x && left + box.width <= area.x + area.width &&
    top >= area.y && top + box.height <= area.y + area.height
  );
}

function lookAtProp(prop, picture) {
  const points = samplePoints(prop, 12);
  const isBehindGuest = (point) => {
    const stack = document.elementsFromPoint(...point);
    return stack.some((element) => prop.contains(element)) && !prop.contains(stack[0]);
  };
  return {
    isGlimpsed: points.some((point) => isOnTop(prop, point)),
    isWhole: fitsIn(prop, picture) && fitsIn(prop, prop.ownerSVGElement) && !points.some(isBehindGuest),
    count: countables(prop).filter((thing) => samplePoints(thing, 4).some((p) => isOnTop(thing, p))).length,
  };
}

// The objects that have the middle of each of their countable things inside a ring.
function propsInside(ring, props) {
  const toRing = ring.getScreenCTM().inverse();
  const isInside = (thing) =>
    ring.isPointInFill(new DOMPoint(...samplePoints(thing, 1)[0]).matrixTransform(toRing));
  return props.filter((prop) => countables(prop).every(isInside)).map(nameOf);
}

function lookAtPrint(print, isKey) {
  const picture = print.querySelector(".picture");
  const props = [...picture.querySelectorAll(".prop")];
  const seen = { letter: print.querySelector(".letter").textContent, source: picture.outerHTML };
  if (isKey) {
    seen.circled = Object.fromEntries(
      [...print.querySelectorAll(".link")].map((link) => [link.classList[1], propsInside(link.lastChild, props)]),
    );
  } else {
    seen.props = Object.fromEntries(props.map((prop) => [nameOf(prop), lookAtProp(prop, picture)]));
  }
  return seen;
}

const pages = [...document.querySelectorAll("template")].map((template) => {
  document.body.replaceChildren(template.content);
  const order = document.querySelector(".order")?.textContent;
  return {
    order,
    reasons: [...document.querySelectorAll(".reason")].map((reason) => reason.textContent),
    prints: [...document.querySelectorAll(".print")].map((print) => lookAtPrint(print, order !== undefined)),
  };
});
document.body.textContent = JSON.stringify(pages);
