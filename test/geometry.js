// Says where elements lie, for the other scripts that solve.py runs in the browser. It uses none of them.

const all = (selector, within = document) => [...within.querySelectorAll(selector)];
const millimeters = (pixels) => (pixels * 25.4) / 96;

function samplePoints(element, steps) {
  const box = element.getBoundingClientRect();
  const points = [];
  for (let i = 0.5; i < steps; i++) {
    for (let j = 0.5; j < steps; j++) {
      points.push([box.left + (box.width * i) / steps, box.top + (box.height * j) / steps]);
    }
  }
  return points;
}

const pointsAlong = (line, steps) =>
  Array.from({ length: steps }, (_, i) => line.getPointAtLength((line.getTotalLength() * i) / steps));
const middleOf = (element) => samplePoints(element, 1)[0];
const xOf = (element) => middleOf(element)[0];

// An element's box, in millimeters from the top left corner of the paper.
function areaOf(element) {
  const paper = document.body.firstElementChild.getBoundingClientRect();
  const box = element.getBoundingClientRect();
  return {
    left: millimeters(box.left - paper.left), right: millimeters(box.right - paper.left),
    top: millimeters(box.top - paper.top), bottom: millimeters(box.bottom - paper.top),
  };
}
