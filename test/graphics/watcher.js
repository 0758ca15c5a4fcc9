// Runs before the page's own script, and lets graphics.py look at its canvases.
const restored = new Set();
addEventListener("contextrestored", (event) => restored.add(event.target.id), true);

async function fingerprint(id) {
  const picture = new TextEncoder().encode(document.getElementById(id).toDataURL());
  return new Uint32Array(await crypto.subtle.digest("SHA-1", picture)).join();
}

function isSolid(x, y) {
  const pen = document.getElementById("show").getContext("2d");
  return pen.getImageData(x, y, 1, 1).data[3] === 255;
}

// Every canvas that the page has drawn on, whether or not it's in the document.
const pens = new Set();
const getContext = HTMLCanvasElement.prototype.getContext;
HTMLCanvasElement.prototype.getContext = function (...options) {
  const pen = getContext.apply(this, options);

  // Those that were painted last come last.
  pens.delete(pen);
  pens.add(pen);
  return pen;
};

// While the clock is stopped there are still frames, and each should look just like the last.
let isStopped = false;
let now = 0;
const requestRealFrame = requestAnimationFrame.bind(window);
window.requestAnimationFrame = (callback) =>
  requestRealFrame((time) => callback(isStopped ? now : (now = time)));
