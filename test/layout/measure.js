// Says what's wrong with the page's layout as it is now, for layout.py.
const all = (selector) => [...document.querySelectorAll(selector)];
const boxOf = (element) => element.getBoundingClientRect();
const nameOf = (element) => element.ariaLabel || element.textContent || element.className;

// Half of a finger's width.
const reach = 10;

function textBox(element) {
  const text = new Range();
  text.selectNodeContents(element);
  return text.getBoundingClientRect();
}

// This is negative if they overlap.
const gap = (a, b) => Math.max(a.left - b.right, b.left - a.right, a.top - b.bottom, b.top - a.bottom);

const holds = (outer, inner) =>
  Math.min(inner.left - outer.left, outer.right - inner.right, inner.top - outer.top, outer.bottom - inner.bottom) > -0.5;

// Whether a button is there to be seen, and not clipped away until the keyboard comes to it.
function shows(element) {
  return !element || (getComputedStyle(element).clipPath === "none" && shows(element.parentElement));
}

function findFaults(width, textSize, mayScroll, captions, titles) {
  const faults = new Set();
  const expect = (isSo, fault) => isSo || faults.add(fault);
  const root = document.documentElement;
  const [caption] = all(".caption");
  const [stage] = all(".stage");
  const places = () => JSON.stringify(all(".stage, .lesson").map((it) => [it.offsetTop, it.offsetHeight]));
  const firstPlaces = places();
  if (getComputedStyle(root).fontSize !== `${textSize}px`) throw new Error("the text's size wasn't set");

  function check() {
    const page = new DOMRect(0, -scrollY, Math.min(root.clientWidth, width), root.scrollHeight);
    expect(root.scrollWidth <= page.width, "it scrolls sideways");
    expect(mayScroll || root.scrollHeight <= root.clientHeight, "it scrolls down");
    expect(places() === firstPlaces, "the stage or the cards move");
    expect(stage.offsetHeight >= 160, "the stage is tiny");

    // A finger can't scroll the page by the stage.
    expect(stage.offsetHeight <= root.clientHeight - 80, "there's nothing to scroll by");

    const buttons = all("button").filter(shows);
    const parts = [
      ...[stage, ...buttons].map((element) => [element, boxOf(element)]),
      ...all(".caption, .lesson h2").map((element) => [element, textBox(element)]),
    ];
    for (const [i, [element, box]] of parts.entries()) {
      expect(holds(page, box), `${nameOf(element)} is cut off`);
      for (const card of all(".lesson")) {
        const isClear = card.contains(element) ? holds(boxOf(card), box) : gap(boxOf(card), box) >= 0;
        expect(isClear, `${nameOf(element)} crosses the edge of a card`);
      }

      for (const [other, otherBox] of parts.slice(0, i)) {
        const least = element.matches("h2") && other.matches("button, .stage") ? reach + 1 : -0.01;
        expect(gap(box, otherBox) >= least, `${nameOf(element)} is too near ${nameOf(other)}`);
      }
    }

    for (const part of [...buttons, ...all(".vacant")]) {
      expect(holds(boxOf(part), textBox(part)), `${nameOf(part)} spills out of its box`);
      expect(Math.min(part.offsetWidth, part.offsetHeight) >= 24, `${nameOf(part)} is tiny`);
    }
  }

  for (let i = 0; i < Math.max(captions.length, titles.length); i++) {
    caption.textContent = captions[i % captions.length];
    for (const title of all(".lesson h2")) title.textContent = titles[i % titles.length];
    check();
  }

  for (const button of all(".controls button")) {
    button.focus({ focusVisible: true, preventScroll: true });
    expect(shows(button), `${nameOf(button)} has the focus, but can't be seen`);
    check();
    button.blur();
  }

  return [...faults];
}
