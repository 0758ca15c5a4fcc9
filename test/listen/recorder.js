// Runs before the page's own script, once listen.py has defined `trick` and `prop`. It brings out
// that prop, if any, presses that trick's button, and leaves what Web Audio makes of it in `report`.
// Time is counted in frames, so a slow machine records the same samples. If the trick is "Reload",
// the page finds a routine, and no button is pressed.
const sampleRate = 48000;
const seconds = 10;
const tape = new OfflineAudioContext(1, seconds * sampleRate, sampleRate);
let now = 0;
let frameLength = 20;
let timesWoken = 0;
let soundStarted = 0;

// The sound starts only once a mouse, a finger and three clicks have each asked for it, or after a
// reload, the page itself and a key.
const wakesNeeded = trick === "Reload" ? 2 : 5;

Object.defineProperties(tape, {
  resume: {
    value: async () => {
      if (++timesWoken === wakesNeeded) soundStarted = now;
    },
  },
  state: { get: () => (timesWoken >= wakesNeeded ? "running" : "suspended") },
  // Like a sound card's clock, this one moves in jumps, which don't line up with the frames.
  currentTime: { get: () => (Math.floor((now - soundStarted) / 12) * 12) / 1000 },
});
window.AudioContext = function () {
  return tape;
};

const requestRealFrame = window.requestAnimationFrame.bind(window);
window.requestAnimationFrame = (callback) => requestRealFrame(() => callback(now));

async function teach() {
  const button = (word) =>
    [...document.querySelectorAll("button")].find((button) => button.innerText.startsWith(word));
  while (!button(trick)) await new Promise(requestRealFrame);

  // The stage takes a frame or two to fit itself to the window.
  for (let i = 0; i < 5; i++) await new Promise(requestRealFrame);
  for (const [type, pointerType] of [["pointerdown", "mouse"], ["pointerup", "touch"]]) {
    const press = new PointerEvent(type, { pointerType, bubbles: true });
    document.querySelector(".stage").dispatchEvent(press);
    await new Promise(requestRealFrame);
  }

  // As from a keyboard, these clicks come with no pointer. They turn the sound off and on again.
  for (let i = 0; i < 2; i++) {
    document.querySelector(".sound").click();
    await new Promise(requestRealFrame);
  }

  if (prop) button(prop).click();
  button(trick).click();
  while (!document.querySelector(".caption").innerText.startsWith("Tug gently")) {
    await new Promise(requestRealFrame);

    // Frames lengthen once she has danced three of her ten taps.
    if (document.querySelectorAll(".to-come").length === 7) frameLength = 50;
    now += frameLength;
  }

  if (trick === "Whip" && frameLength !== 50) throw new Error("the frames never lengthened");
}

// She comes back with a roll whose taps are 120 ms apart, and a key is pressed just after the fourth.
async function comeBack() {
  const taps = Array.from({ length: 10 }, (_, pair) => ({ at: 24 * pair, step: { pair, force: 40 } }));
  const lessons = [{ id: 1, rhythm: { taps, ticks_heard: 266 } }];
  localStorage.setItem("routine", JSON.stringify({ lessons, taught: 1 }));
  while (now < 2500) {
    await new Promise(requestRealFrame);
    if (document.querySelectorAll(".to-come").length === 6 && soundStarted === 0) {
      if (timesWoken === 0) throw new Error("the page didn't ask for sound as it opened");
      document.body.dispatchEvent(new KeyboardEvent("keydown", { key: "a", bubbles: true }));
    }

    if (document.querySelector(".lesson")) now += frameLength;
  }
}

async function record() {
  await (trick === "Reload" ? comeBack() : teach());
  if (timesWoken < wakesNeeded) throw new Error("a press didn't wake the sound");
  return (await tape.startRendering()).getChannelData(0);
}

function base64(samples) {
  return btoa(Array.from(new Uint8Array(samples.buffer), (byte) => String.fromCharCode(byte)).join(""));
}

record().then(
  (samples) => (window.report = { samples: base64(samples) }),
  (error) => (window.report = { error: String(error) }),
);
