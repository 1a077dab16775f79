// This is loaded ahead of the page, and swaps the speakers for an offline context. `record` plays
// the lock at 1 ahead, and leaves what the page's own synth rendered in `window.recording`, as
// base64. sound.py says what its options mean.
const rate = 24000;
const playSeconds = 6;
const totalSeconds = 10;

const sleep = (ms) => new Promise((done) => setTimeout(done, ms));
const context = new OfflineAudioContext(2, totalSeconds * rate, rate);
const resume = context.resume.bind(context);
context.resume = async () => {};
window.AudioContext = function () { return context; };

// The time of the latest note that the page has booked.
let bookedUntil = 0;
const start = OscillatorNode.prototype.start;
OscillatorNode.prototype.start = function (time = 0) {
  bookedUntil = Math.max(bookedUntil, time);
  start.call(this, time);
};

// Rendering waits for the page, so a slow machine gets the same sound as a fast one.
async function waitForNotes(last) {
  while (bookedUntil < Math.min(context.currentTime + 1, last ?? Infinity)) await sleep(20);
}

async function record({ mute, press, at, last }) {
  const volume = document.querySelector("[aria-label=Volume]");
  volume.value = 100;
  volume.dispatchEvent(new Event("input", { bubbles: true }));
  if (mute) document.querySelector(`[aria-label='Mute ${mute}']`).click();
  document.querySelector("[aria-label='Listen at 1 ahead']").click();
  await waitForNotes(last);

  for (let second = 1; second <= playSeconds; second++) {
    context.suspend(second).then(async () => {
      await waitForNotes(last);
      const button = document.querySelector(".play");
      if (second === playSeconds && last === undefined) button.click();
      while (second === playSeconds && button.textContent.trim() !== "Play") await sleep(20);
      await sleep(20);
      resume();
    });
  }

  if (press) {
    context.suspend(at).then(async () => {
      // The press has a second of notes to cancel, and rendering waits for those that replace them.
      await waitForNotes(last);
      bookedUntil = 0;
      document.querySelector(press).click();
      await waitForNotes(last);
      resume();
    });
  }

  const sound = await context.startRendering();
  const reader = new FileReader();
  reader.onload = () => { window.recording = reader.result.split(",")[1]; };
  reader.readAsDataURL(new Blob([sound.getChannelData(0), sound.getChannelData(1)]));
}
