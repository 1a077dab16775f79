// This is loaded ahead of the page. It swaps the speakers for an offline context, plays the lock
// at 1 ahead, and posts back what the page's own synth rendered. The address may name a control to
// press on the way, as in ?press=.hold&at=2.5, at any time but a whole second. For a piece that
// ends, ?last=4.9 says that no note comes after that time, and then Pause isn't pressed.
// ?mute=Steady mutes that generator before the first note.
const query = new URLSearchParams(location.search);
const rate = 24000;
const playSeconds = 6;
const totalSeconds = 10;
const lastNote = Number(query.get("last") ?? Infinity);

const sleep = (ms) => new Promise((done) => setTimeout(done, ms));
const context = new OfflineAudioContext(2, totalSeconds * rate, rate);
const resume = context.resume.bind(context);
context.resume = async () => {};
window.AudioContext = function () { return context; };

// The time of the latest note that the page has booked.
let bookedUntil = 0;
const start = OscillatorNode.prototype.start;
OscillatorNode.prototype.start = function (time = 0) {
  bookedUntil = Math.max(bookedUntil, time);
  start.call(this, time);
};

// Rendering waits for the page, so a slow machine gets the same sound as a fast one.
async function waitForNotes() {
  while (bookedUntil < Math.min(context.currentTime + 1, lastNote)) await sleep(20);
}

async function record() {
  // Every piece that's recorded has four steps, so this waits until the link has been opened.
  while (document.querySelectorAll("article").length !== 4) await sleep(20);
  const volume = document.querySelector("[aria-label=Volume]");
  volume.value = 100;
  volume.dispatchEvent(new Event("input", { bubbles: true }));
  if (query.has("mute")) document.querySelector(`[aria-label='Mute ${query.get("mute")}']`).click();
  document.querySelector("[aria-label='Listen at 1 ahead']").click();
  await waitForNotes();

  for (let second = 1; second <= playSeconds; second++) {
    context.suspend(second).then(async () => {
      await waitForNotes();
      const button = document.querySelector(".play");
      if (second === playSeconds && !query.has("last")) button.click();
      while (second === playSeconds && button.textContent.trim() !== "Play") await sleep(20);
      await sleep(20);
      resume();
    });
  }

  if (query.has("press")) {
    context.suspend(Number(query.get("at"))).then(async () => {
      // The press has a second of notes to cancel, and rendering waits for those that replace them.
      await waitForNotes();
      bookedUntil = 0;
      document.querySelector(query.get("press")).click();
      await waitForNotes();
      resume();
    });
  }

  const sound = await context.startRendering();
  const body = new Blob([sound.getChannelData(0), sound.getChannelData(1)]);
  await fetch("/recording", { method: "POST", body });
}

record();
