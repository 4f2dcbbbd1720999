// This function runs inside the page, before the page's own script. It stands in for the sound
// card: Web Audio really renders the page's sound, but onto a tape, and a frame at a time. The
// page's clock and frames follow the tape, so a result doesn't depend on how busy the machine is.
//
// Times are milliseconds along the tape, which reaches the ear `latency` after it is made. The
// browser reports that by its output's time stamp, or if `hasTimestamp` is false, by its latencies.
export function setUpStudio({ latency = 0, hasTimestamp = true, stored = {}, tapeSeconds = 60 }) {
  const sampleRate = 32000;
  const frameSamples = 512;
  const frameLength = (1000 * frameSamples) / sampleRate;
  const tape = [[], []];
  const frameCallbacks = new Map();
  const errors = [];
  let lastFrameId = 0;
  let pageTime = 10000;
  let context = null;
  let utterances = [];

  const madeTime = () => (1000 * tape[0].length) / sampleRate;
  const heardTime = () => madeTime() - latency;

  window.AudioContext = class extends OfflineAudioContext {
    baseLatency = hasTimestamp ? 0 : latency / 4000;
    outputLatency = 3 * this.baseLatency;
    #output = new GainNode(this, { channelCountMode: "explicit" });
    #ears = tape.map(() => new AnalyserNode(this, { fftSize: frameSamples }));
    #isAwake = false;

    constructor() {
      super(2, tapeSeconds * sampleRate, sampleRate);
      const splitter = this.#output.connect(new ChannelSplitterNode(this, { numberOfOutputs: 2 }));
      this.#ears.forEach((ear, side) => splitter.connect(ear, side).connect(super.destination));
      context = this;
    }

    get destination() {
      return this.#output;
    }

    // As in the strictest browsers, there's no sound until the page asks for it.
    async resume() {
      this.#isAwake = true;
    }

    // A real report is a little old, too.
    getOutputTimestamp() {
      if (!hasTimestamp || heardTime() < 30) return { contextTime: 0, performanceTime: 0 };
      return { contextTime: (heardTime() - 30) / 1000, performanceTime: pageTime - 30 };
    }

    async renderFrame() {
      if (!this.#isAwake) return;
      // This is rounded up to a whole block of samples.
      const rendered = this.suspend((tape[0].length + frameSamples - 1) / sampleRate);
      const going = tape[0].length === 0 ? this.startRendering() : super.resume();
      going.catch((error) => errors.push(error));
      await rendered;
      const samples = new Float32Array(frameSamples);
      this.#ears.forEach((ear, side) => {
        ear.getFloatTimeDomainData(samples);
        tape[side].push(...samples);
      });
    }
  };

  performance.now = () => pageTime;
  window.requestAnimationFrame = (callback) => {
    frameCallbacks.set(++lastFrameId, callback);
    return lastFrameId;
  };
  window.cancelAnimationFrame = (id) => frameCallbacks.delete(id);
  speechSynthesis.speak = ({ text, volume, lang }) => utterances.push({ text, volume, lang });
  speechSynthesis.cancel = () => (utterances = []);
  console.error = (...parts) => errors.push(parts.join(" "));
  addEventListener("error", (event) => errors.push(event.message));
  for (const [key, value] of Object.entries(stored)) localStorage[key] = JSON.stringify(value);

  async function nextFrame() {
    await context?.renderFrame();
    pageTime += frameLength;
    const callbacks = [...frameCallbacks.values()];
    frameCallbacks.clear();
    for (const callback of callbacks) callback(pageTime);
    await scheduler.postTask(() => {});
    if (errors.length > 0) throw new Error(`The page reported: ${errors.join(", ")}`);
  }

  async function wait(length) {
    for (let left = length; left > 0; left -= frameLength) await nextFrame();
  }

  window.studio = {
    wait,
    now: heardTime,
    waitToHear: (time) => wait(time - heardTime()),
    textOf: (selector) => document.querySelector(selector).textContent,
    beingSaid: () => utterances,

    async untilDrawn() {
      while (!document.querySelector("#key")) await new Promise((done) => setTimeout(done, 10));
      await nextFrame();
    },

    // The space bar or a finger moves as `time` is heard, and the page is told `lag` later.
    async input(type, time = heardTime(), lag = 0) {
      await wait(time + lag - heardTime());
      const Kind = type.startsWith("key") ? KeyboardEvent : PointerEvent;
      const event = new Kind(type, { key: " ", pointerId: 1, bubbles: true, cancelable: true });
      Object.defineProperty(event, "timeStamp", { value: pageTime - (heardTime() - time) });
      document.querySelector("#key").dispatchEvent(event);
      await nextFrame();
    },

    // The sound goes on until `time` has been heard, while the page is too busy for any event. Its
    // first frame after that comes ahead of the events that have been waiting.
    async holdUpUntil(time) {
      for (; heardTime() < time; pageTime += frameLength) await context.renderFrame();
      await nextFrame();
    },

    async click(label) {
      document.querySelector(`[aria-label="${label}"]`).click();
      await nextFrame();
    },

    async choosePace(pace) {
      await studio.click("Open settings");
      const select = document.querySelector(`[aria-label="Pace"]`);
      select.value = pace;
      for (const type of ["input", "change"]) select.dispatchEvent(new Event(type, { bubbles: true }));
      await nextFrame();
      document.querySelector("dialog .primary").click();
      await nextFrame();
    },

    async loseFocus() {
      dispatchEvent(new FocusEvent("blur"));
      await nextFrame();
    },

    // Waits until `to` has been heard, and gives what each ear got since `from`.
    async record(from, to) {
      await wait(to - heardTime());
      const [first, last] = [from, to].map((time) => Math.round((time * sampleRate) / 1000));
      const ears = tape.map((side) => Float32Array.from(side.slice(first, last)).buffer);
      return { from, sampleRate, ears: ears.map((bytes) => new Uint8Array(bytes).toBase64()) };
    },
  };
}
