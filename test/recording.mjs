// Measures a stretch of the studio's tape. Times are milliseconds along the whole tape.
export const left = 0;
export const right = 1;

export const range = (from, to, step = 1) =>
  Array.from({ length: Math.ceil((to - from) / step) }, (_, i) => from + i * step);

// Do is the G above middle C.
const hertzOf = (semitones) => 392 * 2 ** (semitones / 12);
const decode = (text) => new Float32Array(new Uint8Array(Buffer.from(text, "base64")).buffer);

export class Recording {
  constructor({ from, sampleRate, ears }) {
    this.from = from;
    this.sampleRate = sampleRate;
    this.ears = ears.map(decode);
    this.to = from + (1000 * this.ears[left].length) / sampleRate;
  }

  // What one ear got, or with no `ear`, the two mixed.
  samples(from, to, ear) {
    if (from < this.from || to > this.to + 1) throw new Error(`${from} to ${to} wasn't recorded`);
    const index = (time) => Math.round(((time - this.from) * this.sampleRate) / 1000);
    const parts = this.ears.map((side) => side.subarray(index(from), index(to)));
    return parts[ear] ?? parts[left].map((sample, i) => (sample + parts[right][i]) / 2);
  }

  // The root mean square, where 1 is the most that a speaker can give.
  level(from, to, ear) {
    const samples = this.samples(from, to, ear);
    return Math.sqrt(samples.reduce((sum, sample) => sum + sample ** 2, 0) / samples.length);
  }

  // From -1, for a note that is all in the left ear, to 1.
  balance(note, from, to) {
    const hertz = hertzOf(note);
    const [onLeft, onRight] = [left, right].map((ear) => this.strength(hertz, from, to, ear));
    return (onRight - onLeft) / (onRight + onLeft);
  }

  peak() {
    const peakOf = (ear) => ear.reduce((most, sample) => Math.max(most, Math.abs(sample)), 0);
    return Math.max(...this.ears.map(peakOf));
  }

  // The amplitude of one frequency, by a Fourier sum under a Hann window.
  strength(hertz, from, to, ear) {
    const samples = this.samples(from, to, ear);
    let [real, imaginary] = [0, 0];
    samples.forEach((sample, i) => {
      const weighted = sample * Math.sin((Math.PI * i) / samples.length) ** 2;
      const angle = (2 * Math.PI * hertz * i) / this.sampleRate;
      real += weighted * Math.cos(angle);
      imaginary += weighted * Math.sin(angle);
    });
    return (4 * Math.hypot(real, imaginary)) / samples.length;
  }

  // The strongest of the notes `among`, which are in semitones from do.
  note(from, to, { ear, among = range(-24, 25) } = {}) {
    const strengths = among.map((note) => this.strength(hertzOf(note), from, to, ear));
    return among[strengths.indexOf(Math.max(...strengths))];
  }

  // The times at which a sound strikes: the level is high, and twice what it has just been.
  strikes(from, to, ear) {
    const times = [];
    for (let time = from; time < to; time += 2) {
      const level = this.level(time - 5, time + 5, ear);
      if (level > 0.02 && level > 2 * this.level(time - 45, time - 5, ear)) {
        times.push(time);
        time += 100;
      }
    }

    return times;
  }

  // The first and last times at which a note has at least half of its greatest strength.
  spanOf(note, from, to) {
    const times = range(from, to, 5);
    const strengths = times.map((time) => this.strength(hertzOf(note), time - 20, time + 20));
    const half = Math.max(...strengths) / 2;
    const loud = times.filter((_, i) => strengths[i] >= half);
    return [loud[0], loud.at(-1)];
  }

  firstSound() {
    const index = this.samples(this.from, this.to).findIndex((sample) => Math.abs(sample) > 1e-5);
    if (index < 0) throw new Error("There was no sound");
    return Math.round(this.from + (1000 * index) / this.sampleRate);
  }
}
