// Measures a stretch of the studio's tape. Times are milliseconds along the whole tape.
export const left = 0;
export const right = 1;

const decode = (text) => new Float32Array(new Uint8Array(Buffer.from(text, "base64")).buffer);

export class Recording {
  constructor({ from, sampleRate, ears }) {
    this.from = from;
    this.sampleRate = sampleRate;
    this.ears = ears.map(decode);
    this.to = from + (1000 * this.ears[left].length) / sampleRate;
  }

  // What one ear got, or with no `ear`, the two mixed.
  samples(from, to, ear) {
    if (from < this.from || to > this.to + 1) throw new Error(`${from} to ${to} wasn't recorded`);
    const index = (time) => Math.round(((time - this.from) * this.sampleRate) / 1000);
    const parts = this.ears.map((side) => side.subarray(index(from), index(to)));
    return parts[ear] ?? parts[left].map((sample, i) => (sample + parts[right][i]) / 2);
  }

  // The root mean square, where 1 is the most that a speaker can give.
  level(from, to, ear) {
    const samples = this.samples(from, to, ear);
    return Math.sqrt(samples.reduce((sum, sample) => sum + sample ** 2, 0) / samples.length);
  }

  firstSound() {
    const index = this.samples(this.from, this.to).findIndex((sample) => Math.abs(sample) > 1e-5);
    if (index < 0) throw new Error("There was no sound");
    return Math.round(this.from + (1000 * index) / this.sampleRate);
  }
}
