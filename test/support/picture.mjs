// The pixels of a screenshot. A color is [red, green, blue], and a box is as the page gives it.
import { inflateSync } from "node:zlib";

export class Picture {
  // This reads only the PNGs that Chromium writes: eight bits to a channel, and not interlaced.
  constructor(png) {
    this.width = png.readUInt32BE(16);
    this.height = png.readUInt32BE(20);
    this.channels = png[25] === 6 ? 4 : 3;
    const chunks = [];
    for (let at = 8; at < png.length; at += 12 + png.readUInt32BE(at)) {
      if (png.toString("latin1", at + 4, at + 8) === "IDAT") {
        chunks.push(png.subarray(at + 8, at + 8 + png.readUInt32BE(at)));
      }
    }
    this.bytes = unfilter(inflateSync(Buffer.concat(chunks)), this.width * this.channels, this.channels);
  }

  at(x, y) {
    if (x < 0 || y < 0 || x >= this.width || y >= this.height) throw new Error(`${x}, ${y} is out of view`);
    const start = (Math.floor(y) * this.width + Math.floor(x)) * this.channels;
    return [this.bytes[start], this.bytes[start + 1], this.bytes[start + 2]];
  }

  middleOf(box) {
    return this.at(box.x + box.width / 2, box.y + box.height / 2);
  }

  colorsIn(box) {
    const colors = [];
    for (let y = Math.ceil(box.top); y < Math.floor(box.bottom); y++) {
      for (let x = Math.ceil(box.left); x < Math.floor(box.right); x++) colors.push(this.at(x, y));
    }
    return colors;
  }

  // Gives the contrast between the commonest color in the box, and the one that's least like it. The
  // box's edges are left out, since a neighbor can reach into them.
  contrastIn({ top, bottom, left, right }) {
    const levels = this.colorsIn({ top: top + 2, bottom: bottom - 2, left: left + 1, right: right - 1 }).map(luminance);
    const [ground] = [...Map.groupBy(levels, (level) => level).values()].sort((a, b) => b.length - a.length)[0];
    return levels.reduce((most, level) => Math.max(most, ratio(level, ground)), 1);
  }
}

// These two are as WCAG defines them. Contrast runs from 1 to 21.
export function luminance(color) {
  const [red, green, blue] = color.map((byte) => byte / 255)
    .map((part) => (part <= 0.04045 ? part / 12.92 : ((part + 0.055) / 1.055) ** 2.4));
  return 0.2126 * red + 0.7152 * green + 0.0722 * blue;
}

export function contrast(a, b) {
  return ratio(luminance(a), luminance(b));
}

function ratio(a, b) {
  return (Math.max(a, b) + 0.05) / (Math.min(a, b) + 0.05);
}

// Each row begins with a byte that says how its bytes were predicted from those left of and above it.
function unfilter(rows, stride, channels) {
  const bytes = new Uint8Array((rows.length / (stride + 1)) * stride);
  for (let y = 0, at = 0; at < bytes.length; y++) {
    const filter = rows[y * (stride + 1)];
    for (let x = 0; x < stride; x++, at++) {
      const left = x >= channels ? bytes[at - channels] : 0;
      const above = y > 0 ? bytes[at - stride] : 0;
      const corner = x >= channels && y > 0 ? bytes[at - stride - channels] : 0;
      bytes[at] = rows[at + y + 1] + predict(filter, left, above, corner);
    }
  }
  return bytes;
}

function predict(filter, left, above, corner) {
  if (filter < 4) return filter === 0 ? 0 : filter === 1 ? left : filter === 2 ? above : (left + above) >> 1;
  const miss = (guess) => Math.abs(left + above - corner - guess);
  return [above, corner].reduce((best, guess) => (miss(guess) < miss(best) ? guess : best), left);
}
