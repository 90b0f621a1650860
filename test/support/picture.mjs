// Reads colors from a screenshot. A box is a DOMRect, and a color is [red, green, blue].
import assert from "node:assert/strict";
import { inflateSync } from "node:zlib";

export class Picture {
  static async of(tab) {
    const { data } = await tab.send("Page.captureScreenshot", { optimizeForSpeed: true });
    return new Picture(Buffer.from(data, "base64"));
  }

  constructor(png) {
    const parts = [];
    for (let at = 8; at < png.length; at += 12 + png.readUInt32BE(at)) {
      if (png.toString("ascii", at + 4, at + 8) !== "IDAT") continue;
      parts.push(png.subarray(at + 8, at + 8 + png.readUInt32BE(at)));
    }

    // Each row starts with the number of its filter. A quick screenshot only uses "up".
    this.depth = png[25] === 6 ? 4 : 3;
    this.stride = 1 + this.depth * png.readUInt32BE(16);
    this.bytes = inflateSync(Buffer.concat(parts));
    for (let row = this.stride; row < this.bytes.length; row += this.stride) {
      assert.equal(this.bytes[row], 2);
      for (let at = row + 1; at < row + this.stride; at++) {
        this.bytes[at] += this.bytes[at - this.stride];
      }
    }
  }

  color(x, y) {
    const at = Math.floor(y) * this.stride + 1 + Math.floor(x) * this.depth;
    assert.ok(at < this.bytes.length, "The window is too small for the page.");
    return [...this.bytes.subarray(at, at + 3)];
  }

  middle(box) { return this.color(box.x + box.width / 2, box.y + box.height / 2); }

  colors(box) {
    const found = [];
    for (let y = Math.round(box.y); y < Math.round(box.y + box.height); y++) {
      for (let x = Math.round(box.x); x < Math.round(box.x + box.width); x++) {
        found.push(this.color(x, y));
      }
    }
    return found;
  }

  // Between the lightest and the darkest of what's in a box.
  contrastIn(box) {
    const levels = this.colors(box).map(luminance);
    return (Math.max(...levels) + 0.05) / (Math.min(...levels) + 0.05);
  }

  // The most that any spot in a box differs from the same spot in another picture.
  contrastWith(other, box) {
    const theirs = other.colors(box);
    return this.colors(box).reduce((most, color, i) => Math.max(most, contrast(color, theirs[i])), 1);
  }
}

// WCAG's ratio, from 1 to 21.
export function contrast(one, other) {
  const [a, b] = [luminance(one) + 0.05, luminance(other) + 0.05];
  return Math.max(a / b, b / a);
}

const light = Array.from({ length: 256 }, (_, byte) => byte / 255)
  .map((part) => (part <= 0.04045 ? part / 12.92 : ((part + 0.055) / 1.055) ** 2.4));

function luminance([red, green, blue]) {
  return 0.2126 * light[red] + 0.7152 * light[green] + 0.0722 * light[blue];
}
