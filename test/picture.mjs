// Takes pictures of a tab, and compares them.
import { inflateSync } from "node:zlib"

// Thin letters only reach their full color if there are several pixels to each of the page's.
export const scale = 2

function paeth(left, above, corner) {
  const [a, b, c] = [left, above, corner].map(it => Math.abs(left + above - corner - it))
  return a <= b && a <= c ? left : b <= c ? above : corner
}

// Gives each pixel's relative luminance, as WCAG defines it. Chromium writes 8-bit RGB or RGBA.
function readPng(png) {
  const [width, height, step] = [png.readUInt32BE(16), png.readUInt32BE(20), png[25] === 6 ? 4 : 3]
  const chunks = []
  for (let at = 8; at < png.length; at += png.readUInt32BE(at) + 12) {
    if (png.toString("latin1", at + 4, at + 8) === "IDAT") {
      chunks.push(png.subarray(at + 8, at + 8 + png.readUInt32BE(at)))
    }
  }

  const linear = Array.from({ length: 256 }, (_, it) => it <= 10 ? it / 3294.6 : ((it / 255 + 0.055) / 1.055) ** 2.4)
  const [bytes, stride] = [inflateSync(Buffer.concat(chunks)), width * step + 1]
  const pixels = new Float32Array(width * height)
  for (let y = 0; y < height; y++) {
    const filter = bytes[y * stride]
    for (let x = 0, at = y * stride + 1; x < width * step; x++, at++) {
      const left = x >= step ? bytes[at - step] : 0
      const above = y > 0 ? bytes[at - stride] : 0
      if (filter === 1) bytes[at] += left
      if (filter === 2) bytes[at] += above
      if (filter === 3) bytes[at] += (left + above) >> 1
      if (filter === 4) bytes[at] += paeth(left, above, x >= step && y > 0 ? bytes[at - stride - step] : 0)
    }

    for (let x = 0, at = y * stride + 1; x < width; x++, at += step) {
      pixels[y * width + x] = 0.2126 * linear[bytes[at]] + 0.7152 * linear[bytes[at + 1]] + 0.0722 * linear[bytes[at + 2]]
    }
  }

  return { width, pixels }
}

export async function takePicture(tab) {
  const { data } = await tab.send("Page.captureScreenshot", { optimizeForSpeed: true })
  return readPng(Buffer.from(data, "base64"))
}

// The area of a box, in the page's pixels, where two pictures differ by at least this contrast.
export function areaThatDiffers(one, other, box, contrast) {
  let count = 0
  for (let y = Math.round(box.top * scale); y < Math.round(box.bottom * scale); y++) {
    for (let x = Math.round(box.left * scale); x < Math.round(box.right * scale); x++) {
      const [a, b] = [one.pixels[y * one.width + x] + 0.05, other.pixels[y * one.width + x] + 0.05]
      if (a >= b * contrast || b >= a * contrast) count++
    }
  }

  return count / scale ** 2
}
