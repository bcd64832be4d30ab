#!/usr/bin/env node
// Looks at the built page in forced colors, light and dark, which a page test can't turn on.
// Something counts as drawn if the picture changes clearly when it's taken away.
import { withTab } from "./chromium.mjs"
import { areaThatDiffers, scale, takePicture } from "./picture.mjs"

// These are WCAG's least contrasts.
const [forShapes, forText] = [3, 4.5]

// Text whose color is forced can't be transparent, but the browser draws it on a patch of Canvas.
const noText = `
  * { color: Canvas !important; -webkit-text-fill-color: transparent !important }
  text { fill: transparent !important }`

function setColors(tab, scheme, forced) {
  const features = { "forced-colors": forced, "prefers-color-scheme": scheme, "prefers-reduced-motion": "reduce" }
  return tab.send("Emulation.setEmulatedMedia", {
    features: Object.entries(features).map(([name, value]) => ({ name, value })),
  })
}

// This runs in the page, in its usual colors. A shape is any element that's just a patch of color.
// Those that have the same color get the same number, and it gives the numbers.
function markShapes() {
  const colors = []
  for (const element of document.querySelectorAll("main :is(div, span):empty")) {
    const color = getComputedStyle(element).backgroundColor
    if (color === "rgba(0, 0, 0, 0)") continue
    if (!colors.includes(color)) colors.push(color)
    element.dataset.shape = colors.indexOf(color)
  }

  return [...colors.keys()]
}

// This runs in the page. It leaves out emoji, disabled controls, and what's covered or cut off.
function findTexts() {
  const found = []
  const walker = document.createTreeWalker(document.body, NodeFilter.SHOW_TEXT)
  while (walker.nextNode()) {
    const { data: text, parentElement: element } = walker.currentNode
    if (!/[\p{L}\p{N}★×]/u.test(text) || element.closest(":disabled, .sr-only")) continue
    const range = new Range()
    range.selectNode(walker.currentNode)
    const box = range.getClientRects()[0]
    if (box && element.contains(document.elementFromPoint(box.x + box.width / 2, box.y + box.height / 2))) {
      found.push({ text, box: box.toJSON() })
    }
  }

  return found
}

async function open(tab, scheme, address) {
  await setColors(tab, scheme, "none")
  await tab.send("Emulation.setDeviceMetricsOverride", { width: 1280, height: 2800, deviceScaleFactor: scale, mobile: false })
  await tab.visit(address)
  const shapes = await tab.run(markShapes)
  await setColors(tab, scheme, "active")
  return { tab, name: `${scheme} ${address}`, shapes, picture: await takePicture(tab) }
}

function report(page, fault) {
  console.log(`${page.name}: ${fault}`)
  process.exitCode = 1
}

function boxesOf(page, selector) {
  return page.tab.run(it => [...document.querySelectorAll(it)].map(found => found.getBoundingClientRect().toJSON()), selector)
}

async function pictureWithStyles(page, styles) {
  await page.tab.run(it => {
    document.adoptedStyleSheets = [new CSSStyleSheet()]
    document.adoptedStyleSheets[0].replaceSync(it)
  }, styles)
  const picture = await takePicture(page.tab)
  await page.tab.run(() => { document.adoptedStyleSheets = [] })
  return picture
}

// Takes a picture in which the matches have one class in place of another.
async function pictureWithClass(page, selector, present, other) {
  const swap = (from, to) => page.tab.run((from, to) => window.swapped.forEach(it => it.classList.replace(from, to)), from, to)
  await page.tab.run(it => { window.swapped = document.querySelectorAll(it) }, selector)
  await swap(present, other)
  const picture = await takePicture(page.tab)
  await swap(other, present)
  return picture
}

async function expectDifference(page, selector, other, contrast, fault) {
  const boxes = await boxesOf(page, selector)
  const alike = boxes.filter(box => areaThatDiffers(page.picture, other, box, contrast) < Math.min(8, box.width * box.height / 4))
  if (boxes.length === 0) report(page, `nothing matches ${selector}`)
  if (alike.length > 0) report(page, `${alike.length} of ${boxes.length} ${selector} ${fault}`)
}

async function expectDrawn(page, selector) {
  const without = await pictureWithStyles(page, `${selector} { visibility: hidden !important }`)
  await expectDifference(page, selector, without, forShapes, "can't be seen")
}

async function expectUnlike(page, selector, present, other) {
  const changed = await pictureWithClass(page, selector, present, other)
  await expectDifference(page, selector, changed, forShapes, `look the same ${present} as ${other}`)
}

async function checkWineWithoutCheese(tab, scheme) {
  const page = await open(tab, scheme, "/?picks=wine.-cheese")
  for (const bars of [".charts .usual", ".charts .fill", ".overlap .fill"]) await expectDrawn(page, bars)
  await expectUnlike(page, ".charts .usual", "usual", "fill")
  await expectDifference(page, ".overlap[aria-current] :is(.name, .count)", await pictureWithStyles(page, noText), forText, "can't be read")
  await expectUnlike(page, "#shelf-wine", "required", "free")
  await expectUnlike(page, "#shelf-wine", "required", "excluded")
  await expectUnlike(page, "#shelf-cheese", "excluded", "free")
  await expectUnlike(page, ".receipt .picked", "picked", "unpicked")
  await expectUnlike(page, ".hub .struck", "struck", "unstruck")
}

// Each class that tells the grocer something by its look alone, and the elements that have it.
const states = [
  [".shelves .required", "required"],
  [".shelves .excluded", "excluded"],
  ["#receipts .picked", "picked"],
  [".hub .struck", "struck"],
  [".planet.recommended", "recommended"],
  [".planet.unproven", "unproven"],
  [".strip .current", "current"],
  [".overlap .cut", "cut"],
]

async function checkWholePage(tab, scheme, address) {
  const page = await open(tab, scheme, address)
  const blank = await pictureWithStyles(page, noText)
  const texts = await tab.run(findTexts)
  const unread = texts.filter(({ box }) => areaThatDiffers(page.picture, blank, box, forText) < 2)
  if (texts.length < 100 || page.shapes.length < 2) report(page, "too little was found to look at")
  if (unread.length > 0) report(page, `these can't be read: ${unread.map(it => it.text).join(", ")}`)

  for (const shape of page.shapes) await expectDrawn(page, `[data-shape="${shape}"]`)
  for (const [selector, state] of states) {
    if ((await boxesOf(page, selector)).length > 0) await expectUnlike(page, selector, state, "ordinary")
  }
}

const plan = "wine-cheese-10-all_day-station.wine-pasta-10-all_day-harborside-anyway.candles-champagne-10-all_day-station"
const addresses = [`/?plan=${plan}.damaged`, "/?picks=wine.-meat.bakery"]

await Promise.all(["light", "dark"].map(scheme => withTab(process.env.SITE, async tab => {
  await checkWineWithoutCheese(tab, scheme)
  for (const address of addresses) await checkWholePage(tab, scheme, address)
})))
