#!/usr/bin/env node
// Looks at the built page in forced colors, light and dark, which a page test can't turn on.
// Something counts as drawn if the picture changes clearly when it's taken away.
import { withTab } from "./chromium.mjs"
import { areaThatDiffers, scale, takePicture } from "./picture.mjs"

// These are WCAG's least contrasts.
const [forShapes, forText] = [3, 4.5]

const noText = "* { -webkit-text-fill-color: transparent !important; text-decoration: none !important }"

async function open(tab, scheme, address) {
  const features = { "forced-colors": "active", "prefers-color-scheme": scheme, "prefers-reduced-motion": "reduce" }
  await tab.send("Emulation.setEmulatedMedia", {
    features: Object.entries(features).map(([name, value]) => ({ name, value })),
  })
  await tab.send("Emulation.setDeviceMetricsOverride", { width: 1280, height: 2700, deviceScaleFactor: scale, mobile: false })
  await tab.visit(address)
  return { tab, name: `${scheme} ${address}`, picture: await takePicture(tab) }
}

function report(page, fault) {
  console.log(`${page.name}: ${fault}`)
  process.exitCode = 1
}

function boxesOf(page, selector) {
  return page.tab.run(it => [...document.querySelectorAll(it)].map(found => found.getBoundingClientRect().toJSON()), selector)
}

async function pictureWithStyles(page, styles) {
  await page.tab.run(it => {
    document.adoptedStyleSheets = [new CSSStyleSheet()]
    document.adoptedStyleSheets[0].replaceSync(it)
  }, styles)
  const picture = await takePicture(page.tab)
  await page.tab.run(() => { document.adoptedStyleSheets = [] })
  return picture
}

// Takes a picture in which the matches have one class in place of another.
async function pictureWithClass(page, selector, present, other) {
  const swap = (from, to) => page.tab.run((from, to) => window.swapped.forEach(it => it.classList.replace(from, to)), from, to)
  await page.tab.run(it => { window.swapped = document.querySelectorAll(it) }, selector)
  await swap(present, other)
  const picture = await takePicture(page.tab)
  await swap(other, present)
  return picture
}

async function expectDifference(page, selector, other, contrast, fault) {
  const boxes = await boxesOf(page, selector)
  const alike = boxes.filter(box => areaThatDiffers(page.picture, other, box, contrast) < 8)
  if (boxes.length === 0) report(page, `nothing matches ${selector}`)
  if (alike.length > 0) report(page, `${alike.length} of ${boxes.length} ${selector} ${fault}`)
}

async function expectDrawn(page, selector) {
  const without = await pictureWithStyles(page, `${selector} { visibility: hidden !important }`)
  await expectDifference(page, selector, without, forShapes, "can't be seen")
}

async function expectUnlike(page, selector, present, other) {
  const changed = await pictureWithClass(page, selector, present, other)
  await expectDifference(page, selector, changed, forShapes, `look the same ${present} as ${other}`)
}

async function checkWineWithoutCheese(tab, scheme) {
  const page = await open(tab, scheme, "/?picks=wine.-cheese")
  for (const bars of [".charts .usual", ".charts .fill", ".overlap .fill"]) await expectDrawn(page, bars)
  await expectUnlike(page, ".charts .usual", "usual", "fill")
  await expectDifference(page, ".overlap[aria-current] :is(.name, .count)", await pictureWithStyles(page, noText), forText, "can't be read")
  await expectUnlike(page, "#shelf-wine", "required", "free")
  await expectUnlike(page, "#shelf-wine", "required", "excluded")
  await expectUnlike(page, "#shelf-cheese", "excluded", "free")
  await expectUnlike(page, ".receipt .picked", "picked", "unpicked")
  await expectUnlike(page, ".hub .struck", "struck", "unstruck")
}

await withTab(process.env.SITE, async tab => {
  for (const scheme of ["light", "dark"]) await checkWineWithoutCheese(tab, scheme)
})
