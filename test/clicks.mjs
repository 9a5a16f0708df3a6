#!/usr/bin/env node
// A page test's presses all have a count of 1, unless they're at the same instant. These have the
// counts that a system would give them.
import assert from "node:assert/strict"
import { test } from "node:test"
import { open } from "./support/chromium.mjs"

const timeout = 120_000

const design_of = (page) => page.read(() => localStorage.design)
const turns_of = async (page) => JSON.parse(await design_of(page)).handwork.turns

// The top left tile has been turned once.
async function open_turned() {
  const page = await open()
  await page.click("[role=tab]", "Tiles")
  await page.click("[role=switch]")
  const print = await page.box(".print")
  await page.press(print.x + 30, print.y + 30)
  await page.settle()
  assert.deepEqual(await turns_of(page), [[0, 1]])
  return { page, print }
}

test("a double click in the Save menu changes nothing, at any pace", { timeout }, async () => {
  const { page, print } = await open_turned()
  const design = await design_of(page)
  for (const gap of [150, 400, 800]) {
    await page.click("button", "Save print")
    const item = await page.box("[role=menuitem]", "PDF")
    await page.press(item.x + 30, item.y + 10)
    await page.press(item.x + 30, item.y + 10, { gap, count: 2 })
    await page.settle()
    assert.equal(await design_of(page), design)
    assert.deepEqual(await page.box(".print"), print)
  }
})

test("a double click whose first press slides leaves the turn before it", { timeout }, async () => {
  const { page, print } = await open_turned()
  await page.press(print.x + 500, print.y + 30, { gap: 2000, slide: 5 })
  await page.press(print.x + 505, print.y + 30, { gap: 150, count: 2 })
  await page.settle()
  assert.deepEqual(await turns_of(page), [[0, 1]])
})

test("two clicks 400 ms apart are two turns, though the browser counts a double", { timeout }, async () => {
  const { page, print } = await open_turned()
  await page.press(print.x + 30, print.y + 30)
  await page.press(print.x + 30, print.y + 30, { gap: 400, count: 2 })
  await page.settle()
  assert.deepEqual(await page.box(".print"), print)
  for (const quarters of [3, 2, 1]) {
    assert.deepEqual(await turns_of(page), [[0, quarters]])
    await page.click("[aria-label=Undo]")
  }
})

// A turn on a large print can keep the page from hearing the next press for a second.
test("a pair goes by when it was pressed, and not by when the page hears it", { timeout }, async () => {
  const { page, print } = await open_turned()
  await page.press(print.x + 30, print.y + 30)
  await page.press(print.x + 30, print.y + 30, { gap: 600 })
  await page.settle()
  assert.deepEqual(await turns_of(page), [[0, 3]])
  assert.deepEqual(await page.box(".print"), print)

  await page.press(print.x + 30, print.y + 30)
  await page.settle()
  await page.press(print.x + 30, print.y + 30, { gap: 150, count: 2 })
  await page.settle()
  assert.deepEqual(await turns_of(page), [[0, 3]])
  assert.equal((await page.box(".print")).width, 2 * print.width)
})

const state_of = async (page) => ({
  design: await design_of(page),
  print: await page.box(".print"),
  can_undo: await page.read(() => !document.querySelector("[aria-label=Undo]").disabled),
  can_redo: await page.read(() => !document.querySelector("[aria-label=Redo]").disabled),
})

test("a double click of the right or the middle button does nothing", { timeout }, async () => {
  for (const turns_tiles of [false, true]) {
    const page = await open()
    if (turns_tiles) {
      await page.click("[role=tab]", "Tiles")
      await page.click("[role=switch]")
    }

    // This is the water at the middle of the top left tile's top edge.
    const print = await page.box(".print")
    const [x, y] = [print.x + print.width / 30, print.y + 2]
    await page.press(x, y)
    await page.settle()
    assert.equal(await page.count(".locked path"), turns_tiles ? 0 : 1)
    assert.equal(await page.count(".rivulets path"), turns_tiles ? 375 : 374)

    const state = await state_of(page)
    for (const button of ["right", "middle"]) {
      await page.press(x, y, { button, gap: 1000 })
      await page.press(x, y, { button, gap: 150, count: 2 })
      await page.settle()
      assert.deepEqual(await state_of(page), state)
    }
  }
})
