#!/usr/bin/env node
// A page test's keys miss some of what Chromium does with real ones.
import assert from "node:assert/strict"
import { test } from "node:test"
import { open } from "./support/chromium.mjs"

const timeout = 240_000

const field_of = (page) => page.read(() => document.querySelector(".word input").value)
const stream_count = (page) => page.count(".rivulets path")

// Positions are in UTF-16 units.
const select = (page, start, end) => page.read((start, end) => {
  const field = document.querySelector(".word input")
  field.focus()
  field.setSelectionRange(start, end)
}, start, end)

async function enter(page, word) {
  await select(page, 0, 100)
  await page.key("Backspace", { commands: ["deleteBackward"] })
  await page.type(word)
  await page.key("Enter")
}

test("typing or pasting over a word with ß gives the whole of the new word", { timeout }, async () => {
  const page = await open()
  for (const word of ["Grüße", "Straße"]) {
    for (const put of [page.type, page.paste]) {
      await enter(page, word)
      await page.key("a", { commands: ["selectAll"] })
      await put("Anna")
      await page.key("Enter")
      assert.equal(await field_of(page), "Anna")
      assert.equal(await stream_count(page), 377)
    }
  }
})

// Among them are letters whose capitals are longer, an accent of its own, and one of two units.
const words = ["River", "Große Füße", "ﬁﬂaﬃŉǰ", "ıİe\u0301a", "a😀ß"]

test("what's typed or pasted takes the place of any selection, and of nothing else", { timeout }, async () => {
  const page = await open()
  for (const word of words) {
    const stops = [...new Intl.Segmenter().segment(word)].map((it) => it.index).concat(word.length)
    for (const [i, stop] of stops.entries()) {
      for (const [start, end] of [[0, stop], [stop, word.length], [stop, stops[i + 1] ?? stop]]) {
        for (const put of [page.type, page.paste]) {
          await select(page, 0, 100)
          await page.key("Backspace", { commands: ["deleteBackward"] })
          await page.paste(word)
          await select(page, start, end)
          await put("ßo")
          assert.equal(await field_of(page), word.slice(0, start) + "ßo" + word.slice(end))
        }
      }
    }
  }
})

// A phone's keyboard composes every word in this way.
test("an input method isn't interrupted, and what doesn't fit is cut from its own text", { timeout }, async () => {
  const page = await open()
  await enter(page, "Anna ❤\ufe0f ❤\ufe0f Mia")
  await select(page, 8, 8)
  for (const text of ["To", "Tomas", "Tomasz "]) {
    await page.send("Input.imeSetComposition", { text, selectionStart: text.length, selectionEnd: text.length })
    await page.settle()
    assert.equal(await field_of(page), `Anna ❤\ufe0f ${text}❤\ufe0f Mia`)
  }

  await page.send("Input.insertText", { text: "Tomasz " })
  assert.equal(await field_of(page), "Anna ❤\ufe0f Toma❤\ufe0f Mia")
  await page.key("Backspace", { commands: ["deleteBackward"] })
  await page.type(" ")
  await page.key("Enter")
  assert.equal(await field_of(page), "Anna ❤\ufe0f Tom ❤\ufe0f Mia")
  assert.equal(await stream_count(page), 981)
})

test("a book that's pasted is cut to 16 characters, and doesn't hang the page", { timeout: 60_000 }, async () => {
  const page = await open()
  await select(page, 0, 100)
  await page.paste("Wolfe ❤\ufe0f".repeat(100_000))
  assert.equal(await field_of(page), "Wolfe ❤\ufe0fWolfe ❤\ufe0fWo")
})

test("when a key zooms or pans under a resting pointer, the outline follows", { timeout }, async () => {
  const page = await open()
  await enter(page, "")
  await page.click("[role=tab]", "Tiles")
  await page.click("[role=switch]")
  const print = await page.box(".print")
  const [x, y] = [print.x + 120, print.y + 120]
  await page.press(x, y)
  for (const key of ["+", "ArrowRight", "ArrowRight", "ArrowDown", "-"]) {
    await page.key(key)
    await page.settle()
    const outline = await page.box(".outlined")
    assert.ok(outline.left <= x && x <= outline.right && outline.top <= y && y <= outline.bottom, key)
  }
})
