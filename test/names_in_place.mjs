#!/usr/bin/env node
// Measures where Chromium draws each name. A page test can't, since it only sees whole elements,
// and their text is in the right order even when it's drawn in the wrong one.
import assert from "node:assert/strict"
import { withTab } from "./support/chromium.mjs"

// Runs in the page. For each match, returns its names and its other characters in the order that
// they're written, each with where it's drawn.
function measure(selector, names) {
  const unseen = /[\p{Cf}\p{Cc}]/gu
  const escaped = names.map((name) => name.replace(unseen, "").replace(/[.()]/g, "\\$&"))
  const piece = new RegExp(`${escaped.join("|")}|\\S`, "gu")

  return [...document.querySelectorAll(selector)].map((element) => {
    const letters = []
    const walker = document.createTreeWalker(element, NodeFilter.SHOW_TEXT)
    for (let node; (node = walker.nextNode()); ) {
      node.data.split("").forEach((letter, at) => letter.match(unseen) || letters.push({ letter, node, at }))
    }

    const written = letters.map(({ letter }) => letter).join("")
    return [...written.matchAll(piece)].flatMap(({ 0: text, index }) => {
      const [first, last] = [letters[index], letters[index + text.length - 1]]
      const range = new Range()
      range.setStart(first.node, first.at)
      range.setEnd(last.node, last.at + 1)
      const { left, right, top, bottom, width } = range.getBoundingClientRect()
      return width > 0 ? [{ text, left, right, top, bottom }] : []
    })
  })
}

async function leftToRight(tab, selector, names) {
  const [pieces] = await tab.run(measure, selector, names)
  return pieces.sort((a, b) => a.left - b.left).map(({ text }) => text).join("")
}

async function setClock(tab, minute) {
  await tab.waitFor("input[type=range]")
  await tab.run((minute) => {
    const slider = document.querySelector("input[type=range]")
    slider.value = minute
    slider.dispatchEvent(new Event("input", { bubbles: true }))
  }, minute)
  await tab.waitFor(".screens small", " won ")
}

async function setPrinting(tab, isPrinting) {
  await tab.send("Emulation.setEmulatedMedia", { media: isPrinting ? "print" : "" })
}

const wonByFirst = [
  ["AwAAAAEAAQICEwAMCgUAAQMJ15PXoNeUCteZ15XXodeZsUJo8g", "דנה", "יוסי"],
  ["AwAAAAEAAQICEwAMCgUAAQMJ2LPYp9ix2KkK2LnZhNmKLcK6Ww", "سارة", "علي"],
]

for (const [code, winner, loser] of wonByFirst) {
  await withTab(async (tab) => {
    const [names, expected] = [[winner, loser], `${winner}v${loser}·${winner}won3–1`]
    await tab.visit(`/#${code}`)
    await tab.waitFor(".so-far")
    await setClock(tab, 5)
    assert.equal(await leftToRight(tab, ".screens small", names), expected)

    await tab.click("[role=tab]", "Order of play")
    await tab.waitFor(".listing td", " won ")
    for (const isPrinting of [false, true]) {
      await setPrinting(tab, isPrinting)
      assert.equal(await leftToRight(tab, ".listing td.card-top", names), expected)
    }
  })
}
