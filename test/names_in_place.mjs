#!/usr/bin/env node
// Measures where Chromium draws each name. A page test can't, since it only sees whole elements,
// and their text is in the right order even when it's drawn in the wrong one.
import assert from "node:assert/strict"
import { crc32 } from "node:zlib"
import { withTab } from "./support/chromium.mjs"

// Runs in the page. For each match, returns its names and its other characters in the order that
// they're written, each with where it's drawn.
function measure(selector, names) {
  const unseen = /[\p{Cf}\p{Cc}]/gu
  const escaped = names.map((name) => name.replace(unseen, "").replace(/[.()]/g, "\\$&"))
  const piece = new RegExp(`${escaped.join("|")}|\\S`, "gu")

  return [...document.querySelectorAll(selector)].map((element) => {
    const letters = []
    const walker = document.createTreeWalker(element, NodeFilter.SHOW_TEXT)
    for (let node; (node = walker.nextNode()); ) {
      node.data.split("").forEach((letter, at) => letter.match(unseen) || letters.push({ letter, node, at }))
    }

    const written = letters.map(({ letter }) => letter).join("")
    return [...written.matchAll(piece)].flatMap(({ 0: text, index }) => {
      const [first, last] = [letters[index], letters[index + text.length - 1]]
      const range = new Range()
      range.setStart(first.node, first.at)
      range.setEnd(last.node, last.at + 1)
      const { left, top, bottom, width } = range.getBoundingClientRect()
      return width > 0 ? [{ text, left, top, bottom }] : []
    })
  })
}

async function leftToRight(tab, selector, names) {
  const [pieces] = await tab.run(measure, selector, names)
  return pieces.sort((a, b) => a.left - b.left).map(({ text }) => text).join("")
}

async function setClock(tab, minute) {
  await tab.type("input[type=range]", minute)
  await tab.waitFor(".screens small", " won ")
}

async function setPrinting(tab, isPrinting) {
  await tab.send("Emulation.setEmulatedMedia", { media: isPrinting ? "print" : "" })
}

const wonByFirst = [
  ["AwAAAAEAAQICEwAMCgUAAQMJ15PXoNeUCteZ15XXodeZsUJo8g", "דנה", "יוסי"],
  ["AwAAAAEAAQICEwAMCgUAAQMJ2LPYp9ix2KkK2LnZhNmKLcK6Ww", "سارة", "علي"],
]

for (const [code, winner, loser] of wonByFirst) {
  await withTab(async (tab) => {
    const [names, expected] = [[winner, loser], `${winner}v${loser}·${winner}won3–1`]
    await tab.visit(`/#${code}`)
    await tab.waitFor(".so-far")
    await setClock(tab, 5)
    assert.equal(await leftToRight(tab, ".screens small", names), expected)

    await tab.click("[role=tab]", "Order of play")
    await tab.waitFor(".listing td", " won ")
    for (const isPrinting of [false, true]) {
      await setPrinting(tab, isPrinting)
      assert.equal(await leftToRight(tab, ".listing td.card-top", names), expected)
    }
  })
}

// The finished sample, with other names.
function finishedWith(names) {
  const start = Buffer.from("AwICAAEAAQICEwAMCgUADREIARgBICEYCSgpEDEAGTAxIDIQAggKEQMx", "base64url")
  const bytes = Buffer.concat([start, Buffer.from(names.join("\n")), Buffer.alloc(4)])
  bytes.writeUInt32BE(crc32(bytes.subarray(0, -4)), bytes.length - 4)
  return bytes.toString("base64url")
}

// In every line of the page, each name and each other character is to the right of the one before.
async function expectInOrder(tab, names) {
  const lines = "p, dd, td, th, small, strong, text, .who, .caption, .name, .toast, [role=tooltip], .earlier-evenings div"
  let seen = 0
  for (const pieces of await tab.run(measure, lines, names)) {
    seen += pieces.length
    const line = pieces.map(({ text }) => text).join(" ")
    for (const [at, piece] of pieces.slice(1).entries()) {
      const before = pieces[at]
      const isBeside = Math.abs(piece.top - before.top) < 4 && Math.abs(piece.bottom - before.bottom) < 4
      assert(!isBeside || before.left <= piece.left, `${piece.text} is drawn before ${before.text} in: ${line}`)
    }
  }

  assert(seen > 100, "the page was measured")
}

const parties = [
  ["דנה", "יוסי", "سارة", "علي", "נועה", "ليلى", "אבי"],

  // These mix directions, or begin or end with what has none of its own.
  ["דנה K.", "2 יוסי", "سارة!", "Al علي", "(נועה)", "٣", "אבי 7"],

  // Pasted names can hold unseen characters that turn the text after them, or end a turn early.
  ["\u202eAna", "Ben\u200f", "\u2067Cleo", "\u2069\u202eDev", "\u202bEmi", "\u2066\u2067Finn", "\x1cאבי"],
]

for (const names of parties) {
  await withTab(async (tab) => {
    await tab.visit(`/#${finishedWith(names)}`)
    await tab.waitFor(".so-far")
    await setClock(tab, 5)
    await tab.hover(".screens .block")
    await tab.waitFor("[role=tooltip]", " won ")
    await expectInOrder(tab, names)

    await tab.type("[aria-label='Names to add']", names[0])
    await tab.click("form button", "Add")
    await tab.waitFor(".problem")
    for (const [part, content] of [["Scores", ".tie-note"], ["Order of play", ".listing td"]]) {
      await tab.click("[role=tab]", part)
      await tab.waitFor(content)
      for (const isPrinting of [true, false]) {
        await setPrinting(tab, isPrinting)
        await expectInOrder(tab, names)
      }
    }

    await tab.click("[role=tab]", "Scores")
    await tab.click("[data-number='13'] button", "3–2")
    await tab.waitFor(".toast", "#13")
    await expectInOrder(tab, names)

    // The evening is listed by its players once another has replaced it.
    await tab.visit(`/#${wonByFirst[0][0]}`)
    await tab.click("button", "Open a code")
    await tab.waitFor(".earlier-evenings li")
    await expectInOrder(tab, [...names, "דנה", "יוסי"])
  })
}
