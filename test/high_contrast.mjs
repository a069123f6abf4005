#!/usr/bin/env node
// Looks at the built page in Chromium's two high-contrast themes, which replace the page's colors.
import { readdirSync, readFileSync } from "node:fs";
import { withPage } from "./support/page.mjs";
import { contrast, luminance } from "./support/picture.mjs";

// These are WCAG's least contrasts.
const forWords = 4.5;
const forMarks = 3;

const earlyArrival = "ABBBBABABBBAABABBBBAB";
const runningLate = "A".repeat(15);

const faults = new Set();

function expect(isRight, fault) {
  if (!isRight) faults.add(fault);
}

// Gives the share of each match's box that stands out from the page's background.
async function inkIn(page, selector) {
  const picture = await page.look();
  const [desk] = await page.find(".desk");
  const background = picture.at(desk.boxes[0].x + 1, desk.boxes[0].y + 1);
  return (await page.find(selector)).map(({ boxes }) => {
    const colors = picture.colorsIn(boxes[0]);
    return colors.filter((color) => contrast(color, background) >= forMarks).length / colors.length;
  });
}

async function checkBorrowedWords(page, theme) {
  const words = ["did hands-up", "did a big skid", "No WAY!"];
  await page.openAfter("AABABBA");
  for (const place of ["#story", "dialog"]) {
    if (place === "dialog") await page.click("[aria-label='The story so far']");
    await page.run((within) => document.querySelector(`${within} p:last-of-type`).scrollIntoView({ block: "nearest" }), place);
    const picture = await page.look();
    const marks = (await page.find(`${place} mark`)).slice(-3);
    expect(`${marks.map((mark) => mark.text)}` === `${words}`, `${theme}: ${place} doesn't borrow ${words}`);
    for (const { text, boxes } of marks) {
      expect(boxes.every((box) => picture.contrastIn(box) >= forWords), `${theme}: "${text}" can't be read in ${place}`);
    }

    const standOut = await page.run((within) => [...document.querySelectorAll(`${within} mark`)].every((mark) => {
      const [own, plain] = [mark, mark.parentElement].map((element) => getComputedStyle(element));
      return own.fontWeight > plain.fontWeight && own.textDecorationLine !== plain.textDecorationLine;
    }), place);
    expect(standOut, `${theme}: a borrowed word looks like a plain one in ${place}`);
  }
}

// The marked one has to have more ink than any other, by `margin` of its box.
async function expectMarked(page, theme, selector, marked, margin) {
  const inks = await inkIn(page, selector);
  const others = inks.toSpliced(marked, 1);
  expect(inks[marked] > Math.max(...others) + margin, `${theme}: "${selector}" ${marked + 1} looks like the others`);
}

async function checkChoices(page, theme) {
  await page.openAfter("AABABBA");
  await expectMarked(page, theme, ".route li", 2, 0.05);

  // The chosen card has more words than the other, so it's compared with itself.
  await page.click(".answer:first-child input");
  const [chosen] = await inkIn(page, ".answer");
  await page.click(".answer:last-child input");
  const [unchosen] = await inkIn(page, ".answer");
  expect(chosen > unchosen + 0.02, `${theme}: the chosen card looks like the other`);

  await page.click(".answer:first-child input");
  const calm = (await page.find(".plea")).findIndex((plea) => plea.text === "Mention calm");
  await page.click(`.plea:nth-of-type(${calm + 1}) input`);
  await expectMarked(page, theme, ".plea", calm, 0.3);
}

// Both at the window and among the goals, just one of the three lanterns is alight.
async function checkLanterns(page, theme) {
  for (const [letters, list, alight] of [[earlyArrival, ".results", 0], [runningLate, ".goals", 2]]) {
    await page.openAfter(letters);
    const picture = await page.look();
    const colors = (await page.find(`${list} .lantern`)).map(({ boxes }) => picture.middleOf(boxes[0]));
    const [lit] = colors.splice(alight, 1);
    expect(
      colors.length === 2 && colors.every((dark) => luminance(lit) > luminance(dark) && contrast(lit, dark) >= forMarks),
      `${theme}: in ${list}, the lit lantern is no brighter than the dark ones`,
    );
  }
}

async function checkOrdinaryColors(page) {
  await page.openAfter("AABABBA");
  await page.click(".answer input");
  const expectColor = async (selector, property, color) => {
    const found = await page.run((target, name) => getComputedStyle(document.querySelector(target))[name], selector, property);
    expect(found === color, `ordinary: "${selector}" has ${found}, and not ${color}`);
  };
  await expectColor("mark", "color", "rgb(35, 122, 60)");
  await expectColor("mark", "backgroundColor", "rgba(0, 0, 0, 0)");
  await expectColor("[aria-current]", "backgroundColor", "rgb(158, 36, 32)");
  await expectColor(".answer:has(:checked)", "borderColor", "rgb(196, 48, 31)");
  await expectColor(".plea:has(:checked)", "backgroundColor", "rgb(43, 29, 46)");
  await page.openAfter(earlyArrival);
  await expectColor(".lit .lantern", "backgroundColor", "rgb(255, 197, 61)");
  await expectColor("li:not(.lit) .lantern", "backgroundColor", "rgb(185, 173, 176)");
}

// Between them, these have every part of the page, and every state that one can be in.
const screens = {
  "the doorstep": (page) => page.openAfter(""),
  "a promise": async (page) => {
    await page.openAfter("BAA");
    await page.click(".answer:last-child input");
    await page.click(".plea:last-of-type input");
  },
  "its count": (page) => page.click(".vote button"),
  "three by-laws": async (page) => {
    await page.openAfter("ABAABABBBBABABABBAAA", 6);
    await page.click(".answer input");
    await page.click("#story input");
  },
  "the story so far": (page) => page.click("[aria-label='The story so far']"),
  "a warning": (page) => page.openAfter("BBBB"),
  "running late": (page) => page.openAfter(runningLate),
  "the help": (page) => page.click("[aria-label='How to play']"),
  "the window": (page) => page.openAfter(earlyArrival),
  "a question": (page) => page.click("[aria-label='Start again']"),
  "a damaged save": (page) => page.openSave("nonsense"),
  "other rules": (page) => page.openSave(`{"edition":0}`),
};

// Runs in the page, and lists the words that are on show.
function findWords() {
  const top = document.querySelector("dialog[open]") ?? document.body;
  const walker = document.createTreeWalker(top, NodeFilter.SHOW_TEXT);
  const words = [];
  while (walker.nextNode()) {
    const node = walker.currentNode;
    for (const { 0: text, index } of node.data.matchAll(/[\p{L}\d]+/gu)) {
      const range = new Range();
      range.setStart(node, index);
      range.setEnd(node, index + text.length);
      const box = range.getBoundingClientRect();
      const isOnShow = box.width > 0 && box.bottom < top.getBoundingClientRect().bottom;
      if (isOnShow) words.push({ text, box: box.toJSON(), tag: node.parentElement.localName });
    }
  }
  return words;
}

async function checkEveryWord(page, where) {
  const picture = await page.look();
  const words = await page.run(findWords);
  expect(words.length > 10, `${where}: there are hardly any words`);
  for (const { text, box, tag } of words) {
    // A narrow letter's strokes are too thin to fill a pixel, so its color can't be measured.
    if (box.width < 12) continue;
    expect(picture.contrastIn(box) >= forWords, `${where}: "${text}" can't be read, in a <${tag}>`);
  }
}

// A state is a class that some view turns on and off, so one that's added later is checked too.
const states = readdirSync("site/src", { recursive: true })
  .filter((file) => file.endsWith(".stet"))
  .flatMap((file) => [...readFileSync(`site/src/${file}`, "utf8").matchAll(/\sclass(\.[\w-]+)=/g)])
  .map((match) => match[1])
  .concat("[aria-current]", ":checked");

// Runs in the page. It takes one element out of its state, or puts it back, and gives its surroundings.
function setState(state, index, isOn) {
  if (!isOn) window.inState = document.querySelectorAll(state)[index];
  const element = window.inState;
  if (state === ":checked") element.checked = isOn;
  else if (state === "[aria-current]") element.ariaCurrent = isOn ? "step" : null;
  else element.classList.toggle(state.slice(1), isOn);
  const { top, bottom, left, right } = element.getBoundingClientRect();
  return { top: top - 3, bottom: bottom + 3, left: Math.max(left - 3, 0), right: Math.min(right + 3, innerWidth) };
}

// Whatever is in a state has to look clearly different without it. Each state is tried once on each
// kind of element, and `seen` has those that have been.
async function checkEveryState(page, where, seen) {
  if ((await page.find("dialog[open]")).length > 0) return;
  const marked = await page.look();
  for (const state of states) {
    const kinds = await page.run((target) => [...document.querySelectorAll(target)].map((element) => (
      element.disabled ? null : `${target} in ${element.parentElement.classList[0] ?? element.parentElement.localName}`
    )), state);
    for (const [index, kind] of kinds.entries()) {
      if (kind === null || seen.has(kind)) continue;
      seen.add(kind).add(state);
      const box = await page.run(setState, state, index, false);
      await page.settle();
      const plain = (await page.look()).colorsIn(box);
      await page.run(setState, state, index, true);
      const changes = marked.colorsIn(box).filter((color, at) => contrast(color, plain[at]) >= forMarks);

      // The slightest mark is a line through a short name on the map, which changes about 20 pixels.
      expect(changes.length >= 10, `${where}: ${kind} doesn't show`);
    }
  }
}

async function checkEveryScreen(page, theme) {
  const seen = new Set();
  for (const [name, show] of Object.entries(screens)) {
    await show(page);
    await checkEveryWord(page, `${theme}, ${name}`);
    await checkEveryState(page, `${theme}, ${name}`, seen);
  }
  for (const state of states) expect(seen.has(state), `no screen here has ${state}, so add one`);
}

await withPage(async (page) => {
  await page.resize(1366, 768);
  await page.setTheme("ordinary");
  await checkOrdinaryColors(page);
  for (const theme of ["dark", "light"]) {
    await page.setTheme(theme);
    await checkBorrowedWords(page, theme);
    await checkChoices(page, theme);
    await checkLanterns(page, theme);
  }

  // This is tall enough for the whole page.
  await page.resize(1366, 1300);
  for (const theme of ["dark", "light"]) {
    await page.setTheme(theme);
    await checkEveryScreen(page, theme);
  }
});

for (const fault of faults) console.error(fault);
process.exitCode = faults.size > 0 ? 1 : 0;
