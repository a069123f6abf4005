#!/usr/bin/env node
// Looks at the built page in Chromium's two high-contrast themes, which replace the page's colors.
import { withPage } from "./support/page.mjs";
import { contrast, luminance } from "./support/picture.mjs";

// These are WCAG's least contrasts.
const forWords = 4.5;
const forMarks = 3;

const earlyArrival = "ABBBBABABBBAABABBBBAB";

const faults = new Set();

function expect(isRight, fault) {
  if (!isRight) faults.add(fault);
}

// Gives the share of each match's box that stands out from the page's background.
async function inkIn(page, selector) {
  const picture = await page.look();
  const [desk] = await page.find(".desk");
  const background = picture.at(desk.boxes[0].x + 1, desk.boxes[0].y + 1);
  return (await page.find(selector)).map(({ boxes }) => {
    const colors = picture.colorsIn(boxes[0]);
    return colors.filter((color) => contrast(color, background) >= forMarks).length / colors.length;
  });
}

async function checkBorrowedWords(page, theme) {
  const words = ["did hands-up", "did a big skid", "No WAY!"];
  await page.openAfter("AABABBA");
  for (const place of ["#story", "dialog"]) {
    if (place === "dialog") await page.click("[aria-label='The story so far']");
    await page.run((within) => document.querySelector(`${within} p:last-of-type`).scrollIntoView({ block: "nearest" }), place);
    const picture = await page.look();
    const marks = (await page.find(`${place} mark`)).slice(-3);
    expect(`${marks.map((mark) => mark.text)}` === `${words}`, `${theme}: ${place} doesn't borrow ${words}`);
    for (const { text, boxes } of marks) {
      expect(boxes.every((box) => picture.contrastIn(box) >= forWords), `${theme}: "${text}" can't be read in ${place}`);
    }

    const standOut = await page.run((within) => [...document.querySelectorAll(`${within} mark`)].every((mark) => {
      const [own, plain] = [mark, mark.parentElement].map((element) => getComputedStyle(element));
      return own.fontWeight > plain.fontWeight && own.textDecorationLine !== plain.textDecorationLine;
    }), place);
    expect(standOut, `${theme}: a borrowed word looks like a plain one in ${place}`);
  }
}

// The marked one has to have more ink than any other, by `margin` of its box.
async function expectMarked(page, theme, selector, marked, margin) {
  const inks = await inkIn(page, selector);
  const others = inks.toSpliced(marked, 1);
  expect(inks[marked] > Math.max(...others) + margin, `${theme}: "${selector}" ${marked + 1} looks like the others`);
}

async function checkChoices(page, theme) {
  await page.openAfter("AABABBA");
  await expectMarked(page, theme, ".route li", 2, 0.05);

  // The chosen card has more words than the other, so it's compared with itself.
  await page.click(".answer:first-child input");
  const [chosen] = await inkIn(page, ".answer");
  await page.click(".answer:last-child input");
  const [unchosen] = await inkIn(page, ".answer");
  expect(chosen > unchosen + 0.02, `${theme}: the chosen card looks like the other`);

  await page.click(".answer:first-child input");
  const calm = (await page.find(".plea")).findIndex((plea) => plea.text === "Mention calm");
  await page.click(`.plea:nth-of-type(${calm + 1}) input`);
  await expectMarked(page, theme, ".plea", calm, 0.3);
}

async function checkLanterns(page, theme) {
  await page.openAfter(earlyArrival);
  const picture = await page.look();
  const [lit, ...dark] = (await page.find(".results .lantern")).map(({ boxes }) => picture.middleOf(boxes[0]));
  expect(
    dark.length === 2 && dark.every((color) => luminance(lit) > luminance(color) && contrast(lit, color) >= forMarks),
    `${theme}: the lit lantern is no brighter than the dark ones`,
  );
}

async function checkOrdinaryColors(page) {
  await page.openAfter("AABABBA");
  await page.click(".answer input");
  const expectColor = async (selector, property, color) => {
    const found = await page.run((target, name) => getComputedStyle(document.querySelector(target))[name], selector, property);
    expect(found === color, `ordinary: "${selector}" has ${found}, and not ${color}`);
  };
  await expectColor("mark", "color", "rgb(35, 122, 60)");
  await expectColor("mark", "backgroundColor", "rgba(0, 0, 0, 0)");
  await expectColor("[aria-current]", "backgroundColor", "rgb(158, 36, 32)");
  await expectColor(".answer:has(:checked)", "borderColor", "rgb(196, 48, 31)");
  await expectColor(".plea:has(:checked)", "backgroundColor", "rgb(43, 29, 46)");
  await page.openAfter(earlyArrival);
  await expectColor(".lit .lantern", "backgroundColor", "rgb(255, 197, 61)");
  await expectColor("li:not(.lit) .lantern", "backgroundColor", "rgb(185, 173, 176)");
}

await withPage(async (page) => {
  await page.resize(1366, 768);
  await page.setTheme("ordinary");
  await checkOrdinaryColors(page);
  for (const theme of ["dark", "light"]) {
    await page.setTheme(theme);
    await checkBorrowedWords(page, theme);
    await checkChoices(page, theme);
    await checkLanterns(page, theme);
  }
});

for (const fault of faults) console.error(fault);
process.exitCode = faults.size > 0 ? 1 : 0;
