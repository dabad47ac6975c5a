// Prints the built page to PDF, and reads back where everything fell. A page test can't, since it
// has the print styles but isn't split into sheets of paper.
import assert from "node:assert/strict";
import { after, test } from "node:test";
import { startBrowser } from "./chromium.mjs";
import { readPages } from "./pdf.mjs";

const browser = await startBrowser(process.env.SITE);
after(browser.close);

const desk = { name: "a desk", width: 1280, height: 800, touch: false };
const phone = { name: "a phone", width: 390, height: 844, touch: true };
const tablet = { name: "a tablet", width: 1024, height: 768, touch: true };
const letter = { name: "Letter", paperWidth: 8.5, paperHeight: 11 };
const a4 = { name: "A4", paperWidth: 8.27, paperHeight: 11.69 };
const town = { code: "6725-3632-7656-39DE", locked: [], total: "$1,444.40" };

// A lock adds a badge to its line, so this is as tall as a sheet gets. No chart has closer gears.
const allLocked = {
  code: "4456-5488-6332-36A3",
  locked: "frame fork wheels tires brakes crankset cassette derailleur levers handlebar saddle extras".split(" "),
  total: "$3,326.68",
};

async function print(tab, { paperWidth, paperHeight }, { landscape = false, margin = 0.4 } = {}) {
  const margins = { marginTop: margin, marginBottom: margin, marginLeft: margin, marginRight: margin };
  const { data } = await tab("Page.printToPDF", { paperWidth, paperHeight, landscape, ...margins });
  return readPages(Buffer.from(data, "base64"));
}

const sumsOn = (page) => page.words.filter(({ text }) => /^\$[\d,]+\.\d\d$/.test(text));
const cents = ({ text }) => Number(text.replace(/\D/g, ""));
const has = (page, wanted) => page.words.some(({ text }) => text === wanted);
const overlap = (a, b) => a.left < b.right - 1 && b.left < a.right - 1 && a.top < b.bottom && b.top < a.bottom;

// Going down the pages there are twelve prices, and then their total.
function checkPrices(pages, bike) {
  const sums = pages.flatMap((page) => sumsOn(page).sort((a, b) => a.top - b.top));
  assert.equal(sums.length, 13, "there aren't twelve prices and a total");
  assert.equal(sums.at(-1).text, bike.total, "the total isn't last");
  assert.equal(sums.slice(0, 12).reduce((sum, it) => sum + cents(it), 0), cents(sums.at(-1)));
}

function checkNothingIsOverprinted(pages) {
  assert(pages[0].rules.length > 0, "no rules were found");
  for (const { words, rules } of pages) {
    for (const word of words) {
      const other = words.find((it) => it !== word && overlap(it, word));
      assert(!other, `"${other?.text}" is printed over "${word.text}"`);
      assert(!rules.some((rule) => overlap(rule, word)), `a rule runs through "${word.text}"`);
    }
  }
}

function checkCodeIsWithItsSentence(pages, bike) {
  const page = pages.find((it) => has(it, bike.code));
  assert(page && has(page, "This code brings back exactly this bicycle."), "the code has left its sentence");
}

function checkAllOnPageOne([first], bike) {
  assert(first.curves.length > 100, "the picture isn't on page 1");
  assert(has(first, bike.code), "the code isn't on page 1");
  checkPrices([first], bike);
}

for (const device of [desk, phone]) {
  test(`the Town bike's sheet is one page of Letter, from ${device.name}`, async () => {
    checkAllOnPageOne(await print(await browser.open(device, town), letter), town);
  });

  test(`it can all be read on A4 in landscape, from ${device.name}`, async () => {
    const pages = await print(await browser.open(device, town), a4, { landscape: true });
    checkNothingIsOverprinted(pages);
    checkPrices(pages, town);
  });
}

for (const device of [desk, phone, tablet]) {
  for (const bike of [town, allLocked]) {
    test(`${bike.code} is whole on page 1 of Letter and A4, from ${device.name}`, async () => {
      const tab = await browser.open(device, bike);
      for (const paper of [letter, a4]) {
        const pages = await print(tab, paper);
        checkAllOnPageOne(pages, bike);
        checkNothingIsOverprinted(pages);
      }
    });
  }
}

// Each margin ends the page 19 pixels sooner, so between them they end it in every line of the sheet.
const margins = Array.from({ length: 17 }, (_, step) => (4 + step) / 10);

for (const [device, bike, paper] of [[desk, town, letter], [phone, allLocked, a4]]) {
  for (const landscape of [false, true]) {
    const way = `${paper.name} ${landscape ? "in landscape" : "upright"}, from ${device.name}`;
    test(`wherever a page ends, it can all be read, on ${way}`, async (context) => {
      const tab = await browser.open(device, bike);
      for (const margin of margins) {
        await context.test(`with margins of ${margin} inch`, async () => {
          const pages = await print(tab, paper, { landscape, margin });
          checkNothingIsOverprinted(pages);
          checkPrices(pages, bike);
          checkCodeIsWithItsSentence(pages, bike);
        });
      }
    });
  }
}
