#!/usr/bin/env node
// Prints the built page to PDF, since a page test's print styles aren't split into sheets of paper.
import { withPage } from "./support/chromium.mjs";
import { legibleSheets } from "./support/pdf.mjs";

const papers = {
  A4: { paperWidth: 8.27, paperHeight: 11.69 },
  Letter: { paperWidth: 8.5, paperHeight: 11 },
};

// A long line wraps at a space, and that space isn't printed.
const unspaced = (text) => text.replace(/\s/g, "");

function fail(message) {
  console.error(message);
  process.exitCode = 1;
}

// Each run is a list of lines. If there are several runs, none may be split between two sheets,
// since only the first would have its number.
async function expectOnPaper(page, load, runs) {
  for (const [name, paper] of Object.entries(papers)) {
    const { data } = await page.send("Page.printToPDF", paper);
    const printed = legibleSheets(Buffer.from(data, "base64")).map(unspaced).join("\n");
    let from = 0;
    for (const lines of runs) {
      let start;
      for (const line of lines) {
        const at = printed.indexOf(unspaced(line), from);
        if (at < 0) {
          fail(`${load}, on ${name}: can't read "${line}"`);
          continue;
        }

        start ??= at;
        from = at + unspaced(line).length;
      }

      if (runs.length > 1 && printed.slice(start, from).includes("\n")) {
        fail(`${load}, on ${name}: ${lines[0]} is split between sheets`);
      }
    }
  }
}

async function enter(page, holes, samples) {
  await page.type("Holes in the rotor", `${holes}`);
  await page.type("Sample tubes", `${samples}`);
  return `${samples} tubes in ${holes} holes`;
}

// Opens each run's tab, and reads its heading, the labels in its drawing, and its list.
async function runsOnScreen(page) {
  const texts = (selector) =>
    page.evaluate(`[...document.querySelectorAll("${selector}")].map((it) => it.textContent)`);
  const plan = () => texts(".rotor text, .groups li");
  const headings = await texts("[role=tab]");
  if (headings.length === 0) return [await plan()];

  const runs = [];
  for (const [at, heading] of headings.entries()) {
    await page.evaluate(`document.querySelectorAll("[role=tab]")[${at}].click()`);
    runs.push([heading, ...(await plan())]);
  }

  return runs;
}

// Each is a number of holes and of samples. The extremes come first, and then a spread of rotors.
const loads = [[2, 1], [12, 30], [57, 165], [59, 59], [59, 240], [60, 240], [2, 240]];
for (let holes = 15; holes <= 60; holes += 5) loads.push([holes, holes - 2], [holes - 2, 2 * holes + 3]);

await withPage(process.env.SITE, async (page) => {
  for (const pairs of [24, 30]) {
    const lines = Array.from({ length: pairs }, (_, at) => {
      const [hole, opposite] = [at + 1, at + 1 + pairs];
      return `Pair: S${hole} in hole ${hole}, ${hole < pairs ? `S${opposite}` : "dummy"} in hole ${opposite}`;
    });

    await expectOnPaper(page, await enter(page, 2 * pairs, 2 * pairs - 1), [lines]);
  }

  // Whatever the screen says of a run can be read on paper, in the same order.
  for (const [holes, samples] of loads) {
    const load = await enter(page, holes, samples);
    const runs = await runsOnScreen(page);
    if (!runs.flat().includes(`S${samples}`)) throw Error(`${load}: the screen lacks the last sample`);
    await expectOnPaper(page, load, runs);
  }

  // Pointing at a group fades the other tubes on the screen, but mustn't on paper.
  const load = await enter(page, 12, 7);
  await page.evaluate(`document.querySelector(".groups li").dispatchEvent(new PointerEvent("pointerenter"))`);
  if (!(await page.evaluate(`!!document.querySelector(".faded")`))) throw Error("nothing has faded");
  await new Promise((go) => setTimeout(go, 300));
  await expectOnPaper(page, `${load}, with a group picked out`, await runsOnScreen(page));
});
