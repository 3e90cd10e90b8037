#!/usr/bin/env node
// Prints the built page to PDF, since a page test's print styles aren't split into sheets of paper.
import { withPage } from "./support/chromium.mjs";
import { legibleSheets } from "./support/pdf.mjs";

const papers = {
  A4: { paperWidth: 8.27, paperHeight: 11.69 },
  Letter: { paperWidth: 8.5, paperHeight: 11 },
};

// A long line wraps at a space, and that space isn't printed.
const unspaced = (text) => text.replace(/\s/g, "");

async function expectOnPaper(page, load, lines) {
  for (const [name, paper] of Object.entries(papers)) {
    const { data } = await page.send("Page.printToPDF", paper);
    const printed = unspaced(legibleSheets(Buffer.from(data, "base64")).join(""));
    let from = 0;
    for (const line of lines) {
      const at = printed.indexOf(unspaced(line), from);
      if (at >= 0) {
        from = at + unspaced(line).length;
      } else {
        console.error(`${load}, on ${name}: can't read "${line}"`);
        process.exitCode = 1;
      }
    }
  }
}

async function enter(page, holes, samples) {
  await page.type("Holes in the rotor", `${holes}`);
  await page.type("Sample tubes", `${samples}`);
  return `${samples} tubes in ${holes} holes`;
}

await withPage(process.env.SITE, async (page) => {
  for (const pairs of [24, 30]) {
    const lines = Array.from({ length: pairs }, (_, at) => {
      const [hole, opposite] = [at + 1, at + 1 + pairs];
      return `Pair: S${hole} in hole ${hole}, ${hole < pairs ? `S${opposite}` : "dummy"} in hole ${opposite}`;
    });

    await expectOnPaper(page, await enter(page, 2 * pairs, 2 * pairs - 1), lines);
  }
});
