// Reads back the text of a PDF that Chromium printed. A PDF keeps text that's cut off or printed
// over, so this works out where each piece lands, and leaves those out.
import { inflateSync } from "node:zlib";

function objectIn(pdf, id) {
  const start = pdf.indexOf(`\n${id} 0 obj\n`);
  return pdf.slice(start, pdf.indexOf("\nendobj\n", start));
}

function streamIn(pdf, id) {
  const object = objectIn(pdf, id);
  return inflateSync(Buffer.from(object.slice(object.indexOf("stream\n") + 7), "latin1")).toString("latin1");
}

// The letters that each of a font's glyphs stands for, by its code.
function lettersOf(pdf, font) {
  const table = streamIn(pdf, objectIn(pdf, font).match(/\/ToUnicode (\d+)/)[1]);
  const letters = new Map();
  const rows = table.split("endcodespacerange")[1].matchAll(/^<(\w+)>(?: <(\w+)>)? <(\w+)>$/gm);
  for (const [, first, last = first, text] of rows) {
    const units = text.match(/..../g).map((unit) => parseInt(unit, 16));
    for (let code = parseInt(first, 16); code <= parseInt(last, 16); code++, units[0]++) {
      letters.set(code, String.fromCharCode(...units));
    }
  }

  return letters;
}

const moved = ([a, b, c, d, e, f], x, y) => [a * x + c * y + e, b * x + d * y + f];

function combined(outer, [a, b, c, d, e, f]) {
  const turn = [...outer.slice(0, 4), 0, 0];
  return [...moved(turn, a, b), ...moved(turn, c, d), ...moved(outer, e, f)];
}

function boxAround(points) {
  const [xs, ys] = [points.map(([x]) => x), points.map(([, y]) => y)];
  return { left: Math.min(...xs), right: Math.max(...xs), low: Math.min(...ys), high: Math.max(...ys) };
}

const holds = (outer, box) =>
  outer.left <= box.left && box.right <= outer.right && outer.low <= box.low && box.high <= outer.high;

const overlap = (a, b) => a.left < b.right && b.left < a.right && a.low < b.high && b.low < a.high;

// The pieces of text on one sheet that are wholly inside all that clips them.
function uncutPieces(commands, fonts) {
  const pieces = [], saved = [];
  let state = { matrix: [1, 0, 0, 1, 0, 0], clips: [] };
  let operands = [], path = [], piece, font, size, pen;
  for (const word of commands.split(/\s+/)) {
    const numbers = operands.map(Number);
    const [x, y, width, height] = numbers;
    switch (word) {
      case "q": saved.push(state); break;
      case "Q": state = saved.pop(); break;
      case "cm": state = { ...state, matrix: combined(state.matrix, numbers) }; break;
      case "re": path.push(moved(state.matrix, x, y), moved(state.matrix, x + width, y + height)); break;
      case "m": case "l": case "c": path.push(moved(state.matrix, ...numbers.slice(-2))); break;
      case "W": case "W*": state = { ...state, clips: [...state.clips, boxAround(path)] }; break;
      case "n": case "f": case "f*": case "S": path = []; break;
      case "BT": piece = { text: "", corners: [] }; break;
      case "Tf": [font, size] = [fonts.get(operands.at(-2)), numbers.at(-1)]; break;
      case "Tm": pen = combined(state.matrix, numbers); break;
      case "Td": pen = combined(pen, [1, 0, 0, 1, x, y]); break;
      case "Tj":
        for (const code of operands.at(-1).slice(1, -1).match(font.code)) {
          piece.text += font.letters.get(parseInt(code, 16));
        }

        // Letters reach about this far below and above their line, and none is much narrower.
        piece.corners.push(moved(pen, 0, -0.2 * size), moved(pen, 0.15 * size, 0.7 * size));
        break;
      case "ET": {
        const box = boxAround(piece.corners);
        if (state.clips.every((clip) => holds(clip, box))) pieces.push({ text: piece.text, box });
        break;
      }
      default: if (/^[-.\d/<]/.test(word)) { operands.push(word); continue; }
    }

    operands = [];
  }

  return pieces;
}

// Each sheet's legible text, in the order that it was drawn.
export function legibleSheets(bytes) {
  const pdf = bytes.toString("latin1");
  const fonts = new Map();
  for (const [, name, id] of pdf.matchAll(/(\/F\d+) (\d+) 0 R/g)) {
    const code = objectIn(pdf, id).includes("/Type3") ? /../g : /..../g;
    if (!fonts.has(name)) fonts.set(name, { letters: lettersOf(pdf, id), code });
  }

  return [...pdf.matchAll(/\/Contents (\d+) 0 R/g)].map(([, id]) => {
    const pieces = uncutPieces(streamIn(pdf, id), fonts);
    const isClear = (piece) => pieces.every((other) => other === piece || !overlap(piece.box, other.box));
    return pieces.filter(isClear).map((piece) => piece.text).join("");
  });
}
