// Reads just enough of a PDF from Chromium to tell where its words, rules and curves are. Each is a
// box, in points from its page's top left corner.
import { inflateSync } from "node:zlib";

export function readPages(bytes) {
  const objects = new Map(
    [...bytes.toString("latin1").matchAll(/(\d+) 0 obj(.*?)endobj/gs)].map((it) => [it[1], it[2]]),
  );
  const linked = (object, key) => objects.get(object.match(`/${key} \\[?(\\d+) 0 R`)[1]);
  const fontNamed = (name) => {
    const font = objects.get(name.replace("/F", ""));
    return { letters: lettersIn(unpack(linked(font, "ToUnicode"))), ...widthsIn(linked(font, "DescendantFonts")) };
  };

  return [...objects.values()]
    .filter((object) => /\/Type \/Page\n/.test(object))
    .map((page) => {
      const [width, height] = page.match(/\/MediaBox \[0 0 (\S+) (\S+)\]/).slice(1).map(Number);
      return { width, height, ...marksIn(unpack(linked(page, "Contents")), height, fontNamed) };
    });
}

function unpack(object) {
  return inflateSync(Buffer.from(object.match(/stream\n(.*)\nendstream/s)[1], "latin1")).toString("latin1");
}

// The letter that each of a font's glyphs stands for.
function lettersIn(map) {
  const letters = new Map();
  for (const row of map.split("endcodespacerange")[1].matchAll(/^<(\w+)> (?:<(\w+)> )?<(\w+)>$/gm)) {
    const [first, last, letter] = [row[1], row[2] ?? row[1], row[3].slice(0, 4)].map((it) => parseInt(it, 16));
    for (let glyph = first; glyph <= last; glyph++) letters.set(glyph, String.fromCharCode(letter + glyph - first));
  }

  return letters;
}

// The widths are given as "first [width width …]" or as "first last width".
function widthsIn(font) {
  const widths = new Map();
  const listed = font.match(/\/W \[(.*)\]/)?.[1] ?? "";
  for (const [, first, each, last, all] of listed.matchAll(/(\d+) (?:\[(.*?)\]|(\d+) (\S+))/g)) {
    const run = each?.split(" ") ?? Array(last - first + 1).fill(all);
    run.forEach((width, at) => widths.set(Number(first) + at, Number(width)));
  }

  return { widths, usualWidth: Number(font.match(/\/DW (\S+?)\b/)[1]) };
}

function marksIn(content, pageHeight, fontNamed) {
  const marks = { words: [], rules: [], curves: [] };
  const stack = [];
  let matrix = [1, 0, 0, 1, 0, 0];
  let font, size, pen, run, rectangle;

  function box(x, y, width, height) {
    const [a, b, c, d, e, f] = matrix;
    const corners = [[x, y], [x + width, y + height]];
    const xs = corners.map(([x, y]) => a * x + c * y + e);
    const ys = corners.map(([x, y]) => pageHeight - (b * x + d * y + f));
    return { left: Math.min(...xs), right: Math.max(...xs), top: Math.min(...ys), bottom: Math.max(...ys) };
  }

  let operands = [];
  for (const token of content.split(/\s+|>>/)) {
    if (!/^[A-Za-z]+\*?$/.test(token)) {
      operands.push(token);
      continue;
    }

    const numbers = operands.map(Number);
    if (token === "q") stack.push(matrix);
    if (token === "Q") matrix = stack.pop();
    if (token === "cm") matrix = multiply(numbers, matrix);
    if (token === "c") marks.curves.push(box(numbers[4], numbers[5], 0, 0));
    if (token === "f" && rectangle && rectangle.bottom - rectangle.top < 3) marks.rules.push(rectangle);
    rectangle = token === "re" ? box(...numbers) : null;

    if (token === "BT") run = null;
    if (token === "Tf") [font, size] = [fontNamed(operands[0]), numbers[1]];
    if (token === "Tm") pen = numbers.slice(4);
    if (token === "Td") pen = [pen[0] + numbers[0], pen[1] - numbers[1]];
    if (token === "Tj") {
      const glyphs = operands.at(-1).match(/\w{4}/g).map((it) => parseInt(it, 16));
      const width = glyphs.reduce((sum, it) => sum + (font.widths.get(it) ?? font.usualWidth), 0);

      // This is from the top of a capital to the foot of a "g".
      const piece = box(pen[0], pen[1] - 0.75 * size, (width * size) / 1000, 0.95 * size);
      if (!run) marks.words.push((run = { ...piece, text: "" }));
      run.text += glyphs.map((it) => font.letters.get(it)).join("");
      run.right = piece.right;
    }

    operands = [];
  }

  return marks;
}

function multiply([a, b, c, d, e, f], [A, B, C, D, E, F]) {
  return [a * A + b * C, a * B + b * D, c * A + d * C, c * B + d * D, e * A + f * C + E, e * B + f * D + F];
}
