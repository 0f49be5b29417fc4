#!/usr/bin/env node
// A still stays as it was opened, whatever then happens to its file.
import fs from "node:fs";
import { crc32, deflateSync } from "node:zlib";
import { withPage } from "./chromium.mjs";

const red = [255, 0, 0];
const blue = [0, 0, 255];

function chunk(type, data) {
  const bytes = Buffer.concat([Buffer.alloc(4), Buffer.from(type), data, Buffer.alloc(4)]);
  bytes.writeUInt32BE(data.length);
  bytes.writeUInt32BE(crc32(bytes.subarray(4, -4)), bytes.length - 4);
  return bytes;
}

// A picture of 64 × 32, all in one color.
function png(color) {
  const row = [0, ...Array(64).fill(color).flat()];
  return Buffer.concat([
    Buffer.from("\x89PNG\r\n\x1a\n", "latin1"),
    chunk("IHDR", Buffer.from([0, 0, 0, 64, 0, 0, 0, 32, 8, 2, 0, 0, 0])),
    chunk("IDAT", deflateSync(Buffer.from(Array(32).fill(row).flat()))),
    chunk("IEND", Buffer.alloc(0)),
  ]);
}

async function choose(tab, file) {
  const expression = "document.querySelector('input[type=file]')";
  const { result } = await tab.send("Runtime.evaluate", { expression });
  await tab.send("DOM.setFileInputFiles", { objectId: result.objectId, files: [file] });
}

async function drop(tab, file) {
  const data = { items: [], files: [file], dragOperationsMask: 1 };
  for (const type of ["dragEnter", "dragOver", "drop"]) {
    await tab.send("Input.dispatchDragEvent", { type, x: 500, y: 300, data });
  }
}

function expectNoStill(tab) {
  return tab.expect("stills", 0, () => document.querySelectorAll("img.footage").length);
}

// The picture has this color, and so does each version's preview.
function expectColor(tab, what, color, versions = 3) {
  return tab.expect(what, Array(1 + versions).fill(color), () =>
    [...document.querySelectorAll("img.footage")].map((picture) => {
      if (!picture.complete || picture.naturalWidth === 0) return "blank";
      const pen = new OffscreenCanvas(1, 1).getContext("2d");
      pen.drawImage(picture, 0, 0);
      return [...pen.getImageData(0, 0, 1, 1).data.subarray(0, 3)];
    }),
  );
}

// Two frames are exported under one name, and then the file is deleted.
await withPage(async (tab, folder) => {
  const file = `${folder}/still.png`;
  fs.writeFileSync(file, png(red));
  await choose(tab, file);
  await expectColor(tab, "Shot 1", red);
  await tab.press("Add a shot");
  fs.writeFileSync(file, png(blue));
  await choose(tab, file);
  await expectColor(tab, "Shot 2", blue);
  await tab.press("Shot 1");
  await expectColor(tab, "Shot 1, after its file was saved over", red);

  await tab.press("Shot 2");
  await tab.press("Remove the shot");
  await expectColor(tab, "Shot 1, after Shot 2 was removed", red);
  fs.rmSync(file);
  await tab.press("Undo");
  await expectColor(tab, "Shot 2, brought back after its file was deleted", blue);
  await tab.press("Add a version");
  await tab.press("Save");
  await expectColor(tab, "Shot 2, with a new version", blue, 4);
});

const fates = {
  "saved over": (file) => fs.writeFileSync(file, png(blue)),
  emptied: (file) => fs.truncateSync(file),
  touched: (file) => fs.utimesSync(file, 0, 0),
  renamed: (file) => fs.renameSync(file, `${file}.old`),
  deleted: (file) => fs.rmSync(file),
};

// Each way to open a still meets each fate of its file. Then each way to draw it afresh is tried.
await withPage(async (tab, folder) => {
  for (const open of [choose, drop]) {
    for (const [fate, befall] of Object.entries(fates)) {
      const what = `A still by "${open.name}", whose file was ${fate}`;
      const file = `${folder}/${open.name} ${fate}.png`;
      fs.writeFileSync(file, png(red));
      await open(tab, file);
      await expectColor(tab, what, red);
      befall(file);

      await tab.press("Remove Square");
      await tab.press("Undo");
      await expectColor(tab, `${what}, in a new preview`, red);
      for (const [away, back] of [["Add a shot", "Shot 1"], ["Start over", "Undo"]]) {
        await tab.press(away);
        await expectNoStill(tab);
        await tab.press(back);
        await expectColor(tab, `${what}, after "${away}" and "${back}"`, red);
      }

      await tab.press("Remove the still");
      await expectNoStill(tab);
    }
  }
});
