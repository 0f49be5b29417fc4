#!/usr/bin/env node
// Making room saves the open scene. A page test's storage is full or not, whatever is in it, but
// here it's the removal that makes the room.
import { withPage } from "./chromium.mjs";

function fillStorage() {
  for (let size = 2 ** 23; size >= 1; size /= 2) {
    try {
      localStorage.setItem("filler", (localStorage.getItem("filler") ?? "") + "x".repeat(size));
    } catch {
      // That was too much, so half as much is next.
    }
  }
}

function expectScene(tab, what, wanted) {
  return tab.expect(what, wanted, () => ({
    shots: document.querySelectorAll(".opener").length,
    isUnsaved: document.querySelector(".masthead").innerText.includes("Not saved"),
  }));
}

async function addShots(tab, count) {
  for (let added = 0; added < count; added++) await tab.press("Add a shot");
}

async function removeLatestEntry(tab) {
  await tab.press("Earlier scenes");
  await tab.press("Remove ", ".entry");
  await tab.press("Remove", "dialog");
  await tab.expect("dialogs", 0, () => document.querySelectorAll("dialog[open]").length);
}

await withPage(async (tab) => {
  for (const added of [9, 1]) {
    await addShots(tab, added);
    await tab.press("Start over");
  }

  await tab.run(fillStorage);
  await expectScene(tab, "With nothing changed", { shots: 1, isUnsaved: false });
  await addShots(tab, 7);
  await expectScene(tab, "With no room", { shots: 8, isUnsaved: true });
  await removeLatestEntry(tab);
  await expectScene(tab, "With room for two shots more", { shots: 8, isUnsaved: true });
  await removeLatestEntry(tab);
  await expectScene(tab, "With room for all", { shots: 8, isUnsaved: false });
  await tab.load();
  await expectScene(tab, "After a reload", { shots: 8, isUnsaved: false });
});
