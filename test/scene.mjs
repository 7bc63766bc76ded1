// Runs one of the page's scenes, on a server and a browser of its own.
import assert from "node:assert/strict";
import { setTimeout as sleep } from "node:timers/promises";
import { get, killServer, startAfresh, stored, upload } from "./server.mjs";
import { Browser } from "./tab.mjs";

export async function until(what, isSo, ms = 30_000) {
  for (const deadline = Date.now() + ms; !isSo(); await sleep(5)) {
    assert.ok(Date.now() < deadline, `gave up waiting until ${what}`);
  }
}

// Opens a tab and runs its script. If it shows every headline, it begins with `stored[tab.firstShown]`.
export async function openTab(browser, { path = "/", hidden = false, whileLoading } = {}) {
  let tab;
  const firstShown = Math.max(stored.length - 200, 0);
  browser.load(path).then(async (loaded) => {
    loaded.firstShown = firstShown;
    loaded.setHidden(hidden);
    await whileLoading?.();
    await loaded.runScript();
    tab = loaded;
  });

  await until("a new tab has loaded", () => tab, 3_000);
  return tab;
}

const usualSetting = {
  history: 250, // how many untagged headlines are stored first
  given: () => {}, // stores whatever else the scene needs
  paths: ["/"],
  copies: 1, // how many tabs are opened on each path
  speed: 1, // how much faster the script's short pauses pass
  latency: 0, // the milliseconds that are added to each of the browser's requests
  whileLoading: () => {}, // comes after a tab has its page, and before its script runs
  before: () => {}, // These come just before and after the steps, and are given the same tabs.
  after: () => {},
};

// `steps` is given a list of tabs for each path, once they're all live.
export async function scene(title, setting, steps) {
  const { history, given, paths, copies, speed, latency, whileLoading, before, after } = { ...usualSetting, ...setting };
  console.log(title);
  await startAfresh();
  if (history > 0) await upload(history);
  await given();

  const slowGet = (path, options) => sleep(latency).then(() => get(path, options));
  const browser = new Browser(latency > 0 ? slowGet : get, speed);
  const open = (path) => Promise.all(Array.from({ length: copies }, () => openTab(browser, { path, whileLoading })));
  const views = await Promise.all(paths.map(open));
  await until("each tab is live", () => views.flat().every((tab) => tab.connection.textContent === "Live"), 3_000);

  for (const part of [before, steps, after]) await part(...views);
  for (const tab of views.flat()) tab.crash();
  await killServer();
}
