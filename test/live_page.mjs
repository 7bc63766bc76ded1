// Checks that an open page gets every new headline once and in order, whatever its network does.
// live_page.sh starts this in an empty folder, with the server's path in PROGRAM.
import assert from "node:assert/strict";
import { setTimeout as sleep } from "node:timers/promises";
import { isDeepStrictEqual } from "node:util";
import { openTab, scene, until } from "./scene.mjs";
import {
  addSymbol, get, killServer, removeSymbol, setSymbols, signInAsAnn, startServer, stored, symbol, upload, uploadLines,
  watch,
} from "./server.mjs";
import { Browser, rowsIn } from "./tab.mjs";

// The scenes below have one tab.

// Waits for the tab to settle, and expects it to show what it opened with and all that came since.
async function expectUpToDate(tab) {
  await until("the page is live, and has the newest headline", () => {
    const isIdle = tab.requestsOpen === 0 && tab.faults.length === 0;
    const hasNewest = stored.length === 0 || tab.headlines().includes(stored.at(-1));
    return isIdle && hasNewest && tab.connection.textContent === "Live";
  });

  assert.deepEqual(tab.headlines(), stored.slice(tab.firstShown).slice(-10_000));
  assert.equal(tab.streams.size, 1);
}

// Keeps the next reply from the script, after the server has sent it. Returns what lets it go.
async function holdNextReply(tab) {
  let release;
  tab.faults.push(() => new Promise((resolve) => (release = resolve)));
  await upload(2);
  await until("the script asks for rows", () => release);
  return release;
}

async function uploadAndBeTold(tab, count) {
  const before = tab.eventCount;
  await upload(count);
  await until("the page is told", () => tab.eventCount > before);
}

// Whatever happens to the tab, it has to go on following the feeds.
const oneTab = {
  speed: 100,
  async before([tab]) {
    await until("the page has been told to catch up", () => tab.eventCount > 0);
    await expectUpToDate(tab);
  },
  async after([tab]) {
    await expectUpToDate(tab);
    await upload(1);
    await expectUpToDate(tab);
  },
};

await scene("an empty page gets a batch that takes three replies", { ...oneTab, history: 0 }, () => upload(450));
await scene("a batch is stored before the script starts", { ...oneTab, whileLoading: () => upload(3) }, () => {});

await scene("a batch is stored while rows are on their way", oneTab, async ([tab]) => {
  const release = await holdNextReply(tab);
  await uploadAndBeTold(tab, 2);
  release();
});

await scene("a batch is stored while a reply that says there's no more is on its way", oneTab, async ([tab]) => {
  tab.faults.push(() => {});
  const release = await holdNextReply(tab);
  await uploadAndBeTold(tab, 2);
  release();
});

await scene("the stream reconnects while rows are on their way", oneTab, async ([tab]) => {
  const release = await holdNextReply(tab);
  const before = tab.eventCount;
  for (const stream of tab.streams) stream.cut();
  await until("it has reconnected", () => tab.eventCount > before);
  release();
});

const badReplies = {
  "is lost": () => Promise.reject(new TypeError("the network is down")),
  "is a gateway's error page": () => new Response('<tr id="x"><td class="headline">Sorry</td></tr>', { status: 502 }),
  "is cut short": () => new Response(new ReadableStream({ start: (body) => body.error(new TypeError()) })),
};

for (const [what, fault] of Object.entries(badReplies)) {
  await scene(`a reply in the middle of a batch ${what}, twice`, oneTab, async ([tab]) => {
    tab.faults.push(() => {}, fault, fault);
    await upload(450);
  });
}

function neverReply(_, options) {
  return new Promise((_, reject) => options?.signal?.addEventListener("abort", reject));
}

await scene("a reply never comes", oneTab, async ([tab]) => {
  tab.faults.push(neverReply);
  await upload(2);
  await until("the script asks for rows", () => tab.faults.length === 0);
  tab.passMinute();
});

await scene("the stream goes silent without closing", oneTab, async ([tab]) => {
  for (const stream of tab.streams) stream.silence();
  await upload(2);
  tab.passMinute();
});

// These are all the things that the script waits for. None may hold it up for over a minute.
const stalls = {
  "a stream that never opens": (tab) => (tab.nextStall = "before opening"),
  "a stream that only opens": (tab) => (tab.nextStall = "after opening"),
  "a reply that never comes": (tab) => tab.faults.push(neverReply),
};

for (const first of Object.keys(stalls)) {
  for (const second of Object.keys(stalls)) {
    await scene(`a silent stream is followed by ${first}, and then by ${second}`, oneTab, async ([tab]) => {
      for (const stream of tab.streams) stream.silence();
      await upload(2);
      for (const stall of [first, second]) {
        stalls[stall](tab);
        tab.passMinute();
        await until(`the script meets ${stall}`, () => !tab.nextStall && tab.faults.length === 0);
      }

      tab.passMinute();
    });
  }
}

await scene("a page says that it's live while it's quiet, but not once it can't connect", oneTab, async ([tab]) => {
  tab.nextStall = "before opening";
  tab.passMinute();
  await until("the script tries the connection", () => !tab.nextStall);
  assert.equal(tab.connection.textContent, "Live");
  tab.passMinute();
  assert.match(tab.connection.textContent, /^Reconnecting/);
});

await scene("a page says so if a request fails after its stream was replaced", oneTab, async ([tab]) => {
  let fail;
  tab.faults.push(() => new Promise((_, reject) => (fail = reject)));
  await upload(2);
  await until("the script asks for rows", () => fail);
  const before = tab.eventCount;
  tab.passMinute();
  await until("it has a new stream", () => tab.eventCount > before);
  fail(new TypeError("the network is down"));
  await sleep(0);
  assert.match(tab.connection.textContent, /^Reconnecting/);
});

await scene("the server is killed while rows are on their way", oneTab, async ([tab]) => {
  const release = await holdNextReply(tab);
  await killServer();
  await until("the page says so", () => tab.connection.textContent.startsWith("Reconnecting"));
  release();
  await sleep(200);
  assert.ok(tab.streams.size <= 1);
  await startServer();
  await upload(3);
});

await scene("a full page drops its oldest rows, and links to them", { ...oneTab, history: 0 }, async ([tab]) => {
  assert.equal(tab.page.headlines.older.hidden, true);
  await upload(10_000);
  await expectUpToDate(tab);
  for (const count of [1, 250]) {
    await upload(count);
    await expectUpToDate(tab);
    const older = rowsIn(await (await get(tab.page.headlines.older.href)).text());
    assert.equal(older[0].headline, stored.at(-10_001));
    assert.equal(tab.page.headlines.older.hidden, false);
  }
});

// The scenes below have many tabs in one browser.

function inView(tabs) {
  return tabs.filter((tab) => !tab.document.hidden);
}

// Expects each tab in view to be live and up to date in time, with each headline once and in order.
async function expectShownWithin(ms, tabs) {
  const isLive = (tab) => tab.requestsOpen === 0 && tab.connection.textContent === "Live";
  const isReady = (tab) => isLive(tab) && tab.headlines().includes(stored.at(-1));
  await until("each tab is live, and has the newest headline", () => inView(tabs).every(isReady), ms);
  for (const tab of inView(tabs)) assert.deepEqual(tab.headlines(), stored.slice(tab.firstShown).slice(-10_000));
}

function manyTabs(copies, speed = 1) {
  return { copies, speed, before: (tabs) => upload(1).then(() => expectShownWithin(3_000, tabs)) };
}

await scene("twelve tabs share six connections, and the first is closed", manyTabs(12), async (tabs) => {
  tabs.shift().close();
  await upload(1);
  await expectShownWithin(5_000, tabs);
});

for (const count of [1, 5]) {
  await scene(`news reaches ${count} in view with no pause`, manyTabs(count, 0.001), async (tabs) => {
    const { browser } = tabs[0];
    while (tabs.length < 30) tabs.push(await openTab(browser, { hidden: true }));
    await upload(1);
    await expectShownWithin(3_000, tabs);
  });
}

await scene("every tab says so while the server is down", manyTabs(12), async (tabs) => {
  await killServer();
  await until("they say so", () => tabs.every((tab) => tab.connection.textContent.startsWith("Reconnecting")));
  await startServer();
  await upload(3);
  await expectShownWithin(5_000, tabs);
});

await scene("every tab loses a reply, and then every stream goes silent", manyTabs(12), async (tabs) => {
  for (const tab of tabs) tab.faults.push(badReplies["is lost"]);
  await upload(2);
  await until("they say so", () => tabs.every((tab) => tab.connection.textContent.startsWith("Reconnecting")));
  await expectShownWithin(5_000, tabs);

  for (const tab of tabs) for (const stream of tab.streams) stream.silence();
  await upload(2);
  for (const tab of tabs) tab.passMinute();
  await expectShownWithin(3_000, tabs);
});

await scene("forty tabs get a batch that takes three replies", manyTabs(40), async (tabs) => {
  await upload(450);
  await expectShownWithin(30_000, tabs);
});

await scene("twelve tabs get the largest batch", manyTabs(12), async (tabs) => {
  await upload(10_000);
  await expectShownWithin(30_000, tabs);
});

// Returns a function that draws a number below its limit, with the same draws in every run.
function seededRandom() {
  let seed = 1;
  return (limit) => (seed = (seed * 48_271) % 2_147_483_647) % limit;
}

await scene("tabs are opened, hidden, shown and closed, or crash", manyTabs(12), async (tabs) => {
  const { browser } = tabs[0];
  const below = seededRandom();
  const remove = (tab) => tabs.splice(tabs.indexOf(tab), 1)[0];

  // Each returns how long the tabs in view may then take to show a new headline.
  const actions = [
    async () => (tabs.push(await openTab(browser, { hidden: true })), 3_000),
    (tab) => (tab.setHidden(true), 3_000),
    () => (tabs.find((tab) => tab.document.hidden)?.setHidden(false), 3_000),
    (tab) => (remove(tab).close(), 5_000),
    (tab) => (remove(tab).crash(), 5_000),
  ];

  for (let step = 0; step < 80; step++) {
    const wanted = 1 + below(12);
    while (inView(tabs).length < wanted) tabs.push(await openTab(browser));

    // The others may depend on a tab that has a stream, so one of those is often chosen.
    const streaming = tabs.find((tab) => tab.streams.size > 0);
    const anyTab = tabs[below(tabs.length)];
    const tab = below(3) === 0 ? streaming ?? anyTab : anyTab;
    const limit = await actions[below(actions.length)](tab);
    await upload(1 + below(3));
    await expectShownWithin(limit, tabs);
  }

  for (const tab of tabs) tab.setHidden(false);
  await expectShownWithin(30_000, tabs);
});

// The scenes below have filtered views.

// Each company's security is its name in capitals.
async function listCompanies(...names) {
  await setSymbols(names.map((name) => symbol(name, name.toUpperCase())));
}

function storiesAbout(...names) {
  return stored.filter((headline) => names.some((name) => headline.includes(name)));
}

// Expects each of the tabs to come to show just these headlines, which are given oldest first.
async function expectHeadlinesWithin(ms, tabs, headlines) {
  const isReady = (tab) => tab.requestsOpen === 0 && isDeepStrictEqual(tab.headlines(), headlines);
  await until("each tab has its view's headlines", () => tabs.every(isReady), ms);
  for (const tab of tabs) assert.equal(tab.page.headlines.empty !== null, headlines.length === 0);
}

// There are twelve tabs in all.
function viewsOf(paths, given = () => {}) {
  return { paths, given, copies: 12 / paths.length };
}

async function watchingFord() {
  await listCompanies("Apple", "Ford", "Nokia");
  await watch("FORD");
  await uploadLines(["Apple rises", "Ford and Apple slip", "Ford gains"]);
}

// Nokia has more headlines than a view opens with.
async function watchingFordWithNokiaNews() {
  await watchingFord();
  await upload(250, "Nokia ");
}

async function watchingNokia() {
  await watchingFordWithNokiaNews();
  await watch("NOKIA");
}

const mixedViews = viewsOf(["/", "/?security=APPLE", "/?watchlist=true"], watchingFord);
const nokiaWatchlists = viewsOf(["/?watchlist=true"], watchingNokia);

await scene("a view says that it has no headlines, until one comes", viewsOf(["/?security=TESLA"]), async (tabs) => {
  await upload(1, "Tesla ");
  await expectHeadlinesWithin(3_000, tabs, []);
  await listCompanies("Tesla");
  await uploadLines(["Tesla slides"]);
  await expectHeadlinesWithin(3_000, tabs, ["Tesla slides"]);
});

await scene("each of twelve tabs gets just its view's headlines", mixedViews, async (all, apple, watchlist) => {
  await uploadLines([...Array(500).fill("Markets are quiet"), "Ford and Apple sign"]);
  await Promise.all([
    expectShownWithin(3_000, all),
    expectHeadlinesWithin(3_000, apple, storiesAbout("Apple")),
    expectHeadlinesWithin(3_000, watchlist, storiesAbout("Ford")),
  ]);
});

// Gives the fault the tab's next reply from a path that begins like this.
function faultAt(tab, start, fault) {
  tab.faults.push((reply, options, path) => (path.startsWith(start) ? fault(reply, options) : faultAt(tab, start, fault)));
}

await scene("filtered views catch up after a lost reply and a crash", mixedViews, async (all, apple, watchlist) => {
  for (const tab of [...apple, ...watchlist]) faultAt(tab, "/rows?", badReplies["is lost"]);
  await upload(2, "Ford ");
  await until("each has lost its reply", () => [...apple, ...watchlist].every((tab) => tab.faults.length === 0));
  await killServer();
  await startServer();
  await upload(3, "Apple ");
  await Promise.all([
    expectShownWithin(5_000, all),
    expectHeadlinesWithin(5_000, apple, storiesAbout("Apple")),
    expectHeadlinesWithin(5_000, watchlist, storiesAbout("Ford")),
  ]);
});

const nokiaViews = viewsOf(["/?security=NOKIA"], () => listCompanies("Nokia"));

await scene("a full view's link to its older headlines keeps its filter", nokiaViews, async (tabs) => {
  await uploadLines(["Nokia first", "Markets are quiet"]);
  await upload(10_000, "Nokia ");
  await expectHeadlinesWithin(30_000, tabs, storiesAbout("Nokia").slice(1));
  const older = rowsIn(await (await get(tabs[0].page.headlines.older.href)).text());
  assert.deepEqual(older.map((row) => row.headline), ["Nokia first"]);
});

// Expects each tab to come to name these securities, and show these headlines.
async function expectWatching(tabs, securities, headlines, ms = 3_000) {
  const isNamed = (tab) => isDeepStrictEqual(tab.watched(), securities);
  await Promise.all([
    until(`each tab names ${securities}`, () => tabs.every(isNamed), ms),
    expectHeadlinesWithin(ms, tabs, headlines),
  ]);
}

// Sends one of a tab's forms. As in a browser, the page that it leads to takes that tab's place.
async function submit(tabs, action, security) {
  const { browser } = tabs[0];
  tabs[0].close();
  const options = { method: "POST", body: new URLSearchParams({ security }) };
  tabs[0] = await browser.load(`/watchlist/${action}`, options);
  await tabs[0].runScript();
}

const withNokiaNews = { ...mixedViews, given: watchingFordWithNokiaNews };

await scene("one tab's changes to the watchlist reach the others", withNokiaNews, async (all, apple, watchlist) => {
  await submit(watchlist, "add", "APPLE");
  await expectWatching(watchlist, ["APPLE", "FORD"], storiesAbout("Apple", "Ford"));
  await submit(watchlist, "remove", "FORD");
  await expectWatching(watchlist, ["APPLE"], storiesAbout("Apple"));

  // The page that explains a refusal is live too.
  await submit(watchlist, "add", " FORD");
  assert.match(watchlist[0].page.watched.html, /wasn.+t added/);
  await watch();
  await expectWatching(watchlist, [], []);
  assert.doesNotMatch(watchlist[0].page.watched.html, /wasn.+t added/);

  await watch("NOKIA");
  await expectWatching(watchlist, ["NOKIA"], storiesAbout("Nokia").slice(-200));
  for (const tab of watchlist) assert.equal(tab.page.headlines.older.hidden, false);
  await expectShownWithin(3_000, all);
  await expectHeadlinesWithin(3_000, apple, storiesAbout("Apple"));
});

await scene("a change to the symbols moves the marks, and drops no rows", nokiaWatchlists, async (tabs) => {
  await upload(5, "Nokia ");
  await listCompanies("Apple", "Ford");
  await expectWatching(tabs, ["NOKIA?"], storiesAbout("Nokia").slice(-205));
});

await scene("a change to the watchlist isn't missed by a tab that's held up", nokiaWatchlists, async (tabs) => {
  const [hidden, slow, unlucky, ...others] = tabs;
  const held = [];
  hidden.setHidden(true);
  await sleep(200);

  // One gets its new page after the watchlist has changed again, and another its new panel. Two more
  // lose theirs.
  const [slowPanel, unluckyPanel] = others.splice(0, 2);
  const hold = () => new Promise((resolve) => held.push(resolve));
  faultAt(slow, "/?", hold);
  faultAt(slowPanel, "/panel?", hold);
  faultAt(unlucky, "/?", badReplies["is lost"]);
  faultAt(unluckyPanel, "/panel?", badReplies["is lost"]);
  await watch("FORD");
  await until("the scripts ask for a new page and a new panel", () => held.length === 2);
  await watch("APPLE");
  await upload(2, "Apple ");
  await expectWatching(others, ["APPLE"], storiesAbout("Apple"));

  for (const release of held) release();
  hidden.setHidden(false);
  await expectWatching([hidden, slow, slowPanel], ["APPLE"], storiesAbout("Apple"));
  await expectWatching([unlucky, unluckyPanel], ["APPLE"], storiesAbout("Apple"), 5_000);
});

await scene("someone else signs in while the last person's tabs are open", viewsOf(["/"], watchingFord), async (tabs) => {
  await until("one tab leads", () => tabs.filter((tab) => tab.streams.size > 0).length === 1);
  await signInAsAnn();
  tabs.push(await openTab(tabs[0].browser, { path: "/?watchlist=true" }));
  await sleep(500);
  await watch("FORD");
  await expectWatching(tabs.slice(-1), ["FORD"], storiesAbout("Ford"));
});

// In the scenes below the desk edits its list, which begins with Ford and 4,999 other symbols. Ann has
// a tab of each view, and her requests each take 30 ms longer.
const deskEditing = {
  paths: ["/", "/?security=F", "/?watchlist=true"],
  latency: 30,
  async given() {
    await setSymbols([symbol("Ford", "F"), ...Array.from({ length: 4_999 }, (_, i) => symbol(`Other${i}`, `O${i}`))]);
    await uploadLines(["Ford gains"]);
    await signInAsAnn();
    await watch("F", "GM");
  },
};

// Calls `step` again and again, with a pause after each call, for as long as `work` takes.
async function repeatDuring(step, pause, work) {
  let isDone = false;
  async function repeat() {
    for (let i = 0; !isDone; i++) await step(i).then(() => sleep(pause));
  }

  await Promise.all([repeat(), work().finally(() => (isDone = true))]);
}

// Expects a new headline to be added to each tab within 3 seconds, with no other change to its rows.
async function expectNewsToReach(tabs) {
  const expected = tabs.map((tab) => [...tab.headlines(), "Ford recalls trucks"]);
  await uploadLines(["Ford recalls trucks"]);
  await until("each tab has the headline", () => isDeepStrictEqual(tabs.map((tab) => tab.headlines()), expected), 3_000);
}

async function expectMarksOfReload(tab) {
  const marks = (await new Browser(get, 1).load("/?watchlist=true")).watched();
  await until(`the tab names ${marks}`, () => isDeepStrictEqual(tab.watched(), marks), 3_000);
}

const edits = {
  "adds symbols": (i) => addSymbol(`N${i}`, `N${i}`),
  "removes symbols": (i) => removeSymbol(`Other${i}`),
  "adds names for a watched security": (i) => addSymbol(`Ford${i}`, "F"),
  "adds and removes a watched security": (i) => (i % 2 === 0 ? addSymbol("GM", "GM") : removeSymbol("GM")),
};

for (const [what, edit] of Object.entries(edits)) {
  await scene(`a headline reaches each view while the desk ${what}`, deskEditing, async (...views) => {
    const tabs = views.flat();
    await repeatDuring(edit, 20, () => sleep(1_000).then(() => expectNewsToReach(tabs)));
    await expectMarksOfReload(tabs[2]);
  });
}

// A tab needs nothing but `/rows` for its headlines, so what becomes of its other requests can't matter.
await scene("no mix of changes to the list, and of trouble with the marks, holds a headline back", deskEditing, async (...views) => {
  const tabs = views.flat();
  const below = seededRandom();
  const changes = [
    (i) => addSymbol(`N${i}`, ["F", "GM", "N"][below(3)]),
    () => addSymbol("GM", "GM").then(() => removeSymbol("GM")),
    () => setSymbols([symbol("Ford", "F")]),
  ];

  const { browser } = tabs[0];
  const troubles = [() => {}, () => sleep(500), badReplies["is lost"], (options) => neverReply(null, options)];
  for (const trouble of troubles) {
    const latency = below(100);
    browser.get = async (path, options) => {
      await sleep(latency);
      if (!/^\/(rows|events)/.test(path)) await trouble(options);
      return get(path, options);
    };

    await repeatDuring((i) => changes[below(changes.length)](i), below(30), async () => {
      for (let i = 0; i < 3; i++) await sleep(200 + below(200)).then(() => expectNewsToReach(tabs));
    });
  }

  browser.get = get;
  tabs[2].passMinute();
  await addSymbol("GM", "GM");
  await expectWatching([tabs[2]], ["F", "GM"], tabs[2].headlines(), 5_000);
});

await scene("the marks follow the list while headlines keep coming", deskEditing, async (_all, _ford, [watchlist]) => {
  await repeatDuring(() => upload(1, "Ford "), 0, async () => {
    for (const change of [() => addSymbol("GM", "GM"), () => removeSymbol("GM")]) {
      await sleep(200).then(change);
      await expectMarksOfReload(watchlist);
    }
  });
});

process.exit(0);
