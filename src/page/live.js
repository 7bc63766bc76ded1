// Adds new headlines to the top of the table. The server sends them as rows of escaped HTML.
const connection = document.getElementById("connection");
const { filter } = document.getElementById("headlines").dataset; // the start of a query
const maxRows = 10000; // The largest batch fits.
const trouble = "Reconnecting. If this lasts, reload the page.";

// `replaceSection` may replace the page's other elements, so they're looked up at each use.
const byId = (id) => document.getElementById(id);

function addRows(html) {
  const rows = byId("rows");
  rows.insertAdjacentHTML("afterbegin", html);
  byId("empty")?.remove();
  const excess = rows.childElementCount - maxRows;
  if (excess <= 0) return;
  for (let i = 0; i < excess; i++) rows.lastElementChild.remove();
  byId("older").href = `/?${filter}before=${rows.lastElementChild.id}`;
  byId("older").hidden = false;
}

// Takes a section of the watchlist's view from a new copy. A reload would lose what's being typed,
// and if it failed there'd be no script left to try again.
function replaceSection(id, html) {
  const fresh = new DOMParser().parseFromString(html, "text/html").getElementById(id);
  if (!fresh) throw new Error("nobody is signed in");
  byId(id).replaceWith(fresh);
}

async function get(path) {
  // A reply that never came would hold up every later catch-up.
  const reply = await fetch(path, { signal: AbortSignal.timeout(60000) });
  if (!reply.ok) throw new Error("the server answered " + reply.status);
  return { status: reply.status, html: await reply.text() };
}

async function catchUpRows() {
  for (;;) {
    const after = byId("rows").firstElementChild?.id ?? "";
    const { version } = byId("headlines").dataset;
    const { status, html } = await get(`/rows?${filter}after=${after}&version=${version}`);
    if (status === 204) return;
    if (status === 205) replaceSection("headlines", (await get(`/?${filter}`)).html);
    else addRows(html);
  }
}

async function catchUpPanel() {
  const { status, html } = await get(`/panel?version=${byId("watched").dataset.version}`);
  if (status !== 204) replaceSection("watched", html);
}

// Keeps one section of the page up to date.
class Updater {
  hasFailed = false;
  #isQueued = false;
  #queue = Promise.resolve();

  constructor(catchUp) {
    this.catchUp = catchUp;
  }

  // Each catch-up waits for the one before it, or both would add the same rows. One that has yet to
  // start will do for any number of changes.
  update() {
    if (this.#isQueued) return;
    this.#isQueued = true;
    this.#queue = this.#queue.then(() => this.#keepTrying());
  }

  async #keepTrying() {
    this.#isQueued = false;
    for (;;) {
      this.hasFailed = await this.catchUp().then(() => false, () => true);
      showStatus();
      if (!this.hasFailed) return;
      await new Promise((resolve) => setTimeout(resolve, 3000));
    }
  }
}

// The panel changes with the symbol list, and the rows with the feeds. Neither waits for the other,
// since either may change faster than it can be fetched.
const updaters = [new Updater(catchUpRows)];
if (byId("watched")) updaters.push(new Updater(catchUpPanel));

function update() {
  for (const updater of updaters) updater.update();
}

// How the browser's stream is doing.
let streamStatus = "";

function showStatus() {
  const status = updaters.some((updater) => updater.hasFailed) ? trouble : streamStatus;
  if (connection.textContent !== status) connection.textContent = status;
}

// Holds one step at most, so setting it cancels the last.
class Timer {
  set(step, delay) {
    this.clear();
    this.id = setTimeout(step, delay);
  }

  clear() {
    clearTimeout(this.id);
  }
}

// The latest stream, and the timer that will replace it.
let events;
const streamTimer = new Timer();

// The server sends "changed" on connecting too, so starting again makes up for anything missed.
function listen() {
  events = new EventSource("/events");
  events.onerror = startAgain;
  events.addEventListener("changed", () => {
    update();
    announce({ hasChanged: true });
  });

  // A script can't see the server's pings, so a dead stream looks like a quiet one. None is kept long.
  streamTimer.set(startAgain, 30000);
  events.onopen = () => {
    report("Live");
    streamTimer.set(renew, 30000);
  };
}

function renew() {
  events.close();
  listen();
}

function startAgain() {
  events.close();
  report(trouble);
  streamTimer.set(listen, 3000);
}

function report(status) {
  streamStatus = status;
  showStatus();
  announce();
}

// Over HTTP/1.1 a browser's tabs share six connections, and a stream keeps one busy. So only the
// leader has a stream, and it tells the other tabs when to ask for rows. A tab in view leads until
// it hears from one of lower rank. Web Locks could choose the leader, but they need HTTPS.
const tabs = new BroadcastChannel("headlines");
const rank = Math.random();
let isLeader = false;

// A leader's next heartbeat, or the time when a follower gives up waiting for one.
const leaderTimer = new Timer();

function announce(news) {
  tabs.postMessage({ rank, streamStatus, ...news });
}

function lead() {
  if (isLeader || document.hidden) return;
  isLeader = true;
  listen();
  heartbeat();
}

function heartbeat() {
  announce();
  leaderTimer.set(heartbeat, 1000);
}

function stepDown() {
  isLeader = false;
  events?.close();
  streamTimer.clear();
  leaderTimer.clear();
}

tabs.onmessage = ({ data }) => {
  if (document.hidden) return;
  if (data.isLeaving) return lead();
  if (isLeader && rank < data.rank) {
    // A stream only tells of one person's watchlist, and a new tab may mean that another has signed in.
    if (data.isNew) renew();
    return announce();
  }

  // A leader that gives way may not have had its own stream's latest event.
  if (data.hasChanged || isLeader) update();
  stepDown();
  streamStatus = data.streamStatus;
  showStatus();
  leaderTimer.set(lead, 2500);
};

// A tab that's out of view may be frozen, so it takes no part. Closing a tab hides it first.
document.addEventListener("visibilitychange", () => {
  if (!document.hidden) return lead();
  if (isLeader) announce({ isLeaving: true });
  stepDown();
  streamStatus = "";
  showStatus();
});

lead();
if (isLeader) announce({ isNew: true });
