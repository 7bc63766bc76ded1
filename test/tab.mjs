// Stands in for a browser and its tabs, with just what the page's script uses. The page, the script,
// the rows and the events all come from the real server.
import assert from "node:assert/strict";
import vm from "node:vm";

// Returns the rows in some HTML, from top to bottom.
export function rowsIn(html) {
  const rows = html.matchAll(/<tr id="([^"]+)">.*?<td class="headline">(.*?)<\/td>.*?<\/tr>/gs);
  return [...rows].map(([, id, headline]) => ({ id, headline: headline.replace(/<\/?mark[^>]*>/g, "") }));
}

class TableBody {
  constructor(html) {
    this.rows = rowsIn(html);
  }

  get childElementCount() {
    return this.rows.length;
  }

  get firstElementChild() {
    return this.#element(0);
  }

  get lastElementChild() {
    return this.#element(this.rows.length - 1);
  }

  insertAdjacentHTML(where, html) {
    assert.ok(["afterbegin", "beforeend"].includes(where));
    this.rows.splice(where === "afterbegin" ? 0 : this.rows.length, 0, ...rowsIn(html));
  }

  #element(at) {
    const row = this.rows[at];
    return row ? { id: row.id, remove: () => this.rows.splice(this.rows.indexOf(row), 1) } : null;
  }
}

function attribute(name, tag) {
  return new RegExp(`${name}="([^"]*)"`).exec(tag)?.[1].replaceAll("&amp;", "&");
}

// A part of a page that its script may replace whole.
class Section {
  constructor(page, id, tag, html) {
    this.page = page;
    this.id = id;
    this.html = html;
    this.dataset = { filter: attribute("data-filter", tag), version: attribute("data-version", tag) };
    if (id !== "headlines") return;

    const [link] = /<a id="older"[^>]*>/.exec(html);
    this.older = { href: attribute("href", link), hidden: link.includes("hidden") };
    this.rows = new TableBody(/<tbody id="rows">(.*)<\/tbody>/s.exec(html)[1]);
    this.empty = html.includes('id="empty"') ? { remove: () => (this.empty = null) } : null;
  }

  replaceWith(other) {
    this.page[this.id] = Object.assign(other, { page: this.page });
  }
}

// The elements of a page that its script looks up.
class Page {
  constructor(html) {
    this.connection = html.includes('id="connection"') ? { textContent: "" } : null;
    for (const [, tag, id, inside] of html.matchAll(/(<section id="(\w+)"[^>]*>)(.*?)<\/section>/gs)) {
      this[id] = new Section(this, id, tag, inside);
    }
  }

  getElementById(id) {
    return this[id] ?? this.headlines?.[id] ?? null;
  }
}

// Unlike a browser's, this one never reconnects by itself, so it's open until it's closed.
class EventStream extends EventTarget {
  #connection = new AbortController();
  #isSilent = false;

  constructor(tab, path) {
    super();
    this.tab = tab;
    tab.streams.add(this);
    tab.browser.withConnection(() => this.#read(path)).catch(() => {}).then(() => this.#emit("error"));
  }

  async #read(path) {
    const reply = await this.tab.browser.get(path, { signal: this.#connection.signal });
    if (reply.status !== 200 || reply.headers.get("content-type") !== "text/event-stream") return;
    if (this.tab.takeStall("before opening")) return reply.body.pipeTo(new WritableStream());
    this.#emit("open");
    if (this.tab.takeStall("after opening")) this.silence();

    let unread = "";
    for await (const text of reply.body.pipeThrough(new TextDecoderStream())) {
      if (this.#isSilent) continue;
      const events = (unread + text).split("\n\n");
      unread = events.pop();
      for (const event of events.filter((lines) => /^data:/m.test(lines))) {
        this.tab.eventCount++;
        this.#emit(/^event: (.*)$/m.exec(event)?.[1] ?? "message");
      }
    }
  }

  #emit(name) {
    if (!this.tab.streams.has(this)) return;
    const event = new Event(name);
    this["on" + name]?.(event);
    this.dispatchEvent(event);
  }

  // Drops the connection, as a bad network would.
  cut() {
    this.#connection.abort();
  }

  // Carries nothing more but stays open, as when a router forgets the connection.
  silence() {
    this.#isSilent = true;
  }

  close() {
    this.tab.streams.delete(this);
    this.cut();
  }
}

// A BroadcastChannel. Each message reaches the other tabs a little later, in the order it was sent.
class Channel {
  constructor(tab, name) {
    this.tab = tab;
    this.name = name;
    tab.browser.channels.add(this);
  }

  postMessage(message) {
    for (const other of this.tab.browser.channels) {
      if (this.tab.isClosed || other === this || other.name !== this.name) continue;
      const data = structuredClone(message);
      setImmediate(() => other.tab.run(() => other.onmessage?.({ data })));
    }
  }
}

// As over HTTP/1.1, its tabs share six connections, and a stream keeps one until it's closed.
export class Browser {
  channels = new Set();
  #free = 6;
  #waiting = [];

  // `get` fetches a path with the cookie of whoever is signed in. A script's short pauses pass
  // `speed` times as fast as it asks.
  constructor(get, speed) {
    this.get = get;
    this.speed = speed;
  }

  async withConnection(work) {
    if (this.#free > 0) this.#free--;
    else await new Promise((resolve) => this.#waiting.push(resolve));
    try {
      return await work();
    } finally {
      if (this.#waiting.length > 0) this.#waiting.shift()();
      else this.#free++;
    }
  }

  fetch(path, options) {
    return this.withConnection(async () => {
      const reply = await this.get(path, options);
      return new Response((await reply.text()) || null, reply);
    });
  }

  // Returns a new tab, whose script has yet to run.
  async load(path = "/", options) {
    return new Tab(this, await (await this.fetch(path, options)).text());
  }
}

class Tab {
  streams = new Set();
  eventCount = 0;
  requestsOpen = 0;
  #deadline = new AbortController();
  #longTimers = new Set();
  #shortTimers = new Set();
  #putOff = [];

  // Each of these takes one of the script's next replies, and may hold it, fail or return another.
  faults = [];

  // Where the next stream goes silent, if it does: "before opening" or "after opening".
  nextStall = null;

  constructor(browser, html) {
    this.browser = browser;
    this.html = html;
    this.page = new Page(html);
    this.connection = this.page.connection;
    this.document = Object.assign(new EventTarget(), { hidden: false });
  }

  takeStall(place) {
    if (this.nextStall !== place) return false;
    this.nextStall = null;
    return true;
  }

  // Returns the headlines that it shows, oldest first.
  headlines() {
    return this.page.headlines.rows.rows.map((row) => row.headline).reverse();
  }

  // Returns the securities that it names, with a "?" after each that's marked as unlisted.
  watched() {
    const items = this.page.watched.html.matchAll(/<li><a [^>]*>(.*?)<\/a>(.*?)<\/li>/gs);
    return [...items].map(([, security, rest]) => security + (rest.includes("unlisted") ? "?" : ""));
  }

  async runScript() {
    const tab = this;
    const script = await this.browser.fetch(/<script type="module" src="([^"]+)"/.exec(this.html)[1]);
    this.document.getElementById = (id) => tab.page.getElementById(id);

    // There's no navigator.locks, as on a page that isn't served over HTTPS.
    vm.runInNewContext(`"use strict";${await script.text()}`, {
      document: tab.document,
      fetch: (path, options) => tab.#fetch(path, options),
      EventSource: function (path) {
        return new EventStream(tab, path);
      },
      BroadcastChannel: function (name) {
        return new Channel(tab, name);
      },
      DOMParser: function () {
        return { parseFromString: (html) => new Page(html) };
      },
      AbortSignal: { timeout: () => tab.#deadline.signal },
      setTimeout: (work, ms) => tab.#setTimeout(work, ms),
      clearTimeout: (timer) => tab.#longTimers.delete(timer) || tab.#shortTimers.delete(timer),
    });
  }

  // A browser may freeze a tab that's out of view, so its timers and messages wait until it's shown.
  run(work) {
    if (this.isClosed) return;
    if (this.document.hidden) this.#putOff.push(work);
    else work();
  }

  setHidden(hidden) {
    if (this.document.hidden === hidden) return;
    this.document.hidden = hidden;
    this.document.dispatchEvent(new Event("visibilitychange"));
    for (const work of this.#putOff.splice(0)) this.run(work);
  }

  // A long pause waits for `passMinute`, so that the script can't make up for a missed event just
  // by waiting.
  #setTimeout(work, ms) {
    const timer = { work, ms };
    if (ms < 10_000) {
      this.#shortTimers.add(timer);
      setTimeout(() => this.run(() => this.#shortTimers.delete(timer) && work()), ms / this.browser.speed);
    } else {
      this.#longTimers.add(timer);
    }

    return timer;
  }

  // Ends the script's time limits on requests, and its pauses of up to a minute.
  passMinute() {
    this.#deadline.abort();
    this.#deadline = new AbortController();
    for (const timer of [...this.#longTimers]) {
      timer.ms -= 60_000;
      if (timer.ms <= 0 && this.#longTimers.delete(timer)) timer.work();
    }
  }

  async #fetch(path, options) {
    this.requestsOpen++;
    try {
      const reply = await this.browser.fetch(path, options);
      assert.equal(reply.headers.get("cache-control"), "no-store");
      return (await this.faults.shift()?.(reply, options, path)) ?? reply;
    } finally {
      this.requestsOpen--;
    }
  }

  close() {
    this.setHidden(true);
    this.crash();
  }

  // Ends the tab without a word to its script.
  crash() {
    this.isClosed = true;
    for (const stream of this.streams) stream.close();
  }
}
