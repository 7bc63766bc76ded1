// Runs the built server for the page's scenes, and calls it as the desk, a feed or the browser's user.
import assert from "node:assert/strict";
import { spawn } from "node:child_process";
import { once } from "node:events";

// Someone who calls the server, with their cookie or their key in `headers`.
class Client {
  headers = {};

  fetch(path, options) {
    return fetch(process.env.URL + path, { ...options, headers: { ...this.headers, ...options?.headers } });
  }

  // Sends a form, or else JSON, and expects that to succeed. Returns the reply's headers and text.
  async call(method, path, body) {
    const json = { body: JSON.stringify(body), headers: { "content-type": "application/json" } };
    const reply = await this.fetch(path, { method, ...(body instanceof FormData ? { body } : json) });
    assert.ok(reply.ok, `${path} answered ${reply.status}`);
    return { headers: reply.headers, text: await reply.text() };
  }

  async logIn(person) {
    this.headers = {};
    const { headers } = await this.call("POST", "/login", person);
    this.headers = { cookie: headers.get("set-cookie").split(";")[0] };
  }
}

const deskLogin = { name: "desk", password: "a long password" };
const feed = new Client();
const desk = new Client();

// Whoever is signed in on the browser. That's the desk, until `signInAsAnn`.
const user = new Client();

// Every headline that has been uploaded, oldest first.
export const stored = [];

let server;
let dataNumber = 0;
process.on("exit", () => server?.kill("SIGKILL"));

export async function startServer() {
  const env = { ...process.env, DATA: `data-${dataNumber}`, DESK_NAME: deskLogin.name, DESK_PASSWORD: deskLogin.password };
  server = spawn(process.env.PROGRAM, { env, stdio: ["ignore", "pipe", "inherit"] });
  await once(server.stdout, "data", { signal: AbortSignal.timeout(60_000) });
}

export async function killServer() {
  server.kill("SIGKILL");
  await once(server, "exit");
}

// Starts the server on an empty data folder, logs the desk in and gives the feed its key.
export async function startAfresh() {
  dataNumber++;
  stored.length = 0;
  await startServer();
  await desk.logIn(deskLogin);
  user.headers = desk.headers;
  const { text } = await desk.call("POST", "/feed-keys", { label: "wire" });
  feed.headers = { authorization: `Bearer ${JSON.parse(text).key}` };
}

// Adds the analyst ann, and signs her in on the browser.
export async function signInAsAnn() {
  const ann = { name: "ann", password: "her first password" };
  await desk.call("POST", "/people", ann);
  await user.logIn(ann);
}

export const get = (path, options) => user.fetch(path, options);
export const watch = (...securities) => user.call("PUT", "/watchlist", { securities });

export const symbol = (name, security) => ({ name, security, common_word: false });
export const setSymbols = (symbols) => desk.call("PUT", "/symbols", { symbols });
export const addSymbol = (name, security) => desk.call("POST", "/symbols", symbol(name, security));
export const removeSymbol = (name) => desk.call("DELETE", `/symbols/${name}`);

// Uploads stories that each begin with `prefix`.
export function upload(count, prefix = "") {
  return uploadLines(Array.from({ length: count }, (_, i) => `${prefix}story ${stored.length + i}`));
}

export async function uploadLines(headlines) {
  const form = new FormData();
  form.set("source", "wire");
  form.set("time", "2027-01-07T09:30:00Z");
  form.set("file", new Blob([headlines.join("\n")]), "batch.txt");
  await feed.call("POST", "/batches", form);
  stored.push(...headlines);
}
