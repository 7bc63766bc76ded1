// Adds new headlines to the top of the table. The server sends them as rows of escaped HTML.
const rows = document.getElementById("rows");
const older = document.getElementById("older");
const connection = document.getElementById("connection");
const maxRows = 10000; // The largest batch fits.
const trouble = "Reconnecting. If this lasts, reload the page.";

function addRows(html) {
  rows.insertAdjacentHTML("afterbegin", html);
  const excess = rows.childElementCount - maxRows;
  if (excess <= 0) return;
  for (let i = 0; i < excess; i++) rows.lastElementChild.remove();
  older.href = "/?before=" + rows.lastElementChild.id;
  older.hidden = false;
}

async function catchUp() {
  for (;;) {
    // A reply that never came would hold up every later catch-up.
    const signal = AbortSignal.timeout(60000);
    const reply = await fetch("/rows?after=" + (rows.firstElementChild?.id ?? ""), { signal });
    if (reply.status === 204) return;
    if (!reply.ok) throw new Error("the server answered " + reply.status);
    addRows(await reply.text());
  }
}

// Each catch-up waits for the one before it, or both would add the same rows.
let queue = Promise.resolve();

// The latest stream, and the one timer that will replace it.
let events, timer;

// The server sends "changed" on connecting too, so starting again makes up for anything missed.
function listen() {
  events = new EventSource("/events");
  events.onerror = startAgain;
  events.addEventListener("changed", () => (queue = queue.then(catchUp).catch(startAgain)));

  // A script can't see the server's pings, so a dead stream looks like a quiet one. None is kept long.
  schedule(startAgain, 30000);
  events.onopen = () => {
    connection.textContent = "Live";
    schedule(renew, 30000);
  };
}

function renew() {
  events.close();
  listen();
}

function startAgain() {
  events.close();
  connection.textContent = trouble;
  schedule(listen, 3000);
}

function schedule(step, delay) {
  clearTimeout(timer);
  timer = setTimeout(step, delay);
}

listen();
