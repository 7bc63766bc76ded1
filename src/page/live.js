// Adds each new headline to the top of the table. The server sends it as a row of escaped HTML.
const rows = document.getElementById("rows");
const older = document.getElementById("older");
const connection = document.getElementById("connection");
const maxRows = 10000; // The largest batch fits.

function addRow(event) {
  rows.insertAdjacentHTML("afterbegin", event.data);
  if (rows.childElementCount > maxRows) {
    rows.lastElementChild.remove();
    older.href = "/?before=" + rows.lastElementChild.id;
    older.hidden = false;
  }
}

function listen() {
  const events = new EventSource("/events?after=" + (rows.firstElementChild?.id ?? ""));
  events.addEventListener("headline", addRow);
  events.onopen = () => (connection.textContent = "Live");
  events.onerror = () => {
    connection.textContent = "Reconnecting. If this lasts, reload the page.";

    // The browser retries a broken connection by itself, but not one that was refused.
    if (events.readyState === EventSource.CLOSED) setTimeout(listen, 5000);
  };
}

listen();
