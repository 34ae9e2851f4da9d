// Keeps the list of beaches up to date, and says so when it can't.
const offline = document.getElementById("offline");
const retryMs = 5000;
const quietMs = 30000;
let events;
let retry;
let check;
let isStale = false;
let isFetching = false;

// The server sends `changed` on connecting too, so nothing is missed while a page is away.
function listen() {
  events = new EventSource("/events");
  events.addEventListener("changed", refresh);
  events.addEventListener("error", reconnect);
}

// A browser gives up on a stream that was refused, so the retry isn't left to it.
function reconnect() {
  offline.hidden = false;
  events.close();
  clearTimeout(retry);
  retry = setTimeout(listen, retryMs);
}

// A stream can die without closing, and a script can't see the server's pings. So a page that has
// heard nothing for a while fetches the beaches anyway.
function refreshIfQuiet() {
  clearTimeout(check);
  check = setTimeout(refresh, quietMs);
}

// One fetch at a time, so that an older page can't replace a newer one.
async function refresh() {
  isStale = true;
  if (isFetching) return;
  isFetching = true;
  try {
    while (isStale) {
      isStale = false;
      const response = await fetch("/", { signal: AbortSignal.timeout(30000) });
      if (!response.ok) throw new Error(`status ${response.status}`);
      const page = new DOMParser().parseFromString(await response.text(), "text/html");
      const beaches = page.querySelector("main");
      // Public Wi-Fi may answer with a page of its own.
      if (!beaches) throw new Error("the page has no beaches");
      document.querySelector("main").replaceWith(beaches);
    }
    offline.hidden = events.readyState === EventSource.OPEN;
  } catch {
    reconnect();
  } finally {
    isFetching = false;
    refreshIfQuiet();
  }
}

listen();
refreshIfQuiet();
