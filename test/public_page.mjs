// Runs the script that the built server's page names, on a stand-in for that page's elements. The
// first test has a real network, and the others answer for the server, to choose the order.
import assert from "node:assert/strict";
import { spawn } from "node:child_process";
import { once } from "node:events";
import { after, before, test } from "node:test";
import { setImmediate as settle, setTimeout as sleep } from "node:timers/promises";
import { runInNewContext } from "node:vm";

const site = process.env.URL;
const admin = { name: "admin", password: "a long password" };
let server;

async function startServer() {
  server = spawn(process.env.PROGRAM, {
    env: { ...process.env, ADMIN_NAME: admin.name, ADMIN_PASSWORD: admin.password },
    stdio: ["ignore", "pipe", "inherit"],
    timeout: 300_000,
  });
  await once(server.stdout, "data");
}

async function killServer() {
  if (server.kill("SIGKILL")) await once(server, "exit");
}

before(startServer);
after(killServer);

const get = async (path) => (await fetch(site + path)).text();

async function send(method, path, token, body) {
  const headers = { "content-type": "application/json" };
  if (token) headers.authorization = `Bearer ${token}`;
  const response = await fetch(site + path, { method, headers, body: JSON.stringify(body) });
  assert.ok(response.ok, `${method} ${path}: ${response.status}`);
  return response.json();
}

// An element is found only if the HTML has it.
function parse(html) {
  const elements = new Map();
  const fill = (tag, content) => {
    // A browser turns anything that isn't a node into text, even null.
    const replaceWith = (other) => elements.set(tag, other && fill(tag, other.content));
    return { content, replaceWith };
  };

  for (const [, tag, content] of html.matchAll(/<(main)>(.*?)<\/main>/gs)) {
    elements.set(tag, fill(tag, content));
  }

  for (const [tag, id] of html.matchAll(/<\w+ id="(\w+)"[^>]*>/g)) {
    elements.set(`#${id}`, { hidden: / hidden[ >]/.test(tag) });
  }

  const querySelector = (selector) => elements.get(selector) ?? null;
  return { querySelector, getElementById: (id) => querySelector(`#${id}`) };
}

// Opens the page. Its timers fire only when `pass` is called.
async function openPage(network) {
  const html = await get("/");
  const document = parse(html);
  const timers = new Set();
  let now = 0;
  runInNewContext(await get(html.match(/<script src="(.*?)" defer>/)[1]), {
    AbortSignal,
    ...network,
    document,
    DOMParser: class { parseFromString = parse; },
    setTimeout(run, ms) {
      assert.ok(1_000 <= ms && ms <= 30_000, "a retry neither floods nor dawdles");
      const timer = { run, due: now + ms };
      timers.add(timer);
      return timer;
    },
    clearTimeout: (timer) => timers.delete(timer),
  });

  return {
    text: () => document.querySelector("main")?.content,
    warns: () => !document.getElementById("offline").hidden,
    pass(ms) {
      now += ms;
      for (const timer of [...timers]) {
        if (timer.due <= now && timers.delete(timer)) timer.run();
      }
    },
  };
}

async function until(condition) {
  for (let tries = 0; !condition(); tries++) {
    assert.ok(tries < 3_000, `it never happened: ${condition}`);
    await sleep(10);
  }
}

test("an open page follows the samples, warns in an outage, and then catches up", async (t) => {
  const { token } = await send("POST", "/login", null, admin);
  await send("POST", "/beaches", token, { id: "cove", name: "Cove" });
  const sonde = { name: "Sonde", detection_limit: 10 };
  const { key } = await send("POST", "/beaches/cove/instruments", token, sonde);
  const post = (count, minutesAgo) => {
    const time = new Date(Date.now() - minutesAgo * 60_000);
    return send("POST", "/samples", key, { count, taken_at: time, read_at: time });
  };

  const page = await openPage({
    fetch: (path, options) => fetch(site + path, options),
    EventSource: class extends EventSource {
      constructor(path) {
        super(site + path);
        t.after(() => this.close());
      }
    },
  });
  assert.match(page.text(), />Open</);

  await post(120, 20);
  await until(() => page.text().includes("swimming is not advised"));
  await post(0, 10);
  await until(() => page.text().includes(">Open<"));
  assert.ok(!page.warns());

  await killServer();
  await until(page.warns);
  await startServer();
  await send("PUT", "/beaches/cove/decision", token, { status: "closed" });
  assert.ok(page.warns());

  page.pass(5_000);
  await until(() => page.text().includes("Closed to swimming") && !page.warns());
});

// A page whose streams and fetches wait for the test.
async function openScriptedPage() {
  const [streams, fetches, deadlines] = [[], [], []];
  const page = await openPage({
    fetch: (_, { signal } = {}) => new Promise((resolve, reject) => {
      fetches.push({ resolve, reject });
      signal?.addEventListener("abort", () => reject(signal.reason));
    }),
    AbortSignal: { timeout: () => deadlines[deadlines.push(new AbortController()) - 1].signal },
    EventSource: class extends EventTarget {
      static OPEN = 1;
      readyState = 1;
      constructor() { super(); streams.push(this); }
      close() { this.readyState = 2; }
    },
  });

  const openStreams = () => streams.filter((stream) => stream.readyState === 1);
  return {
    ...page,
    fetches,
    openStreams,
    emit: (name) => openStreams()[0].dispatchEvent(new Event(name)),
    answer: (body, status = 200) => settle(fetches.shift().resolve(new Response(body, { status }))),
    drop: () => settle(fetches.shift().reject(new TypeError("failed to fetch"))),
    stall: () => settle(deadlines.at(-1).abort(fetches.shift())),
  };
}

test("changes during a fetch lead to one more, so the newest page is the one that stays", async () => {
  const page = await openScriptedPage();
  for (let i = 0; i < 3; i++) page.emit("changed");
  assert.equal(page.fetches.length, 1);

  await page.answer("<main>older</main>");
  assert.equal(page.fetches.length, 1);
  await page.answer("<main>newer</main>");
  assert.deepEqual([page.text(), page.warns(), page.fetches.length], ["newer", false, 0]);
});

test("a fetch that ends after the stream is lost doesn't hide the warning", async () => {
  const page = await openScriptedPage();
  page.emit("changed");
  page.emit("error");
  await page.answer("<main>late</main>");
  assert.ok(page.warns());
});

test("a page whose stream goes silent without closing still learns of an advisory", async () => {
  const page = await openScriptedPage();
  page.emit("changed");
  await page.answer("<main>Open</main>");

  page.pass(30_000);
  assert.equal(page.fetches.length, 1);
  await page.answer("<main>Advisory</main>");
  assert.equal(page.text(), "Advisory");
});

const failures = {
  "a lost stream and fetch": (page) => { page.emit("error"); return page.drop(); },
  "a dropped fetch": (page) => page.drop(),
  "a fetch that stalls": (page) => page.stall(),
  "an error page": (page) => page.answer("<main>Try later</main>", 503),
  "another site's page, as on public Wi-Fi": (page) => page.answer("<h1>Sign in to go on</h1>"),
};

for (const [name, fail] of Object.entries(failures)) {
  test(`after ${name}, it keeps the beaches, warns, and recovers on one stream`, async () => {
    const page = await openScriptedPage();
    const beaches = page.text();
    page.emit("changed");
    await fail(page);
    assert.deepEqual([page.text(), page.warns()], [beaches, true]);

    page.pass(5_000);
    assert.equal(page.openStreams().length, 1);
    page.emit("changed");
    assert.ok(page.warns());
    await page.answer("<main>fresh</main>");
    assert.deepEqual([page.text(), page.warns()], ["fresh", false]);
  });
}

// Each does nothing if there's no stream or fetch for it to happen to.
const mishaps = [
  (page) => page.openStreams().length && page.emit("changed"),
  (page) => page.openStreams().length && page.emit("error"),
  (page) => page.fetches.length && page.answer("<main>old</main>"),
  (page) => page.fetches.length && page.drop(),
  (page) => page.pass(5_000),
  (page) => page.pass(30_000),
];

const sequences = (size) =>
  size === 0 ? [[]] : sequences(size - 1).flatMap((start) => mishaps.map((it) => [...start, it]));

test("whatever came before, a page that hears nothing for 30 s catches up or warns", async () => {
  for (const sequence of sequences(3)) {
    for (const isReachable of [true, false]) {
      const page = await openScriptedPage();
      for (const mishap of sequence) await mishap(page);
      while (page.fetches.length) await page.answer("<main>old</main>");

      page.pass(30_000);
      assert.equal(page.fetches.length, 1, `it asks nothing after: ${sequence.join("; ")}`);
      await (isReachable ? page.answer("<main>new</main>") : page.stall());
      assert.ok(isReachable ? page.text() === "new" : page.warns());
      assert.ok(page.openStreams().length <= 1);
    }
  }
});
