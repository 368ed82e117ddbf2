#!/usr/bin/env node
// Times the built page in Chromium, on large sites whose pages share a stylesheet. With pages
// missing from each crawl, no step may take over three times as long as with none missing.
//
//     stet build && slow/large-site.mjs
import { spawn } from "node:child_process";
import { once } from "node:events";
import { existsSync, mkdtempSync, readFileSync, rmSync } from "node:fs";
import { createServer } from "node:http";
import { tmpdir } from "node:os";
import { extname, join } from "node:path";

const site = process.env.SITE ?? "site/tmp/site";
const sizes = [[6000, 200], [24000, 30]];
const types = { ".html": "text/html", ".js": "text/javascript", ".css": "text/css" };

function inventory(side, day, pages, pictures, lacks) {
  const names = Array.from({ length: pictures }, (_, i) => `i${i}.gif`);
  const lines = [`/s.css,${day},900,${side}s,${names.join(" ")}`];
  for (const name of names) lines.push(`/${name},${day},90,${side}${name}`);
  for (let i = 0; i < pages; i++) {
    if (i % 5 !== lacks) lines.push(`/p${i}.html,${day},900,${side}${i},s.css`);
  }
  return lines.join("\n");
}

const server = createServer((request, response) => {
  const file = join(site, request.url === "/" ? "index.html" : request.url);
  response.setHeader("content-type", types[extname(file)] ?? "text/plain");
  response.end(existsSync(file) ? readFileSync(file) : " ");
}).listen(0, "127.0.0.1");
await once(server, "listening");
const origin = `http://127.0.0.1:${server.address().port}`;

const profile = mkdtempSync(join(tmpdir(), "large-site-"));
const browser = spawn(
  process.env.CHROME_PATH ?? "chromium",
  ["--headless", "--no-sandbox", "--remote-debugging-pipe", `--user-data-dir=${profile}`],
  { stdio: ["ignore", "ignore", "ignore", "pipe", "pipe"], timeout: 30 * 60_000 },
);
browser.on("exit", () => server.close());

const replies = new Map();
let unread = "", sent = 0, sessionId;
browser.stdio[4].on("data", (bytes) => {
  const messages = (unread + bytes).split("\0");
  unread = messages.pop();
  for (const message of messages.map((text) => JSON.parse(text))) {
    replies.get(message.id ?? message.method)?.(message.result);
  }
});

function send(method, params = {}) {
  browser.stdio[3].write(JSON.stringify({ id: ++sent, method, params, sessionId }) + "\0");
  return new Promise((resolve) => replies.set(sent, resolve));
}

async function visit(path) {
  const loaded = new Promise((resolve) => replies.set("Page.loadEventFired", resolve));
  await send("Page.navigate", { url: origin + path });
  await loaded;
}

// Runs this in the page, waits until that has been drawn, and returns the summary's figures.
async function run(code) {
  const expression = `(async () => {
    const find = (query) => document.querySelector(query);
    const drawn = () => new Promise((done) => requestAnimationFrame(() => setTimeout(done)));
    const set = (label, value) => {
      const field = find('[aria-label="' + label + '"]');
      field.value = value;
      for (const name of ["input", "change"]) field.dispatchEvent(new Event(name, { bubbles: true }));
    };
    ${code};
    await drawn();
    return [...document.querySelectorAll(".overview dd b")].map((it) => it.textContent).join(" ");
  })()`;
  const reply = await send("Runtime.evaluate", { expression, awaitPromise: true });
  if (reply.exceptionDetails) throw new Error(reply.exceptionDetails.exception.description);
  return reply.result.value;
}

const steps = {
  "change the limit": `set("Limit", "31")`,
  "prefer the earlier": `set("Preferred copy", "earlier")`,
  "prefer the later": `set("Preferred copy", "later")`,
  "open a picture": `find(".compare tbody button").click()`,
  "keep A's picture": `find(".side-a.copy-card footer button").click()`,
  "keep B's picture": `find(".side-b.copy-card footer button").click()`,
  "mark it as an error": `find(".side-b.copy-card .ghost").click()`,
  "undo all three": `find('[aria-label="Close"]').click(); await drawn();
    for (let i = 0; i < 3; i++) find('[aria-label="Undo"]').click()`,

  // Only the torn site has doubts, and the one that's shown has a forecast to keep up to date.
  "change the limit, in Doubts": `document.querySelectorAll("[role=tab]")[1].click(); set("Limit", "32")`,
};

async function timings(pages, pictures, lacksA, lacksB) {
  const a = inventory("a", "2004-03-01", pages, pictures, lacksA);
  const b = inventory("b", "2005-06-01", pages, pictures, lacksB);
  await visit("/blank");
  await run(`localStorage.clear();
    localStorage["crawl-a"] = ${JSON.stringify(JSON.stringify(a))};
    localStorage["crawl-b"] = ${JSON.stringify(JSON.stringify(b))}`);

  const found = new Map();
  for (const [name, code] of [["open", `while (!find(".overview")) await drawn()`], ...Object.entries(steps)]) {
    const start = performance.now();
    if (name === "open") await visit("/");
    const figures = await run(code);
    found.set(name, { figures, seconds: (performance.now() - start) / 1000 });
  }
  return found;
}

try {
  const { targetId } = await send("Target.createTarget", { url: "about:blank" });
  ({ sessionId } = await send("Target.attachToTarget", { targetId, flatten: true }));
  await send("Page.enable");
  for (const [pages, pictures] of sizes) {
    const whole = await timings(pages, pictures, -1, -1);
    const torn = await timings(pages, pictures, 0, 1);
    console.log(`${pages} pages and ${pictures} pictures (kept, holes, mixed)`);
    for (const [name, { figures, seconds }] of torn) {
      const usual = whole.get(name).seconds;
      console.log(`  ${name}: ${seconds.toFixed(2)} s against ${usual.toFixed(2)} s (${figures})`);
      if (seconds > 3 * usual) process.exitCode = 1;
    }

    const expected = [pages + pictures + 1, 0, pages / 5].map((n) => n.toLocaleString("en")).join(" ");
    if (torn.get("open").figures !== expected) process.exitCode = 1;
  }
  console.log(process.exitCode ? "FAILED" : "passed");
} finally {
  sessionId = undefined;
  send("Browser.close");
  await once(browser, "exit");
  rmSync(profile, { recursive: true, force: true, maxRetries: 5 });
}
