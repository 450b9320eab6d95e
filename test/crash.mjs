#!/usr/bin/env node
// Kills a real Chromium a few seconds after some edits, and looks for them when it's opened again.
// A page test can't do that, since its browser never loses what has been saved.
import assert from "node:assert/strict";
import { spawn } from "node:child_process";
import { once } from "node:events";
import { existsSync, mkdtempSync, readFileSync, rmSync } from "node:fs";
import { createServer } from "node:http";
import { tmpdir } from "node:os";
import { join } from "node:path";
import { setTimeout as sleep } from "node:timers/promises";
import { isDeepStrictEqual } from "node:util";

const { SITE, CHROME_PATH, STET_NO_BROWSER_SANDBOX } = process.env;
const profile = mkdtempSync(join(tmpdir(), "crash-"));

// An address that names no file gets an empty page, from which the test can set up the storage.
const server = createServer((request, response) => {
  const file = join(SITE, request.url === "/" ? "index.html" : request.url);
  response.setHeader("content-type", file.endsWith(".js") ? "text/javascript" : "text/html");
  response.end(existsSync(file) ? readFileSync(file) : "<!doctype html>");
}).listen(0, "127.0.0.1");
await once(server, "listening");
const origin = `http://127.0.0.1:${server.address().port}`;

let browser, send;

// Starts Chromium, and speaks its debugging protocol over a pair of pipes.
async function start() {
  const flags = ["--headless", "--remote-debugging-pipe", `--user-data-dir=${profile}`];
  if (STET_NO_BROWSER_SANDBOX) flags.push("--no-sandbox");
  const stdio = ["ignore", "ignore", "ignore", "pipe", "pipe"];
  browser = spawn(CHROME_PATH ?? "chromium", flags, { stdio, detached: true });
  const waiting = [];
  let unread = "", sessionId;
  browser.stdio[4].setEncoding("utf8").on("data", text => {
    const messages = (unread + text).split("\0");
    unread = messages.pop();
    for (const message of messages.map(json => JSON.parse(json))) waiting[message.id]?.(message.result);
  });
  send = (method, params) => new Promise(resolve => {
    const id = waiting.push(resolve) - 1;
    browser.stdio[3].write(JSON.stringify({ id, method, params, sessionId }) + "\0");
  });
  const { targetId } = await send("Target.createTarget", { url: "about:blank" });
  ({ sessionId } = await send("Target.attachToTarget", { targetId, flatten: true }));
}

async function kill() {
  process.kill(-browser.pid, "SIGKILL");
  await once(browser, "exit");
  browser = undefined;
}

const evaluate = async expression =>
  (await send("Runtime.evaluate", { expression, returnByValue: true }))?.result.value;
const matches = selector => `[...document.querySelectorAll("${selector}")]`;

async function awaitValue(expression, expected) {
  for (let tries = 0; tries < 300; tries++) {
    if (isDeepStrictEqual(await evaluate(expression), expected)) return;
    await sleep(100);
  }
  assert.deepEqual(await evaluate(expression), expected);
}

const awaitTexts = (selector, expected) =>
  awaitValue(`${matches(selector)}.map(element => element.textContent.trim())`, expected);
const awaitRow = row => awaitTexts(".numbers text", row.split(" "));

const click = label => awaitValue(
  `${matches("button")}.filter(button => button.textContent.trim() === "${label}")
    .map(button => button.click()).length`, 1);

async function visit(path) {
  await evaluate("window.isStale = true");
  await send("Page.navigate", { url: origin + path });
  await awaitValue("!window.isStale && document.readyState", "complete");
}

// The selection starts at the end of a row of three.
async function typeInLastCell(digit) {
  await send("Input.dispatchKeyEvent", { type: "keyDown", key: digit, text: digit });
  await awaitValue("document.activeElement.id", "entry");
  await click("Set");
}

async function openEarlier(count, number) {
  const label = at => `Sheet ${at}, 3 × 1 cells`;
  await click("Earlier");
  await awaitTexts("[role=menuitem]", Array.from({ length: count }, (_, at) => label(count - at)));
  await click(label(number));
}

async function crash() {
  await sleep(3000);
  await kill();
  await start();
  await visit("/");
}

try {
  // This is what the page saved before it had a place that outlasts a crash.
  await start();
  await visit("/empty");
  await evaluate(`
    localStorage["sheet"] = '"3x1_8x1_x1_2x1"';
    localStorage["earlier sheets"] = '{"codes":["3x1_1x3","3x1_2x3"]}'`);
  await visit("/");
  await awaitRow("8 5.00 2");
  await typeInLastCell("4");
  await visit("/");
  await awaitRow("8 6.00 4");

  // Chromium writes its ordinary storage after five seconds, and then not for about a minute.
  await sleep(7000);
  await typeInLastCell("6");
  await crash();
  await awaitRow("8 7.00 6");

  // Going on to another sheet puts this one under Earlier, and that has to last too.
  await openEarlier(2, 1);
  await awaitRow("1 1 1");
  await crash();
  await awaitRow("1 1 1");
  await openEarlier(3, 2);
  await awaitRow("2 2 2");
  await openEarlier(3, 3);
  await awaitRow("8 7.00 6");
} finally {
  if (browser) await kill();
  server.close();
  server.closeAllConnections();
  rmSync(profile, { recursive: true, maxRetries: 10 });
}
