#!/usr/bin/env node
// Fills the built server with 1,500 books, and 500 visitors who could each read all of them.
// There are also 1,000 desk cards, with the longest names and notes, which one search finds.
// Anyone can join and wait for a year, so one stranger could make such a queue. Every query
// then has to answer, in far too little memory to hold something for each visitor and each book.
import assert from "node:assert/strict";
import { spawn } from "node:child_process";
import { randomUUID } from "node:crypto";
import { readdirSync, readFileSync } from "node:fs";
import { setTimeout as sleep } from "node:timers/promises";

const [bookCount, visitorCount, cardCount, password] = [1500, 500, 1000, "a-password"];
const server = spawn(process.env.PROGRAM, {
  env: {
    ...process.env,
    STET_MEMORY: "128M",
    SMTP: "log",
    ADMIN_EMAIL: "admin@example.com",
    ADMIN_PASSWORD: password,
  },
  stdio: ["ignore", "ignore", "pipe"],
});
process.on("exit", () => server.kill());

let log = "";
server.stderr.on("data", (text) => (log += text));

async function eventually(what, find) {
  for (const deadline = Date.now() + 60_000; Date.now() < deadline; await sleep(2)) {
    const found = await find();
    if (found) return found;
  }

  assert.fail(`gave up waiting for ${what}`);
}

// Returns a function that makes calls as one browser would.
function newClient() {
  let cookie = "";
  return async (name, body = {}) => {
    const reply = await fetch(`${process.env.URL}/_calls/${name}`, {
      method: "POST",
      headers: { cookie, "content-type": "application/json", "idempotency-key": randomUUID() },
      body: JSON.stringify(body),
    });

    const text = await reply.text();
    assert.equal(reply.status, 200, `${name} got ${reply.status}: ${text}`);
    cookie = reply.headers.getSetCookie()[0]?.split(";")[0] ?? cookie;
    return text && JSON.parse(text);
  };
}

await eventually("the server", () => fetch(`${process.env.URL}/healthz`).catch(() => null));
const desk = newClient();
await desk("account/sign_in", { email: "admin@example.com", password });
for (let number = 0; number < bookCount; number++) {
  const title = `The Long Summer at the Seaside, part ${number}`;
  const book = { title, author: "Agatha Christie", language: "english", kind: "crime", pages: 200 };
  await desk("catalog/add", { book });
}

const leaves = new Date(Date.now() + 14 * 86_400_000).toISOString().slice(0, 10);
const wishes = { languages: ["english"], pace: 50, leaves };
for (let number = 0; number < visitorCount; number++) {
  const visitor = newClient();
  const joining = { name: `Visitor ${number}`, email: `visitor${number}@example.com`, password };
  log = "";
  await visitor("account/join", joining);
  const [, code] = await eventually("a code", () => log.match(/mail: +(\w{4}-\w{4}-\w{4})\n/));
  await visitor("account/join", { ...joining, code });
  await visitor("requests/ask", { wishes });
}

const longest = { ...wishes, languages: ["greek"], note: "я".repeat(300) };
const cardIds = [];
for (let number = 0; number < cardCount; number++) {
  cardIds.push(await desk("desk_cards/make", { wishes: longest, name: "Мария".repeat(20) }));
}

assert.equal((await desk("desk_cards/find", { typed: "МАР" })).length, cardCount);

const { waiting } = await desk("desk/queue");
assert.equal(waiting.filter((it) => it.choice_count === bookCount).length, visitorCount);
const visitorId = waiting.at(-1).asker.id;
const request = await desk("desk/request", { visitor_id: visitorId });
assert.equal(request.progress.choosing.suggestions.length, bookCount);

await desk("moves/enter_code", { code: await desk("codes/issue", { visitor_id: cardIds.pop() }) });
await desk("requests/change", { change: { was: longest, now: wishes } });

// The queries are found in the source, so that one which is added later is tried too.
const argumentsOf = {
  "catalog/one": { id: (await desk("catalog/list"))[0].id },
  "desk/request": { visitor_id: visitorId },
  "desk_cards/find": { typed: "мария" },
  "desk_cards/one": { visitor_id: cardIds[0] },
};

const source = new URL("../src/", import.meta.url);
for (const file of readdirSync(source).filter((name) => name.endsWith(".stet"))) {
  const code = readFileSync(new URL(file, source), "utf8");
  for (const [, query] of code.matchAll(/^export query (\w+)/gm)) {
    const name = `${file.replace(".stet", "")}/${query}`;
    await desk(name, argumentsOf[name]);
  }
}

// Half of the cards then wait for one book, each for another copy. Only the last takes its offer.
const greek = { title: "Ζορμπάς", author: "Καζαντζάκης", language: "greek", kind: "crime", pages: 200 };
const bookId = await desk("catalog/add", { book: greek });
const rivalIds = cardIds.slice(0, cardCount / 2);
for (const _ of rivalIds) await desk("catalog/add_copy", { book_id: bookId });
const copies = async () => (await desk("catalog/one", { id: bookId })).copies;
const due = new Date(Date.now() + 3 * 86_400_000).toISOString().slice(0, 10);
for (const [at, seen] of (await copies()).entries()) {
  await desk("loans/lend", { seen, due });
  if (rivalIds[at]) await desk("offers/make", { visitor_id: rivalIds[at], copy_id: seen.id });
}

const { pending } = (await desk("desk/request", { visitor_id: rivalIds.at(-1) })).progress;
await desk("on_behalf/accept", { visitor_id: rivalIds.at(-1), seen: pending.offer });
const returned = await desk("loans/take_back", { seen: (await copies()).at(-1) });
assert.equal(returned.kept_for, pending.asker.name);
assert.match((await desk("catalog/add_copy", { book_id: bookId })).kept_for, /\(card 1\)$/);

process.exit(0);
