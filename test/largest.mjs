#!/usr/bin/env node
// Runs the largest hire that's allowed through the built server: every day of a year, at the
// highest rates. It's read back after a restart, so that it comes from a real disk.
import assert from "node:assert/strict";
import { spawn } from "node:child_process";
import { randomUUID } from "node:crypto";
import { once } from "node:events";
import { setTimeout as sleep } from "node:timers/promises";

const account = { email: "admin@example.com", password: randomUUID() };
const { PROGRAM, PORT, URL: origin } = process.env;
let cookie = "";

async function withServer(work) {
  const env = { PORT, ADMIN_EMAIL: account.email, ADMIN_PASSWORD: account.password };
  const server = spawn(PROGRAM, { env, stdio: "ignore", timeout: 60_000 });
  const exit = once(server, "exit");
  try {
    while (!(await fetch(`${origin}/healthz`).catch(() => null))?.ok) {
      assert(server.exitCode === null && server.signalCode === null, "the server stopped");
      await sleep(50);
    }
    return await work();
  } finally {
    server.kill();
    await exit;
  }
}

async function call(name, args) {
  const headers = { "content-type": "application/json", "idempotency-key": randomUUID(), origin, cookie };
  const reply = await fetch(`${origin}/_calls/${name}`, { method: "POST", headers, body: JSON.stringify(args) });
  const text = await reply.text();
  assert(reply.ok, `${name}: ${reply.status} ${text}`);
  cookie = reply.headers.getSetCookie().map(line => line.split(";")[0]).join("; ") || cookie;
  return text && JSON.parse(text);
}

const days = Array.from({ length: 366 }, (_, i) => new Date(Date.now() + (i + 2) * 86_400_000).toISOString().slice(0, 10));
const details = {
  machine: "Dragline",
  rates: { daily: 20_000, weekly: 20_000, delivery: 20_000 },
  period: { first: days[0], last: days.at(-1) },
};

const id = await withServer(async () => {
  await call("account/sign_in", account);
  const id = await call("hires/start", { details });
  await call("days/change", { id, claiming: days, giving_up: [] });
  return id;
});

await withServer(async () => {
  const started = performance.now();
  const { quote } = await call("hires/one", { id });
  console.log(`Priced 366 days in ${Math.round(performance.now() - started)} ms.`);

  // That's 53 weeks and one delivery, in cents.
  assert.equal(quote.total, 54 * 2_000_000);
  assert.deepEqual(quote.shares.map(share => share.pays), [quote.total]);
});

// A proposal for the whole year is agreed, and then confirmed after another restart.
const { rates } = details;
const seen = ({ holders, past }) => ({ seen: { id, rates, holders, past } });

async function timed(name, args) {
  const started = performance.now();
  const reply = await call(name, args);
  console.log(`${name} took ${Math.round(performance.now() - started)} ms.`);
  return reply;
}

const wholeYear = await withServer(async () => {
  const booking = seen(await call("hires/one", { id }));
  await call("agreement/agree", booking);
  await call("agreement/book", booking);
  await timed("proposals/change", { id, claiming: [], giving_up: days.slice(-2) });
  await timed("proposals/agree", seen((await timed("hires/one", { id })).proposal));
  await timed("home/list", {});
  return booking.seen;
});

await withServer(async () => {
  await timed("proposals/confirm", seen((await call("hires/one", { id })).proposal));

  // Two days fewer make it 52 weeks.
  assert.equal((await call("hires/one", { id })).quote.total, 53 * 2_000_000);
});

// In one call each, those two days are proposed and agreed, and so is a whole year in a new hire.
const secondId = await withServer(async () => {
  await timed("proposals/change_and_agree", { seen: wholeYear, claiming: days.slice(-2), giving_up: [] });
  const id = await call("hires/start", { details });
  await timed("days/change_and_agree", { seen: { ...wholeYear, id }, claiming: days, giving_up: [] });
  return id;
});

await withServer(async () => {
  const [first, second] = [await call("hires/one", { id }), await call("hires/one", { id: secondId })];
  for (const { quote, agreed } of [first.proposal, second]) {
    assert.equal(quote.total, 54 * 2_000_000);
    assert.deepEqual(agreed, [first.my_id]);
  }
});
