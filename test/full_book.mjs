#!/usr/bin/env node
// Runs the largest review that there can be through the built server: a full book, all of it handed
// to one couple, and all of it marked by both.
import assert from "node:assert/strict";
import { spawn } from "node:child_process";
import { randomUUID } from "node:crypto";
import { setTimeout as sleep } from "node:timers/promises";

const { PROGRAM, URL } = process.env;
const password = "a-long-password";
const server = spawn(PROGRAM, {
  env: { ...process.env, ADMIN_EMAIL: "cleo@example.com", ADMIN_PASSWORD: password, SMTP: "log" },
  timeout: 300_000,
});
process.on("exit", () => server.kill());

// With SMTP=log, the server prints each mail.
let log = "";
for (const stream of [server.stdout, server.stderr]) stream.on("data", (text) => (log += text));

async function until(what, find) {
  for (let tries = 0; tries < 300; tries++, await sleep(100)) {
    const found = await find();
    if (found) return found;
  }
  assert.fail(`gave up waiting for ${what}\n${log}`);
}

async function post(path, body, cookie = "") {
  const headers = { "content-type": "application/json", "idempotency-key": randomUUID(), origin: URL, cookie };
  const reply = await fetch(`${URL}/_calls/${path}`, { method: "POST", headers, body: JSON.stringify(body) });
  if (!reply.ok) assert.fail(`${path}: ${reply.status} ${await reply.text()}`);
  return reply;
}

async function signIn(name) {
  const reply = await post("account/sign_in", { email: `${name}@example.com`, password });
  const cookie = reply.headers.getSetCookie().map((it) => it.split(";")[0]).join("; ");
  return async (path, body = {}) => (await post(path, body, cookie)).json();
}

const samples = Array.from({ length: 999 }, (_, i) => ({
  number: i + 1,
  name: "n".repeat(40),
  style: {
    slant: ["upright", "gentle", "steep"][i % 3],
    weight: ["fine", "medium", "bold"][Math.floor(i / 3) % 3],
    flourishes: ["plain", "modest", "lavish"][Math.floor(i / 9) % 3],
    ink: ["black", "walnut", "navy", "burgundy", "sage", "gold"][Math.floor(i / 27) % 6],
  },
}));

await until("the server", () => fetch(`${URL}/healthz`).catch(() => false));
const cleo = await signIn("cleo");
for (const sample of samples) await cleo("book/add", { sample });
const contact = (name) => ({ name, email: `${name}@example.com` });
const id = await cleo("couples/add", { details: { first: contact("ann"), second: contact("ben") } });
await cleo("handouts/hand_over_several", { id, numbers: samples.map((it) => it.number) });

const codes = () => [...log.matchAll(/\/reset#([\w-]+)/g)].map((match) => match[1]);
await until("the invitations", () => codes().length === 2);
for (const code of codes()) await post("reset/set_password", { code, password });

// Ben rejects everything, which is the most work, since no search for a yes ends early.
const [ann, ben] = [await signIn("ann"), await signIn("ben")];
for (const seen of samples) {
  await Promise.all([
    ann("review/mark", { id, seen, verdict: seen.style.ink === "gold" ? "no" : "yes" }),
    ben("review/mark", { id, seen, verdict: "no" }),
  ]);
}

const start = performance.now();
const report = await cleo("overview/report", { id });
console.log(`The report took ${Math.round(performance.now() - start)} ms.`);
assert.equal(report.handed.length, 999);
assert.deepEqual(report.first.dislikes, [{ ink: "gold" }]);
assert.deepEqual(report.second.dislikes, []);
assert.equal(report.second.rejections.length, 999);
process.exit(0);
