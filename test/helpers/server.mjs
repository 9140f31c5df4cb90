// Starts the built server in the current folder, and calls it as the page does.
import assert from "node:assert/strict";
import { spawn } from "node:child_process";
import { randomUUID } from "node:crypto";
import { setTimeout as sleep } from "node:timers/promises";

const { PROGRAM, URL } = process.env;
const password = "a-long-password";
const server = spawn(PROGRAM, {
  env: { ...process.env, ADMIN_EMAIL: "cleo@example.com", ADMIN_PASSWORD: password, SMTP: "log" },
  timeout: 300_000,
});
process.on("exit", () => server.kill());

// With SMTP=log, the server prints each mail.
let log = "";
for (const stream of [server.stdout, server.stderr]) stream.on("data", (text) => (log += text));

async function until(what, find) {
  for (let tries = 0; tries < 300; tries++, await sleep(100)) {
    const found = await find();
    if (found) return found;
  }
  assert.fail(`gave up waiting for ${what}\n${log}`);
}

async function post(path, body, cookie = "") {
  const headers = { "content-type": "application/json", "idempotency-key": randomUUID(), origin: URL, cookie };
  const reply = await fetch(`${URL}/_calls/${path}`, { method: "POST", headers, body: JSON.stringify(body) });
  if (!reply.ok) assert.fail(`${path}: ${reply.status} ${await reply.text()}`);
  return reply;
}

export async function signIn(name) {
  const reply = await post("account/sign_in", { email: `${name}@example.com`, password });
  const cookie = reply.headers.getSetCookie().map((it) => it.split(";")[0]).join("; ");
  return async (path, body = {}) => (await post(path, body, cookie)).json();
}

// Adds a couple, has them accept their invitations, and signs them in.
export async function addCouple(calligrapher, first, second) {
  const since = log.length;
  const contact = (name) => ({ name, email: `${name}@example.com` });
  const id = await calligrapher("couples/add", { details: { first: contact(first), second: contact(second) } });
  const codes = () => [...log.slice(since).matchAll(/\/reset#([\w-]+)/g)].map((match) => match[1]);
  await until("the invitations", () => codes().length === 2);
  for (const code of codes()) await post("reset/set_password", { code, password });
  return { id, first: await signIn(first), second: await signIn(second) };
}

export async function timed(client, path, body) {
  const start = performance.now();
  const reply = await client(path, body);
  const ms = Math.round(performance.now() - start);
  console.log(`${path} took ${ms} ms.`);
  assert.ok(ms < 1000);
  return reply;
}

await until("the server", () => fetch(`${URL}/healthz`).catch(() => false));
