#!/usr/bin/env node
// Starts the built server on data from the last release that had only six inks. before_inks/ has
// what that release saved for an open couple and a settled one, and what it then replied.
import assert from "node:assert/strict";
import { cpSync, readFileSync } from "node:fs";

const saved = new URL("before_inks/", import.meta.url);
cpSync(new URL("data", saved), "data", { recursive: true });
const { signIn } = await import("./helpers/server.mjs");

const added = ["swatch", "swatches", "palette", "needs_ink_back", "retired"];
const asBefore = (reply) => JSON.parse(JSON.stringify(reply, (key, value) => (added.includes(key) ? undefined : value)));
for (const line of readFileSync(new URL("replies.jsonl", saved), "utf8").trim().split("\n")) {
  const { name, path, body, reply } = JSON.parse(line);
  const client = await signIn(name);
  assert.deepEqual(asBefore(await client(path, body)), reply);
}

const cleo = await signIn("cleo");
const six = ["black", "walnut", "navy", "burgundy", "sage", "gold"];
const { swatches, in_use } = await cleo("inks/list");
assert.deepEqual([swatches.map((it) => it.ink), in_use], [six, six]);
const setAside = (ink) => cleo("inks/set_in_use", { ink, in_use: false });
for (const ink of six.slice(0, 5)) await setAside(ink);
await assert.rejects(setAside("gold"), /last ink in use/);
process.exit(0);
