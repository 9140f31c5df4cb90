#!/usr/bin/env node
// Withdraws a sample from a great many couples, through the built server.
import assert from "node:assert/strict";
import { addCouple, signIn, timed } from "./helpers/server.mjs";

const couples = 2000;
const cleo = await signIn("cleo");
await cleo("book/add_classics");
const seen = (await cleo("book/list"))[3].sample;

const { id, first: ann } = await addCouple(cleo, "ann", "ben");
await cleo("handouts/hand_over", { id, seen });
await ann("review/mark", { id, seen, verdict: "yes" });

// The same two people can be added again, which needs no invitations.
const [first, second] = ["ann", "ben"].map((name) => ({ name, email: `${name}@example.com` }));
for (let i = 0; i < couples; i++) {
  await cleo("handouts/hand_over", { id: await cleo("couples/add", { details: { first, second } }), seen });
}

assert.deepEqual(await timed(cleo, "book/withdraw", { seen }), { taken_from: couples, kept_by: 1 });
const entry = (await cleo("book/list"))[3];
assert.ok(entry.is_retired && entry.holder_count === 1);
process.exit(0);
