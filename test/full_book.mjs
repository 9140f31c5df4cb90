#!/usr/bin/env node
// Runs the largest review that there can be through the built server: a full list of inks and a
// full book, all of it handed to one couple, and all of it marked by both.
import assert from "node:assert/strict";
import { addCouple, signIn, timed } from "./helpers/server.mjs";

const cleo = await signIn("cleo");
const inks = ["black", "walnut", "navy", "burgundy", "sage", "gold"];
const addInk = (i) => cleo("inks/add", { details: { name: `${i}`.padStart(24, "é"), color: "#ffffff" } });
for (let i = 0; i < 200; i++) inks.push(await addInk(i));
await assert.rejects(addInk(200), /200 inks of your own/);

// No two are alike, since 27 and 206 have no common factor.
const samples = Array.from({ length: 999 }, (_, i) => ({
  number: i + 1,
  name: "n".repeat(40),
  style: {
    slant: ["upright", "gentle", "steep"][i % 3],
    weight: ["fine", "medium", "bold"][Math.floor(i / 3) % 3],
    flourishes: ["plain", "modest", "lavish"][Math.floor(i / 9) % 3],
    ink: inks[i % 206],
  },
}));

for (const sample of samples) await cleo("book/add", { sample });
const { id, first: ann, second: ben } = await addCouple(cleo, "ann", "ben");
await cleo("handouts/hand_over_several", { id, numbers: samples.map((it) => it.number) });

async function mark(client, likes) {
  for (const seen of samples) await client("review/mark", { id, seen, verdict: likes(seen) ? "yes" : "no" });
}

// Each style that might be lettered is compared with 1,998 rejections, which is the most work.
await Promise.all([mark(ann, () => false), mark(ben, () => false)]);
let report = await timed(cleo, "overview/report", { id });
assert.ok(report.to_letter);

await mark(ann, (it) => it.style.ink !== "gold");
report = await timed(cleo, "overview/report", { id });
assert.equal(report.handed.length, 999);
assert.deepEqual(report.first.dislikes, [{ ink: "gold" }]);
assert.deepEqual(report.second.dislikes, []);
assert.equal(report.second.rejections.length, 999);

// Each no is now explained by searching hundreds of yeses, and rules out half of the inks.
await mark(ben, (it) => (it.number - 1) % 206 >= 103);
report = await timed(cleo, "overview/report", { id });
assert.equal(report.second.dislikes.length, 103);
assert.deepEqual(report.to_letter.ink, inks[103]);

for (const ink of inks.slice(103)) await cleo("inks/set_in_use", { ink, in_use: false });
report = await timed(cleo, "overview/report", { id });
assert.ok(!report.to_letter && report.needs_ink_back);
assert.equal((await timed(ben, "review/mine"))[0].swatches.length, 206);
assert.equal((await timed(cleo, "book/list")).length, 999);
assert.equal((await timed(cleo, "overview/list"))[0].swatches.length, 103);
assert.equal((await timed(cleo, "inks/list")).in_use.length, 103);

// Each style that might be lettered is now compared with 999 retired ones too.
for (const { number } of samples) await cleo("book/set_retired", { number, is_retired: true });
report = await timed(cleo, "overview/report", { id });
assert.ok(report.retired.length === 999 && !report.to_letter && report.needs_ink_back);
await timed(cleo, "settling/settle", { id, seen: samples[103], is_warned: true });
process.exit(0);
