#!/usr/bin/env -S python3 test/rig/run.py
// A browser that throws at any use of its storage. The page tests cover storage that's full.

test("the story goes on in a browser that refuses to store it", { delay: 0 }, async () => {
  Storage.prototype.getItem = Storage.prototype.setItem = () => {
    throw new DOMException("No storage.", "SecurityError");
  };

  for (let reply = 0; reply < 2; reply++) {
    const { bar, timeOf } = await listen(360);
    await tapAt(bar.map(timeOf));
    await runUntil(timeOf(9) + 3000);
  }

  expectSame(document.querySelector(".progress").textContent, "The Borrowed Ladder · 2 of 5 replies");
});
