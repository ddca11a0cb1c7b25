# Reviews

## 2027-01-07, at 42f64cd

I found one bug, in README.md's page, and none in the command.

### Bug: after a new takeout, README.md's page plays the old sheets, and a hard reload shows their magenta

**Input.** This was in Chromium 156, with its cache on as usual.
1. Run `waiter takeout hot dog --seed 2`, and save README.md's page as takeout/index.html.
2. Five minutes later, run `python3 -m http.server -b localhost -d takeout`, and open the page. It plays correctly.
3. Straight away, run `waiter takeout hot dog --seed 2 --key 00ff00`, and reload the page hard (Ctrl-Shift-R).

**The right answer.** The page plays the takeout that's in the folder, with no background showing. The ticket asks for a page that "plays any takeout without my editing it". Rule 10 in NOTES.md says that none of the cut-outs' background shows, and a takeout is meant to replace an earlier one in its folder.

**What it did.** Every cut-out stood in a magenta box, in 206 of the 300 frames. A second hard reload did the same. The saved files were right.

With `waiter takeout peas and carrots --seed 11` in step 3, an ordinary reload played all 300 frames of the hot dog, with no warning. A hard reload played neither dinner: no frame was right for peas and carrots, and 103 were wrong for the hot dog too.

In both cases, a reload a little under a minute later was right. With the first takeout's files dated an hour back, a reload played the old dinner at each scale that I tried: 2, 4, 6 and 8.

### For the owner to decide

These gaps are named in NOTES.md, so they aren't bugs, but they could hurt.
- **Is a mixed folder still acceptable, now that there's a key?** You ruled that orders don't take turns and aren't undone. Since then, a mixed folder can have two backgrounds. Ctrl-C during `takeout --seed 2 --scale 8 --key 00ff00`, over the same takeout on magenta, left three cut-outs on green, four on magenta and an atlas that says magenta. Two takeouts at once, with different keys, both exited with 0 and left sheets at odds with the atlas in 11 of 20 tries.
- **Should a scenery gray be refused as a key?** They're accepted with no warning. `--key 1a1a1a` is about 90% of each title card, and `--key 888888` is 36% and 53% of the table's two frames. README.md's page plays such a takeout correctly, but a tool that keys every sheet would lose those pixels. Black and white aren't in the scenery.
- **Should a food gray be refused as a key?** The ticket rules out no color, but `--key f7f7f7` and `--key 151515` exit with 2, with a clear message. I'd keep that.

### What I tried
- **Dinners.** I ordered and took out every dish on 100 random seeds each. None panicked. In each, the dish kept its counts, began on the uncovered food and ended on the loop. The takeout's food was the order's, each box fitted, and no food or person touched an edge.
- **By eye.** I looked at every dish, march, loop of mischief, card and chart, at all four walks and at three lifts of the cover. I read each swap for its sounds.
- **Keys.** Each of 48 random keys gave the magenta takeout, repainted. I also tried 23 spellings, among them empty, padded, signed, `##` and not UTF-8, and `--key` twice, with no value and on `order` and `menu`.
- **Command lines.** I tried seeds and scales at and past their limits, and odd names for dishes and folders. At scale 8, each command takes about half a second.
- **Files.** I tried linked and dangling folders, both commands in one folder, a limit on file size, a full standard output, and a link, a hard link or a pipe in a sheet's place. Each was saved or reported, and no other file was harmed. A path through a missing folder, such as `--out new/../d`, exits with 1.
- **Chromium.** On a first visit, README.md's page drew all 300 frames correctly on seven keys, at scales 1, 2, 3 and 8. At 8 it takes about 12 s to load. One frame of film.svg, near its end, was drawn cleanly and at the right time.

## 2027-01-07, at 2ae6a4a

I looked where the review above didn't, and found no new bug. README.md's page hasn't changed, so the bug above is still open, and so are the three questions for the owner.

### What I tried
- **film.svg in Chromium.** At actual size, all 300 frames of one dinner matched the sheets pixel for pixel, and so did the start of the second showing. In seven larger windows, from a phone's to 2560 pixels wide, five sample frames were right but for a hairline at the picture's edge. It also plays in an `<img>` and an `<object>`.
- **README.md's page, in real time.** It played a takeout from before `--key`, one on black and one on a scenery gray. Every frame was right, and each film took 30.0 s and started again.
- **Every plating.** I took out all 24 dishes on all 48 platings. None panicked, every frame kept its counts and stayed off the edges, and no food showed through the cover. I looked at six platings of each dish, and could tell what each was.
- **The people.** On every face, hat and monocle, the leaping hat touches neither the diner nor his “!”. I looked at the double take beside every dish, at 24 waiters, and at the cover coming off three of the tallest dishes.
- **Loops.** For each dish, the step from the last frame to the first changes at most about a tenth more pixels than the loop's largest other step. That's in the mischief, the side dish, the walk and the room.
- **Other builds.** README.md's `stet release` works on a fresh clone. On 96 orders and 96 takeouts, with random seeds and at every scale, the release, `stet build` and the program from before `--key` (d315bf4) printed and saved the same, but for the atlas's `key`. So did `--key '#FF00ff'`. No run took more than 460 MB.
- **Folders.** I tried `.`, `..`, a file or a looping link as the folder, a deleted working folder, one takeout inside another, files cut short, a strict umask, and twelve takeouts at once under one new parent. Each was saved correctly or reported. After a run of killed takeouts, the next one put the folder right and left no hidden file.

### Seen, but not bugs
- Shown at less than its actual 128 by 96 pixels, as in a thumbnail, film.svg is dim and striped in Chromium.
- With standard output closed (`>&-`), a takeout saves all of its files, says that it couldn't write its output, and exits with 101.

I didn't try any browser but Chromium, or files that the user may not write.
