# Keys and Parrots, Sir

A sprite maker. You order peas and carrots, a silent-film waiter says “Keys and parrots, very good,” and the dish's pixels grow legs, march across the plate and become just that. There are 24 dishes on the menu.

## Running it

Build it with `stet release -o out/waiter`. Then:

    out/waiter menu                                   # list the dishes
    out/waiter order peas and carrots                 # write the sheets to dinner/
    out/waiter order --seed 7                         # let a seed order
    out/waiter order hot dog --scale 1 --out sprites  # actual size, in another folder
    out/waiter takeout peas and carrots               # write cut-out sprites to takeout/
    out/waiter takeout --key 00ff00                   # on green, in place of magenta

Open dinner/film.svg in a browser to watch the whole dinner.

The seed also chooses the plating, the china, the cloth, both faces and the waiter's dignity, which runs from impeccable to a foot in a bucket. With no `--seed`, a new one is drawn and printed. `--dignity impeccable`, `flustered`, `tipsy` or `ruined` sets how he walks and lifts the cover, and changes nothing else.

Every frame is 128 by 96 pixels, times `--scale` (1 to 8, and 2 by default). Frames run in reading order with no gaps, and are timed for 10 a second.

| Sheet | Frames | To a row | Shows |
|-|-|-|-|
| cards.ppm | 12 | 4 | the order, the waiter's reply and his last word, a row for each |
| walk.ppm | 16 | 8 | the waiter's walk, as a loop |
| cover.ppm | 16 | 8 | the cover coming off |
| transformation.ppm | 48 | 8 | the tremble, the march and the result |
| mischief.ppm | 16 | 8 | the result misbehaving, as a loop |
| double-take.ppm | 32 | 8 | the diner, catching on |
| bill.ppm | 4 | 2 | each dish, beside a chart of its pixels by shade |

In the close-ups of the plate, the food is in the grays 21, 67, 111, 159, 205 and 247. Everything else is in even grays, so you can count the food yourself, or cut it out.

Two orders for one folder don't take turns, and an order that fails or is stopped isn't undone. Either may leave files from two dinners, and Ctrl-C may leave a hidden, half-written file too. So use a folder for each order that runs at the same time (`--out`), and order again after one that didn't finish.

## Takeout

`waiter takeout` takes the same dish and options as `order`, and saves that dinner as layers for a game, with no flicker, scratches, dust or dark corners.

| Sheet | Frames | To a row | Shows |
|-|-|-|-|
| room.ppm | 16 | 8 | the empty dining room sliding by, as a loop |
| table.ppm | 2 | 2 | the close-up with its empty plate, then the bare wide shot |
| titles.ppm | 5 | 5 | the three cards, then the two charts |
| waiter.ppm | 16 | 8 | his walk, with tray and shadow, as a loop |
| cloche.ppm | 16 | 8 | the cover and the hand |
| unveiled.ppm | 16 | 8 | the food that shows as the cover rises |
| dish.ppm | 48 | 8 | the transformation's food |
| result.ppm | 16 | 8 | the mischief's food, as a loop |
| diner.ppm | 32 | 8 | the diner, all that he wears or holds, and his “?” and “!” |
| side-dish.ppm | 16 | 8 | the small plate and result beside him, as a loop |

The first three fill their frames. The others are cut-outs in the six food grays, on the key color, each where the film has it.

The key is magenta (255, 0, 255) unless you choose another with `--key COLOR`. That's six hex digits, in either case, such as `00ff00` or `'#00FF00'`. Quote a “#”, or the shell takes it for a comment. The six food grays (151515, 434343, 6f6f6f, 9f9f9f, cdcdcd and f7f7f7) are refused, since the drawings would have holes in them. The key applies only to the cut-outs: the first three sheets are solid, even if you choose a gray that's in them.

atlas.json has these fields. Its sizes and places are in saved pixels, after scaling.

| Field | Holds |
|-|-|
| `ordered`, `said` | the two dishes' names |
| `seed`, `dignity` | the seed, as a string, and the waiter's dignity |
| `fps` | 10 |
| `frame` | a frame's `[width, height]` |
| `key` | the key color's `[red, green, blue]` |
| `sheets` | under each sheet's name, its `file`, `columns`, `loops` and `boxes` |
| `film` | for each tenth of a second, the layers to stack, from back to front, such as `[["room", 0], ["waiter", 0]]` |

A frame's box is the smallest `[x, y, width, height]` that holds all of its drawing, measured from that frame's top left. In a cut-out, that's all that isn't the key color, and in a solid sheet it's the whole frame. An empty frame has `null`.

A takeout removes the earlier atlas.json before it saves any sheet, and saves its own last. So one that fails or is stopped may leave sheets from two dinners, but never with an atlas beside them. If the earlier atlas can't be removed, it exits with 1 and changes no sheet.

That doesn't cover a power cut, or two takeouts running at once in one folder. They don't take turns, and their sheets may then disagree with the atlas, so give each its own `--out`.

### Playing a takeout

At each tick of `film`, copy each layer's box from its sheet to the same place on the screen. The back layer is solid. The others are cut-outs, so leave out their key color. This page does that. Save it as takeout/index.html, run `python3 -m http.server -b localhost -d takeout`, and open the address that it prints.

```html
<canvas></canvas>
<script type="module">
  // Whatever the browser has kept may be from an earlier takeout: a file, or this page after Back.
  const fetchFresh = (file) => fetch(file, { cache: "no-store" });
  addEventListener("pageshow", (event) => event.persisted && location.reload());

  async function readAtlas() {
    const response = await fetchFresh("atlas.json");
    if (response.ok) return response.text();
    document.body.textContent = "There's no atlas.json. Reload when a takeout has finished.";
    throw new Error(response.statusText);
  }

  // Reads a PPM, and makes the key color clear, if it's given one.
  async function load(file, key) {
    const bytes = new Uint8Array(await (await fetchFresh(file)).arrayBuffer());
    const [, width, height] = String.fromCharCode(...bytes.subarray(0, 20)).split(/\s/).map(Number);
    const rgb = bytes.subarray(-3 * width * height);
    const image = new ImageData(width, height);
    const rgba = image.data;

    // At scale 8, this runs 144 million times in all, so it mustn't make an array for each pixel.
    for (let from = 0, to = 0; from < rgb.length; from += 3, to += 4) {
      const r = rgb[from], g = rgb[from + 1], b = rgb[from + 2];
      if (key && r === key[0] && g === key[1] && b === key[2]) continue;
      rgba[to] = r;
      rgba[to + 1] = g;
      rgba[to + 2] = b;
      rgba[to + 3] = 255;
    }
    return createImageBitmap(image);
  }

  const atlasText = await readAtlas();
  const atlas = JSON.parse(atlasText);
  const key = atlas.key ?? [255, 0, 255];  // A takeout from before --key doesn't name its magenta.
  const solid = new Set(atlas.film.map(([[name]]) => name));
  const images = {};
  for (const name in atlas.sheets) {
    images[name] = await load(atlas.sheets[name].file, solid.has(name) ? null : key);
  }

  const canvas = document.querySelector("canvas");
  [canvas.width, canvas.height] = atlas.frame;

  function draw(name, frame) {
    const { columns, boxes } = atlas.sheets[name];
    if (boxes[frame] === null) return;
    const [x, y, width, height] = boxes[frame];
    const left = (frame % columns) * canvas.width;
    const top = Math.floor(frame / columns) * canvas.height;
    canvas.getContext("2d").drawImage(images[name], left + x, top + y, width, height, x, y, width, height);
  }

  let tick = 0;
  function advance() {
    for (const [name, frame] of atlas.film[tick]) draw(name, frame);
    tick = (tick + 1) % atlas.film.length;
  }

  // If a takeout ran while the sheets were loading, some of them may be its own.
  if ((await readAtlas()) === atlasText) setInterval(advance, 1000 / atlas.fps);
  else location.reload();
</script>
```

## How it works

The result is drawn first. The dish that was ordered is then resized until it covers the same number of pixels, give or take some crumbs, and it takes the result's shades, darkest to darkest (src/kitchen.stet). From there on, pixels are only ever moved (src/serving.stet).

A takeout saves the same drawings one layer at a time (src/takeout.stet). Its atlas and film.svg follow one running order (src/running_order.stet).

To add a dish, give it a row in src/menu.stet, every common way to say its words in src/menu.tests, and two drawings of about 2,000 to 2,800 pixels in src/dishes/. Look at them, and put their fingerprints in src/approved.tests. Do the same when you redraw one. Beside the diner, any words in a result are set in the capitals of src/small_font.txt, so leave them room, and list them in src/dishes/dishes.tests.

## What's proved and what's tested

**Proved** of an order, for every dish and seed:
- **The kitchen wastes nothing.** Each of the transformation's 48 frames has exactly as many pixels in each of the six food grays as either dish pictured on the bill. Those pixels are all food, however the film flickers.
- **The plate never moves** in the cover's frames, the transformation, the mischief or the bill's two pictures. Behind the food, the cover and the hand, they all show the same table, but for flicker, scratches, dark corners and up to seven specks of dust.
- **The walk and the mischief have all 16 frames of their loops, in order.** That the last leads back to the first is only tested.
- **A dish's result is the same for every seed,** in the mischief and in the bill's second picture.

**Proved** of a takeout, for every dish and seed:
- **The kitchen wastes nothing here either.** Each of the dish's 48 frames has exactly as many pixels in each food gray as the result pictured on the bill. The rest of the frame is clear.
- **A key is never one of the six food grays.** That other colors are accepted is only tested.
- **The box that's measured for a frame fits it exactly,** at every scale, and only an empty frame has none.
- **It saves nothing until the earlier atlas.json is gone, and only sheets until all ten are saved,** however it ends. It removes nothing else, and an order removes nothing at all. That each file is saved under its own name is only tested.

The rest of a takeout is only tested: what its other nine sheets show, that it plays the same film as the order, and all that the atlas says, including the key and which box goes with which frame.

**Proved** of both:
- **A PPM holds its frames' own pixels,** enlarged, on a grid with no gaps, and the key color wherever a frame is clear. Its header is only tested.
- **The same command and seed give the same dinner.** Chance is used only to draw a seed when you give none, and the clock isn't used at all.
- **An order or a takeout that exits with 0 has saved all of its files:** that dinner's sheets, its film or its atlas, and nothing else. It prints nothing until then, so a closed pipe can't cut it short.

The proofs stop short of these, which are only tested:
- The command line is read correctly, and a good one succeeds.
- The files are the ones listed above, each under its own name, in the folder that you asked for.
- The charts print the numbers that you'd get by counting.

No proof rules out a panic, or says what a drawing looks like.

**Checked at run time,** with a panic if it fails: a rearranged dish has a place for each of its pixels, the tremble and the march stay inside the frame, and a sheet's frames fill its rows.

**Only tested,** on every dish:
- In an order's saved PPM files, the transformation has the same counts as the bill's two pictures, and the plate stays put. That's on one seed for each dish.
- The bill's titles, shades and numbers read as they should, and its bars are to scale and in the right grays. The cards read as the order, the waiter's muddle and his last word. The tests read them from the pixels, with an eye chart that's kept apart from the font.
- The transformation starts on the uncovered dish, and ends on the loop's first frame. That's on two seeds for each dish.
- In the march, every squad stands apart, and most of its outline stands out from every cloth and plate.
- A takeout's layers, given the film's own flicker, stack up to every frame of the film, pixel for pixel, with no background showing. That's on one seed for each dish.
- Without `--key`, a saved takeout's cut-outs have only the food grays and magenta, each frame that its atlas names exists, and each box fits. That's on one seed for each dish at scale 1, and on one dish at each other scale.
- With `--key`, a takeout prints and saves what it does without, but for the cut-outs' background and the atlas's `key`. That's with one of seven keys for each dish at scale 1, and on one dish at each other scale.
- The mischief comes back to its first frame without a jump. So does the walk, at every degree of dignity.
- Every plating fits in the frame, and so does every frame of mischief, in close-up and beside the diner.
- Once the diner's hat has leapt, it touches nothing else in the picture. That's with every hat, on one face for each dish.
- A result's words, such as QUACK!, can be read both in close-up and beside the diner.
- The waiter swaps two opening sounds and changes nothing else, going by General American pronunciations that were written by hand. If a word has several, the swap works with each.

**Only tested,** on every face, hat, monocle, build and degree of dignity:
- In each frame of the walk and the double take, all of the person and all that he wears or carries is inside the frame, with a pixel to spare.

**Only tested,** on a few dinners:
- film.svg shows the sheets' frames pixel for pixel, in the right order and for the right time. A script plays it, and not a browser.
- Played from its atlas, a saved takeout matches film.svg at each of its 300 frames, as far as the flicker and dust allow.
- A repeated order gives the same eight files, and so does the seed that's printed when you give none. A takeout's printed seed gives the same eleven.
- Without `--key`, or with `--key ff00ff`, one takeout's sheets have the fingerprints that they had before there was a choice.
- `--dignity` changes only the sheets of the walk and the cover, and the film or the atlas.
- On a simulated disk, a takeout that's killed, or whose disk fails, leaves no atlas or a true one. An order leaves a takeout's files alone.

**Judged by eye:** that the dishes and the people are recognizable. src/approved.tests has fingerprints of every dish on one plating, of every loop of mischief and of five whole dinners, so a test fails if one of their pixels changes.

**Only tested,** in Chromium, on two dinners:
- film.svg has no stripes and isn't dimmed at any width from 64 to 127, or at a few larger ones, and it's the sheets' frames pixel for pixel at whole multiples. That's on a sample of its frames.
- The page above draws all 300 frames of the takeout that's in the folder, pixel for pixel. That's after a visit, a reload, a hard reload or Back, whatever the files' dates, and after a takeout that ran while it was loading. Its pace was only checked by hand.
- At scales 5 to 8, it starts within a third of the time that copying each pixel by way of small arrays takes at 8. That's measured in processor time.

The scripts in test/ need python3. Those that use a browser are skipped if there's no `chromium`.
