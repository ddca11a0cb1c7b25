# Keys and Parrots, Sir

This is a command that makes sprite sheets of a silent-film dinner, for you to watch or to use in a game. You order peas and carrots, the waiter says “Keys and parrots, very good,” and the dish's pixels grow legs, march across the plate and become just that. There are 24 dishes on the menu.

## Ordering a dinner

You need the Stet toolchain. From the top of a fresh clone, build the program and order a dish:

    stet build -o out/waiter
    out/waiter order peas and carrots --seed 11

The order prints this:

    “Peas and carrots, please.” (seed 11)
    “Keys and parrots, very good.”
      cards.ppm: 12 frames, 4 to a row
      walk.ppm: 16 frames, 8 to a row
      cover.ppm: 16 frames, 8 to a row
      transformation.ppm: 48 frames, 8 to a row
      mischief.ppm: 16 frames, 8 to a row
      double-take.ppm: 32 frames, 8 to a row
      bill.ppm: 4 frames, 2 to a row
      film.svg: all of it, to play in a browser

Those files are now in dinner/. Open dinner/film.svg in a browser to watch the whole dinner.

`out/waiter menu` lists the dishes. If you name none, the seed orders one for you. An order has four options:
- `--seed N` chooses the plating, the china, the cloth, both faces and the waiter's dignity, which runs from impeccable to a foot in a bucket. Without it, a new seed is drawn and printed.
- `--dignity impeccable`, `flustered`, `tipsy` or `ruined` sets how he walks and lifts the cover, and changes nothing else.
- `--scale N` enlarges each pixel from 1 to 8 times. It's 2 by default.
- `--out FOLDER` saves the files in another folder.

Every frame is 128 by 96 pixels, times the scale. Frames run in reading order with no gaps, and are timed for 10 a second.

| Sheet | Frames | To a row | Shows |
|-|-|-|-|
| cards.ppm | 12 | 4 | the order, the waiter's reply and his last word, a row for each |
| walk.ppm | 16 | 8 | the waiter's walk, as a loop |
| cover.ppm | 16 | 8 | the cover coming off |
| transformation.ppm | 48 | 8 | the tremble, the march and the result |
| mischief.ppm | 16 | 8 | the result misbehaving, as a loop |
| double-take.ppm | 32 | 8 | the diner, catching on |
| bill.ppm | 4 | 2 | each dish, beside a chart of its pixels by shade |

In an order's close-ups of the plate, the food is in the grays 21, 67, 111, 159, 205 and 247. Everything else is in even grays, so you can count the food yourself, or cut it out.

Two orders for one folder don't take turns, and an order that fails or is stopped isn't undone. Either may leave files from two dinners, and Ctrl-C may leave a hidden, half-written file too. So use a folder for each order that runs at the same time (`--out`), and order again after one that didn't finish.

## Taking a dinner out

A takeout saves the same dinner as layers for a game, with no flicker, scratches, dust or dark corners. It takes the same dishes and options as an order:

    out/waiter takeout peas and carrots --seed 11

That prints the same two lines of dialogue, and lists the files that it has saved in takeout/. They're these ten sheets, and atlas.json, which says where everything is and when to show it.

| Sheet | Frames | To a row | Shows |
|-|-|-|-|
| room.ppm | 16 | 8 | the empty dining room sliding by, as a loop |
| table.ppm | 2 | 2 | the close-up with its empty plate, then the bare wide shot |
| titles.ppm | 5 | 5 | the three cards, then the two charts |
| waiter.ppm | 16 | 8 | his walk, with tray and shadow, as a loop |
| cloche.ppm | 16 | 8 | the cover and the hand |
| unveiled.ppm | 16 | 8 | the food that shows as the cover rises |
| dish.ppm | 48 | 8 | the transformation's food |
| result.ppm | 16 | 8 | the mischief's food, as a loop |
| diner.ppm | 32 | 8 | the diner, all that he wears or holds, and his “?” and “!” |
| side-dish.ppm | 16 | 8 | the small plate and result beside him, as a loop |

The first three fill their frames. The others are cut-outs in the six food grays, on the key color, each where the film has it.

The key is magenta (255, 0, 255) unless you choose another with `--key COLOR`. That's six hex digits, in either case, such as `00ff00` or `'#00FF00'`. Quote a “#”, or the shell takes it for a comment. The six food grays (151515, 434343, 6f6f6f, 9f9f9f, cdcdcd and f7f7f7) are refused, since the drawings would have holes in them. The key applies only to the cut-outs: the first three sheets are solid, even if you choose a gray that's in them.

atlas.json has these fields. Its sizes and places are in saved pixels, after scaling.

| Field | Holds |
|-|-|
| `ordered`, `said` | the two dishes' names |
| `seed`, `dignity` | the seed, as a string, and the waiter's dignity |
| `fps` | 10 |
| `frame` | a frame's `[width, height]` |
| `key` | the key color's `[red, green, blue]` |
| `sheets` | under each sheet's name, its `file`, `columns`, `loops` and `boxes` |
| `film` | for each tenth of a second, the layers to stack, from back to front, such as `[["room", 0], ["waiter", 0]]` |

A frame's box is the smallest `[x, y, width, height]` that holds all of its drawing, measured from that frame's top left. In a cut-out, that's all that isn't the key color, and in a solid sheet it's the whole frame. An empty frame has `null`.

A takeout removes the earlier atlas.json before it saves any sheet, and saves its own last. So one that fails or is stopped may leave sheets from two dinners, but never with an atlas beside them. If the earlier atlas can't be removed, it exits with 1 and changes no sheet.

That doesn't cover a power cut, or two takeouts running at once in one folder. They don't take turns, and their sheets may then disagree with the atlas, so give each its own `--out`.

### Playing a takeout

At each tick of `film`, copy each layer's box from its sheet to the same place on the screen. The back layer is solid. The others are cut-outs, so leave out their key color. This page does that. Save it as takeout/index.html, run `python3 -m http.server -b localhost -d takeout`, and open the address that it prints.

```html
<canvas></canvas>
<script type="module">
  // Whatever the browser has kept may be from an earlier takeout: a file, or this page after Back.
  const fetchFresh = (file) => fetch(file, { cache: "no-store" });
  addEventListener("pageshow", (event) => event.persisted && location.reload());

  async function readAtlas() {
    const response = await fetchFresh("atlas.json");
    if (response.ok) return response.text();
    document.body.textContent = "There's no atlas.json. Reload when a takeout has finished.";
    throw new Error(response.statusText);
  }

  // Reads a PPM, and makes the key color clear, if it's given one.
  async function load(file, key) {
    const bytes = new Uint8Array(await (await fetchFresh(file)).arrayBuffer());
    const [, width, height] = String.fromCharCode(...bytes.subarray(0, 20)).split(/\s/).map(Number);
    const rgb = bytes.subarray(-3 * width * height);
    const image = new ImageData(width, height);
    const rgba = image.data;

    // At scale 8, this runs 144 million times in all, so it mustn't make an array for each pixel.
    for (let from = 0, to = 0; from < rgb.length; from += 3, to += 4) {
      const r = rgb[from], g = rgb[from + 1], b = rgb[from + 2];
      if (key && r === key[0] && g === key[1] && b === key[2]) continue;
      rgba[to] = r;
      rgba[to + 1] = g;
      rgba[to + 2] = b;
      rgba[to + 3] = 255;
    }
    return createImageBitmap(image);
  }

  const atlasText = await readAtlas();
  const atlas = JSON.parse(atlasText);
  const key = atlas.key ?? [255, 0, 255];  // A takeout from before --key doesn't name its magenta.
  const solid = new Set(atlas.film.map(([[name]]) => name));
  const images = {};
  for (const name in atlas.sheets) {
    images[name] = await load(atlas.sheets[name].file, solid.has(name) ? null : key);
  }

  const canvas = document.querySelector("canvas");
  [canvas.width, canvas.height] = atlas.frame;

  function draw(name, frame) {
    const { columns, boxes } = atlas.sheets[name];
    if (boxes[frame] === null) return;
    const [x, y, width, height] = boxes[frame];
    const left = (frame % columns) * canvas.width;
    const top = Math.floor(frame / columns) * canvas.height;
    canvas.getContext("2d").drawImage(images[name], left + x, top + y, width, height, x, y, width, height);
  }

  let tick = 0;
  function advance() {
    for (const [name, frame] of atlas.film[tick]) draw(name, frame);
    tick = (tick + 1) % atlas.film.length;
  }

  // If a takeout ran while the sheets were loading, some of them may be its own.
  if ((await readAtlas()) === atlasText) setInterval(advance, 1000 / atlas.fps);
  else location.reload();
</script>
```

## How it works

The result is drawn first. The dish that was ordered is then resized until it covers the same number of pixels, give or take some crumbs, and it takes the result's shades, darkest to darkest (src/kitchen.stet). From there on, pixels are only ever moved (src/serving.stet).

An order shoots each part of the dinner as a flickering sheet (src/reels.stet), and a takeout saves the same drawings one layer at a time (src/takeout.stet). film.svg and the atlas follow one running order (src/running_order.stet). Only src/main.stet touches files. NOTES.md has the rules that a change has to keep.

To add a dish, give it a row in src/menu.stet, every common way to say its words in src/menu.tests, and two drawings of about 2,000 to 2,800 pixels in src/dishes/. Look at them, and put their fingerprints in src/approved.tests. Do the same when you redraw one. Beside the diner, any words in a result are set in the capitals of src/small_font.txt, so leave them room, and list them in src/dishes/dishes.tests.

## What's proved and what's tested

`stet prove --thorough` proves these, for every dish and seed:
- **The kitchen wastes nothing.** Each of a transformation's 48 frames has exactly as many pixels in each food gray as the result does. In an order, that's also the count in both of the bill's pictures. In a takeout, the rest of the frame is clear.
- **An order's plate never moves.** Its close-ups all show the same table behind the food, the cover and the hand, but for flicker, scratches, dark corners and dust.
- **An order's walk and mischief have all 16 of their frames, in order,** and the food in the mischief and in the bill's second picture is the same for every seed.
- **A PPM holds its frames' own pixels,** enlarged, on a grid with no gaps. A takeout's has the key wherever a frame is clear, and a key is never a food gray.
- **The box that's measured for a frame fits it exactly,** at every scale.
- **The same command and seed give the same dinner.**
- **An order or a takeout that succeeds has saved all of its files,** and nothing else. It prints nothing until then, so a closed pipe can't cut it short.
- **A takeout saves nothing until the earlier atlas is gone, and only sheets until all ten are saved,** however it ends. No other file is ever removed.

No proof rules out a panic. That a rearranged dish has a place for each pixel, and that the march stays in the frame, are checked on every run.

Everything else is only tested, on samples, by `stet test --thorough --scripts`:
- The command line is read correctly, and each file gets the right name, folder and header.
- Every swap works aloud, the cards read as they should, and the charts give the numbers that you'd get by counting.
- Loops close, a transformation starts on the uncovered dish and ends on the loop, and the frame cuts off no dish or person.
- film.svg plays the sheets, a takeout's layers stack up to the same film, and all that the atlas says is true, including its key and which box goes with which frame.
- In Chromium, film.svg holds up as a thumbnail, and the page above starts quickly and plays the takeout that's in the folder.

Whether you can tell what a dish is was judged by eye, and src/approved.tests fails if an approved picture changes. The page's pace was only checked by hand. The scripts in test/ need python3, and those that use a browser are skipped if there's no `chromium`.
