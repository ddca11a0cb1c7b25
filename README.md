# Keys and Parrots, Sir

A sprite maker. You order peas and carrots, a silent-film waiter says “Keys and parrots, very good,” and the dish's pixels grow legs, march across the plate and become just that. There are 24 dishes on the menu.

## Running it

Build it with `stet release -o out/waiter`. Then:

    out/waiter menu                                   # list the dishes
    out/waiter order peas and carrots                 # write the sheets to dinner/
    out/waiter order --seed 7                         # let a seed order
    out/waiter order hot dog --scale 1 --out sprites  # actual size, in another folder

Open dinner/film.svg in a browser to watch the whole dinner.

The seed also chooses the plating, the china, the cloth, both faces and the waiter's dignity, which runs from impeccable to a foot in a bucket. With no `--seed`, a new one is drawn and printed.

Every frame is 128 by 96 pixels, times `--scale` (1 to 8, and 2 by default). Frames run in reading order with no gaps, and are timed for 10 a second.

| Sheet | Frames | To a row | Shows |
|-|-|-|-|
| cards.ppm | 12 | 4 | the order, the waiter's reply and his last word, a row for each |
| walk.ppm | 16 | 8 | the waiter's walk, as a loop |
| cover.ppm | 16 | 8 | the cover coming off |
| transformation.ppm | 48 | 8 | the tremble, the march and the result |
| mischief.ppm | 16 | 8 | the result misbehaving, as a loop |
| double-take.ppm | 32 | 8 | the diner, catching on |
| bill.ppm | 4 | 2 | each dish, beside a chart of its pixels by shade |

In the close-ups of the plate, the food is in the grays 21, 67, 111, 159, 205 and 247. Everything else is in even grays, so you can count the food yourself, or cut it out.

Two orders for one folder don't take turns, and an order that fails or is stopped isn't undone. Either may leave files from two dinners, and Ctrl-C may leave a hidden, half-written file too. So use a folder for each order that runs at the same time (`--out`), and order again after one that didn't finish.

## How it works

The result is drawn first. The dish that was ordered is then resized until it covers the same number of pixels, give or take some crumbs, and it takes the result's shades, darkest to darkest (src/kitchen.stet). From there on, pixels are only ever moved (src/serving.stet).

To add a dish, give it a row in src/menu.stet, every common way to say its words in src/menu.tests, and two drawings of about 2,000 to 2,800 pixels in src/dishes/. Look at them, and put their fingerprints in src/approved.tests. Do the same when you redraw one. Beside the diner, any words in a result are set in the capitals of src/small_font.txt, so leave them room, and list them in src/diner.tests.

## What's proved and what's tested

**Proved,** for every dish and seed:
- **The kitchen wastes nothing.** Each of the transformation's 48 frames has exactly as many pixels in each of the six food grays as the two dishes pictured on the bill. Those pixels are all food, however the film flickers.
- **The plate never moves** as the cover comes off, or in the transformation, the mischief or the bill's two pictures. Wherever there's no food, cover or hand, each of those frames has the pixels of one and the same table, as far as the flicker allows and but for seven specks of dust.
- **The walk and the mischief have all 16 beats of their loops, in order.** The food in the mischief and in the bill's second picture depends on the dish alone. That the last beat leads back to the first is only tested.
- **A PPM holds its frames' own pixels,** enlarged, on a grid with no gaps. Its header is only tested.
- **The same order and seed give the same dinner.** Chance is used only to draw a seed when you give none, and the clock isn't used at all. Nothing is saved but that dinner's sheets and film.
- **An order that exits with 0 has saved its sheets and its film.** It prints nothing until then, so a closed pipe can't cut it short. That the sheets are the seven above, each under its own name, is only tested.

No proof rules out a panic, or says what a drawing looks like.

**Checked at run time,** with a panic if it fails: a rearranged dish has a place for each of its pixels, the tremble and the march stay inside the frame, and a sheet's frames fill its rows.

**Only tested,** on every dish:
- The saved PPM files have those same counts, and the plate stays put in them. That's on one seed for each dish.
- The bill's titles, shades and numbers read as they should, and its bars are to scale and in the right grays. The cards read as the order, the waiter's muddle and his last word. The tests read them from the pixels, with an eye chart that's kept apart from the font.
- The transformation starts on the uncovered dish, and ends on the loop's first frame. That's on two seeds for each dish.
- The mischief comes back to its first frame without a jump. So does the walk, at every degree of dignity.
- Every plating fits in the frame, and so does every frame of mischief, in close-up and beside the diner.
- Once the diner's hat has leapt, it touches nothing else in the picture. That's with every hat, on one face for each dish.
- A result's words, such as QUACK!, can be read both in close-up and beside the diner.
- The waiter swaps two opening sounds and changes nothing else, going by General American pronunciations that were written by hand. If a word has several, the swap works with each.

**Only tested,** on every face, hat, monocle, build and degree of dignity:
- In each frame of the walk and the double take, all of the person and all that he wears or carries is inside the frame, with a pixel to spare.

**Only tested,** on a few dinners:
- film.svg shows the sheets' frames pixel for pixel, in the right order and for the right time. A script plays it, and not a browser.
- A repeated order gives the same eight files, and so does the seed that's printed when you give none.

**Judged by eye:** that the dishes and the people are recognizable. src/approved.tests has fingerprints of every dish on one plating, of every loop of mischief and of five whole dinners, so a test fails if one of their pixels changes.

The scripts in test/ need python3.
