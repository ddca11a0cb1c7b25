# Keys and Parrots, Sir

A sprite maker. You order peas and carrots, a silent-film waiter says “Keys and parrots, very good,” and the dish's pixels grow legs, march across the plate and become just that. There are 24 dishes on the menu.

## Running it

Build it with `stet release -o out/waiter`. Then:

    out/waiter menu                                   # list the dishes
    out/waiter order peas and carrots                 # write the sheets to dinner/
    out/waiter order --seed 7                         # let a seed order
    out/waiter order hot dog --scale 1 --out sprites  # actual size, in another folder

Open dinner/film.svg in a browser to watch the whole dinner.

The seed also chooses the plating, the china, the cloth, both faces and the waiter's dignity, which runs from impeccable to a foot in a bucket. With no `--seed`, a new one is drawn and printed.

Every frame is 128 by 96 pixels, times `--scale` (1 to 8, and 2 by default). Frames run in reading order with no gaps, and are timed for 10 a second.

| Sheet | Frames | To a row | Shows |
|-|-|-|-|
| cards.ppm | 12 | 4 | the order, the waiter's reply and his last word, a row for each |
| walk.ppm | 16 | 8 | the waiter's walk, as a loop |
| cover.ppm | 16 | 8 | the cover coming off |
| transformation.ppm | 48 | 8 | the tremble, the march and the result |
| mischief.ppm | 16 | 8 | the result misbehaving, as a loop |
| double-take.ppm | 32 | 8 | the diner, catching on |
| bill.ppm | 4 | 2 | each dish, beside a chart of its pixels by shade |

In the close-ups of the plate, the food is in the grays 21, 67, 111, 159, 205 and 247. Everything else is in even grays, so you can count the food yourself, or cut it out.

## How it works

The result is drawn first. The dish that was ordered is then resized until it covers the same number of pixels, give or take some crumbs, and it takes the result's shades, darkest to darkest (src/kitchen.stet). From there on, pixels are only ever moved (src/serving.stet).

To add a dish, give it a row in src/menu.stet, its sounds in src/menu.tests, and two drawings of about 2,000 to 2,800 pixels in src/dishes/.

## What's proved and what's tested

**Proved,** for every dish and seed: each of the transformation's 48 frames has exactly as many pixels in each of the six food grays as the two dishes pictured on the bill. Those pixels are all food, however the film flickers. The proof is about the frames before they're written to a file, and doesn't rule out a panic.

**Only tested,** on every dish and every degree of dignity:
- The saved PPM files have those same counts, and the numbers on the bill match them.
- The transformation starts on the uncovered dish, and ends on the loop's first frame.
- The walk and the mischief come back to their first frames without a jump.
- Every plating, and every frame of mischief, fits in the frame.
- The waiter swaps two opening sounds and changes nothing else, going by pronunciations that were written by hand.

That a seed always gives the same dinner is tested on one seed. That the dishes are recognizable was judged by eye.
