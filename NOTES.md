# Notes

## Rules that must always hold
1. **The kitchen wastes nothing.** Every frame of a transformation shows exactly as many food pixels in each gray as the dish that was ordered and the bill's charts have, however the film flickers. In a takeout's dish.ppm, the rest of the frame is the key color. A transformation is the 48 frames from the first tremble to the finished result, so the cover and the mischief needn't keep the count.
2. **The bill is honest.** Its numbers are what I get by counting the pixels of the two dishes beside it. Each chart has its own dish's name, and its bars are to scale.
3. **Every swap works aloud.** The waiter trades the opening sounds of two words, and changes no other sound. The accent is General American, in which dog rhymes with hog, and whale sounds like wail. A swap has to work for each common way of saying its words. The diner's card has the order, and the waiter's has the swap.
4. **I can tell what both dishes are,** at sprite size.
5. **The frame never cuts off a dish or a person.** In every frame of the walk and the double take, all of the person, and all that he wears or carries, is inside it, with at least one pixel to spare at the top and at the sides. Only the cover and the hand that lifts it may leave their close-up.
6. **Frames line up.** They're all one size, on a grid with no gaps, and the plate never moves. The transformation starts on the dish that was uncovered, and ends on the first frame of the loop.
7. **Loops close.** The frame that would follow a loop's last is its first.
8. **The same order and seed always give the same dinner,** whether it's served by `order` or by `takeout`.
9. **film.svg and a takeout both play the whole dinner.** film.svg shows the very frames that are on the sheets. Stacking a takeout's layers as its atlas says gives each of those frames, pixel for pixel, but for flicker, scratches, dust and dark corners. None of the cut-outs' background shows.
10. **An atlas is true of the sheets beside it,** at every scale, and however its takeout ends. Each frame that it names exists, and each box fits exactly. Once a takeout has replaced any sheet, the folder has no atlas.json until all ten are saved, whether it then fails, is interrupted or is killed. This doesn't cover a power cut, or two takeouts at once in one folder.
11. **The key changes nothing but the cut-outs' background and the atlas's `"key"`.** It's the same dinner, with the same drawings, and a takeout prints the same. Without `--key`, the key is magenta.
12. **README.md's page plays the takeout that's in the folder when I load it,** on any visit, reload or hard reload, with the browser's cache on as usual. If another takeout finishes while it's loading, it starts over. If the folder has no atlas, it says so and plays nothing.

## Other rules

### The command line
- A dish's name may be typed in any case, with spaces or hyphens, and with “&” for “and”, even with no spaces around it. The menu doesn't give away what it becomes.
- A seed is a whole number from 0 to 2^64 - 1. Naming a dish changes nothing else that the seed decides.
- A key may have one leading “#”, and no more. The message for a refused key names `--key`. The scenery's grays are accepted with no warning. `order` neither takes nor offers the option.
- A bad command line, such as an unknown dish or a refused key, exits with 2 and changes nothing.

### Saving
- An order or a takeout replaces the files of an earlier one in the same folder, and leaves other files alone. An order never touches an atlas.
- If a file can't be saved, the command exits with 1, and the sheets before it stay.
- A takeout removes the earlier atlas just before it saves its first sheet. An empty folder in the atlas's place is removed, and so is a link, but not what it leads to. A folder with files in it can't be, and the message then names atlas.json.

### The pictures
- Plating varies only the dish as it's ordered, so a dish's charts are the same for every seed.
- Every squad in the march can be seen at scale 1, for every dish. The pale squads march along the table's far edge, against the curtain, and the darker ones on the plate.
- The diner's hat leaps clear of his head, and hangs whole in the air beside him until the double take ends.
- Words in a dish stay upright and readable when it's drawn small.
- A cut-out has no scenery or fringe, and the diner is whole behind his dish.

### Playing the film
- The film runs: the order, the reply, the walk twice, the cover, a pause on the dish, the transformation, the mischief three times, the double take, the last word, and then each dish's picture for ten frames, followed by its chart. That makes 300 frames.
- The atlas's film lists a layer even where its frame is empty, as the food's is before the cover rises.
- At widths from 64 up, film.svg has no stripes and isn't dimmed: nine seconds into peas and carrots on seed 11, its mean gray is within 5% of 130. At actual size and at whole multiples, it's the sheets' frames pixel for pixel.
- The film.svg of peas and carrots on seed 11 is at most 8,615,918 bytes.
- At scale 8, README.md's page starts within 3⅔ seconds. Its code has to be easy to read.
