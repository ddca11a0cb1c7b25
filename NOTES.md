# Notes

## Rules that must always hold
1. **The kitchen wastes nothing.** Every frame of a transformation shows exactly as many food pixels in each gray as the dish that was ordered, however the film flickers. A transformation is the 48 frames from the first tremble to the finished result. The cover and the mischief needn't keep its count of pixels.
2. **The bill is honest.** Its numbers are what I get by counting the pixels of the two dishes beside it. Each chart has its own dish's name, and its bars are to scale.
3. **Every swap works aloud.** The waiter trades the opening sounds of two words, and changes no other sound. The accent is General American, in which dog rhymes with hog, and whale sounds like wail. A swap has to work for each common way of saying its words. The diner's card has the order, and the waiter's has the swap.
4. **I can tell what both dishes are,** at sprite size, and neither is cut off by the frame.
5. **Frames line up.** They're all one size, on a grid with no gaps, and the plate never moves. The transformation starts on the dish that was uncovered, and ends on the first frame of the loop.
6. **Loops close.** The frame that would follow a loop's last is its first.
7. **The same order and seed always give the same dinner,** whether it's served by `order` or by `takeout`.
8. **film.svg plays the whole dinner,** with the very frames that are on the sheets.
9. **Neither person is ever cut off by the frame.** In every frame of the walk and the double take, all of him, and all that he wears or carries, is inside it, with at least one pixel to spare at the top and at the sides. Only the cover and the hand that lifts it may leave their close-up.
10. **A takeout plays the film.** Stacking the layers as the atlas says gives every frame of that dinner's film, pixel for pixel, but for flicker, scratches, dust and dark corners. None of the cut-outs' background shows.
11. **The kitchen wastes nothing in a takeout.** Every frame of dish.ppm has exactly the charts' count of each gray, and nothing else but the key color.
12. **The atlas is true of the saved sheets,** at every scale. Each frame that it names exists, and each box fits exactly.
13. **The key changes nothing but the cut-outs' background and the atlas's `"key"`.** It's the same dinner, with the same drawings, and a takeout prints the same.
14. **Without `--key`, the key is magenta.** Then, and with `--key ff00ff`, the ten sheets are byte for byte what they were before there was a choice.
15. **With one takeout at a time, any atlas that it leaves is true of the sheets beside it, however it ends.** Once it has replaced any sheet, the folder has no atlas.json until all ten are saved, whether it then fails, is interrupted or is killed. Power cuts aren't covered.
16. **README.md's page plays the takeout that's in the folder when I load it,** on any visit, reload or hard reload, with the browser's cache on as usual.

## Other rules
- A dish's name may be typed in any case, with spaces or hyphens, and with “&” for “and”, even with no spaces around it. The menu doesn't give away what it becomes.
- Naming a dish or a dignity changes nothing else that the seed decides. The dignity sets how the waiter walks and lifts the cover.
- A seed is a whole number from 0 to 2^64 - 1.
- Plating varies only the dish as it's ordered. A dish's result, and so its bill, is the same for every seed.
- The film runs: the order, the reply, the walk twice, the cover, a pause on the dish, the transformation, the mischief three times, the double take, the last word, and then each dish's picture for ten frames, followed by its chart. That makes 300 frames.
- At widths from 64 up, film.svg has no stripes and isn't dimmed: nine seconds into peas and carrots on seed 11, its mean gray is within 5% of 130. At actual size and at whole multiples, it's the sheets' frames pixel for pixel. That film may be at most 8,615,918 bytes, which is twice its size when it was drawn in strokes.
- Every squad in the march can be seen at scale 1, for every dish. The pale squads march along the table's far edge, against the curtain, and the darker ones on the plate.
- The diner's hat leaps clear of his head, and hangs whole in the air beside him until the double take ends.
- A takeout's room, table and titles fill their frames. Its other sheets are cut-outs in the six food grays, with no scenery or fringe, and the diner is whole behind his dish.
- A key is six hex digits, in either case, with or without one leading “#”. Anything else is a bad command line whose message names `--key`, and so is one of the six food grays. `order` neither takes nor offers the option.
- The scenery's grays are allowed as keys, with no warning.
- The atlas always has the key, as three numbers. It's clear only in the cut-outs: the room, the table and the titles are solid, even where they have that color.
- The atlas's film lists a layer even where its frame is empty, as the food's is before the cover rises.
- If the folder has no atlas, README.md's page says so and plays nothing. If another takeout finishes while it's loading, it starts over.
- At scale 8, README.md's page starts in a third of 11 seconds or less, and it stays easy to read.
- A takeout is saved, printed and refused by the same rules as an order, which follow.
- A takeout removes the earlier atlas just before it saves its first sheet, and never removes any other file. If it can't, as when a folder with files in it has that name, it exits with 1, names atlas.json and changes no sheet. An empty folder in the atlas's place is removed, and so is a link, but not what it leads to. An order never touches an atlas.
- An order replaces the files of an earlier one in the same folder, and leaves other files alone.
- Words in a dish stay upright and readable when it's drawn small.
- An order prints nothing until all of its files are saved.
- A bad command line or an unknown dish exits with 2, and changes nothing. A file that can't be saved exits with 1, and the sheets before it stay.
- Two orders or takeouts running at once in one folder don't take turns, and one that fails or is stopped isn't undone. Either may leave files from two dinners. Rule 15 doesn't cover two at once, whose sheets may disagree with the atlas.
- What the review named as only tested, which README.md lists, may stay only tested.
