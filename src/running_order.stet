// What's on the screen, and for how long. Both film.svg and a takeout's atlas follow this.

pub const frames_per_second = 10

pub type Reel = cards | walk | cover | transformation | mischief | double_take | bill

// A shot plays `count` frames of its reel, from `first` on, in a loop for `length` frames.
pub table Shot   | reel: Reel      | first: Int | count: Int | length: Int {
  order          | :cards          | 0          | 4          | 20
  reply          | :cards          | 4          | 4          | 20
  walk           | :walk           | 0          | 16         | 32
  cover          | :cover          | 0          | 16         | 16
  pause          | :bill           | 0          | 1          | 10
  transformation | :transformation | 0          | 48         | 48
  mischief       | :mischief       | 0          | 16         | 48
  double_take    | :double_take    | 0          | 32         | 32
  last_word      | :cards          | 8          | 4          | 24
  dish_before    | :bill           | 0          | 1          | 10
  chart_before   | :bill           | 1          | 1          | 15
  dish_after     | :bill           | 2          | 1          | 10
  chart_after    | :bill           | 3          | 1          | 15
}
