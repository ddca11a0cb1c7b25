// What's on the screen, and for how long. Both film.svg and a takeout's atlas follow this.
import ./bill { Page }
import ./cards { Speech, frames_per_card }
import ./reels { Reel }

pub const frames_per_second = 10

// A shot plays `count` frames of its reel, from `first` on, in a loop for `length` frames.
pub table Shot   | reel: Reel      | first: Int                     | count: Int      | length: Int {
  order          | :cards          | Speech.order.first_frame()     | frames_per_card | 20
  reply          | :cards          | Speech.reply.first_frame()     | frames_per_card | 20
  walk           | :walk           | 0                              | 16              | 32
  cover          | :cover          | 0                              | 16              | 16
  pause          | :bill           | Page.picture(:before).frame()  | 1               | 10
  transformation | :transformation | 0                              | 48              | 48
  mischief       | :mischief       | 0                              | 16              | 48
  double_take    | :double_take    | 0                              | 32              | 32
  last_word      | :cards          | Speech.last_word.first_frame() | frames_per_card | 24
  dish_before    | :bill           | Page.picture(:before).frame()  | 1               | 10
  chart_before   | :bill           | Page.chart(:before).frame()    | 1               | 15
  dish_after     | :bill           | Page.picture(:after).frame()   | 1               | 10
  chart_after    | :bill           | Page.chart(:after).frame()     | 1               | 15
}
