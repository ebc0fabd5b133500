// A small random sample of a stream of weighted items.
//
// The stream's weight is cut into strides of equal length, and one unit of each stride is picked at
// random. When the sample is full, one item of each pair is dropped and the stride doubles. So an
// item's share of the sample follows its weight, even if it outweighs all the others, and an item
// that isn't picked costs just an addition and a comparison.

import random { Rng }

// With fewer than 64 items, a sample's error gets hot keys and tails split.
pub type SampleSize = Int where it >= 64

pub type Sample<T: Copy + Owned> {
  pub readonly max_size: SampleSize,
  pub readonly items: List<T> = [],
  // The exact total, including the items that weren't picked.
  pub readonly weight: Int = 0,
  stride: Int = 1,
  // Where the next unit to be picked is, counting from the start of the stream. It's ahead of the
  // total, so it may not fit in an Int when the total still does.
  next_pick: u64 = 0,
}
  claim @items.size < @max_size / 2 * 2
  claim @weight >= 0
  claim @stride >= 1 and @items.size * @stride <= @next_pick < (@items.size + 1) * @stride

  // No pick is overdue, and the stride only grows once the sample has filled.
  claim @weight <= @next_pick
  claim @stride == 1 or @items.size >= @max_size / 2

  // So it's only short of items if the stream is.
  claim min(@weight, @max_size / 2) <= @items.size <= @weight

pub fn Sample.new(max_size: SampleSize) -> Sample<T> { Sample { max_size } }

// Only calls make_item if the item is picked, since making one may copy a long key.
pub fn Sample.add(edit self, weight: Size, edit rng: Rng, make_item: fn() -> T) {
  claim @weight == old @weight + weight and @max_size == old @max_size
  claim every item in @items {
    (old @items).has(item) or (weight > 0 and item == make_item())
  }

  claim before too_much_weight() { old @weight + weight > Int.max_value() }
  claim terminates

  @weight = @weight.checked_add(weight) else too_much_weight()
  while @next_pick < @weight {
    decreases @weight - @next_pick

    @items.push(make_item())
    prove every item in @items {
      (old @items).has(item) or (weight > 0 and item == make_item())
    }

    if @items.size == @max_size / 2 * 2 {
      keep_one_of_each_pair(edit @items, edit rng)
      @stride *= 2
    }

    @next_pick = u64(@items.size) * u64(@stride) + u64(rng.below(@stride))
  }
}

pub fn too_much_weight() -> never { panic("a range's weight in one window has reached 2^63") }

fn keep_one_of_each_pair<T>(edit items: List<T>, edit rng: Rng) {
  claim items.size == old items.size / 2
  claim every item in items { (old items).has(item) }

  pairs = items.size / 2
  for pair in 0..pairs { items.swap(pair, 2 * pair + rng.below(2)) }
  items.truncate(pairs)
}
