import random
import sim
import tasks

fn sample_of(count: Int, seed: u8, item: fn(Int) -> Int) -> Sample<Int> {
  var sample = Sample<Int>.new(128), rng = random.new(seed)
  for at in 0..count { sample.add(1, edit rng, () => item(at)) }
  sample
}

fn Sample.percent(self, matches: fn(T) -> Bool) -> Int { 100 * @items.count(matches) / @items.size }

test "a short stream is kept whole" {
  expect sample_of(127, 0, at => at).items == List.filled_by(127, at => at)
}

test "a sample is small, and at least half full once the stream is long enough" (
  weights: List<u32>,
  extra_size: u8,
) {
  max_size = 64 + Int(extra_size)
  var sample = Sample<Int>.new(max_size), rng = random.new(1), total = 0
  for at, weight in weights {
    sample.add(weight, edit rng, () => at)
    total += weight
    expect sample.weight == total
    expect min(total, max_size / 2) <= sample.items.size < max_size
  }

  expect sample.items.all(at => weights[at] > 0)
}

test "every part of a long stream has its share" {
  sample = sample_of(10_000, u8(each(0..10)), at => at / 2500)
  for quarter in 0..4 { expect 23 <= sample.percent(item => item == quarter) <= 27 }
}

test "a pattern that repeats in step with the stride isn't missed" {
  var odd = 0
  for seed in 0..20 {
    odd += sample_of(4096, u8(seed), at => at % 2).percent(item => item == 1)
  }

  expect 45 <= odd / 20 <= 55
}

test "one heavy item has a share that matches its weight" {
  var sample = sample_of(1000, 0, _ => 0), rng = random.new(1)
  sample.add(9000, edit rng, () => 1)
  expect 88 <= sample.percent(item => item == 1) <= 92
}

test "a stream can weigh as much as an Int holds, and no more" {
  var sample = Sample<Int>.new(each(64, 66, 128, 255)), rng = random.new(each(0..5))
  for at in 0..128 {
    sample.add(if at == 0 { (1 << 56) - 1 } else { 1 << 56 }, edit rng, () => at)
  }

  expect sample.weight == Int.max_value() and sample.items.size >= sample.max_size / 2

  sim.allow_panics(1)
  expect tasks.isolated(() => {
    var full = copy sample, other_rng = random.new(0)
    full.add(1, edit other_rng, () => 0)
    full.weight
  }) fails tasks.StopReport { .. }
}
