// What's known about the traffic of one range.

import ./options { Options }

// The cost of one access, in any unit that the options' loads use too.
pub type Weight = Int where 0 <= it <= 0xffff_ffff

pub type Status =
  // The range hasn't been watched for a whole window yet.
  | unmeasured
  | quiet
  | normal
  | busy

pub type Watch {
  // The total for the window that's still open.
  pub readonly weight: Int = 0,
  // The total for the last window, if the range was watched for all of it.
  pub readonly last_weight: Int? = none,
  pub readonly status: Status = :unmeasured,
}

pub fn Watch.new() -> Watch { Watch {} }

pub fn Watch.record(edit self, weight: Weight) { @weight += weight }

pub fn Watch.end_window(edit self, elapsed: Duration, options: Options) {
  weight = replace(edit @weight, 0)
  @last_weight = weight
  @status = if options.is_busy(weight, elapsed) {
    :busy
  } else if options.is_quiet(weight, elapsed) {
    :quiet
  } else {
    :normal
  }
}
