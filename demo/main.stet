// A store whose hot spot moves from its user table to one banner, then to the end of its log, and
// then goes away. Each phase lasts for 20 windows of 10 seconds.

import hotranges { Obstacle, Options, Span, Splitter }
import random { Rng }

const window_length = 10s

table Phase | title: Str {
  browsing  | "Users browse their profiles"
  launch    | "Everyone loads the launch banner"
  importing | "An import appends to the log"
  night     | "Night falls"
}

// Reports one request to the splitter, as a store would while it serves it.
fn serve(edit splitter: Splitter<Text>, phase: Phase, request: Int, edit rng: Rng) {
  match phase {
    :browsing => {
      user = "user/{rng.below(1000).zero_pad(3)}"
      if rng.chance(0.2) {
        splitter.record_scan("{user}/", "{user}0")  // '0' is the byte after '/'.
      } else {
        splitter.record("{user}/name")
      }
    }
    :launch => splitter.record("banner/launch")
    :importing => splitter.record("log/{request.zero_pad(8)}")
    :night => {}
  }
}

fn describe(span: Span<Text>) -> Text { "[{span.start else "start"}, {span.end else "end"})" }

fn explain(obstacle: Obstacle<Text>) -> Text {
  match obstacle {
    :hot_key(key) => "{key} is a hot key"
    :advancing_tail => "its traffic is an advancing tail"
    :long_scans => "it would cut too many scans"
    :unsettled => "its traffic hasn't settled"
  }
}

fn print_ranges(splitter: Splitter<Text>) {
  for range in splitter.ranges() {
    load = range.load.map(per_second => "{per_second.round()}/s") else "unmeasured"
    Console.print("  range {describe(range.span)}: {load}")
    if range.status is :unsplittable(obstacle) {
      Console.print("    no use splitting: {explain(obstacle)}")
    }
  }
}

fn main() {
  var splitter = Splitter<Text>.new(Options { busy_load: 100, quiet_load: 20, quiet_windows: 8 })
  var rng = random.new(1), request = 0
  for phase in Phase.all {
    Console.print(phase.title)
    for _ in 0..20 {
      for _ in 0..3000 {
        serve(edit splitter, phase, request, edit rng)
        request += 1
      }

      splitter.end_window(window_length)
      for proposal in splitter.proposals() {
        // Confirm before acting, so that no data is moved for a proposal that's outdated.
        splitter.confirm(proposal)
        Console.print("  {proposal.action} {describe(proposal.span)} at {proposal.at}")
      }
    }

    print_ranges(splitter)
  }
}
