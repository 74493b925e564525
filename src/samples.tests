// Plain values for the tests that call functions directly.
import ./group { Group, Held, Standing }
import ./policy { Percent, Policy, Rule }
import ./staff { Job, Label }

pub const today = Moment.epoch()

pub fn job_in(department: Str, location: Str = "Oslo", level: Int = 1) -> Job {
  Job { department: label(department), location: label(location), level }
}

fn label(text: Str) -> Label { Label.read(text) else panic("a test's label is valid") }

pub fn for_all_staff(percent: Percent) -> Group {
  policy = Policy { rules: [Rule { name: "all" }], handover_hours: 0, max_removal_percent: percent }
  Group { policy }
}

// Builds a group, whether or not a route could. Each letter is one person: m is matched, w waits in
// a hold, h is in a handover, l is in a longer one, x is in one that has run out, and - isn't
// there. A handover's letter is a capital if it's held.
pub fn group_of(letters: Str, percent: Percent = 50) -> Group {
  var group = for_all_staff(percent)
  for at, letter in letters.bytes {
    group.standings["p{at}"] = Standing {
      rules: ["all"],
      status: match letter {
        'm' => :matched
        'w' => :held(Held { hold: "hold", old_job: none, handover_until: today + 1h })
        'h' => :handover(today + 1h)
        'H' => :held_handover(today + 1h, "hold")
        'l' => :handover(today + 2h)
        'L' => :held_handover(today + 2h, "hold")
        'x' => :handover(today)
        'X' => :held_handover(today, "hold")
        else => continue
      },
    }
  }

  group
}
