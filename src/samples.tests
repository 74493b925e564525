// Plain values for the tests that call functions directly.
import ./staff { Job, Label }

pub fn job_in(department: Str, location: Str = "Oslo", level: Int = 1) -> Job {
  Job { department: label(department), location: label(location), level }
}

fn label(text: Str) -> Label { Label.read(text) else panic("a test's label is valid") }
