// What an administrator writes for a group: the rules that say who belongs in it, and how
// people leave.
import json { Json }
import ./staff { Job, Label, Name, Roster }

// An empty list is refused, since it could be meant as either "any" or "none".
pub type Choices = List<Label> where it.size > 0, "can't be empty"

// A job has to meet every condition that's given, so a rule with none admits all staff.
pub data Rule {
  name: Name,
  departments: Choices? = none,
  locations: Choices? = none,
  min_level: Int? = none,
  max_level: Int? = none,
}

// A null is refused, so that a script's unset variable can't widen a rule.
pub Rule is Json { null_is_none = false }

pub fn Rule.admits(self, job: Job) -> Bool {
  claim result
    == not ((@departments is some(departments)
        and every each in departments { each != job.department })
      or (@locations is some(locations) and every each in locations { each != job.location })
      or (@min_level is some(lowest) and job.level < lowest)
      or (@max_level is some(highest) and job.level > highest))

  (@min_level else job.level) <= job.level <= (@max_level else job.level)
    and allows(@departments, job.department)
    and allows(@locations, job.location)
}

fn allows(condition: Choices?, label: Label) -> Bool {
  choices = condition else return true
  choices.has(label)
}

pub type HandoverHours = Int where 0 <= it <= 365 * 24
pub type Percent = Int where 0 <= it <= 100

// No field has a default, so that an edit which leaves one out can't loosen it.
pub data Policy is Json {
  rules: List<Rule>,
  handover_hours: HandoverHours,
  max_removal_percent: Percent,
}

pub fn Policy.handover(self) -> Duration { 1h * @handover_hours }

pub type RuleNames = List<Text> where it.size > 0

// Whether a rule admits someone with this job. Those who aren't on the roster have none.
pub spec fn Policy.admits(self, current_job: Job?) -> Bool {
  current_job is some(job) and any rule in @rules { rule.admits(job) }
}

// Returns everyone on the roster whom a rule admits, with the names of the rules that do.
pub fn Policy.matches(self, roster: Roster) -> Map<Text, RuleNames> {
  claim every person: Text { result.has(person) == @admits(roster.get(person)) }
  claim every person, names in result {
    roster.get(person) is some(job) and names == @rules_admitting(job)
  }

  var matches = Map<Text, RuleNames>()
  for person, job in roster {
    names = @rules_admitting(job)
    if names.size > 0 { matches[person] = names }
  }

  matches
}

pub fn Policy.rules_admitting(self, job: Job) -> List<Text> {
  claim (result.size > 0) == @admits(job)
  claim every rule in @rules {
    if rule.admits(job) { result.has(rule.name) }
  }

  claim every name in result {
    any rule in @rules { rule.name == name and rule.admits(job) }
  }

  var names = List<Text>()
  for rule in @rules {
    if rule.admits(job) { names.push(rule.name) }
  }

  names
}

pub data BadRule { at: Int, fault: Fault }
pub type Fault = name_used_twice | levels_reversed

pub fn Policy.validate(self) {
  var names = Set<Text>()
  for at, rule in @rules {
    if not names.add(rule.name) { fail BadRule { at, fault: :name_used_twice } }
    if rule.min_level is some(lowest) and rule.max_level is some(highest) and lowest > highest {
      fail BadRule { at, fault: :levels_reversed }
    }
  }
}
