// Checks `who_may_save`, which runs at every save, against `group_keeps_threshold`, which is what's
// proved of every route.
import ./policy { Percent }
import ./samples { group_of, today }

// A group before and after a change.
data Edit { was: Group, group: Group }

fn is_refused(edits: [Edit]) -> Bool {
  // The check never passes a change that the proved rule forbids.
  tested claim result or every it in edits { group_keeps_threshold(it.was.as_of(today), it.group) }

  // Nor does it refuse one that the rule allows, if what has run out is cleared, as it is by every
  // change that lets anyone go. Until then, a held handover is still in its group's headcount.
  tested claim if every it in edits { it.group.as_of(today) == it.group } {
    not result or any it in edits { not group_keeps_threshold(it.was.as_of(today), it.group) }
  }

  var before = State {}
  for n, it in edits {
    before.policies.put("g{n}", it.was.policy)
    _ = before.standings.save("g{n}", Map(), it.was.standings)
  }

  var after = copy before
  for n, it in edits {
    after.policies.put("g{n}", it.group.policy)
    _ = after.standings.save("g{n}", it.was.standings, it.group.standings)
  }

  who_may_save(before, after, today) is :nobody
}

const letters = "m-whHlLxX"  // as in `group_of`
type Letter = Int where 0 <= it < 9

// One person's letter before and after. Most rows aren't edited, and only the headcount has those.
type Row = stays_matched | is_removed | stays(Letter) | changes(Letter, Letter)

data Drawn { rows: List<Row>, percent: Percent, new_percent: Percent?, clears_expired: Bool = true }

fn Drawn.edit_made(self) -> Edit {
  var before = "", after = ""
  for row in @rows {
    (was, becomes) = match row {
      :stays_matched => (0, 0)
      :is_removed => (0, 1)
      :stays(letter) => (letter, letter)
      :changes(first, second) => (first, second)
    }

    before.add(letters[was..was + 1])
    after.add(letters[becomes..becomes + 1])
  }

  group = group_of(after, @new_percent else @percent)
  Edit {
    was: group_of(before, @percent),
    group: if @clears_expired { group.as_of(today) } else { group },
  }
}

test "the check at each save agrees with the proved rule, on drawn groups" (groups: List<Drawn>) {
  edits = groups.map(it => it.edit_made())
  expect is_refused(edits) == edits.any(it => is_refused([it]))
}

// Drawn groups seldom land exactly on their threshold. Here one of three is removed, so with the
// fourth person those leaving are a quarter, a third or a half.
test "it agrees on either side of the threshold, whatever becomes of one more person" {
  fourth = Row.changes(each(0..9), each(0..9))
  rows: List<Row> = [:stays_matched, :stays_matched, :is_removed, fourth]
  clears_expired = each(true, false)
  for lower in [24, 25, 33, 34, 49, 50] {
    for (percent, new_percent) in [(lower, 100), (100, lower)] {
      refused = is_refused([Drawn { rows, percent, new_percent, clears_expired }.edit_made()])
      if lower == 24 { expect refused }
      if lower == 50 { expect not refused }
    }
  }
}
