import time
import ../rules/fates { Fate }
import ../rules/steps
import ../rules/struggles

test "the library takes from Monday to Friday, and shows every fate" {
  all = steps.of(record().log, 300_000)
  days = [all[0], all[all.size - 1]].map(step => "{time.date(Moment.from_ms(step.row.at))}")
  expect days == ["2027-01-04", "2027-01-08"]
  expect Fate.all.all(fate => all.any(step => step.fate() == fate))
  expect struggles.find(all).size > 10
}

test "the simulated architect never undoes or redoes nothing" {
  expect steps.of(record().log, 300_000)
    .all(step => step.row.verb.is_action() or step.target_row is not none)
}
