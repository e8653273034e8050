import ./helpers { at_home, march, weekdays }
import ./office { main_office }

const four_office_hours = Target { allowance: 240, hours: :office }

fn round_from(start: Str, target: Target = four_office_hours) -> Round {
  Round(:opened, march(start), target, main_office)
}

test "a weekend doesn't count toward an office-hours target" {
  var round = round_from("06 15:00")
  expect round.deadline(weekdays()) == march("09 11:00")
  round.run(at_home(), march("09 11:00"), [])
  expect round.counted() == 240 and round.miss is none
  round.run(at_home(), march("09 11:01"), [])
  expect round.miss?.at == march("09 11:00")
}

test "an allowance that's used up at closing time lasts until the office opens" {
  var round = round_from("02 13:00")
  expect round.deadline(weekdays()) == march("03 09:00")
  round.run(at_home(), march("03 10:00"), [])
  expect round.miss?.at == march("03 09:00")
}

test "closed hours are set aside when an office-hours target takes over" {
  all_day = Target { allowance: 1440, hours: :around_the_clock }
  var round = round_from("02 16:00", target: all_day)
  round.run(at_home(), march("03 10:00"), [])
  expect round.counted() == 18 * 60
  round.retarget(four_office_hours)
  expect round.counted() == 120 and round.miss is none
  round.retarget(all_day)
  expect round.counted() == 18 * 60
}

test "a tighter target is missed when it's set, and nothing afterward undoes that" {
  tight = Target { allowance: 60, hours: :office }
  var round = round_from("02 09:00")
  round.run(at_home(), march("02 11:00"), [])
  round.retarget(tight)
  round.run(at_home(), march("02 12:00"), [:customer])
  round.retarget(four_office_hours)
  expect round.miss
    == Miss { at: march("02 11:00"), target: tight, cause: :target_changed, office: main_office }
}

test "an office that never opens sets no deadline" {
  expect round_from("02 09:00").deadline(Calendar { shifts: [] }) is none
}

test "the deadline that's foreseen is the one that's missed" (
  target: Target,
  delay: u16,
  waited: u8,
) {
  var round = Round(:opened, march("02 00:00") + delay, target, main_office)
  round.run(at_home(), round.now + waited, [])
  deadline = round.deadline(weekdays()) else panic("a year has 1000 office hours")
  round.run(at_home(), deadline + 1, [])
  expect round.miss?.at == deadline
}
