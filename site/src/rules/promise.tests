fn office_minutes(allowance: Allowance) -> Target { Target { allowance, hours: :office } }

fn tiered() -> Promise {
  clauses: List<Clause> = [
    Clause { id: 1, plans: ["Gold"], urgencies: [:urgent], target: office_minutes(10) },
    Clause { id: 2, urgencies: [:high, :urgent], target: office_minutes(20) },
    Clause { id: 3, plans: ["Gold"], urgencies: [:high], target: office_minutes(30) },
    Clause { id: 4, plans: ["Gold", "Silver"], target: office_minutes(40) },
  ]

  Promise { id: 1, name: "Reply", clauses }
}

test "the first clause that fits chooses the target" {
  expect tiered().target_for("GOLD", :urgent) == office_minutes(10)
  expect tiered().target_for("Tin", :urgent) == office_minutes(20)
  expect tiered().target_for("Gold", :high) == office_minutes(20)
  expect tiered().target_for("Silver", :low) == office_minutes(40)
  expect tiered().target_for("Tin", :low) is none
}

expect is_same_plan("Équipe", "éQUIPE") and not is_same_plan("Team", "Teams")

test "only a clause that no ticket can reach is shadowed" {
  expect tiered().clauses.map(clause => tiered().is_shadowed(clause)) == [false, false, true, false]
}

test "a clock that can't start or stop gets a warning" {
  expect tiered().warnings() == ["Nothing starts this clock.", "Nothing stops this clock."]
  expect Promise { ..tiered(), starts_on: [:opened], stops_on: [:did(:solved)] }.warnings() == []
}

test "a plan is the same however its accents, capitals and outer spaces were typed" {
  (named, typed) =
    each(("Équipe", "E\u{301}quipe"), ("Business", "Business\u{a0}"), ("Groß", "GROSS"))
  expect is_same_plan(named, typed) and is_same_plan(typed, named)
}
