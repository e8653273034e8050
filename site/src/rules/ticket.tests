fn holds_after(actions: [Action]) -> List<Hold> {
  var standing = Standing { urgency: :normal, office: main_office }
  for action in actions { _ = standing.apply(:did(action)) }
  standing.holds
}

test "holds overlap, and each ends by itself" {
  expect holds_after([:sent_to_supplier, :asked_customer]) == [:customer, :supplier]
  expect holds_after([:sent_to_supplier, :asked_customer, :customer_wrote]) == [:supplier]
  expect holds_after([:sent_to_supplier, :hold_began, :supplier_answered]) == [:agreed]
  expect holds_after([:hold_began, :asked_customer, :hold_ended, :agent_replied]) == [:customer]
}

test "one answer ends the wait, however often the customer was asked" {
  expect holds_after([:asked_customer, :asked_customer, :customer_wrote]) == []
}

test "solving ends every other hold, and a reopened ticket has none" {
  expect holds_after([:asked_customer, :hold_began, :solved]) == [:solved]
  expect holds_after([:solved, :asked_customer, :reopened]) == []
}

test "an unchanged urgency, or reopening an unsolved ticket, triggers nothing" {
  var standing = Standing { urgency: :normal, office: main_office }
  expect standing.apply(:did(:reopened)) is none
  expect standing.apply(:set_urgency(:normal)) is none
  expect standing.apply(:set_urgency(:urgent)) == :urgency_raised
  expect standing.apply(:set_urgency(:high)) == :urgency_lowered
}

test "events belong in the year from the opening" {
  opened_at = minutes.start_of_2000 + 10
  var ticket = Ticket { reference: "1", plan: "Team", urgency: :low, opened_at }
  ticket.events = [Event { at: opened_at, change: :did(:solved) }]
  expect ticket.time_problem() is none
  ticket.events[0].at = opened_at - 1
  expect ticket.time_problem() == :before_opening
  ticket.events[0].at = opened_at + minutes.year + 1
  expect ticket.time_problem() == :too_late
}

test "a handover ends no hold, and triggers nothing if the office has the ticket already" {
  var standing = Standing { urgency: :normal, office: main_office, holds: [:customer, :solved] }
  expect standing.apply(:handed_over(main_office)) is none
  expect standing.apply(:handed_over(1)) == :handed_over
  expect standing == Standing { urgency: :normal, office: 1, holds: [:customer, :solved] }
}
