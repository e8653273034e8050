import ./helpers { march, ticket_with }
import ./sample

fn book_of_one() -> Casebook {
  Casebook {
    office: Office { zone_name: "UTC", shifts: office.nine_to_five() },
    promises: [],
    tickets: [ticket_with([("02 10:00", :did(:assigned)), ("02 12:00", :did(:solved))])],
    as_of: march("02 11:00"),
  }
}

fn reply_at(time: Str) -> Event { Event { at: march(time), change: :did(:agent_replied) } }

expect book_of_one().present() == march("02 12:00")

test "an event takes its place by time, after others of the same minute" {
  var book = book_of_one()
  book.save_event("1", reply_at("02 10:00"), none)
  expect book.tickets[0].events.map(it => it.change.label())
    == ["Assigned", "Agent replied", "Solved"]
}

test "a change that would spoil a history is refused" {
  var book = book_of_one()
  stale = Listed { position: 0, event: reply_at("02 10:00") }
  expect book.save_event("1", reply_at("02 08:59"), none) fails Refusal { .. }
  expect book.save_event("1", reply_at("02 11:00"), stale) fails Refusal { .. }
  expect book.save_event("2", reply_at("02 11:00"), none) fails Refusal { .. }
  expect book.save_ticket(ticket_with([]), none) fails Refusal { .. }
  opened_later = Ticket { ..ticket_with([]), opened_at: march("02 10:01") }
  expect book.save_ticket(opened_later, ticket_with([])) fails Refusal { .. }
}

test "a new ticket can't bring in events that haven't been checked" {
  var book = book_of_one()
  book.save_ticket(Ticket { ..ticket_with([("02 08:59", :did(:solved))]), reference: "2" }, none)
  expect book.tickets[1] == Ticket { ..ticket_with([]), reference: "2" }
}

test "a renamed ticket keeps its events" {
  var book = book_of_one()
  book.save_ticket(Ticket { ..ticket_with([]), reference: "2" }, ticket_with([]))
  expect book.tickets == [Ticket { ..book_of_one().tickets[0], reference: "2" }]
}

test "an imported ticket replaces the one with its reference" {
  var book = book_of_one()
  incoming: List<Ticket> = [ticket_with([]), Ticket { ..ticket_with([]), reference: "2" }]
  book.merge_tickets(incoming)
  expect book.tickets == incoming
}

test "a saved casebook reads back, unless it has been spoiled" {
  book = book_of_one()
  expect read_json(json.encode(book)) == book
  expect read_json(json.encode(book).replace("UTC", "Atlantis")) is none
  expect read_json(json.encode(Casebook { ..book, tickets: book.tickets + book.tickets })) is none
  backward = Ticket { ..book.tickets[0], events: book.tickets[0].events.reversed() }
  expect read_json(json.encode(Casebook { ..book, tickets: [backward] })) is none
}

test "a backup keeps a promise's length after a pause, and is refused if that's out of range" {
  var book = book_of_one()
  book.promises.push(Promise { id: 1, name: "Reply", least_after_pause: 77 })
  expect read_json(json.encode(book)) == book
  expect read_json(json.encode(book).replace(":77,", each(":0,", ":60001,"))) is none
}

fn book_of_two_offices() -> Casebook {
  var book = book_of_one()
  book.add_office(" Zürich\u{a0}")
  book
}

test "a new office is open from nine to five in the main zone, with no holidays" {
  var book = sample.easter()
  book.set_hours(Office { ..book.office, shifts: [] })
  book.add_office("Leeds")
  expect book.other_offices
    == [Office { id: 1, name: "Leeds", zone_name: "Europe/London", shifts: office.nine_to_five() }]
}

test "an office's name can't be blank, or another's" {
  var book = book_of_two_offices()
  name = each("", " \u{a0}", "Zürich", " ZU\u{308}RICH ")
  expect book.add_office(name) fails Refusal { .. }
  expect book.rename_office(main_office, name) fails Refusal { .. }
  expect book == book_of_two_offices()
}

test "any office can be renamed, even just in its capitals, but the main one can't be removed" {
  var book = book_of_two_offices()
  book.rename_office(main_office, "London")
  book.rename_office(1, "ZÜRICH")
  expect book.offices().map(it => it.name) == ["London", "ZÜRICH"]
  book.remove_all_tickets()
  book.remove_office(1)
  expect book.offices().map(it => it.name) == ["London"]
  expect book.remove_office(main_office) fails Refusal { .. }
}

test "a backup keeps the offices, and is refused if it confuses them" {
  text = json.encode(book_of_two_offices())
  expect read_json(text) == book_of_two_offices()
  (good, bad) =
    each(("Zürich", "main office"), ("Zürich", " "), (`"id":1`, `"id":0`), (`"id":0`, `"id":2`))
  expect read_json(text.replace(good, bad)) is none
}

fn handover_to(id: OfficeId) -> Event { Event { at: march("02 13:00"), change: :handed_over(id) } }

test "an office can't be removed while a ticket opens in it, or is handed to it" {
  var book = book_of_two_offices()
  for id in [1, main_office, 1] { book.save_event("1", handover_to(id), none) }
  book.save_ticket(Ticket { ..ticket_with([]), reference: "2", office: 1 }, none)
  for (reference, count) in [("1", "2 tickets name"), ("2", "1 ticket names")] {
    _ = book.remove_office(1) catch refused {
      expect refused.message == "This office can't be removed, since {count} it."
    }

    expect book.has_office(1)
    book.remove_ticket(reference)
  }

  book.remove_office(1)
  expect not book.has_office(1)
}

test "no edit, import or backup brings in an office that isn't there" {
  var book = book_of_one()
  stray = each(
    Ticket { ..ticket_with([]), office: 1 },
    Ticket { ..ticket_with([]), events: [handover_to(1)] },
  )
  expect book.merge_tickets([stray]) fails Refusal { .. }
  expect book.replace_tickets([stray]) fails Refusal { .. }
  expect book.save_event("1", handover_to(1), none) fails Refusal { .. }
  expect book.save_ticket(Ticket { ..stray, office: 1 }, ticket_with([])) fails Refusal { .. }
  expect read_json(json.encode(Casebook { ..book, tickets: [stray] })) is none
  sound = Casebook { ..book_of_two_offices(), tickets: [stray] }
  expect read_json(json.encode(sound)) == sound
}
