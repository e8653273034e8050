// What's drawn above a ticket's clocks: its days, its offices' hours, its urgency and its holds.
import ../rules/calendar { Door }
import ../rules/office { OfficeId, WallClock }
import ../rules/rota { Rota }
import ../rules/ticket { Standing, Ticket }

pub data Band<T> { key from: Int, until: Int, value: T }

fn add_band<T: Equal + Owned>(edit bands: List<Band<T>>, from: Int, until: Int, take value: T) {
  if from >= until { return }
  if edit bands.last() is some(last) and last.value == value {
    last.until = until
  } else {
    bands.push(Band { from, until, value })
  }
}

// The office that has the ticket, and how its door stands.
pub fn doors(rota: Rota, from: Int, until: Int) -> List<Band<(OfficeId, Door)>> {
  var bands = List<Band<(OfficeId, Door)>>(), at = from
  while at < until {
    duty = rota.duty_at(at)
    add_band(edit bands, at, min(duty.until, until), (duty.office, duty.door))
    at = duty.until
  }

  bands
}

// Each band has its day's name, such as "Thu 2".
pub fn days(wall: WallClock, from: Int, until: Int) -> List<Band<Text>> {
  var bands = List<Band<Text>>(), at = from
  while at < until {
    midnight = wall.next_midnight(at)
    add_band(edit bands, at, min(midnight, until), wall.format("%a %-d", at))
    at = midnight
  }

  bands
}

// Follows one fact about a ticket, such as its urgency, from its opening.
pub fn trace_of<T: Equal + Owned>(
  history: Ticket,
  until: Int,
  fact: fn(Standing) -> T,
) -> List<Band<T>> {
  var bands = List<Band<T>>(), at: Int = history.opened_at
  var standing = history.opening()
  for event in history.events {
    add_band(edit bands, at, min(event.at, until), fact(standing))
    _ = standing.apply(event.change)
    at = event.at
  }

  add_band(edit bands, at, until, fact(standing))
  bands
}
