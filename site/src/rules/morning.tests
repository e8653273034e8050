// A Monday morning's histories, under a promise to reply within an hour of being assigned.
import ./account { Account, account_of }
import ./helpers { march, three_calendars, ticket_with }
import ./promise { Allowance, Clause, Promise, Target }
import ./rota { Rota }
import ./ticket { Change }

pub fn at_noon(history: [(Str, Change)], least_after_pause: Allowance? = none) -> Account {
  reply = Promise {
    id: 1,
    name: "Reply",
    starts_on: [:did(:assigned)],
    pauses_while: [:supplier],
    stops_on: [:did(:agent_replied)],
    restarts_on: [:did(:customer_wrote)],
    least_after_pause,
    clauses: [
      Clause { id: 1, urgencies: [:normal], target: Target { allowance: 60, hours: :office } },
      Clause { id: 2, urgencies: [:high], target: Target { allowance: 10, hours: :office } },
    ],
  }

  account_of(Rota(ticket_with(history), three_calendars), reply, march("02 12:00"))
}

pub const assigned: (Str, Change) = ("02 11:15", :did(:assigned))

// With 10m left at 10:50, and again at 11:20.
pub const paused_twice: List<(Str, Change)> = [
  ("02 10:00", :did(:assigned)),
  ("02 10:50", :did(:sent_to_supplier)),
  ("02 11:00", :did(:supplier_answered)),
  ("02 11:20", :did(:sent_to_supplier)),
  ("02 11:20", :did(:supplier_answered)),
]
