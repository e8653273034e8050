// What the first visit shows: a London office around Easter 2026, with a ticket for each kind of
// argument.
import time
import ./calendar { Holiday }
import ./casebook { Casebook }
import ./history_csv
import ./minutes { hour }
import ./office { Office }
import ./promise { Clause, Promise, Target }
import ./ticket { Trigger }

const histories: Str = embed "sample.csv"
const answers: List<Trigger> = [:did(:agent_replied), :did(:asked_customer), :did(:solved)]
const paying: List<Text> = ["Business", "Enterprise"]

pub fn easter() -> Casebook {
  london = Office {
    zone_name: "Europe/London",
    shifts: office.nine_to_five(),
    holidays: [
      Holiday { date: april(3), name: "Good Friday" },
      Holiday { date: april(6), name: "Easter Monday" },
    ],
  }

  tickets = history_csv.parse(histories, london.wall_clock(), [london]) catch _ {
    panic("the sample is well formed")
  }

  as_of = office.from_moment(april(10).start_of_day() + 11h)
  Casebook(london, [first_reply(), next_reply(), resolution()], tickets, as_of)
}

fn first_reply() -> Promise {
  Promise {
    id: 1,
    name: "First reply",
    starts_on: [:opened],
    stops_on: answers,
    clauses: [
      emergency(1),
      Clause { id: 2, plans: paying, urgencies: [:high, :urgent], target: office_hours(2) },
      Clause { id: 3, plans: paying, target: office_hours(4) },
      Clause { id: 4, target: office_hours(8) },
    ],
  }
}

fn next_reply() -> Promise {
  Promise {
    id: 2,
    name: "Next reply",
    starts_on: [:did(:customer_wrote), :did(:reopened)],
    pauses_while: [:agreed, :solved],
    stops_on: answers,
    clauses: [emergency(2), Clause { id: 2, plans: paying, target: office_hours(6) }],
  }
}

fn resolution() -> Promise {
  Promise {
    id: 3,
    name: "Resolution",
    starts_on: [:opened, :did(:reopened)],
    pauses_while: [:customer, :supplier, :agreed],
    stops_on: [:did(:solved)],
    carries_on: true,
    clauses: [
      emergency(24),
      Clause { id: 2, plans: paying, urgencies: [:high, :urgent], target: office_hours(8) },
      Clause { id: 3, plans: paying, target: office_hours(16) },
    ],
  }
}

fn emergency(hours: Int) -> Clause {
  target = Target { allowance: hours * hour, hours: :around_the_clock }
  Clause { id: 1, plans: ["Enterprise"], urgencies: [:urgent], target }
}

fn office_hours(hours: Int) -> Target { Target { allowance: hours * hour, hours: :office } }

fn april(day: time.Day) -> time.Date { time.Date { year: 2026, month: 4, day } }
