// One ticket, replayed against every promise.
import icons { Icon }
import widgets/tabs
import ../desk
import ../navigation
import ../rules/account { account_of }
import ../rules/review { Review, longest_replay }
import ../rules/ticket { Ticket }
import ./explanation { Explanation }
import ./history { History }
import ./playback { player }
import ./timeline { CloseUp, Timeline }
import ./verdicts { VerdictCard }

pub view ReplayPage(review: Review) {
  <article class="replay">
    <Heading history={review.ticket()}/>
    if review.until - review.ticket().opened_at >= longest_replay {
      <p class="alert warning cut-off">"Only this ticket's first two years are replayed."</p>
    }
    <Findings key={review.ticket().reference} review={review}/>
  </article>
}

view Findings(review: Review) {
  var promise_id: Int? = none
  var round_number: Int? = none

  live deck = player(review)
  live accounts = desk.book.promises.map(it => account_of(review.rota, it, @deck.moment))
  live clock = @accounts.first_where(it => it.promise_id == @promise_id) else @accounts.first()
  live tally = @clock?.round_or_deciding(@round_number)

  <Timeline
    review={review}
    so_far={@accounts}
    deck={@deck}
    close_up={close_up_of(review, @clock?.promise_id, @round_number)}
  />
  if @clock is some(clock) {
    <tabs.Tabs
      id="clocks"
      class="cards"
      aria-label="Verdicts"
      items={@accounts.map(it => it.promise_id)}
      selected={clock.promise_id}
      on.select={(@promise_id, @round_number) = (value, none)}
    >
      view label(id) {
        if @accounts.first_where(it => it.promise_id == id) is some(found) {
          <VerdictCard clock={found}/>
        }
      }
    </tabs.Tabs>
  }
  <div class="details">
    if @clock is some(clock) {
      <tabs.Panel id="clocks" class="sheet explanation">
        if @tally is some(tally) {
          <Explanation
            clock={clock}
            round_number={tally.number}
            on.choose_round={@round_number = value}
          />
        } else {
          <p class="empty">"Nothing in this history has started the clock for “{clock.name}”."</p>
        }
      </tabs.Panel>
    } else {
      <p class="empty explanation">
        "There are no promises yet. Add one, and its clock appears here."
      </p>
    }
    <History history={review.ticket()} deck={@deck}/>
  </div>
}

// This goes by the whole replay, so that the scale holds still while the playhead moves.
fn close_up_of(whole: Review, promise_id: Int?, round_number: Int?) -> CloseUp? {
  clock = try whole.accounts.first_where(it => it.promise_id == promise_id)
  tally = try clock.round_or_deciding(round_number)
  CloseUp {
    name: clock.name,
    from: tally.round.started_at,
    until: tally.round.now,
    deadline: tally.deadline,
  }
}

view Heading(history: Ticket) {
  facts = [
    history.customer,
    "{history.plan} plan",
    "opened {desk.wall.format("%a %-d %b %Y, %H:%M %Z", history.opened_at)}",
  ]

  <header class="row">
    <hgroup>
      <h2>{history.title()}</h2>
      <p>{facts.filter(fact => not fact.is_empty()).join(" · ")}</p>
    </hgroup>
    <Pager reference={history.reference}/>
  </header>
}

view Pager(reference: Str) {
  live position = desk.book.tickets.find_where(it => it.reference == reference) else 0

  fn turn(step: Int) {
    navigation.choose(
      desk.book.tickets[(@position + step).floor_mod(desk.book.tickets.size)].reference
    )
  }

  <div class="row end">
    <button class="icon small" aria-label="Previous ticket" on.click={turn(-1)}>
      <Icon name={icons.chevron_left}/>
    </button>
    <small class="muted">"{@position + 1} of {desk.book.tickets.size}"</small>
    <button class="icon small" aria-label="Next ticket" on.click={turn(1)}>
      <Icon name={icons.chevron_right}/>
    </button>
  </div>
}
