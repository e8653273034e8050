// One ticket, replayed against every promise.
import ../desk
import ../rules/review { Review }
import ../rules/ticket { Ticket }
import ./timeline { Timeline }

pub view ReplayPage(review: Review) {
  <article class="replay">
    <Heading history={review.ticket}/>
    <Timeline review={review}/>
  </article>
}

view Heading(history: Ticket) {
  facts = [
    history.customer,
    "{history.plan} plan",
    "opened {desk.wall.format("%a %-d %b %Y, %H:%M %Z", history.opened_at)}",
  ]

  <header class="row">
    <hgroup>
      <h2>{history.title()}</h2>
      <p>{facts.filter(fact => not fact.is_empty()).join(" · ")}</p>
    </hgroup>
  </header>
}
