// Rewinding a ticket, and playing it forward.
import icons { Icon }
import page
import ../chart/axis { Axis }
import ../desk
import ../rules/minutes
import ../rules/review { Review }

pub helper player(review: Review) {
  var rewound_to: Int? = none
  pub var is_playing = false

  pub live start: Int = review.ticket().opened_at
  pub live end = review.until
  pub live moment = (@rewound_to else @end).clamp(@start, @end)
  pub live is_rewound = @moment < @end

  pub fn advance(minute: Int) {
    @rewound_to = if minute < @end { minute } else { none }
  }

  pub fn seek(minute: Int) {
    @is_playing = false
    advance(minute)
  }

  pub fn play_from(minute: Int) {
    @is_playing = true
    advance(minute)
  }

  pub fn step_back() {
    seek(review.ticket().events.last_where(it => it.at < @moment)?.at else @start)
  }

  pub fn step_on() {
    seek(review.ticket().events.first_where(it => it.at > @moment)?.at else @end)
  }
}

const seconds_to_cross = 14.0

pub view Controls(deck: player, scale: Axis) {
  live last = min(deck.end, scale.until())

  // The playhead crosses the chart at a steady pace, so it hurries through what's squeezed.
  task play {
    run while deck.is_playing
    restart on scale

    var percent = scale.percent_at(deck.moment), last_frame = await Window.next_frame()
    while scale.minute_at(percent) < @last {
      deck.advance(scale.minute_at(percent))
      frame = await Window.next_frame()
      seconds = min(frame - last_frame, 250.0) / 1000.0
      percent += 100.0 * seconds / seconds_to_cross
      last_frame = frame
    }

    deck.seek(@last)
  }

  fn play_or_pause() {
    if deck.is_playing { return deck.seek(deck.moment) }
    deck.play_from(if deck.moment < @last { deck.moment } else { scale.from() })
  }

  <div class="row controls">
    <button class="primary small play" disabled={deck.start == deck.end} on.click={play_or_pause()}>
      if deck.is_playing {
        <Icon name={icons.pause}/>"Pause"
      } else {
        <Icon name={icons.play}/>"Play"
      }
    </button>
    <button
      class="ghost icon small"
      aria-label="Previous event"
      data-tip="Previous event"
      disabled={deck.moment == deck.start}
      on.click={deck.step_back()}
    >
      <Icon name={icons.skip_back}/>
    </button>
    <button
      class="ghost icon small"
      aria-label="Next event"
      data-tip="Next event"
      disabled={not deck.is_rewound}
      on.click={deck.step_on()}
    >
      <Icon name={icons.skip_forward}/>
    </button>
    <b class="moment">{desk.wall.text(deck.moment)}</b>
    if deck.is_rewound {
      <button class="link" on.click={deck.seek(deck.end)}>"Back to the end"</button>
    } else {
      <small class="muted wide-only">"Drag the chart to rewind."</small>
    }
  </div>
}

// This lies over the chart's tracks, and lets the pointer through to their tooltips.
view Playhead(deck: player, scale: Axis) {
  fn press(key: KeyEvent) {
    step = if key.shift { minutes.hour } else { 1 }
    deck.seek(match key.key {
      "ArrowLeft" | "ArrowDown" => deck.moment - step
      "ArrowRight" | "ArrowUp" => deck.moment + step
      "Home" => deck.start
      "End" => deck.end
      else => return
    })

    key.prevent_default()
  }

  <div id="tracks">
    <div
      class="playhead"
      role="slider"
      tabindex="0"
      aria-label="Replay time"
      aria-valuemin="0"
      aria-valuemax={deck.end - deck.start}
      aria-valuenow={deck.moment - deck.start}
      aria-valuetext={desk.wall.text(deck.moment)}
      style.left="{scale.percent_at(deck.moment)}%"
      on.keydown={press(event)}
    ></div>
  </div>
}

// Pressing or dragging on the chart moves the playhead.
pub view Scrubber(deck: player, scale: Axis, children: view(), ...div) {
  var dragged_from: Int? = none

  fn percent_under(pointer: PointerEvent) -> F64? {
    tracks = try page.rect("#tracks")
    100.0 * (pointer.client_x - tracks.x) / max(tracks.width, 1.0)
  }

  fn grab(pointer: PointerEvent) {
    percent = percent_under(pointer) else return
    if pointer.button != 0 or percent < -2.0 { return }
    @dragged_from = deck.moment
    follow(pointer)
  }

  fn follow(pointer: PointerEvent) {
    if @dragged_from is none { return }
    deck.seek(scale.minute_at(percent_under(pointer) else return))
  }

  // The browser cancels a touch that turns out to be a scroll, which shouldn't rewind anything.
  fn cancel() { deck.seek(@dragged_from.take() else return) }

  <div
    on.pointerdown={grab(event)}
    on.pointermove={follow(event)}
    on.pointerup={@dragged_from = none}
    on.pointercancel={cancel()}
    ...
  >
    children()
    <Playhead deck={deck} scale={scale}/>
  </div>
}
