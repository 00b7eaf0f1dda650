// Draws each copy passing from reader to reader.
import icons { Icon }
import ./chart { Bar, Chart, Lane, Tick }
import ./desk
import ./forecast { Outlook }
import ./wall_clock
import ./what_if { WhatIf }
import ./words

const lane_pixels = 46

// Someone who joins today is only drawn while they're the one being asked about.
live layout = chart.lay_out(desk.now, desk.plan, max(desk.list.readers.size, desk.place + 1))

pub view Timeline() {
  <section id="timeline" class="panel" aria-labelledby="timeline-title">
    <header>
      <h2 id="timeline-title">"From reader to reader"</h2>
      <div class="segmented" role="group" aria-label="Outlook">
        for outlook in Outlook.all {
          <button aria-pressed={outlook == desk.outlook} on.click={desk.set_outlook(outlook)}>
            {outlook.label}
          </button>
        }
      </div>
    </header>
    <WhatIf/>
    if @layout.lanes.is_empty() {
      <p class="empty">"Add a copy to see who has it when."</p>
    } else {
      <Plot/>
      if @layout.bars.get(desk.place) is some(bar) { <p class="story">"{story_of(bar)}."</p> }
      <Unserved/>
      <Legend/>
    }
  </section>
}

fn across(days: Int) -> F64 { F64(days) * 100.0 / F64(@layout.span) }

view Plot() {
  // A bar that was clicked is in sight already, and shouldn't slide out from under the pointer.
  var clicked: Size? = none
  live chosen = @layout.bars.get(desk.place)

  task keep_the_chosen_bar_in_sight {
    restart on @chosen

    bar = @chosen else return
    if replace(edit @clicked, none) == bar.place { return }
    await next_draw()
    Window.scroll(
      "plot",
      bar.from * @layout.least_width / @layout.span - 120,
      (bar.lane - 4) * lane_pixels,
    )
  }

  <div
    id="plot"
    class="plot"
    tabindex="0"
    role="group"
    aria-label="Chart of loans"
    style.--lane="{lane_pixels}px"
  >
    <div class="corner"></div>
    <div class="axis" style.min-width="{@layout.least_width}px">
      <span class="tick today">"Today"</span>
      for tick in @layout.ticks(wall_clock.today) {
        <span class="tick" style.left="{across(tick.day)}%">{tick_label(tick)}</span>
      }
    </div>
    <div class="names">
      for at, lane in @layout.lanes key at { <LaneName lane={lane}/> }
    </div>
    <div class="field">
      for tick in @layout.ticks(wall_clock.today) {
        <div class="rule" style.left="{across(tick.day)}%"></div>
      }
      <Range/>
      <TargetLine/>
      for at, lane in @layout.lanes key at {
        // The copies on order all come on one day, so the Tab key stops at just the first of them.
        <Track lane={lane} is_tab_stop={at <= desk.list.holdings.size}/>
      }
      for bar in @layout.bars key bar.place {
        <LoanBar
          bar={bar}
          on.choose={
            if bar.place != desk.place { @clicked = bar.place }
            desk.choose(bar.place)
          }
        />
      }
    </div>
  </div>
}

fn tick_label(tick: Tick) -> Text {
  match tick.marks {
    :week => words.date(wall_clock.today, tick.day, style: :month_and_day)
    :month => words.date(wall_clock.today, tick.day, style: :short_month)
    :year(number) => "{number}"
  }
}

// Shades the days from the chosen reader's early date to their late one.
view Range() {
  early = desk.now.wait_on(:early, desk.place, plan: desk.plan) else return
  late = desk.now.wait_on(:late, desk.place, plan: desk.plan) else return

  <div class="range" style.left="{across(early)}%" style.width="{across(late - early)}%"></div>
}

view TargetLine() {
  if 0 <= desk.goal.days <= @layout.span {
    <div
      class="deadline"
      class.flipped={across(desk.goal.days) > 80.0}
      style.left="{across(desk.goal.days)}%"
    >
      <span>"Target"</span>
    </div>
  }
}

view LaneName(lane: Lane) {
  <div class="lane-name" class.license={lane.format is not :print}>
    <Icon name={if lane.format is :print { icons.book } else { icons.tablet }}/>
    <b>{lane.name}</b>
    if lane.is_new {
      <small class="new">"new"</small>
    } else if lane.format is :electronic(left) {
      <small>"{left.with_noun("loan", "loans")} left"</small>
    }
  </div>
}

view Track(lane: Lane, is_tab_stop: Bool) {
  how = if lane.is_new { "Delivered" } else { "Expected back" }
  arrival = "{how} {words.date(wall_clock.today, lane.free_on)}"

  <div class="track">
    if lane.free_on > 0 {
      <div
        class="busy"
        class.on-order={lane.is_new}
        style.width="{across(lane.free_on)}%"
        role="img"
        tabindex={if is_tab_stop { 0 } else { -1 }}
        aria-label="{lane.name}: {arrival}"
        data-tip={arrival}
      >
        <span>
          if lane.is_new { "On order" } else { "On loan" }
        </span>
      </div>
    }
    if lane.expires_on is some(day) {
      <div class="expired" style.left="{across(day)}%"><Icon name={icons.ban}/>"Expired"</div>
    }
  </div>
}

fn story_of(bar: Bar) -> Text {
  name = words.name_at(desk.list.readers, bar.place)
  (from, to) = (words.date(wall_clock.today, bar.from), words.date(wall_clock.today, bar.to))
  "{name} has {@layout.lanes[bar.lane].name} from {from} to {to}"
}

// The slider reaches every reader from the keyboard, and the chosen one's story is under the chart.
// So the bars aren't stops for the Tab key.
view LoanBar(bar: Bar, on.choose) {
  name = words.name_at(desk.list.readers, bar.place)
  lane = @layout.lanes.get(bar.lane) else return
  story = story_of(bar)
  length = F64(bar.to - bar.from)

  <button
    class="plain bar"
    class.license={lane.format is not :print}
    tabindex="-1"
    aria-label={story}
    aria-pressed={bar.place == desk.place}
    data-tip={story}
    style.top="{bar.lane * lane_pixels}px"
    style.left="{across(bar.from)}%"
    style.width="{across(bar.to - bar.from)}%"
    on.click={on.choose()}
  >
    <i class="pickup" style.width="{F64(bar.pickup_days) * 100.0 / length}%"></i>
    <i class="overdue" style.width="{F64(bar.late_days) * 100.0 / length}%"></i>
    <span><b>"{bar.place + 1}"</b>" {name}"</span>
  </button>
}

view Unserved() {
  missing = desk.list.readers.size - @layout.bars.size

  if missing > 0 {
    <p class="alert warning">
      "The licenses expire with {missing.with_noun("reader", "readers")} still waiting."
    </p>
  }
}

view Legend() {
  <ul class="legend">
    <li><i class="key out"></i>"Out now, or on order"</li>
    <li><i class="key pickup"></i>"On the hold shelf"</li>
    <li><i class="key"></i>"With the reader"</li>
    <li><i class="key overdue"></i>"Overdue"</li>
    <li><i class="key range"></i>"Early to late for the chosen reader"</li>
  </ul>
}
