// The first chapter, in which cards scroll past the stage and move it through the year.
import ../rules/books { Books }
import ../rules/calendar { FutureMonth, first_future_month, last_past_month, month_count }
import ../rules/guess
import ../rules/quality { usual_percent }
import ../sales_controls { Shapes }
import ../sketch
import ./focus
import ./narration { Remark, says }
import ./stage { Stage, celebrated_percent }
import ./verdict
import ./steps { Step }

pub view Story() {
  <section class="story" aria-label="A year at the mattress company">
    <div id="reading-line"></div>
    <div
      class="pinned"
      role="group"
      aria-label="Charts"
      tabindex="-1"
      on.pointerdown={focus.give_to_stage(event)}
      on.keydown={focus.leave_stage(event)}
    >
      <Stage step={steps.current}/>
    </div>
    <div class="cards">
      <PastCard/>
      <SalesCard/>
      <GuessCard/>
      for month in first_future_month..month_count { <MonthCard month={month}/> }
      <VerdictCard/>
      <PlayCard/>
    </div>
  </section>
}

view Card(step: Step, children: view(), ...article) {
  <article id={step.id()} class="step" class.current={steps.current == step} ...>
    <div class="words" tabindex="-1">children()</div>
  </article>
}

// Tab goes on from this button when it leaves the chart, so it comes after the card's others.
view ToChart(step: Step, drawing: Str) {
  <div>
    <button class="to-chart small" on.click={focus.give_to_chart(step)}>
      "Draw {drawing} with the arrow keys"
    </button>
  </div>
}

view Message(remark: Remark) {
  <blockquote>
    <span class="face {remark.speaker.name}" aria-hidden="true">
      {remark.speaker.who.first_bytes(1)}
    </span>
    <p><small><b>{remark.speaker.who}</b>", {remark.speaker.job}"</small>{remark.words}</p>
  </blockquote>
}

view PastCard() {
  live headline = sketch.headlines[last_past_month]?.label() else ""

  <Card step={:past} class="tall">
    <p class="kicker">"New Year's Eve, 2026"</p>
    <h2>"Everyone at Drowse is sleeping well"</h2>
    <p>
      "Drowse sells one mattress, online. You get " <b>"a hundred nights"</b>
      " to try it, and can send it back on any of them. Sales have grown by 40% a month."
    </p>
    <p>
      "Each month, the staff divide the mattresses that came back by the mattresses that went out. "
      "This " <b class="returns-ink">"headline rate"</b> " has settled at {@headline}."
    </p>
    <Message remark={says(:maya, "Only 8% come back. We have built the perfect mattress. 🎉")}/>
  </Card>
}

view SalesCard() {
  <Card step={:sales} class="tall">
    <p class="kicker">"Your turn"</p>
    <h2>"Draw next year's sales"</h2>
    <p>
      "Drag across the " <b class="sales-ink">"sales chart"</b>
      ", or start from one of these. Nothing grows by 40% a month for long."
    </p>
    <Shapes/>
    <ToChart step={:sales} drawing="sales"/>
  </Card>
}

view GuessCard() {
  <Card step={:guess} class="tall">
    <p class="kicker">"Your turn again"</p>
    <h2>"Now predict the rate"</h2>
    <p>
      "Nothing will change about the mattress, or the people who buy it. Given your sales, draw "
      <b class="guess-ink">"what you think the headline will do"</b> " on the bottom chart."
    </p>
    <div class="row">
      <button on.click={sketch.predict(List.filled(12, some(celebrated_percent)))}>
        "It stays at {celebrated_percent}%"
      </button>
      <button
        class="ghost"
        disabled={sketch.prediction.guess == guess.blank}
        on.click={
          focus.keep_place(:guess)
          sketch.predict(guess.blank)
        }
      >
        "Rub it out"
      </button>
    </div>
    if sketch.is_prediction_stale {
      <p class="guess-ink">{verdict.on_stale(sketch.prediction)}</p>
      <BringSalesBack step={:guess}/>
    }
    <ToChart step={:guess} drawing="a prediction"/>
    <p class="muted">"Then keep scrolling, and the mattresses will start to come home."</p>
  </Card>
}

view BringSalesBack(step: Step) {
  if sketch.prediction.sales is some(own) {
    <div>
      <button
        on.click={
          focus.keep_place(step)
          sketch.use_plan(own)
        }
      >
        "Bring those sales back"
      </button>
    </div>
  }
}

view MonthCard(month: FutureMonth) {
  live headline = sketch.headlines[month]
  live mood = narration.mood_of(@headline)

  <Card step={:month(month)}>
    <p class="kicker">"{calendar.name_and_year(month)} · {@mood.label}"</p>
    <h3 class={@mood.name}>{@headline?.label() else "No rate"}</h3>
    <p class="account">{narration.account(Books(sketch.company, month))}</p>
    if narration.remark(sketch.headlines, month) is some(remark) { <Message remark={remark}/> }
  </Card>
}

view VerdictCard() {
  <Card step={:verdict} class="tall">
    <p class="kicker">"What really happened"</p>
    <h2>"It was {usual_percent}% all along"</h2>
    <p class="range">
      "Of every month's buyers, {usual_percent} in 100 send the mattress back. They just take their time. "
      {verdict.headline_range(sketch.headlines)}
    </p>
    <p class="score">{verdict.on_guess(sketch.prediction, sketch.plan)}</p>
    if sketch.is_prediction_stale { <BringSalesBack step={:verdict}/> }
  </Card>
}

view PlayCard() {
  <Card step={:play} class="tall">
    <p class="kicker">"Try another year"</p>
    <h2>"The headline mostly measures growth"</h2>
    <p>
      "Redraw the " <b class="sales-ink">"sales"</b> " and watch the "
      <b class="returns-ink">"headline"</b>
      " follow. Climbing hides returns, a slump magnifies them, and a long flat stretch tells the truth."
    </p>
    <Shapes/>
    <ToChart step={:play} drawing="new sales"/>
  </Card>
}
