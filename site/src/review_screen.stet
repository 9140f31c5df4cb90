// Where a client marks their couple's samples.
import calls
import icons { Icon }
import locale
import ../../share/lettering { Swatch, Verdict }
import ../../src/review { Card, Review }
import ./layout { Shell }
import ./matches { Chosen }
import ./sample_card { HeldSample, SampleCard }
import ./taste_view { Findings, Legend }

view ReviewScreen() at "/review" in Shell {
  live reviews = await Server.review.mine()

  <title>"Your samples"</title>
  if @reviews.is_empty() {
    <h1>"Your samples"</h1>
    <div class="empty">
      <p>"You aren't in a review yet."</p>
      <p>
        "Give your calligrapher the address that you signed in with. If you're a calligrapher, ask this site's admin to make you one."
      </p>
    </div>
  }
  for one in @reviews { <OwnReview review={one}/> }
}

view OwnReview(review: Review) {
  <header>
    <hgroup>
      <h1>"Lettering for you & {review.partner}"</h1>
      <p>
        "Samples by {review.calligrapher}"
        if review.wedding is some(day) { ", for {locale.date(day, :long)}" }
      </p>
    </hgroup>
  </header>
  if review.cards.is_empty() {
    <p class="empty">
      "{review.calligrapher} hasn't handed you any samples yet. They'll appear here."
    </p>
  } else {
    if review.chosen is some(sample) {
      <Chosen held={HeldSample { sample, swatches: review.swatches }}>
        <p>
          "You both said yes. If either of you has second thoughts, ask {review.calligrapher} to reopen your review."
        </p>
      </Chosen>
    } else {
      <Progress review={review}/>
    }
    <ul class="samples" tabindex="-1">
      for card in review.cards key card.sample.number {
        <VerdictCard
          id={review.id}
          card={card}
          swatches={review.swatches}
          is_open={review.chosen is none}
        />
      }
    </ul>
    <section class="own-findings">
      <hgroup>
        <h2>"What your answers say"</h2>
        <p>"Only you and {review.calligrapher} see this."</p>
      </hgroup>
      <div class="card"><Findings person={review.taste} swatches={review.swatches}/></div>
      <Legend/>
    </section>
  }
}

view Progress(review: Review) {
  live waiting = review.cards.filter(card => card.verdict is none).map(card => card.sample.number)

  <div class="progress-note">
    <p class="row" role="status">
      if @waiting.is_empty() {
        <b>"You've marked every sample."</b>
      } else {
        <b>"{@waiting.size} of {review.cards.size} still to mark:"</b>
        for number in @waiting { <a href="#sample-{review.id}-{number}">"No. {number}"</a> }
      }
    </p>
    <p class="muted">
      "Go by your own eye. {review.partner} doesn't see your answers, but you're both told when you like the same one."
    </p>
  </div>
}

view VerdictCard(id: Str, card: Card, swatches: [Swatch], is_open: Bool) {
  live number = card.sample.number
  live decision = calls.deciding_on(card.sample)

  // A button that awaited its own save would drop the last press of Yes, No, Yes.
  action mark(verdict: Verdict?) {
    overlap if running  // The tab sends them in order.

    await Server.review.mark(id, @decision.seen, verdict)
  }

  <SampleCard
    sample={card.sample}
    swatches={swatches}
    id="sample-{id}-{@number}"
    class.waiting={is_open and card.verdict is none}
    class.match={card.both_like}
  >
    if card.both_like {
      <p class="ribbon"><Icon name={icons.heart}/>"You both like this"</p>
    }
    <footer class="verdict-buttons" class.saving={mark.running}>
      <button
        class="yes"
        aria-label="Yes to No. {@number}"
        aria-pressed={card.verdict == :yes}
        disabled={not is_open}
        on.click={mark(:yes)}
      >
        <Icon name={icons.check}/>"Yes"
      </button>
      <button
        class="no"
        aria-label="No to No. {@number}"
        aria-pressed={card.verdict == :no}
        disabled={not is_open}
        on.click={mark(:no)}
      >
        <Icon name={icons.x}/>"No"
      </button>
      <button
        class="ghost icon"
        aria-label="Clear your answer to No. {@number}"
        data-tip="Clear your answer"
        disabled={not is_open or card.verdict is none}
        on.click={mark(none)}
      >
        <Icon name={icons.eraser}/>
      </button>
    </footer>
  </SampleCard>
}
