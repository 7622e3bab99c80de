// Where an engineer requests an item or a dealer bids, and sees what has come of that. Someone who
// now has another post can still take back what they sent.
//
// Each row below is an event, and says what starts afresh. All else survives it.
//
//   Event                       Fields  Progress  Decision  Photos  By
//   The form's Basis changes    yes     yes       -         -       FormContents' key
//   They send it, or cancel     yes     yes       -         -       the form's key
//   A response is accepted      yes     yes       yes       -       RespondCard's key
//   They reload, or come back   yes     yes       yes       yes     a new screen
//
// The decision stops the first press after an edit that they may have missed, and the photos are
// those that they've been shown, which do the same for one that's been removed.
import calls
import locale
import widgets/dialog
import ../../src/entries { Entry }
import ../../src/listings { ListingPage }
import ../../src/responses
import ./entry_views { EditedNote, FateBadge, Quote, wanted }
import ./form_progress { Basis, form_progress }
import ./money_text { dollars }
import ./response_form { ResponseForm, Terms }
import ./shown_photos { shown_photos }

pub view RespondPanel(page: ListingPage) {
  live photos = shown_photos(page.id, page.photo_ids)

  <RespondCard key={page.subject.accepted} page={page} photos={@photos}/>
}

// Shows either the response that's waiting or the form, and makes their calls.
view RespondCard(page: ListingPage, photos: shown_photos) {
  live decision = calls.deciding_on(page.subject)
  live progress = form_progress(Basis(page))
  live may_answer = page.part is :responder

  fn send(terms: Terms) {
    Terms { want, amount, note } = terms
    photos.catch_up()
    await Server.responses.send(@decision.seen, photos.ids, want, amount, note) catch refusal {
      if refusal.code == "photo_removed" { await photos.forget_removed() }
      fail refusal
    }

    @progress.start_afresh()
  }

  if not @may_answer and page.own_waiting is none { return }
  <div class="card stack respond">
    if @progress.was_emptied and @may_answer {
      <p class="alert warning" role="status">
        "The listing or your post has changed, so this form has started afresh."
      </p>
    }
    if page.own_waiting is some(entry) and not (@progress.has_begun and @may_answer) {
      <WaitingResponse
        entry={entry}
        page={page}
        on.change={@progress.begin_change()}
        on.take_back={await Server.responses.take_back(@decision.seen)}
      />
    } else {
      <ResponseForm page={page} progress={@progress} on.send={await send(value)}/>
    }
  </div>
}

view WaitingResponse(entry: Entry, page: ListingPage, on.change, on.take_back) {
  fn ask_to_take_back() {
    if await dialog.confirm(
      "Take back your {entry.circle.response_noun()}?",
      accept: "Yes, take it back",
      is_destructive: true,
    ) {
      await on.take_back()
    }
  }

  <h2>"Your {entry.circle.response_noun()}"</h2>
  <div class="row">
    <b class="figure">{dollars(entry.amount)}</b>
    <FateBadge class="end" fate={entry.fate} place={entry.place}/>
  </div>
  if entry.is_counted { <p class="want">"For {wanted(entry)}"</p> }
  if not entry.want.fits(page.left) {
    <p class="alert warning">
      "With only {page.item.unit.count(page.left)} left, this can't be released. Change it to ask for fewer, or to say that you'll take fewer."
    </p>
  }
  if not entry.note.is_blank() { <p class="typed">{entry.note}</p> }
  <small class="muted">"Sent {locale.date_time(entry.made_at)}"</small>
  <div class="row">
    if page.part is :responder { <button on.click={on.change()}>"Change"</button> }
    <button class="ghost" on.click={await ask_to_take_back()}>"Take back"</button>
  </div>
}

// The person's own responses that have ended, with the newest first.
pub view OwnHistory(entries: List<Entry>) {
  live ended = entries.filter(it => it.fate is not :waiting).reversed()

  if @ended.is_empty() { return }
  <div class="card stack history">
    <h2>"What you've sent"</h2>
    for entry in @ended {
      <div class="stack">
        <p class="row">
          <b>{dollars(entry.got?.amount else entry.amount)}</b>
          <small class="muted">{locale.moment_date(entry.made_at)}</small>
          <FateBadge class="end" fate={entry.fate}/>
        </p>
        if entry.is_counted { <p class="want">{recap(entry)}</p> }
        if entry.is_from_before_edit { <EditedNote/> }
        if entry.verdict is some(verdict) { <Quote verdict={verdict}/> }
        if entry.fate is :outranked {
          <p class="muted">"The item went to a response that ranked higher."</p>
        }
      </div>
    }
  </div>
}

fn recap(entry: Entry) -> Text {
  asked = entry.unit.count(entry.want.quantity)
  got = entry.got else return "For {asked}"
  if got.quantity == entry.want.quantity { return "You got {asked}" }
  "You got {got.quantity.with_commas()} of the {asked} that you asked for"
}
