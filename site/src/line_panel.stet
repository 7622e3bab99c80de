// A listing's responses, as its storekeepers and head office see them.
import icons { Icon }
import locale
import ../../share/portions { Portion }
import ../../src/entries { Entry }
import ../../src/listings { ListingPage }
import ../../src/marks
import ./decision_dialogs { DeclineDialog, ReleaseDialog }
import ./entry_views { EditedNote, FateBadge, Quote, per_unit, wanted }
import ./money_text { dollars }

type Asking = release(Entry, Portion) | decline(Entry)

pub view LinePanel(page: ListingPage) {
  live line = page.entries.filter(it => it.place is not none).sorted_by(it => it.place else 0)
  live ended = page.entries.filter(it => it.place is none and it.fate is not :accepted).reversed()
  live has_request = @line.any(it => it.circle is not :dealers)
  live marked = Server.marks.list(page.id)

  // A dialog keeps the response and the portion that it was opened for, even if the line moves
  // behind it.
  var asking: Asking? = none

  if page.closed_at is none {
    <div class="card stack">
      <hgroup>
        <h2>"In line"</h2>
        <p>
          "Closest circle first, then highest value per unit. To pass someone over, decline them."
        </p>
      </hgroup>
      if @line.is_empty() { <p class="empty">"Nobody is waiting for this item."</p> }
      <ol class="line">
        for entry in @line {
          mark = @marked?.first_where(it => it.number == entry.number)
          <EntryRow entry={entry}>
            if mark is some(found) {
              <span class="mark danger">
                <Icon name={icons.user_x}/>{found.cause}
              </span>
            }
            if entry.circle is :dealers and @has_request {
              <small class="held">
                <Icon name={icons.lock}/>"Held while a company request is waiting"
              </small>
            }
            if page.part is :keeper {
              <span class="row end">
                <button
                  class="small"
                  aria-label="Decline {entry.author}"
                  on.click={@asking = :decline(entry)}
                >
                  "Decline"
                </button>
                if entry.place == 1
                    and @marked is not none
                    and mark is none
                    and entry.want.portion(entry.amount, page.left) is some(portion) {
                  <button
                    class="small primary"
                    aria-label="Release to {entry.author}"
                    on.click={@asking = :release(entry, portion)}
                  >
                    "Release"
                  </button>
                }
              </span>
            }
          </EntryRow>
        }
      </ol>
    </div>
  }
  if not @ended.is_empty() {
    <div class="card stack">
      <h2>"On record"</h2>
      <ol class="record">
        for entry in @ended {
          <EntryRow entry={entry}>
            <FateBadge fate={entry.fate}/>
            if entry.fate is :declined and entry.verdict is some(verdict) {
              <Quote verdict={verdict}/>
            }
          </EntryRow>
        }
      </ol>
    </div>
  }
  match @asking {
    some(:release(entry, portion)) => <ReleaseDialog
      page={page}
      entry={entry}
      portion={portion}
      on.close={@asking = none}
    />
    some(:decline(entry)) => <DeclineDialog id={page.id} entry={entry} on.close={@asking = none}/>
    none => {}
  }
}

view EntryRow(entry: Entry, children: view()) {
  <li class="{entry.circle.name}">
    if entry.place is some(place) { <span class="place">{place}</span> }
    <div class="response">
      <div class="two-lines">
        <p class="row">
          <b class="author">{entry.author}</b><span class="badge circle">{entry.circle.title}</span>
        </p>
        <small>"{entry.workplace}, {locale.moment_date(entry.made_at)}"</small>
      </div>
      <div class="two-lines value">
        <b>{dollars(entry.amount)}</b>
        <small>
          if entry.circle is :dealers { "bid" } else { "purchase avoided" }
        </small>
      </div>
      if entry.is_counted {
        <span class="want">{wanted(entry)}</span>
        <span class="each">{per_unit(entry)}</span>
      }
      if not entry.note.is_blank() { <p class="typed">{entry.note}</p> }
      if entry.is_from_before_edit { <p><EditedNote/></p> }
      <div class="row after">children()</div>
    </div>
  </li>
}

// Each release and what it was worth, with the newest first, and why the rest was withdrawn.
pub view Outcome(page: ListingPage) {
  live takers = page.entries
    .filter(it => it.fate is :accepted)
    .sorted_by(it => it.verdict?.at.ms() else 0)
    .reversed()

  for entry in @takers {
    got = entry.got else continue
    <div class="card outcome">
      <Icon name={icons.circle_check}/>
      <div class="stack">
        <p class="figure">
          "{dollars(got.amount)} " if entry.circle is :dealers { "recovered" } else { "saved" }
        </p>
        <p>
          if entry.is_counted {
            "Released {entry.unit.count(got.quantity)} to {entry.author}, {entry.workplace}."
          } else {
            "Released to {entry.author}, {entry.workplace}."
          }
        </p>
        if not entry.note.is_blank() {
          <p class="typed muted">"Their {entry.circle.response_noun()}: {entry.note}"</p>
        }
        if entry.verdict is some(verdict) { <Quote verdict={verdict}/> }
      </div>
    </div>
  }
  if page.withdrawal is some(verdict) {
    <div class="card stack"><h2>"Withdrawn"</h2><Quote verdict={verdict}/></div>
  }
}
