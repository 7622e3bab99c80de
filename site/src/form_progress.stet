// How far someone has got with the form for a request or a bid. respond_panel.stet has a table of
// what starts afresh when.
import ../../share/items { Unit }
import ../../src/listings { ListingPage }

// What gives the form's numbers and words their meaning. None of them is kept if this changes.
pub data Basis { unit: Unit, is_single: Bool, is_dealer: Bool, may_answer: Bool }

pub fn Basis.new(page: ListingPage) -> Basis {
  Basis {
    unit: page.item.unit,
    is_single: page.item.quantity == 1,
    is_dealer: page.circle is :dealers,
    may_answer: page.part is :responder,
  }
}

type Stage =
  | untouched
  | filling_in  // They've entered something in a new form.
  | changing    // They've pressed Change.

pub helper form_progress(basis: Basis) {
  var stage = Stage.untouched
  pub live has_begun = @stage is not :untouched
  pub live is_changing = @stage is :changing

  // A new basis has ended what they had begun. This stays true as they begin again.
  pub var was_emptied = false

  // After a reload or Back, Stet puts typing back in a form that has the same key. What it was
  // typed for would be forgotten, so no two forms share a key, and the typing is only quoted.
  pub var form_key = 0

  pub fn note_input() {
    if @stage is :untouched { @stage = :filling_in }
  }

  pub fn begin_change() { @stage = :changing }

  pub fn start_afresh() {
    @stage = :untouched
    @was_emptied = false
    @form_key = Random.below(1 << 50)
  }

  // The server can't draw a screen that has a random number in a var's first value.
  task pick_first_key { start_afresh() }

  task follow_basis {
    restart on basis

    if @has_begun {
      @stage = :untouched
      @was_emptied = true
    }
  }
}
