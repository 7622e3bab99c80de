// Plays generated steps on both the server and a plain model of NOTES.md, and compares what people
// are shown. This covers what the claims leave out, such as a row that's missing from a list.
// The model calls none of the server's code, so keep it that way.
import calls { CallError }
import server/scenarios { TestClient, kill, move_clock, start }
import ../share/fates { Fate }
import ../share/items { Category, Item, Unit }
import ../share/money { Amount }
import ../share/portions { Want }
import ../share/posts { Post }
import ./account { signed_in }
import ./board
import ./cast {
  add_photo, ask, can_see, decline, edit_item, list_item, new_cast, new_photo, page_of, pump,
  release, remove_photo, take_back, withdraw,
}
import ./main { play }
import ./marks
import ./people { give_post, invited, shut_out }
import ./savings
import ./sent
import ./yard

// A person or a listing, counted round as many as there are. Few values make steps meet.
type Pick = Int where 0 <= it <= 7
type Few = Int where 0 <= it <= 2

type Step =
  | list(who: Pick, field_days: Few, company_days: Few, size: Few, kind: Category)
  | answer(who: Pick, lot: Pick, hundreds: Few, count: Pick, takes_fewer: Bool)
  | take_back(who: Pick, lot: Pick)
  | decline(lot: Pick, number: Pick)
  | release(lot: Pick, number: Pick, shown: Pick)
  | release_to_first(lot: Pick)
  | describe(lot: Pick, dots: Few, unit: Unit)
  | withdraw(lot: Pick)
  | add_photo(lot: Pick)
  | remove_photo(lot: Pick, photo: Pick)
  | swap_posts(who: Pick, other: Pick)
  | leave_or_return(who: Pick)
  | next_day
  | crash

type Steps = List<Step> where it.size <= 24

// What an edit can change. The details are that many dots.
data Wording { dots: Int = 0, unit: Unit = :units }

// `ring` is 0 for the field, 1 for the company and 2 for dealers.
data Answer {
  name: Text,
  ring: Int,
  count: Int,
  takes_fewer: Bool,
  amount: Amount,
  photos: List<Text>,
  wording: Wording,
  fate: Fate = :waiting,
  got: Int = 0,
  got_on: Int = 0,
}

// What they got is worth that share of their amount, and a part of a cent counts as one.
fn Answer.cents(self) -> Int { (@amount.units * @got + @count - 1) / @count }

data Lot {
  id: Text,
  field_id: Text,
  kind: Category,
  opens_on: List<Int>,  // by ring
  left: Int,
  wording: Wording = Wording {},
  photos: List<Text> = [],
  answers: List<Answer> = [],
  closed_on: Int? = none,
}

data Player { name: Text, post: Post, client: TestClient, has_left: Bool = false }

data World { players: List<Player>, mesa: Text, lots: List<Lot> = [], today: Int = 0 }

// ## What people may see

fn Lot.ring_of(self, post: Post) -> Int? {
  match post {
    :storekeeper(id) | :engineer(id) => if id == @field_id { 0 } else { 1 }
    :head_office => 1
    :dealer(_) => 2
    :unplaced => none
  }
}

fn Lot.reach(self, today: Int) -> Int { @opens_on.count(day => day <= (@closed_on else today)) - 1 }

fn Lot.is_seen_by(self, post: Post, today: Int) -> Bool {
  @ring_of(post) is some(ring) and ring <= @reach(today)
}

fn Lot.is_overseen_by(self, post: Post) -> Bool {
  post is :head_office or post == :storekeeper(@field_id)
}

fn Lot.place(self, number: Int) -> Int? {
  own = @answers[number]
  if own.fate is not :waiting { return none }
  var place = 1
  for at, other in @answers {
    // Every count from 1 to 8 divides 840, so these values per unit are exact.
    (own_value, value) =
      (own.amount.units * 840 / own.count, other.amount.units * 840 / other.count)
    is_ahead = (other.ring, own_value, at) < (own.ring, value, number)
    if other.fate is :waiting and is_ahead { place += 1 }
  }

  place
}

data Sight {
  name: Text,
  count: Int,
  unit: Unit,
  is_old: Bool,
  amount: Amount,
  got: Int,
  cents: Int,
  fate: Fate,
  place: Int?,
}

fn Lot.shown_to(self, player: Player) -> List<Sight> {
  oversees = @is_overseen_by(player.post)
  var shown = List<Sight>()
  for number, answer in @answers {
    Answer { name, count, amount, got, fate, wording, .. } = answer
    if not oversees and name != player.name { continue }
    place = if oversees { @place(number) } else { none }
    shown.push(Sight {
      name,
      count,
      unit: wording.unit,
      is_old: wording != @wording,
      amount,
      got,
      cents: answer.cents(),
      fate,
      place,
    })
  }

  shown
}

// Why the answer's author can't be given the item, or "" if they can.
fn Lot.objection(self, answer: Answer, players: [Player], today: Int) -> Text {
  author = players.first_where(it => it.name == answer.name) else panic("players only leave")
  if author.has_left { return "{author.name}'s account is disabled" }
  if author.post is :unplaced { return "{author.name} has no post" }
  if author.post is :dealer(_) and answer.ring != 2 { return "{author.name} is now a dealer" }
  if not @is_seen_by(author.post, today) {
    return "{author.name} has moved where this listing hasn't reached"
  }

  if answer.count <= @left or answer.takes_fewer { return "" }
  "{author.name} wants more than is left, and won't take fewer"
}

fn World.marks_shown(self, lot: Lot, player: Player) -> List<(Size, Text)> {
  if not lot.is_overseen_by(player.post) or not lot.is_seen_by(player.post, @today) { return [] }
  var shown = List<(Size, Text)>()
  for number, answer in lot.answers {
    objection = lot.objection(answer, @players, @today)
    if answer.fate is :waiting and not objection.is_empty() { shown.push((number, objection)) }
  }

  shown
}

// ## Taking a step

fn World.take_step(edit self, step: Step) {
  match step {
    :list(who, field_days, company_days, size, kind) =>
      @list(who, field_days, company_days, size, kind)
    :answer(who, lot, hundreds, count, takes_fewer) =>
      @on_lot(lot, (it, turn) => it.answer(turn, hundreds, count, takes_fewer), who: who)
    :take_back(who, lot) => @on_lot(lot, (it, turn) => it.take_back(turn), who: who)
    :decline(lot, number) => @on_lot(lot, (it, turn) => it.decline(turn, it.number_for(number)))
    :release(lot, number, shown) =>
      @on_lot(lot, (it, turn) => it.release(turn, it.number_for(number), shown + 1))
    :release_to_first(lot) => @on_lot(lot, (it, turn) => it.release_to_first(turn))
    :describe(lot, dots, unit) =>
      @on_lot(lot, (it, turn) => it.describe(turn, Wording { dots, unit }))
    :withdraw(lot) => @on_lot(lot, (it, turn) => it.withdraw(turn))
    :add_photo(lot) => @on_lot(lot, (it, turn) => it.add_photo(turn))
    :remove_photo(lot, photo) => @on_lot(lot, (it, turn) => it.remove_photo(turn, photo))
    :swap_posts(who, other) => @swap_posts(who, other)
    :leave_or_return(who) => @leave_or_return(who)
    :next_day => {
      move_clock(24h)
      @today += 1
    }
    :crash => {
      kill()
      start([])
    }
  }
}

// Who is taking a step, and the rest of the world as they take it.
data Turn { player: Player, players: List<Player>, today: Int }

// Has `who` act on the lot, or else its storekeeper. Someone who has left is signed out, so
// doesn't.
fn World.on_lot(edit self, pick: Pick, act: fn(edit Lot, Turn), who: Pick? = none) {
  at = pick % @lots.size
  keeper = @players.find_where(it => it.post == :storekeeper(@lots[at].field_id))
    else panic("posts are only swapped")
  turn = Turn { player: @players[who else keeper], players: @players, today: @today }
  if not turn.player.has_left { act(edit @lots[at], turn) }
}

// Makes a call, which has to be accepted if the model allows it, and otherwise refused.
fn attempt(is_allowed: Bool, call: fn() fails CallError) -> Bool {
  if is_allowed {
    call()
  } else {
    expect call() fails e and e.kind is :forbidden | :invalid | :not_found
  }

  is_allowed
}

fn World.list(edit self, who: Pick, field_days: Few, company_days: Few, size: Few, kind: Category) {
  player = copy @players[who]
  if player.has_left { return }
  :storekeeper(field_id) = player.post else {
    expect list_item(player.client) fails e and e.kind is :forbidden
    return
  }

  left = [1, 6, 14][size]
  item = Item { ..pump("{@lots.size}"), category: kind, quantity: left }
  id = list_item(player.client, item, days: (field_days, company_days))
  opens_on: List<Int> = [@today, @today + field_days, @today + field_days + company_days]
  @lots.push(Lot { id, field_id, kind, opens_on, left })
}

fn World.swap_posts(edit self, who: Pick, other: Pick) {
  for (at, post) in [(who, copy @players[other].post), (other, copy @players[who].post)] {
    give_post(@players[0].client, @players[at].name.lower_ascii(), post)
    @players[at].post = post
  }
}

fn World.leave_or_return(edit self, who: Pick) {
  if who == 0 { return }  // The admin can't disable themselves.
  admin = copy @players[0].client
  edit player = @players[who]
  player.has_left = not player.has_left
  shut_out(admin, player.name, is_disabled: player.has_left)
  if not player.has_left { player.client = signed_in(player.name) }
}

// ## The steps on one lot

fn Lot.number_for(self, pick: Pick) -> Int { pick % max(1, @answers.size) }

fn Lot.end_waiting(edit self, fate: Fate, name: Str? = none) {
  for edit answer in @answers {
    if answer.fate is :waiting and (name is none or name == answer.name) { answer.fate = fate }
  }
}

fn Lot.answer(edit self, turn: Turn, hundreds: Few, pick: Pick, takes_fewer: Bool) {
  Player { name, post, client, .. } = turn.player
  (count, amount) = (1 + pick % (@left + 1), Amount.units(10_000 * (hundreds + 1)))
  may = @closed_on is none
    and count <= @left
    and @is_seen_by(post, turn.today)
    and post is :engineer(_) | :dealer(_)
  if attempt(may, () => ask(client, @id, Want { quantity: count, takes_fewer }, amount))
      and @ring_of(post) is some(ring) {
    @end_waiting(:taken_back, name: name)
    @answers.push(Answer {
      name,
      ring,
      count,
      takes_fewer,
      amount,
      photos: @photos,
      wording: @wording,
    })
  }
}

fn Lot.take_back(edit self, turn: Turn) {
  Player { name, post, client, .. } = turn.player
  may = @is_seen_by(post, turn.today)
    and @answers.any(it => it.name == name and it.fate is :waiting)
  if attempt(may, () => take_back(client, @id)) { @end_waiting(:taken_back, name: name) }
}

fn Lot.decline(edit self, turn: Turn, number: Int) {
  may = @answers.get(number)?.fate == :waiting
  if attempt(may, () => decline(turn.player.client, @id, number, "No")) {
    @answers[number].fate = :declined
  }
}

// `shown` is the quantity that the storekeeper's screen showed.
fn Lot.release(edit self, turn: Turn, number: Int, shown: Int) {
  may = @answers.get(number) is some(answer)
    and @place(number) == 1
    and answer.name != turn.player.name
    and @objection(answer, turn.players, turn.today).is_empty()
    and shown == min(answer.count, @left)
  if not attempt(may, () => release(turn.player.client, @id, number, quantity: shown)) { return }

  @answers[number] = Answer { ..@answers[number], fate: :accepted, got: shown, got_on: turn.today }
  @left -= shown
  if @left == 0 {
    @end_waiting(:outranked)
    @closed_on = turn.today
  }
}

fn Lot.release_to_first(edit self, turn: Turn) {
  for number in 0..@answers.size {
    if @place(number) == 1 {
      return @release(turn, number, min(@answers[number].count, @left))
    }
  }
}

fn Lot.describe(edit self, turn: Turn, wording: Wording) {
  keeper = turn.player.client
  edited = Item {
    ..page_of(keeper, @id).item,
    description: ".".repeat(wording.dots),
    unit: wording.unit,
  }

  may = @closed_on is none and not @answers.any(it => it.fate is :waiting | :accepted)
  if attempt(may, () => edit_item(keeper, @id, edited)) { @wording = wording }
}

fn Lot.withdraw(edit self, turn: Turn) {
  if attempt(@closed_on is none, () => withdraw(turn.player.client, @id, "Scrapped")) {
    @end_waiting(:withdrawn)
    @closed_on = turn.today
  }
}

fn Lot.add_photo(edit self, turn: Turn) {
  if @closed_on is none and @photos.size < 6 {
    @photos.push(new_photo(turn.player.client, @id))
  } else {
    expect add_photo(turn.player.client, @id) fails e and e.kind is :invalid
  }
}

fn Lot.remove_photo(edit self, turn: Turn, pick: Pick) {
  if @photos.is_empty() { return }
  photo = copy @photos[pick % @photos.size]
  may = @closed_on is none
    and not @answers.any(it => it.fate is :waiting | :accepted and it.photos.has(photo))
  if attempt(may, () => remove_photo(turn.player.client, @id, photo)) {
    @photos.retain(other => other != photo)
  }
}

// ## Comparing

fn World.compare(self, player: Player) {
  if player.has_left { return }
  client = player.client
  seen = @lots.filter(it => it.is_seen_by(player.post, @today))
  expect @lots.filter(it => can_see(client, it.id)) == seen
  for lot in seen {
    page = page_of(client, lot.id)
    expect Int(page.reach) == lot.reach(@today) and page.field == @field_name(lot)
    expect page.left == lot.left and page.photo_ids.sorted() == lot.photos.sorted()
    expect page.entries.map(it => Sight {
      name: it.author,
      count: it.want.quantity,
      unit: it.unit,
      is_old: it.is_from_before_edit,
      amount: it.amount,
      got: it.got?.quantity else 0,
      cents: it.got?.amount.units else 0,
      fate: it.fate,
      place: it.place,
    }) == lot.shown_to(player)
  }

  for lot in @lots {
    expect client.send(Server.marks.list(lot.id)).map(it => (it.number, it.cause))
      == @marks_shown(lot, player)
  }

  board = client.send(Server.board.browse("", none, 1))
  open = seen.filter(it => it.closed_on is none)
  expect board.cards.map(it => (it.id, it.is_own_field)).sorted()
    == open.map(it => (it.id, it.ring_of(player.post) == 0)).sorted()
  expect board.counts.sum() == open.size

  @compare_own_list(player, seen)
  to_decide = @lots.count(
    it => player.post == :storekeeper(it.field_id)
      and it.answers.any(answer => answer.fate is :waiting)
  )
  expect client.send(Server.yard.to_decide()) == to_decide
  if player.post is :storekeeper(_) | :head_office {
    for is_closed in [false, true] { @compare_yard(player, is_closed) }
    @compare_savings(player)
  }
}

// `count` and `cents` are what they got if they've been accepted, and otherwise what they asked.
data OwnSight {
  id: Text,
  count: Int,
  unit: Unit,
  is_old: Bool,
  cents: Int,
  fate: Fate,
  place: Int?,
}

fn World.compare_own_list(self, player: Player, seen: [Lot]) {
  var expected = List<OwnSight>()
  for lot in seen.sorted_by(it => it.id[..]) {
    own = lot.shown_to(player).filter(it => it.name == player.name)
    for at, sight in own {
      Sight { unit, is_old, fate, place, .. } = sight
      if fate is not :accepted and at < own.size - 1 { continue }
      count = if fate is :accepted { sight.got } else { sight.count }
      cents = if fate is :accepted { sight.cents } else { sight.amount.units }
      expected.push(OwnSight { id: lot.id, count, unit, is_old, cents, fate, place })
    }
  }

  rows = player.client.send(Server.sent.list()).sorted_by(it => (it.id[..], it.number))
  shown = rows.map(it => OwnSight {
    id: it.id,
    count: it.quantity,
    unit: it.unit,
    is_old: it.is_from_before_edit,
    cents: it.amount.units,
    fate: it.fate,
    place: it.place,
  })

  expect shown == expected
}

// A name is "" if there's nobody to name.
data YardSight {
  id: Text,
  waiting: Int,
  first_in_line: Text,
  first_cents: Int,
  releases: Int,
  only_taker: Text,
  total_cents: Int,
}

fn World.compare_yard(self, player: Player, is_closed: Bool) {
  var expected = List<YardSight>()
  for lot in @lots {
    if not lot.is_overseen_by(player.post) or not lot.is_seen_by(player.post, @today) { continue }
    if (lot.closed_on is not none) != is_closed { continue }
    shown = lot.shown_to(player)
    (first, takers) =
      (shown.first_where(it => it.place == 1), shown.filter(it => it.fate is :accepted))
    expected.push(YardSight {
      id: lot.id,
      waiting: shown.count(it => it.fate is :waiting),
      first_in_line: first?.name else "",
      first_cents: first?.amount.units else 0,
      releases: takers.size,
      only_taker: if takers.size == 1 { takers[0].name } else { "" },
      total_cents: takers.sum(it => it.cents),
    })
  }

  rows = player.client.send(Server.yard.list(is_closed)).rows.map(it => YardSight {
    id: it.id,
    waiting: it.waiting,
    first_in_line: it.first_in_line?.author.name else "",
    first_cents: it.first_in_line?.amount.units else 0,
    releases: it.releases,
    only_taker: it.only_taker?.name else "",
    total_cents: it.total?.units else 0,
  })

  expect rows.sorted_by(it => it.id[..]) == expected.sorted_by(it => it.id[..])
}

// The defaults are for a release whose listing hasn't reached the reader.
data SavingSight {
  field: Text,
  day: Int,
  ring: Int,
  cents: Int,
  taker: Text = "",
  got: Int = 0,
  kind: Text = "",
}

SavingSight is Ordered

fn World.compare_savings(self, player: Player) {
  var expected = List<SavingSight>()
  for lot in @lots {
    if not lot.is_overseen_by(player.post) { continue }
    for taker in lot.answers {
      if taker.fate is not :accepted { continue }
      money = SavingSight {
        field: @field_name(lot),
        day: taker.got_on,
        ring: taker.ring,
        cents: taker.cents(),
      }

      named = SavingSight { ..money, taker: taker.name, got: taker.got, kind: lot.kind.name }
      expected.push(if lot.is_seen_by(player.post, @today) { named } else { money })
    }
  }

  ledger = player.client.send(Server.savings.ledger()).map(it => SavingSight {
    field: it.field,
    day: @today - (Clock.now() - it.payoff.at).ms() / 24h.ms(),
    ring: Int(it.payoff.circle),
    cents: it.payoff.amount.units,
    taker: it.particulars?.taker else "",
    got: it.particulars?.quantity else 0,
    kind: it.particulars?.category.name else "",
  })

  expect ledger.sorted() == expected.sorted()
}

fn World.field_name(self, lot: Lot) -> Text {
  if lot.field_id == @mesa { "Red Mesa" } else { "Gannet" }
}

// ## The tests

fn new_world() -> World {
  cast = new_cast()
  posts: [(Text, Post)] = [
    ("kit", :storekeeper(cast.gannet)),
    ("rex", :dealer("Rex Iron")),
    ("new", :unplaced),
  ]
  var world = World {
    players: [
      Player { name: "Admin", post: :head_office, client: signed_in("admin") },
      Player { name: "sam", post: :storekeeper(cast.mesa), client: cast.sam },
      Player { name: "eve", post: :engineer(cast.mesa), client: cast.eve },
      Player { name: "gus", post: :engineer(cast.gannet), client: cast.gus },
      Player { name: "dee", post: :dealer("Dee Salvage"), client: cast.dee },
    ],
    mesa: cast.mesa,
  }

  for (name, post) in posts {
    world.players.push(Player { name, post, client: invited(name, post) })
  }

  // One listing has a line from every circle, which wants more than there is. Another has yet to
  // leave its field, and has a photo from before its request, and one from after.
  opening: [Step] = [
    :list(1, 0, 0, 2, :pipe), :answer(4, 0, 1, 6, true), :answer(3, 0, 1, 5, false),
    :answer(6, 0, 2, 5, false), :answer(2, 0, 0, 2, false),
    :list(5, 1, 1, 1, :valve), :add_photo(1), :answer(3, 1, 0, 1, false), :add_photo(1),
  ]

  for step in opening { world.take_step(step) }
  world
}

test "everyone is shown what a plain model says" (steps: Steps) with scenarios {
  set_time_limit(5m)
  play(() => {
    var world = new_world()
    for number, step in steps {
      world.take_step(step)
      world.compare(world.players[number % world.players.size])
    }

    for player in world.players { world.compare(player) }
  })
}

// Generated steps seldom take a lot all the way, so these do.
test "the model agrees as a lot is shared out to the last" with scenarios {
  set_time_limit(5m)
  steps: [Step] = [
    :release_to_first(1), :describe(1, 1, :units), :remove_photo(1, 0), :release_to_first(0),
    :next_day, :release_to_first(0), :release_to_first(0), :answer(2, 0, 1, 1, false),
    :release_to_first(0), :decline(0, 2), :release(0, 0, 6), :release_to_first(0), :withdraw(1),
  ]

  play(() => {
    var world = new_world()
    for step in steps {
      world.take_step(step)
      for player in world.players[..3] { world.compare(player) }
    }

    for player in world.players { world.compare(player) }
    expect world.lots.map(it => it.left) == [0, 4]
  })
}

// Nor do they often edit a listing that has been answered.
test "the model agrees as a lot is edited between its responses, and back again" with scenarios {
  set_time_limit(5m)
  steps: [Step] = [
    :decline(1, 0), :describe(1, 0, :feet), :answer(3, 1, 1, 3, false), :take_back(3, 1),
    :describe(1, 2, :feet), :crash, :describe(1, 0, :units), :answer(3, 1, 2, 0, true), :next_day,
    :release_to_first(1),
  ]

  play(() => {
    var world = new_world()
    for step in steps {
      world.take_step(step)
      for who in [0, 3, 5] { world.compare(world.players[who]) }
    }

    expect world.lots[1].answers.map(it => it.wording.unit) == [:units, :feet, :units]
  })
}
