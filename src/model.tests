// Plays generated steps on both the server and a plain model of NOTES.md, and compares what people
// are shown. This covers what the claims leave out, such as a row that's missing from a list.
// The model calls none of the server's code, so keep it that way.
import calls { CallError }
import server/scenarios { TestClient, kill, move_clock, start }
import ../share/fates { Fate }
import ../share/money { Amount }
import ../share/payoffs { Payoff }
import ../share/posts { Post }
import ./account { signed_in }
import ./board
import ./cast {
  add_photo, can_see, decline, list_item, new_cast, new_photo, page_of, pump, release, remove_photo,
  respond, take_back, withdraw,
}
import ./main { play }
import ./marks
import ./people { give_post, invited, shut_out }
import ./savings
import ./sent
import ./yard

// A person or a listing, counted round as many as there are. Few values make steps meet.
type Pick = Int where 0 <= it <= 7
type Few = Int where 0 <= it <= 2

type Step =
  | list(who: Pick, field_days: Few, company_days: Few)
  | answer(who: Pick, lot: Pick, hundreds: Few)
  | take_back(who: Pick, lot: Pick)
  | decline(lot: Pick, number: Pick)
  | release(lot: Pick, number: Pick)
  | withdraw(lot: Pick)
  | add_photo(lot: Pick)
  | remove_photo(lot: Pick, photo: Pick)
  | swap_posts(who: Pick, other: Pick)
  | leave_or_return(who: Pick)
  | next_day
  | crash

type Steps = List<Step> where it.size <= 24

// `ring` is 0 for the field, 1 for the company and 2 for dealers.
data Answer { name: Text, ring: Int, amount: Amount, photos: List<Text>, fate: Fate = :waiting }

data Lot {
  id: Text,
  field_id: Text,
  opens_on: List<Int>,  // by ring
  photos: List<Text> = [],
  answers: List<Answer> = [],
  closed_on: Int? = none,
}

data Player { name: Text, post: Post, client: TestClient, has_left: Bool = false }

data World { players: List<Player>, mesa: Text, lots: List<Lot> = [], today: Int = 0 }

fn Lot.ring_of(self, post: Post) -> Int? {
  match post {
    :storekeeper(id) | :engineer(id) => if id == @field_id { 0 } else { 1 }
    :head_office => 1
    :dealer(_) => 2
    :unplaced => none
  }
}

fn Lot.reach(self, today: Int) -> Int { @opens_on.count(day => day <= (@closed_on else today)) - 1 }

fn Lot.is_seen_by(self, post: Post, today: Int) -> Bool {
  @ring_of(post) is some(ring) and ring <= @reach(today)
}

fn Lot.is_overseen_by(self, post: Post) -> Bool {
  post is :head_office or post == :storekeeper(@field_id)
}

fn Lot.place(self, number: Int) -> Int? {
  own = @answers[number]
  if own.fate is not :waiting { return none }
  var place = 1
  for at, other in @answers {
    is_ahead = (other.ring, own.amount, at) < (own.ring, other.amount, number)
    if other.fate is :waiting and is_ahead { place += 1 }
  }

  place
}

data Sight { name: Text, amount: Amount, fate: Fate, place: Int? }

fn Lot.shown_to(self, player: Player) -> List<Sight> {
  oversees = @is_overseen_by(player.post)
  var shown = List<Sight>()
  for number, answer in @answers {
    Answer { name, amount, fate, .. } = answer
    if not oversees and name != player.name { continue }
    shown.push(Sight { name, amount, fate, place: if oversees { @place(number) } else { none } })
  }

  shown
}

fn Lot.end_waiting(edit self, fate: Fate, name: Str? = none) {
  for edit answer in @answers {
    if answer.fate is :waiting and (name is none or name == answer.name) { answer.fate = fate }
  }
}

// Makes a call, which has to be accepted if the model allows it, and otherwise refused.
fn attempt(is_allowed: Bool, call: fn() fails CallError) -> Bool {
  if is_allowed {
    call()
  } else {
    expect call() fails e and e.kind is :forbidden | :invalid | :not_found
  }

  is_allowed
}

// Someone who has left is signed out, so takes no steps.
fn World.is_possible(self, step: Step) -> Bool {
  match step {
    :list(who, _, _) | :answer(who, _, _) | :take_back(who, _) => not @players[who].has_left
    :decline(lot, _)
      | :release(lot, _)
      | :withdraw(lot)
      | :add_photo(lot)
      | :remove_photo(lot, _) => not @keeper_of(lot % @lots.size).has_left
    :leave_or_return(who) => who != 0  // The admin can't disable themselves.
    :swap_posts(_, _) | :next_day | :crash => true
  }
}

fn World.take_step(edit self, step: Step) {
  if not @is_possible(step) { return }
  match step {
    :list(who, field_days, company_days) => {
      player = copy @players[who]
      :storekeeper(field_id) = player.post else {
        expect list_item(player.client) fails e and e.kind is :forbidden
        return
      }

      id = list_item(player.client, pump("{@lots.size}"), days: (field_days, company_days))
      @lots.push(Lot {
        id,
        field_id,
        opens_on: [@today, @today + field_days, @today + field_days + company_days],
      })
    }
    :answer(who, lot, hundreds) => {
      (player, amount) = (copy @players[who], Amount.units(10_000 * (hundreds + 1)))
      edit it = @lots[lot % @lots.size]
      may = it.closed_on is none
        and it.is_seen_by(player.post, @today)
        and player.post is :engineer(_) | :dealer(_)
      if attempt(may, () => respond(player.client, it.id, amount))
          and it.ring_of(player.post) is some(ring) {
        it.end_waiting(:taken_back, name: player.name)
        it.answers.push(Answer { name: player.name, ring, amount, photos: it.photos })
      }
    }
    :take_back(who, lot) => {
      player = copy @players[who]
      edit it = @lots[lot % @lots.size]
      may = it.is_seen_by(player.post, @today)
        and it.answers.any(answer => answer.name == player.name and answer.fate is :waiting)
      if attempt(may, () => take_back(player.client, it.id)) {
        it.end_waiting(:taken_back, name: player.name)
      }
    }
    :decline(lot, number) | :release(lot, number) =>
      @decide(lot % @lots.size, number, step is :release(_, _))
    :withdraw(lot) => {
      keeper = @keeper_of(lot % @lots.size)
      edit it = @lots[lot % @lots.size]
      if attempt(it.closed_on is none, () => withdraw(keeper.client, it.id, "Scrapped")) {
        it.end_waiting(:withdrawn)
        it.closed_on = @today
      }
    }
    :add_photo(lot) => {
      keeper = @keeper_of(lot % @lots.size)
      edit it = @lots[lot % @lots.size]
      if it.closed_on is none and it.photos.size < 6 {
        it.photos.push(new_photo(keeper.client, it.id))
      } else {
        expect add_photo(keeper.client, it.id) fails e and e.kind is :invalid
      }
    }
    :remove_photo(lot, pick) => {
      keeper = @keeper_of(lot % @lots.size)
      edit it = @lots[lot % @lots.size]
      if it.photos.is_empty() { return }
      photo = copy it.photos[pick % it.photos.size]
      may = it.closed_on is none
        and not it.answers.any(answer => answer.fate is :waiting and answer.photos.has(photo))
      if attempt(may, () => remove_photo(keeper.client, it.id, photo)) {
        it.photos.retain(other => other != photo)
      }
    }
    :swap_posts(who, other) => {
      for (at, post) in [(who, copy @players[other].post), (other, copy @players[who].post)] {
        give_post(@players[0].client, @players[at].name.lower_ascii(), post)
        @players[at].post = post
      }
    }
    :leave_or_return(who) => {
      admin = copy @players[0].client
      edit player = @players[who]
      player.has_left = not player.has_left
      shut_out(admin, player.name, is_disabled: player.has_left)
      if not player.has_left { player.client = signed_in(player.name) }
    }
    :next_day => {
      move_clock(24h)
      @today += 1
    }
    :crash => {
      kill()
      start([])
    }
  }
}

fn World.keeper_of(self, lot: Int) -> Player {
  @players.first_where(it => it.post == :storekeeper(@lots[lot].field_id))
    else panic("posts are only swapped")
}

// Why the answer's author can't be given the item, or "" if they can.
fn World.objection(self, lot: Lot, answer: Answer) -> Text {
  author = @players.first_where(it => it.name == answer.name) else panic("players only leave")
  if author.has_left { return "{author.name}'s account is disabled" }
  if author.post is :unplaced { return "{author.name} has no post" }
  if author.post is :dealer(_) and answer.ring != 2 { return "{author.name} is now a dealer" }
  if lot.is_seen_by(author.post, @today) { return "" }
  "{author.name} has moved where this listing hasn't reached"
}

fn World.marks_shown(self, lot: Lot, player: Player) -> List<(Size, Text)> {
  if not lot.is_overseen_by(player.post) or not lot.is_seen_by(player.post, @today) { return [] }
  var shown = List<(Size, Text)>()
  for number, answer in lot.answers {
    objection = @objection(lot, answer)
    if answer.fate is :waiting and not objection.is_empty() { shown.push((number, objection)) }
  }

  shown
}

fn World.decide(edit self, lot: Int, pick: Pick, is_release: Bool) {
  keeper = @keeper_of(lot)
  objections = @lots[lot].answers.map(answer => @objection(@lots[lot], answer))
  edit it = @lots[lot]
  number = pick % max(1, it.answers.size)
  place = if it.answers.is_empty() { none } else { it.place(number) }
  if not is_release {
    if attempt(place is not none, () => decline(keeper.client, it.id, number, "No")) {
      it.answers[number].fate = :declined
    }
  } else if attempt(
    place == 1 and it.answers[number].name != keeper.name and objections[number].is_empty(),
    () => release(keeper.client, it.id, number),
  ) {
    it.end_waiting(:outranked)
    it.answers[number].fate = :accepted
    it.closed_on = @today
  }
}

fn World.compare(self, player: Player) {
  if player.has_left { return }
  client = player.client
  seen = @lots.filter(it => it.is_seen_by(player.post, @today))
  expect @lots.filter(it => can_see(client, it.id)) == seen
  for lot in seen {
    page = page_of(client, lot.id)
    expect Int(page.reach) == lot.reach(@today) and page.field == @field_name(lot)
    expect page.photo_ids.sorted() == lot.photos.sorted()
    expect page.entries.map(it => Sight {
      name: it.author,
      amount: it.amount,
      fate: it.fate,
      place: it.place,
    }) == lot.shown_to(player)
  }

  for lot in @lots {
    expect client.send(Server.marks.list(lot.id)).map(it => (it.number, it.cause))
      == @marks_shown(lot, player)
  }

  board = client.send(Server.board.browse("", none, 1))
  open = seen.filter(it => it.closed_on is none)
  expect board.cards.map(it => (it.id, it.is_own_field)).sorted()
    == open.map(it => (it.id, it.ring_of(player.post) == 0)).sorted()
  expect board.counts.sum() == open.size

  latest = seen.sorted_by(it => it.id[..]).filter_map(lot => {
    Sight { amount, fate, place, .. } =
      try lot.shown_to(player).last_where(it => it.name == player.name)
    (lot.id, amount, fate, place)
  })

  rows = client.send(Server.sent.list()).sorted_by(it => it.id[..])
  expect rows.map(it => (it.id, it.amount, it.fate, it.place)) == latest

  to_decide = @lots.count(
    it => player.post == :storekeeper(it.field_id)
      and it.answers.any(answer => answer.fate is :waiting)
  )
  expect client.send(Server.yard.to_decide()) == to_decide
  if player.post is :storekeeper(_) | :head_office {
    for is_closed in [false, true] { @compare_yard(player, is_closed) }
    @compare_savings(player)
  }
}

fn World.compare_yard(self, player: Player, is_closed: Bool) {
  var expected = List<(Text, Int, Text)>()
  for lot in @lots {
    if not lot.is_overseen_by(player.post) or not lot.is_seen_by(player.post, @today) { continue }
    if (lot.closed_on is not none) != is_closed { continue }
    shown = lot.shown_to(player)
    leader = shown.first_where(it => it.place == 1 or it.fate is :accepted)
    expected.push((lot.id, shown.count(it => it.fate is :waiting), leader?.name else ""))
  }

  rows = player.client.send(Server.yard.list(is_closed)).rows
  expect rows.map(it => (it.id, it.waiting, Text(it.taker?.name else ""))).sorted()
    == expected.sorted()
}

fn World.compare_savings(self, player: Player) {
  var expected = List<(Text, Int, Int, Amount, Text)>()
  for lot in @lots {
    if not lot.is_overseen_by(player.post) { continue }
    taker = lot.answers.first_where(it => it.fate is :accepted) else continue
    day = lot.closed_on else panic("it was released")
    name: Text = if lot.is_seen_by(player.post, @today) { taker.name } else { "" }
    expected.push((@field_name(lot), day, taker.ring, taker.amount, name))
  }

  ledger = player.client.send(Server.savings.ledger()).map(line => {
    Payoff { at, circle, amount } = line.payoff
    days_ago = (Clock.now() - at).ms() / 24h.ms()
    (line.field, @today - days_ago, Int(circle), amount, Text(line.particulars?.taker else ""))
  })

  expect ledger.sorted() == expected.sorted()
}

fn World.field_name(self, lot: Lot) -> Text {
  if lot.field_id == @mesa { "Red Mesa" } else { "Gannet" }
}

fn new_world() -> World {
  cast = new_cast()
  posts: [(Text, Post)] = [
    ("kit", :storekeeper(cast.gannet)),
    ("rex", :dealer("Rex Iron")),
    ("new", :unplaced),
  ]
  var world = World {
    players: [
      Player { name: "Admin", post: :head_office, client: signed_in("admin") },
      Player { name: "sam", post: :storekeeper(cast.mesa), client: cast.sam },
      Player { name: "eve", post: :engineer(cast.mesa), client: cast.eve },
      Player { name: "gus", post: :engineer(cast.gannet), client: cast.gus },
      Player { name: "dee", post: :dealer("Dee Salvage"), client: cast.dee },
    ],
    mesa: cast.mesa,
  }

  for (name, post) in posts {
    world.players.push(Player { name, post, client: invited(name, post) })
  }

  // One listing has a line from every circle, and another has yet to leave its field. That has a
  // photo from before its request, and one from after.
  opening: [Step] = [
    :list(1, 0, 0), :answer(4, 0, 1), :answer(3, 0, 1), :answer(6, 0, 2), :answer(2, 0, 0),
    :list(5, 1, 1), :add_photo(1), :answer(3, 1, 0), :add_photo(1),
  ]

  for step in opening { world.take_step(step) }
  world
}

test "everyone is shown what a plain model says" (steps: Steps) with scenarios {
  set_time_limit(5m)
  play(() => {
    var world = new_world()
    for number, step in steps {
      world.take_step(step)
      world.compare(world.players[number % world.players.size])
    }

    for player in world.players { world.compare(player) }
  })
}
