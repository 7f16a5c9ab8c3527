// A slow model of the broker, which looks at everything afresh before and after each change.
import random
import ./game { Event }
import ./helpers { model_sees, scout, tile, tiles_of }
import ./notice { Effect, Message, Notice }
import ./terrain { Terrain, Tile }
import ./units { Unit }
import ./world { Audience }

pub const teams: List<Text> = ["red", "green", "blue"]
pub const audiences: List<Audience> = [:team("red"), :team("green"), :team("blue"), :spectators]

pub data Model {
  map: Terrain,
  pieces: Map<Text, Unit> = Map(),
  allies: Set<(Text, Text)> = Set(),
  messages: List<Message> = [],
}

pub fn Model.sees(self, audience: Audience, target: Tile) -> Bool {
  :team(team) = audience else return true
  @pieces.any((_, eye) => {
    is_friend = eye.team == team or @allies.has((team, eye.team))
    is_friend and model_sees(@map, eye.at, eye.range, target)
  })
}

fn Model.seen(self, audience: Audience) -> Map<Text, Unit> {
  @pieces.filter((_, unit) => @sees(audience, unit.at))
}

// Returns what the audience should be told.
pub fn Model.apply(edit self, audience: Audience, event: Event) -> List<Notice> {
  var before = @seen(audience), notices = List<Notice>(), subject = ""
  match event {
    :spawn(name, unit) => {
      @pieces[name] = unit
      subject = name
    }
    :remove(name) => {
      @pieces.swap_remove(name)
      subject = name
    }
    :give(name, team) => {
      @pieces[name].team = team
      if before.has(name) { notices.push(:give(name, team)) }
      subject = name
    }
    :move(name, path) => {
      for at in path {
        @pieces[name].at = at
        notices.append(@changes_since(before, audience, name))
        before = @seen(audience)
      }
    }
    :effect(effect) => if @sees(audience, effect.at) {
      source = if effect.source is some(name) and before.has(name) { effect.source } else { none }
      notices.push(:effect(Effect { ..effect, source }))
    }
    :alliance(a, b, are_allied) => {
      for pair in [(a, b), (b, a)] {
        if are_allied { @allies.add(pair) } else { @allies.swap_remove(pair) }
      }

      if is_party(audience, a, b) { notices.push(:alliance(a, b, are_allied)) }
    }
    :tell(message) => {
      @messages.push(message)
      if hears(audience, message) { notices.push(:tell(message)) }
    }
  }

  notices + @changes_since(before, audience, subject)
}

// The event's own unit comes first, and the rest by name.
fn Model.changes_since(
  self,
  before: Map<Text, Unit>,
  audience: Audience,
  subject: Str,
) -> List<Notice> {
  after = @seen(audience)
  var notices = List<Notice>()
  names = Set.of(before.keys() + after.keys()).keys()
  for name in names.sorted_by(each => (each != subject, each[..])) {
    if not before.has(name) {
      notices.push(:appear(name, after[name]))
    } else if not after.has(name) {
      notices.push(:disappear(name, if @pieces.has(name) { :fog } else { :removed }))
    } else if before[name].at != after[name].at {
      notices.push(:step(name, after[name].at))
    }
  }

  notices
}

// What a follower who joins now should be told before `ready`.
pub fn Model.recap(self, audience: Audience) -> List<Notice> {
  var notices = List<Notice>()
  for (a, b) in @allies.keys().sorted() {
    if a < b and is_party(audience, a, b) { notices.push(:alliance(a, b, true)) }
  }

  heard = @messages.filter(message => hears(audience, message)).map(message => Notice.tell(message))
  notices + @changes_since(Map(), audience, "") + heard.last_items(1)
}

fn hears(audience: Audience, message: Message) -> Bool {
  :team(team) = audience else return true
  message.team is none or message.team == team
}

fn is_party(audience: Audience, a: Str, b: Str) -> Bool {
  audience is :spectators or audience == :team(a) or audience == :team(b)
}

// ## Lines, as README.md gives them

fn word(at: Tile) -> Text { "{at.x},{at.y}" }

fn unit_words(unit: Unit) -> Text { "{unit.team} {unit.kind} {word(unit.at)} {unit.range}" }

pub fn rows_of(map: Terrain) -> List<Text> {
  map.walls
    .map(is_wall => if is_wall { "#" } else { "." })
    .chunks(map.width)
    .map(row => row.join(""))
}

pub fn event_line(event: Event) -> Text {
  match event {
    :spawn(name, unit) => "spawn {name} {unit_words(unit)}\n"
    :move(name, path) => "move {name} {path.map(word).join(" ")}\n"
    :remove(name) => "remove {name}\n"
    :give(name, team) => "give {name} {team}\n"
    :effect(effect) => "effect {word(effect.at)} {effect.source else "?"} {effect.label}\n"
    :alliance(a, b, are_allied) => "{if are_allied { "ally" } else { "unally" }} {a} {b}\n"
    :tell(message) => "tell {message.team else "*"} {message.text}\n"
  }
}

// The lines for one event's notices.
pub fn notice_lines(notices: [Notice]) -> Text {
  var text = "", stretch = List<Tile>()
  for i, each in notices {
    match each {
      :appear(name, unit) => text.add("appear {name} {unit_words(unit)}\n")
      :step(name, to) => {
        stretch.push(to)
        goes_on = notices.get(i + 1) is some(:step(next, _)) and next == name
        if not goes_on { text.add(event_line(:move(name, replace(edit stretch, [])))) }
      }
      :disappear(name, :fog) => text.add("disappear {name} fog\n")
      :disappear(name, :removed) => text.add("disappear {name} removed\n")
      :give(name, team) => text.add(event_line(:give(name, team)))
      :effect(effect) => text.add(event_line(:effect(effect)))
      :alliance(a, b, are_allied) => text.add(event_line(:alliance(a, b, are_allied)))
      :tell(message) => text.add(event_line(:tell(message)))
    }
  }

  text
}

// ## Random games

pub fn random_map(edit rng: random.Rng) -> Terrain {
  Terrain { width: 7, height: 5, walls: List.filled_by(35, _ => rng.below(5) == 0) }
}

fn random_tile(edit rng: random.Rng) -> Tile { tile(rng.below(7), rng.below(5)) }

pub fn Model.random_event(self, edit rng: random.Rng) -> Event {
  name = "unit-{rng.below(7)}"
  first = rng.below(3)
  (team, other) = (teams[first], teams[(first + 1 + rng.below(2)) % 3])
  at = random_tile(edit rng)
  if not @pieces.has(name) { return :spawn(name, scout(team, at.x, at.y, rng.below(5))) }
  match rng.below(11) {
    0 => :remove(name)
    1 => :alliance(team, other, not @allies.has((team, other)))
    2 => :effect(Effect { at, source: none, label: "rain" })
    3 | 4 => :effect(Effect { at, source: name, label: "hit" })
    5 => :tell(Message { team: if rng.below(3) == 0 { none } else { team }, text: "{name}'s turn" })
    6 | 7 => :give(name, if @pieces[name].team == team { other } else { team })
    else => :move(name, List.filled_by(1 + rng.below(4), _ => random_tile(edit rng)))
  }
}

// Makes up some events, and applies them.
pub fn Model.random_events(edit self, edit rng: random.Rng, count: Size) -> List<Event> {
  var events = List<Event>()
  for _ in 0..count {
    event = @random_event(edit rng)
    _ = @apply(:spectators, event)
    events.push(event)
  }

  events
}

// Events that red can't see, and that leave the game as it was.
pub fn Model.random_detour(self, edit rng: random.Rng) -> List<Event> {
  are_allied = @allies.has(("green", "blue"))
  var events: List<Event> = [:alliance("green", "blue", not are_allied)]
  fog = tiles_of(@map).filter(at => not @sees(:team("red"), at))
  for name, unit in @pieces {
    if not fog.has(unit.at) or rng.below(2) == 0 { continue }
    (here, there) = (fog[rng.below(fog.size)], fog[rng.below(fog.size)])
    events.append([
      :remove(name),
      :spawn("decoy", Unit { ..unit, at: here }),
      :spawn(name, Unit { ..unit, at: there }),
      :effect(Effect { at: here, source: name, label: "digs" }),
      :move(name, [here, unit.at]),
      :remove("decoy"),
    ])

    rival = if unit.team == "green" { "blue" } else { "green" }
    if not @allies.has(("red", rival)) {
      events.append([:give(name, rival), :give(name, unit.team)])
    }
  }

  events + [:tell(Message { team: "blue", text: "psst" }), :alliance("blue", "green", are_allied)]
}

// Leaves out an effect, or its source, if red can't see it.
pub fn Model.as_red_knows_it(self, event: Event) -> Event? {
  :effect(effect) = event else return event
  if not @sees(:team("red"), effect.at) { return none }
  is_hidden = effect.source is some(name) and not @sees(:team("red"), @pieces[name].at)
  if is_hidden { :effect(Effect { ..effect, source: none }) } else { event }
}

// ## Orders

// An order's words, as a player writes them.
pub data ModelOrder { team: Text, unit: Text, target: Text, text: Text }

pub fn ModelOrder.words(self) -> Text { "{@unit} {@target} {@text}" }

pub fn random_order(edit rng: random.Rng, team: Str) -> ModelOrder {
  unit = if rng.below(2) == 0 { "?" } else { "unit-{rng.below(7)}" }
  target = match rng.below(6) {
    0 => "?"
    1 => "{rng.below(8)},{rng.below(6)}"
    else => "unit-{rng.below(7)}"
  }

  ModelOrder { team, unit, target, text: "plan {rng.below(1000)}" }
}

// This goes by the whole truth, where the broker goes by what the team was told.
pub fn Model.reply_to(self, order: ModelOrder) -> Text {
  if order.unit != "?" and @pieces.get(order.unit)?.team != order.team {
    return "error not_yours\n"
  }

  if order.target == "?" { return "ok\n" }
  if order.target.has(',') {
    return if tiles_of(@map).any(at => word(at) == order.target) {
      "ok\n"
    } else {
      "error off_map\n"
    }
  }

  if @seen(:team(order.team)).has(order.target) { "ok\n" } else { "error not_in_sight\n" }
}

// The orders that would still be waiting after the event.
pub fn Model.orders_kept(self, event: Event, waiting: [ModelOrder]) -> List<ModelOrder> {
  waiting.filter(order => {
    var after = copy self
    notices = after.apply(:team(order.team), event)
    is_still_theirs = order.unit == "?" or after.pieces.get(order.unit)?.team == order.team
    is_still_theirs
      and not notices.any(
        each => each is :disappear(name, _) and (name == order.unit or name == order.target)
      )
  })
}
