// What an audience is told, and what a stream of such notices means to whoever reads it.
import ./terrain { Tile }
import ./units { Unit }

// Something that happens on a tile and changes nobody's sight, such as a shot landing.
pub data Effect { at: Tile, source: Text?, label: Text }

// What the host tells one team, or every team if `team` is none.
pub data Message { team: Text?, text: Text }

// Why a unit disappeared.
pub type Cause = fog | removed

pub type Notice =
  | appear(name: Text, unit: Unit)
  | step(name: Text, to: Tile)
  | disappear(name: Text, cause: Cause)
  | give(name: Text, team: Text)
  | effect(Effect)
  | alliance(a: Text, b: Text, are_allied: Bool)
  | tell(Message)

// Where a reader of these notices shows the unit, or none if it doesn't show it.
pub spec fn shown_position(notices: [Notice], name: Str) -> Tile? {
  last = notices.last() else return none
  match last {
    :appear(who, unit) if who == name => unit.at
    :step(who, to) if who == name => to
    :disappear(who, _) if who == name => none
    else => shown_position(notices[..notices.size - 1], name)
  }
}

// Whose unit a reader of these notices shows it as, or none if it doesn't show it.
pub spec fn shown_team(notices: [Notice], name: Str) -> Text? {
  claim result is none or shown_position(notices, name) is not none

  last = notices.last() else return none
  match last {
    :appear(who, unit) if who == name => unit.team
    :give(who, team) if who == name and shown_position(notices, name) is not none => team
    :disappear(who, _) if who == name => none
    else => shown_team(notices[..notices.size - 1], name)
  }
}

// A unit appears only while it's hidden, and is otherwise mentioned only while it's shown.
pub spec fn may_follow(earlier: [Notice], next: Notice) -> Bool {
  match next {
    :appear(name, _) => shown_position(earlier, name) is none
    :step(name, _) | :disappear(name, _) | :give(name, _) =>
      shown_position(earlier, name) is not none
    :effect(effect) => if effect.source is some(name) {
      shown_position(earlier, name) is not none
    } else {
      true
    }
    :alliance(_, _, _) | :tell(_) => true
  }
}

pub spec fn is_orderly(notices: [Notice]) -> Bool {
  last = notices.last() else return true
  earlier = notices[..notices.size - 1]
  is_orderly(earlier) and may_follow(earlier, last)
}

// A stream is orderly at every length, so at every length a unit has either appeared as often as it
// has disappeared, or once more.
pub proof fn appearances_alternate(notices: [Notice], name: Str) {
  require is_orderly(notices)
  claim notices.count(each => each is :appear(who, _) and who == name)
      - notices.count(each => each is :disappear(who, _) and who == name)
    == Int(shown_position(notices, name) is not none)

  if not notices.is_empty() { appearances_alternate(notices[..notices.size - 1], name) }
}

pub proof fn a_shown_unit_has_a_team(notices: [Notice], name: Str) {
  require is_orderly(notices)
  claim if shown_position(notices, name) is not none { shown_team(notices, name) is not none }

  if not notices.is_empty() { a_shown_unit_has_a_team(notices[..notices.size - 1], name) }
}
