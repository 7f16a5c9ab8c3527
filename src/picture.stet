// What a stream has added up to so far. It's built from the notices alone, so a follower that joins
// late learns nothing that the others weren't told.
import shared_state { Table, Visitor }
import ./notice { Message, Notice, shown_position, shown_team }
import ./units { Unit }

pub type Picture {
  shown: Table<Text, Unit> = Table(),
  alliances: Table<(Text, Text), Bool> = Table(),  // whether each pair, in sorted order, is allied
  last_message: Frozen<Message>? = none,
  pub readonly told: ProofOnly<List<Notice>> = proof_only([]),
}
  claim every name: Text { @shown.get(name)?.at == shown_position(@told, name) }
  claim every name: Text { @shown.get(name)?.team == shown_team(@told, name) }
  claim if @last_message is some(message) {
    last_tell(@told) == [:tell(message)]
  } else {
    last_tell(@told).is_empty()
  }

// Empty if there has been none.
spec fn last_tell(notices: [Notice]) -> [Notice] {
  last = notices.last() else return []
  if last is :tell(_) { [last] } else { last_tell(notices[..notices.size - 1]) }
}

pub fn Picture.new() -> Picture { Picture {} }

pub fn Picture.visit_tables(edit self, edit visitor: Visitor) {
  @shown.visit(edit visitor)
  @alliances.visit(edit visitor)
}

pub fn Picture.apply(edit self, next: Notice) {
  claim @told == old @told + [next]

  @told = proof_only(@told + [next])
  match next {
    :appear(name, unit) => @shown.put(name, unit)
    :step(name, to) => @shown.at_to_edit(name).at = to
    :disappear(name, _) => @shown.remove(name)
    :give(name, team) => @shown.at_to_edit(name).team = team
    :alliance(a, b, are_allied) => @alliances.put(if a < b { (a, b) } else { (b, a) }, are_allied)
    :tell(message) => @last_message = Frozen.of(message)
    :effect(_) => {}
  }
}

// Returns none unless the unit is in sight.
pub fn Picture.team_of(self, name: Str) -> Str? {
  claim result == shown_team(@told, name)

  (try @shown.get(name)).team
}

// The notices that bring a newcomer up to date.
pub fn Picture.recap(self) -> List<Notice> {
  // It has no position or team but those that the stream shows now, and no `tell` but its last.
  claim every each in result {
    each is :alliance(_, _, true)
      or (each is :appear(name, unit)
        and shown_position(@told, name) == unit.at
        and shown_team(@told, name) == unit.team)
      or (each is :tell(_) and [each] == last_tell(@told))
  }

  claim if last_tell(@told) is [last] { result.last() == last }

  pairs = @alliances.keys_where((_, are_allied) => are_allied).sorted()
  var notices = pairs.map(((a, b)) => Notice.alliance(a, b, true))
    + @shown.keys().sorted().map(name => Notice.appear(name, @shown.at(name)))
  if @last_message is some(message) { notices.push(:tell(message)) }
  notices
}
