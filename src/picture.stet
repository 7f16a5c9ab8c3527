// What a stream has added up to so far. It's built from the notices alone, so a follower that joins
// late learns nothing that the others weren't told.
import shared_state { Table, Visitor }
import ./notice { Notice }
import ./units { Unit }

pub type Picture {
  shown: Table<Text, Unit> = Table(),
  alliances: Table<(Text, Text), Bool> = Table(),  // whether each pair, in sorted order, is allied
}

pub fn Picture.new() -> Picture { Picture {} }

pub fn Picture.visit_tables(edit self, edit visitor: Visitor) {
  @shown.visit(edit visitor)
  @alliances.visit(edit visitor)
}

pub fn Picture.apply(edit self, told: Notice) {
  match told {
    :appear(name, unit) => @shown.put(name, unit)
    :step(name, to) => @shown.at_to_edit(name).at = to
    :disappear(name, _) => @shown.remove(name)
    :alliance(a, b, are_allied) => @alliances.put(if a < b { (a, b) } else { (b, a) }, are_allied)
    :effect(_) => {}
  }
}

// The notices that bring a newcomer up to date.
pub fn Picture.recap(self) -> List<Notice> {
  pairs = @alliances.keys_where((_, are_allied) => are_allied).sorted()
  pairs.map(((a, b)) => Notice.alliance(a, b, true))
    + @shown.keys().sorted().map(name => Notice.appear(name, @shown.at(name)))
}
