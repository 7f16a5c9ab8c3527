// How far each follower has got in a stream.
import shared_state { Table, Visitor }

pub type FollowerId = distinct Int

pub type Places {
  by_follower: Table<FollowerId, Int> = Table(),
  counts: Table<Int, Int> = Table(),  // how many followers are at each place that has any
  pub readonly all: ProofOnly<SpecMap<FollowerId, Int>> = proof_only(SpecMap<FollowerId, Int>()),
}
  claim every follower: FollowerId { @by_follower.get(follower) == @all.get(follower) }
  claim every place: Int {
    (@counts.get(place) else 0) == @all.entry_list().count(entry => entry.value == place)
  }

pub fn Places.new() -> Places {
  claim result.all.is_empty()

  Places {}
}

pub fn Places.visit_tables(edit self, edit visitor: Visitor) {
  claim identical(@all, old @all)

  @by_follower.visit(edit visitor)
  @counts.visit(edit visitor)
}

pub fn Places.is_empty(self) -> Bool { @by_follower.is_empty() }

pub fn Places.of(self, follower: FollowerId) -> Int {
  claim @all.get(follower) == result

  @by_follower.at(follower)
}

pub fn Places.followers_before(self, place: Int) -> List<FollowerId> {
  @by_follower.keys_where((_, at) => at < place)
}

pub fn Places.has_anyone_at(self, place: Int) -> Bool {
  claim result == any follower: FollowerId { @all.get(follower) == place }

  (@counts.get(place) else 0) > 0
}

pub fn Places.put(edit self, follower: FollowerId, place: Int) {
  claim every each: FollowerId {
    @all.get(each) == if each == follower { place } else { (old @all).get(each) }
  }

  @remove(follower)
  @all = proof_only(@all.with_entry(follower, place))
  @by_follower.put(follower, place)
  @counts.put(place, (@counts.get(place) else 0) + 1)
}

pub fn Places.remove(edit self, follower: FollowerId) {
  claim every each: FollowerId {
    @all.get(each) == if each == follower { none } else { (old @all).get(each) }
  }

  place = @by_follower.get(follower) else return
  others = @counts.at(place) - 1
  if others == 0 { @counts.remove(place) } else { @counts.put(place, others) }
  @all = proof_only(@all.without(follower))
  @by_follower.remove(follower)
}
