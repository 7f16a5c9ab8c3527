// Finds and frees what can give way when memory is short. `memory.make_room` takes these steps in
// this order, once it has dropped the games that are waiting to expire.
part of hub

// ## Lines that nobody is waiting for

pub fn Hub.find_lines_to_free(self) -> Text? {
  now = Clock.monotonic()
  copy try @channels.keys_where((_, each) => each.has_lines_to_free(now)).first()
}

pub fn Hub.free_lines(edit self, token: Str) {
  claim before Channel.free_lines(_, now) { is_the_time(now) }

  @channels.at_to_edit(token).free_lines(Clock.monotonic())
}

// ## Finished games, and their players

// The spectators' token of a finished game whose spectators have all been cut off.
pub fn Hub.find_game_with_cut_off_spectators(self) -> Text? {
  claim if result is some(token) { @channels.get(token) is some(found) and not found.has_host }

  @channels.keys().first_where(token => {
    found = @channels.at(token)
    not found.is_for_team() and found.has_only_cut_off_followers()
  })
}

// The token of a team whose players are all that's left of their game.
pub fn Hub.find_players_of_dropped_game(self) -> Text? {
  claim if result is some(token) { @channels.get(token) is some(found) and not found.has_host }

  @channels.keys().first_where(token => {
    team = @channels.at(token)
    not team.has_host
      and team.spectators_token() is some(spectators)
      and not @channels.has(spectators)
  })
}

// ## Followers who are behind

// The token of the follower who's furthest behind, if that's far enough to be cut off.
pub fn Hub.find_furthest_behind(self) -> Text? {
  now = Clock.monotonic()
  var furthest: Text? = none, greatest_lag = 0
  for token in @channels.keys() {
    if @channels.at(token).furthest_lag(now) is some(lag) and lag > greatest_lag {
      furthest = token
      greatest_lag = lag
    }
  }

  furthest
}

// They needn't be woken, since a follower who's behind isn't waiting for news.
pub fn Hub.cut_off_furthest(edit self, token: Str) {
  @channels.at_to_edit(token).cut_off_furthest()
  @repack_retry.allow()
}

// ## Repacking

pub fn Hub.tokens(self) -> List<Text> { @channels.keys() }

pub fn Hub.shrink_channel_table(edit self) {
  claim every token: Text { identical(@channels.get(token), (old @channels).get(token)) }

  tokens = @channels.keys()
  prove every token: Text { tokens.has(token) == @channels.has(token) }
  var smaller = Table<Text, Box<Channel>>()
  for i, token in tokens {
    invariant every each: Text {
      identical(smaller.get(each), if tokens[..i].has(each) { @channels.get(each) } else { none })
    }

    smaller.put(token, @channels.at(token))
  }

  @channels = smaller
}

pub fn Hub.repack(edit self, token: Str, first: Size, count: Size) -> List<Content> {
  @channels.at_to_edit(token).repack(first, count)
}
