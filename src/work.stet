// Decides how a host's event is worked out, by the memory and time that it could take, and does it.
import cores
import runtime
import tasks
import server/listener
import ./game { Event, Game, Refusal }
import ./hub
import ./memory
import ./notice { Notice }
import ./report

// Steps times units. Below this, copying the game to another thread costs more than it saves.
pub const long_move_work = 8000

const max_bytes_per_notice = 400  // to work one out and publish it, with the longest names

pub type Pace =
  | at_once
  | on_thread     // A long move in a crowded game can take a second.
  | step_by_step  // The most that the event could need doesn't fit, but most moves need far less.

// `room` has to be kept until the event's notices have been published.
pub data Plan { pace: Pace, room: runtime.Reservation? }

// What each of a game's views is told of one event.
pub type Batches = List<Frozen<List<Notice>>>

// Running out of memory partway through an event ends its game, so finished games make way first.
// Returns none if memory is short whatever gives way.
pub fn plan(hosted: Game, event: Event?) -> Plan? {
  claim (result is not none) == hub.has_memory()
  claim if result is none { last memory.make_room returned false }

  step_count = if event is some(:move(_, path)) { path.size } else { 1 }
  if memory.try_to_reserve(step_count * max_bytes_per_step(hosted, event)) is some(room) {
    is_long = step_count * hosted.truth.units.by_name.size > long_move_work
    return Plan { pace: if is_long { :on_thread } else { :at_once }, room }
  }

  if memory.make_room() { Plan { pace: :step_by_step, room: none } } else { none }
}

// At each step, every unit may appear to every team.
fn max_bytes_per_step(hosted: Game, event: Event?) -> Size {
  unit_count = if event is some(:tell(_) | :effect(_)) {
    0
  } else {
    hosted.truth.units.by_name.size
  }

  team_count = hosted.views.size - 1
  (unit_count + 1) * team_count * max_bytes_per_notice
}

pub fn carry_out(edit hosted: Game, event: Event, pace: Pace) -> Batches {
  // The pace makes no difference to the game or to its notices.
  claim if succeeds {
    is_carried_out(old hosted, event, hosted, result)
  } else {
    identical(hosted, old hosted)
  }

  claim if fails Refusal(_) { not (old hosted.truth.board).accepts(event) }

  match pace {
    :at_once => hosted.apply(event)
    :step_by_step => {
      hosted.check(event)
      step_bytes = max_bytes_per_step(hosted, event)
      if event is :move(name, path) {
        hosted.walk(name, path, so_far => make_room_for_step(so_far, step_bytes))
      } else {
        _ = memory.make_room(step_bytes)
        hosted.apply(event)
      }
    }
    :on_thread => {
      (after, batches) = cores.compute(() => {
        var draft = copy hosted
        draft.apply(event)
        taken = take_batches(edit draft)  // Unless they're frozen here, they're copied back.
        (draft, taken)
      }) else fail listener.EndReason.aborted

      hosted = after
      return batches
    }
  }

  take_batches(edit hosted)
}

// The game has changed as the host asked, and each view's notices have been moved to its batch.
pub spec fn is_carried_out(before: Game, event: Event, after: Game, batches: Batches) -> Bool {
  before.truth.board.accepts(event)
    and identical(after.truth.board, before.truth.board.after(event))
    and batches.size == before.views.size
    and after.views.size == before.views.size
    and every i, view in before.views {
      batches[i] == view.unsent + report.of_event(before.truth.board, view.audience, event)
        and after.views[i].audience == view.audience
        and after.views[i].unsent.is_empty()
    }
}

// Followers give way to the notices that a move has made so far, and to one step more.
fn make_room_for_step(so_far: Game, step_bytes: Size) {
  _ = tasks.yield_now()
  notice_count = so_far.views.sum(view => view.unsent.size)
  _ = memory.make_room(notice_count * max_bytes_per_notice + step_bytes)
}

fn take_batches(edit hosted: Game) -> Batches {
  var batches = Batches()
  for notices in hosted.take_notices() { batches.push(Frozen.of(notices)) }
  batches
}
