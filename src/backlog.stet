// Holds a stream back for a delay. Nothing that's put in can be read until `pop_due` returns it.
import shared_state { Visitor }
import ./fifo { Fifo }
import ./notice { Notice }

pub const max_bytes = 128 << 20
pub const bytes_per_notice = 256  // about what one costs to keep, besides a label or a text

pub type Content = notices(Frozen<List<Notice>>) | end | overflow
pub data Entry { added_at: MonotonicTime, content: Content }

pub type Backlog {
  pub readonly delay: Duration,
  pending: Fifo<Entry> = Fifo(),
  bytes: Int = 0,
  pub readonly added: ProofOnly<List<Entry>> = proof_only([]),
  pub readonly released: ProofOnly<List<Entry>> = proof_only([]),
}
  // Nothing is lost, repeated or reordered.
  claim @released + @pending.items == @added
  claim @bytes == size_of(@pending.items)

// What entries count for against the limit, as README.md gives it.
pub spec fn size_of(entries: [Entry]) -> Int {
  entries.sum(entry => size_of_content(entry.content))
}

spec fn size_of_content(content: Content) -> Int {
  :notices(notices) = content else return 0
  notices.sum(each => match each {
    :effect(effect) => 256 + effect.label.size
    :tell(message) => 256 + message.text.size
    else => 256
  })
}

// The oldest entry that hasn't been released.
pub spec fn Backlog.next(self) -> Entry? { @added.get(@released.size) }

pub spec fn Backlog.is_due(self, entry: Entry, now: MonotonicTime) -> Bool {
  now - entry.added_at >= @delay
}

// All that has been released since `before` had waited out the delay.
pub spec fn Backlog.has_released_nothing_early(self, before: Backlog, now: MonotonicTime) -> Bool {
  @delay == before.delay
    and before.released.is_prefix_of(@released)
    and every entry in @released[before.released.size..] { @is_due(entry, now) }
}

// The same, and what's next hasn't.
pub spec fn Backlog.has_released_what_is_due(self, before: Backlog, now: MonotonicTime) -> Bool {
  @has_released_nothing_early(before, now) and not (@next() is some(entry) and @is_due(entry, now))
}

pub fn Backlog.new(delay: Duration) -> Backlog { Backlog { delay } }

pub fn Backlog.visit_tables(edit self, edit visitor: Visitor) { @pending.visit(edit visitor) }

pub fn Backlog.is_empty(self) -> Bool {
  claim result == (@released == @added)

  @pending.is_empty()
}

pub fn Backlog.is_full(self) -> Bool {
  claim result == (size_of(@added[@released.size..]) >= 128 * 1024 * 1024)

  @bytes >= max_bytes
}

pub fn Backlog.next_due(self) -> MonotonicTime? {
  claim if @next() is some(entry) { result == entry.added_at + @delay } else { result is none }

  (try @pending.first()).added_at + @delay
}

pub fn Backlog.has_more_due_than(self, count: Size, now: MonotonicTime) -> Bool {
  count < @pending.size() and now - @pending.at(count).added_at >= @delay
}

// This visits every entry that's due.
pub fn Backlog.sum_due(self, now: MonotonicTime, size: fn(Content) -> Int) -> Int {
  var sum = 0, i = 0
  while @has_more_due_than(i, now) {
    sum += size(@pending.at(i).content)
    i += 1
  }

  sum
}

pub fn Backlog.push(edit self, take content: Content, now: MonotonicTime) {
  claim @added == old @added + [Entry { added_at: now, content }] and @released == old @released

  entry = Entry { added_at: now, content }
  @added = proof_only(@added + [entry])
  @bytes += bytes_to_keep(entry.content)
  @pending.push(entry)
}

pub fn Backlog.pop_due(edit self, now: MonotonicTime) -> Content? {
  claim @added == old @added
  claim if (old self).next() is some(entry) and @is_due(entry, now) {
    result == entry.content and @released == old @released + [entry]
  } else {
    result is none and @released == old @released
  }

  if now - (try @pending.first()).added_at < @delay { return none }
  entry = try @pending.pop()
  @released = proof_only(@released + [entry])
  @bytes -= bytes_to_keep(entry.content)
  entry.content
}

// Swaps some of the waiting entries for copies, and returns the originals.
pub fn Backlog.repack(edit self, first: Size, count: Size) -> List<Content> {
  claim @added == old @added and @released == old @released

  var originals = List<Content>()
  for i in first..min(first + count, @pending.size()) {
    entry = @pending.at(i)
    originals.push(entry.content)
    :notices(notices) = entry.content else continue
    @pending.renew(i, Entry { ..entry, content: :notices(Frozen.of(copy notices[..])) })
  }

  originals
}

fn bytes_to_keep(content: Content) -> Int {
  claim result == size_of_content(content)

  :notices(notices) = content else return 0
  notices.sum(
    each => bytes_per_notice + match each {
      :effect(effect) => effect.label.size
      :tell(message) => message.text.size
      else => 0
    }
  )
}
