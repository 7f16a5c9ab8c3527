// A first-in, first-out queue for shared state. std's Queue has no claims, so nothing could be
// proved about what comes out of one.
import shared_state { Table, Visitor }

// A table doubles as it grows, and shrinks only once it's empty. With one for each page, a queue's
// memory follows its size, and never jumps past the point where room would have been made. A page
// stops short of 1,024, since editing a table that's full would make it grow.
const page_size = 1000

pub type Fifo<T: Copy + Owned> {
  pages: Table<Int, Table<Int, T>> = Table(),
  last_page: Table<Int, T> = Table(),  // kept apart, since most queues are short and that's faster
  front: Int = 0,
  back: Int = 0,
  pub readonly items: ProofOnly<List<T>> = proof_only([]),
}
  claim 0 <= @front and @back - @front == @items.size
  claim every at in @front..@back {
    identical(
      if is_on_last_page(at, @back) { @last_page.get(at) } else { row_of(@pages, at) },
      some(@items[at - @front]),
    )
  }

spec fn row_of<T: Copy + Owned>(pages: Table<Int, Table<Int, T>>, at: Int) -> T? {
  (try pages.get(at / page_size)).get(at)
}

fn is_on_last_page(at: Int, back: Int) -> Bool { at / page_size == back / page_size }

pub fn Fifo.new<T: Copy + Owned>() -> Fifo<T> {
  claim result.items.is_empty()

  Fifo {}
}

pub fn Fifo.visit(edit self, edit visitor: Visitor) {
  claim identical(@items, old @items)

  visit_pages(edit @pages, edit visitor)
  @last_page.visit(edit visitor)
}

fn visit_pages<T: Copy + Owned>(edit pages: Table<Int, Table<Int, T>>, edit visitor: Visitor) {
  claim every at: Int { identical(row_of(pages, at), row_of(old pages, at)) }

  pages.visit_with_rows(edit visitor, Table.visit)
}

pub fn Fifo.is_empty(self) -> Bool {
  claim result == @items.is_empty()

  @front == @back
}

pub fn Fifo.size(self) -> Int {
  claim result == @items.size

  @back - @front
}

pub fn Fifo.at(self, index: Int) -> read T {
  proved require 0 <= index < @items.size
  claim identical(result, @items[index])

  at = @front + index
  if is_on_last_page(at, @back) { @last_page.at(at) } else { @pages.at(at / page_size).at(at) }
}

pub fn Fifo.first(self) -> read T? {
  claim identical(result, @items.first())

  if @is_empty() { none } else { @at(0) }
}

pub fn Fifo.push(edit self, take item: T) {
  claim identical(@items, old @items + [item])

  @items = proof_only(@items + [item])
  @last_page.put(@back, item)
  if (@back + 1) % page_size == 0 {
    @pages.put(@back / page_size, replace(edit @last_page, Table()))
  }

  @back += 1
}

// Swaps an item for an equal one, which may be elsewhere in memory.
pub fn Fifo.renew(edit self, index: Int, take item: T) {
  proved require 0 <= index < @items.size and identical(item, @items[index])
  claim identical(@items, old @items)

  at = @front + index
  if is_on_last_page(at, @back) {
    @last_page.put(at, item)
  } else {
    @pages.at_to_edit(at / page_size).put(at, item)
  }
}

pub fn Fifo.pop(edit self) -> T? {
  claim identical(result, (old @items).first())
  claim identical(@items, (old @items)[Int(result is not none)..])

  item = copy try @first()
  if is_on_last_page(@front, @back) {
    @last_page.remove(@front)
  } else if (@front + 1) % page_size == 0 {
    @pages.remove(@front / page_size)
  } else {
    @pages.at_to_edit(@front / page_size).remove(@front)
  }

  @front += 1
  @items = proof_only(@items[1..])
  item
}
