// A first-in, first-out queue for shared state. std's Queue has no claims, so nothing could be
// proved about what comes out of one.
import shared_state { Table, Visitor }

// A table doubles as it grows, and shrinks only once it's empty. With one for each page, a queue's
// memory follows its size, and never jumps past the point where room would have been made. A page
// stops short of 1,024, since editing a table that's full would make it grow.
const page_size = 1000

pub type Fifo<T: Copy + Owned> {
  pages: Table<Int, Table<Int, T>> = Table(),
  front: Int = 0,
  back: Int = 0,
  pub readonly items: ProofOnly<List<T>> = proof_only([]),
}
  claim 0 <= @front and @back - @front == @items.size
  claim every at in @front..@back {
    @pages.get(at / page_size) is some(page) and identical(page.get(at), some(@items[at - @front]))
  }

pub fn Fifo.new<T: Copy + Owned>() -> Fifo<T> {
  claim result.items.is_empty()

  Fifo {}
}

pub fn Fifo.visit(edit self, edit visitor: Visitor) {
  claim identical(@items, old @items)

  @pages.visit_with_rows(edit visitor, Table.visit)
}

pub fn Fifo.is_empty(self) -> Bool {
  claim result == @items.is_empty()

  @front == @back
}

pub fn Fifo.size(self) -> Int {
  claim result == @items.size

  @back - @front
}

pub fn Fifo.at(self, index: Int) -> read T {
  proved require 0 <= index < @items.size
  claim identical(result, @items[index])

  @pages.at((@front + index) / page_size).at(@front + index)
}

pub fn Fifo.first(self) -> read T? {
  claim identical(result, @items.first())

  if @is_empty() { none } else { @at(0) }
}

pub fn Fifo.push(edit self, take item: T) {
  claim identical(@items, old @items + [item])

  @items = proof_only(@items + [item])
  @pages.get_or_insert(@back / page_size, Table()).put(@back, item)
  @back += 1
}

// Swaps an item for an equal one, which may be elsewhere in memory.
pub fn Fifo.renew(edit self, index: Int, take item: T) {
  proved require 0 <= index < @items.size and identical(item, @items[index])
  claim identical(@items, old @items)

  @pages.at_to_edit((@front + index) / page_size).put(@front + index, item)
}

pub fn Fifo.pop(edit self) -> T? {
  claim identical(result, (old @items).first())
  claim identical(@items, (old @items)[Int(result is not none)..])

  item = copy try @first()
  page = @front / page_size
  @pages.at_to_edit(page).remove(@front)
  @front += 1
  if @front % page_size == 0 { @pages.remove(page) }
  @items = proof_only(@items[1..])
  item
}
