// A first-in, first-out queue for shared state. std's Queue has no claims, so nothing could be
// proved about what comes out of one.
import shared_state { Table, Visitor }

pub type Fifo<T: Copy + Owned> {
  rows: Table<Int, T> = Table(),
  front: Int = 0,
  back: Int = 0,
  pub readonly items: ProofOnly<List<T>> = proof_only([]),
}
  claim @back - @front == @items.size
  claim every at in @front..@back { identical(@rows.get(at), some(@items[at - @front])) }

pub fn Fifo.new<T: Copy + Owned>() -> Fifo<T> {
  claim result.items.is_empty()

  Fifo {}
}

pub fn Fifo.visit(edit self, edit visitor: Visitor) {
  claim identical(@items, old @items)

  @rows.visit(edit visitor)
}

pub fn Fifo.is_empty(self) -> Bool {
  claim result == @items.is_empty()

  @front == @back
}

pub fn Fifo.size(self) -> Int {
  claim result == @items.size

  @back - @front
}

pub fn Fifo.at(self, index: Int) -> read T {
  proved require 0 <= index < @items.size
  claim identical(result, @items[index])

  @rows.at(@front + index)
}

pub fn Fifo.first(self) -> read T? {
  claim identical(result, @items.first())

  if @is_empty() { none } else { @rows.get(@front) }
}

pub fn Fifo.push(edit self, take item: T) {
  claim identical(@items, old @items + [item])

  @items = proof_only(@items + [item])
  @rows.put(@back, item)
  @back += 1
}

pub fn Fifo.pop(edit self) -> T? {
  claim identical(result, (old @items).first())
  claim identical(@items, (old @items)[Int(result is not none)..])

  item = copy try @first()
  @rows.remove(@front)
  @front += 1
  @items = proof_only(@items[1..])
  item
}
