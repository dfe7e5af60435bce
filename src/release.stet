// Which test was last removed on purpose. The rules refuse to remove any other. The table is
// private, so that main.stet's claim about `mark` covers every way of removing a test.
import server/store
import ./bandwidth_test { TestId }

pub type Release { marked: store.Table<TestId, Bool, store.Unsaved> = store.Table() }

pub Release is store.Tables

pub fn Release.new() -> Release { Release {} }

pub fn Release.mark(edit self, id: TestId) {
  claim @covers(id)

  @marked.clear()
  @marked.put(id, true)
}

pub fn Release.covers(self, id: TestId) -> Bool { @marked.has(id) }
