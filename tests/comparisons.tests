// Comparing a large value takes as long as the value is large, so some tests count comparisons.
import sim

// Stands for a large value. An `equals` can't keep a count, so this one asks the heap for far more
// than all else here does, and the tests count that.
pub type Table { edition: Int }

const bytes_per_comparison = 1 << 20

pub fn Table.new(edition: Int) -> Table { Table { edition } }

pub fn Table.number(self) -> Int { @edition }

pub Table is Equal {
  fn equals(self, other: Table) -> Bool {
    var scratch = List<u8>()
    scratch.reserve(bytes_per_comparison)
    @edition == other.edition
  }
}

pub fn comparisons<E>(work: fn() fails E) -> Int fails E {
  sim.bytes_allocated(work) / bytes_per_comparison
}
