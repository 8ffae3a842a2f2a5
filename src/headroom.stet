// Memory that running comparisons don't use yet, but may need at any time.
//
// While a client is slow to read, its connection holds the reports that it's sending as well as the
// latest ones. Reports by skill are large enough that new work has to leave room for that.

pub shared port Headroom = Promises { promise, release, total }

pub type Promises { bytes: Map<Int, Size> = Map(), next_id: Int = 0, sum: Int = 0 }

// The room is kept until this is dropped.
pub unique type Promise { id: Int } cleanup Headroom.release(id)

pub fn Promises.new() -> Promises { Promises {} }

fn Promises.promise(edit self, bytes: Size) -> Promise {
  @next_id += 1
  @bytes[@next_id] = bytes
  @sum += bytes
  Promise { id: @next_id }
}

// A cleanup may run twice, and then the second finds nothing.
fn Promises.release(edit self, id: Int) {
  if @bytes.swap_remove(id) is some(bytes) { @sum -= bytes }
}

fn Promises.total(self) -> Int { @sum }

test "room is kept for as long as it's promised" with Headroom = Promises() {
  _first = Headroom.promise(5)
  {
    _second = Headroom.promise(7)
    expect Headroom.total() == 12
  }

  Headroom.release(2)
  expect Headroom.total() == 5
}
