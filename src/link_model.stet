// A model of what the link would give the listener, if the test had left it alone.
//
// The test empties the real link at each freeze, to see what the engine writes afterward. What it
// finds is a head start that the listener is still owed. But the engine can then fill the link
// again, so without a cap the listener would gain another link's worth at every pause.

pub type LinkModel {
  pub readonly size: Size,
  pub readonly head_start: Size = 0,
  streak: Size = 0,  // how many frames have been read since the real link was last found empty
}
  claim @head_start <= @size

pub fn LinkModel.new(size: Size) -> LinkModel { LinkModel { size } }

// Takes in the frames that were waiting at a freeze.
pub fn LinkModel.hold(edit self, waiting: Size) {
  claim @head_start <= old @head_start + waiting

  // An engine can enlarge its own link.
  @size = max(@size, waiting)
  @head_start = min(@head_start + waiting, @size)
  @streak = 0
}

// How many frames reach a buffer that has `room`, at a look that read `written` new ones. If that
// was all that it asked for, more may be waiting.
pub fn LinkModel.deliver(edit self, written: Size, got_all: Bool, room: Size) -> Size {
  claim min(written, room) <= result <= room
  claim result + @head_start <= written + old @head_start

  if got_all {
    @streak += written
  } else {
    // The streak may all have been in the link at once, where it left less room for the head start.
    @head_start = min(@head_start, max(@size - @streak, 0))
    @streak = 0
  }

  offered = @head_start + written
  delivered = min(offered, room)
  @head_start = min(offered - delivered, @size)
  delivered
}

test "what was waiting is delivered as the buffer has room, up to the link's size" {
  var link = LinkModel(10)
  link.hold(8)
  expect link.deliver(0, false, 3) == 3
  link.hold(8)
  expect link.deliver(2, false, 99) == 12 and link.deliver(0, false, 99) == 0
}

test "an engine's backlog and the head start together are no more than the link holds" {
  var link = LinkModel(10)
  link.hold(10)
  for _ in 0..3 { expect link.deliver(2, true, 2) == 2 }
  expect link.deliver(0, false, 99) == 4
}

test "a link that's found to hold more than was measured delivers it all" {
  var link = LinkModel(10)
  link.hold(50)
  expect link.deliver(0, false, 99) == 50
}
