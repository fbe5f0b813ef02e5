// The link is what the system holds between the engine's writes and the test's reads.

// What the engine's standard output is. A pipe holds 64 KB, or a third of a second of CD sound,
// and hands all of that over the moment that a pause ends. A socket can be cut to about 4 KB.
pub type LinkKind = socket | pipe

// `bytes` is how much it holds, unless the engine enlarges it.
pub data Link { kind: LinkKind, bytes: Size }

const pages_in_a_pipe = 16

// Whether a full link is sure to have room once this much has been read. A pipe has once that's a
// page, but a socket may have none until it's empty.
pub fn Link.has_room_after(self, bytes_read: Int) -> Bool {
  match @kind {
    :socket => false
    :pipe => bytes_read >= @bytes / pages_in_a_pipe
  }
}
