import ./framing

test "no waiter is cut off by the frame, and nor is his tray" {
  dignity = each(Dignity.all)
  is_stout = each(false, true)
  waiters = framing.every_face().map(face => Waiter { face, dignity, is_stout })
  for now in beat.all() {
    expect framing.is_in_frame(group(waiters.map(waiter => waiter.figure(now))))
  }
}
