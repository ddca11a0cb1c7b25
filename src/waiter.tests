import ./dinner { Dinner }
import ./framing
import ./looking

test "every waiter's walk closes" {
  waiter = Waiter {
    ..Dinner.new(1).waiter,
    dignity: each(Dignity.all),
    is_stout: each(true, false),
  }

  looking.expect_clean_loop(now => waiter.walking(now))
}

test "no waiter is cut off by the frame, and nor is his tray" {
  dignity = each(Dignity.all)
  is_stout = each(false, true)
  waiters = framing.every_face().map(face => Waiter { face, dignity, is_stout })
  for now in beat.all() {
    expect framing.is_in_frame(group(waiters.map(waiter => waiter.figure(now))))
  }
}
