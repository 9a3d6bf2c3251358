// Any packet may be lost, so whoever waits for a reply sends the request again now and then.

const resend_ticks = 12

// A new timer is due at once.
pub type ResendTimer { ticks_left: Size = 0 }

pub fn ResendTimer.new() -> ResendTimer { ResendTimer {} }

// Lets a tick pass, and returns true if it's time to send.
pub fn ResendTimer.tick(edit self) -> Bool {
  is_due = @ticks_left == 0
  @ticks_left = if is_due { resend_ticks - 1 } else { @ticks_left - 1 }
  is_due
}

test "it's due at once, and then every 12 ticks" {
  var timer = ResendTimer.new()
  for tick in 0..30 { expect timer.tick() == (tick is 0 | 12 | 24) }
}
