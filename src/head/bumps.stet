// Bumps to the tripod, which the client asks for or which come at random.
part of head

// Jolts the tripod, as a footstep or a slammed door does.
pub fn Head.bump(edit self, size: Wobble) {
  claim @mount.wobble >= size
  claim before Mount.bump(_, felt, _) { felt == size }

  @jolt(size)
  @act()
}

fn Head.bump_at_random(edit self) {
  @jolt(@rng.between(degree / 20, degree))
  @schedule_random_bump()
}

fn Head.jolt(edit self, size: Wobble) {
  @mount.bump(size, @now)
  @camera.shake(@mount.wobble)
  @note(:bumped(@mount.wobble))
}

// Random bumps only come while the head is shooting, so that an idle session has nothing due.
fn Head.schedule_random_bump(edit self) {
  @next_bump_at = if @state is :shooting and @rig.bumps > 0 {
    @now + @gap_between_bumps()
  } else {
    none
  }
}

// A bump has the same chance in each microsecond, so a gap can be drawn afresh at any moment.
fn Head.gap_between_bumps(edit self) -> Duration {
  require @rig.bumps > 0

  chance = F64(@rig.bumps) / F64(1m.micros())
  quiet_micros = ((1.0 - @rng.float()).ln() / (-chance).log1p()).floor().to_int(low: 0)
    else panic("a draw gives from 0 to 37 average gaps")
  (quiet_micros + 1) * 1us
}
