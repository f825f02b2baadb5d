// Calls off a release, and remembers any shutdown that staff then have to undo.
part of socket

spec fn Socket.may_be_shut_down(self) -> Bool {
  @needs_enabling or @stage is :on_trial(_) | :released(_)
}

pub spec fn Socket.has_shutdown_of(self, twin: Socket) -> Bool {
  if twin.needs_enabling or twin.stage is :on_trial(_) { @may_be_shut_down() }
}

fn Socket.call_off(edit self, now: Moment) {
  if @stage is :on_trial(_) | :released(_) {
    @needs_enabling = true
    @called_off_at = now
  }

  @stage = :watching
}

// Another record of this socket is giving up its trial, or its flag to be enabled.
pub fn Socket.inherit_shutdown(edit self, other: Socket, now: Moment) {
  claim @has_shutdown_of(other)

  if @stage is :on_trial(_) | :released(_) { return }
  if other.needs_enabling { @merge_flag(needs_enabling: true, other.called_off_at) }
  if other.stage is :on_trial(_) { @merge_flag(needs_enabling: true, now) }
}

// Adds another record's flag to this port's. Only a reading from after both call-offs clears it.
fn Socket.merge_flag(edit self, needs_enabling: Bool, called_off_at: Moment?) {
  if needs_enabling { @needs_enabling = true }
  if called_off_at is some(at) { @called_off_at = max(at, @called_off_at else at) }
}
