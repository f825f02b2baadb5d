import ./samples { day, seen }

fn on(number: Int) -> Circumstances {
  Circumstances {
    policy: Policy {},
    now: day(number),
    mark: none,
    is_closet_held: false,
    is_marked_anywhere: false,
    is_used_elsewhere: false,
    unmarked_at: none,
  }
}

fn Socket.see(edit self, next: Reading) { _ = @observe(next, days(35), next.at) }

// A port that has been quiet from day 0, and has taken this many steps on the first day it could.
fn after_steps(count: Int) -> Socket {
  var socket = Socket("Gi1", seen(0))
  for number in [30, 60, 90] { socket.see(seen(number)) }
  if count == 0 { return socket }
  expect socket.advance(:notice, on(90))
  if count == 1 { return socket }
  socket.see(seen(104))
  expect socket.advance(:trial, on(104))
  if count == 2 { return socket }
  for number in [105, 135] { socket.see(seen(number, link: :disabled)) }
  expect socket.advance(:release, on(135))
  socket
}

test "a quiet port goes through each stage" {
  expect after_steps(0).status(on(90)) == :ready(:notice)
  expect after_steps(1).status(on(90)) == :waiting(:trial, days(14))
  expect after_steps(2).status(on(104)) == :not_shut_down
  expect after_steps(3).status(on(135)) == :released
}

test "no step can be skipped" {
  var socket = after_steps(0)
  expect not socket.advance(each(Step.trial, Step.release), on(90))
}

test "a notice is served by evidence, and not by the calendar" {
  var socket = after_steps(1)
  socket.see(seen(110, booted: 109))
  expect socket.status(on(115)) == :waiting(:trial, days(13))
}

test "a trial begins again if the port is enabled" {
  var socket = after_steps(2)
  socket.see(seen(105, link: :disabled))
  socket.see(seen(120))
  for number in [125, 140] { socket.see(seen(number, link: :disabled)) }
  expect socket.status(on(140)) == :waiting(:release, days(15))
}

test "a trial begins again if a late export shows the port enabled" {
  var socket = after_steps(2)
  for number in [105, 135] { socket.see(seen(number, link: :disabled)) }
  socket.see(seen(120, link: each(:up, :down)))
  expect socket.status(on(135)) == :waiting(:release, days(30))

  // Importing it again doesn't put the release off any further.
  for next in [seen(165, link: :disabled), seen(120)] { socket.see(next) }
  expect socket.status(on(165)) == :ready(:release)
}

test "traffic at any stage starts everything over, even if it's reported late" {
  var socket = after_steps(each(0..4))
  socket.see(seen(each(45, 136), sent: 1))
  expect socket.stage == :watching and socket.history.quiet() == 0s
}

test "a mark, a held closet, old evidence and a live link each stop a proposal" {
  var socket = after_steps(0)
  expect socket.status(Circumstances { ..on(90), mark: :uplink }) == :marked(:uplink)
  expect socket.status(Circumstances { ..on(90), is_closet_held: true }) == :held
  expect socket.status(on(100)) == :ready(:notice)
  expect socket.status(on(each(89, 101))) == :unobserved
  socket.see(seen(91, link: :up))
  expect socket.status(on(91)) == :link_up
}

test "a repeat doesn't make a port current, though its traffic counts" {
  var socket = after_steps(1)
  socket.see(seen(100, each(0, 1), booted: -90))
  expect socket.status(on(100)) is :waiting(_, _)
  expect socket.status(on(101)) == :unobserved
  expect (socket.stage == :watching) == (socket.history.latest.counters.received == 1)
}

test "a repeat from before a shutdown doesn't show the port enabled again" {
  var socket = after_steps(2)
  socket.start_over(:canceled, day(104))
  socket.see(seen(110, booted: -94))
  expect socket.needs_enabling
  socket.see(seen(111))
  expect not socket.needs_enabling
}

test "an uptime that comes round again after a restart isn't a repeat" {
  var socket = Socket("Gi1", seen(0, booted: -1))
  for next in [seen(20, booted: -1), seen(40, booted: 39), seen(0, booted: -1)] { socket.see(next) }
  expect socket.answered_at() == day(40)
}

test "an uptime that comes round again on a new switch isn't a repeat" {
  var socket = Socket("Gi1", seen(40, booted: 39))
  socket.follow(Socket("Gi1", seen(20, booted: -1)), day(40))
  _ = socket.review(seen(0, booted: -1), day(40))
  expect socket.answered_at() == day(40)
}

test "a trial follows its cable, and has to be served on the new switch" {
  var earlier = after_steps(2)
  for number in [105, 135] { earlier.see(seen(number, link: :disabled)) }
  var socket = Socket("Gi1", seen(140, booted: 138, link: :disabled))
  socket.follow(earlier, day(140))
  expect socket.status(on(140)) == :waiting(:release, days(30))
}

test "traffic on the new switch cancels the old one's pending release" {
  var socket = Socket("Gi1", seen(140, 1, booted: 138))
  socket.follow(after_steps(each(1..4)), day(140))
  expect socket.stage == :watching and socket.history.quiet() == 0s
}
