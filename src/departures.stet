// Follows the switches that have left a closet. It may only have been renamed, so they may have the
// cable of a marked port that's missing from it.
import ./exports { Unit }
import ./names { NameKey, key }
import ./renaming { Stay }
import ./retired { Successor }

// A stay, and where `replace` said that its cables went next.
pub data Stop { stay: Stay, successor: Successor? = none }

// Stops are known by their positions.
type Travels { stops: List<Stop>, closets: List<NameKey>, by_serial: Map<NameKey, List<Size>> }

fn Travels.new(take stops: List<Stop>) -> Travels {
  var by_serial = Map<NameKey, List<Size>>()
  for position, stop in stops {
    by_serial.get_or_insert(key(stop.stay.unit.serial), []).push(position)
  }

  closets = stops.map(stop => key(stop.stay.unit.closet))
  Travels { stops, closets, by_serial }
}

fn Travels.of_serial(self, unit: Unit) -> [Size] { @by_serial.get(key(unit.serial)) else [] }

fn Travels.successor_of(self, position: Size) -> Size? {
  successor = try @stops[position].successor
  (unit, seen) = (successor.unit, try successor.seen)
  begun = @of_serial(unit).filter(other => {
    @stops[other].stay.span.from <= seen and @stops[other].stay.unit == unit
  })

  try begun.max_by(other => @stops[other].stay.span.from)
}

// Where a switch's serial or its successor went next or later, each with its first export there.
fn Travels.after(self, position: Size) -> List<(Size, Moment)> {
  stay = @stops[position].stay
  began = stay.last_arrival()
  var later = @of_serial(stay.unit)
    .filter_map(other => (other, try @stops[other].stay.first_arrival_from(began)))
  if @successor_of(position) is some(next) {
    heir = @stops[next].stay
    later.push((next, heir.first_arrival_from(began) else heir.span.from))
  }

  later
}

// Where a switch has gone in other closets, unless it had left its own by this time.
fn Travels.departures(self, position: Size, since: Moment) -> List<Size> {
  elsewhere = @after(position).filter(((other, _)) => @closets[other] != @closets[position])
  if @stops[position].stay.span.to < since and elsewhere.any(((_, at)) => at <= since) { return [] }
  elsewhere.filter_map(((other, at)) => if at > since { other } else { none })
}

fn Travels.is_present(self, position: Size) -> Bool {
  Stop { stay, successor } = @stops[position]
  successor is none
    and not @of_serial(stay.unit).any(other => @stops[other].stay.follows(stay.span))
}

// The present closet of each switch that has left one of these closets since its time.
pub fn present_closets(take stops: List<Stop>, since: Map<NameKey, Moment>) -> Set<NameKey> {
  travels = Travels(stops)
  var pending = List<Size>(), reached = Set<Size>(), present = Set<NameKey>()
  for position, closet in travels.closets {
    if since.get(closet) is some(answer) { pending += travels.departures(position, answer) }
  }

  while pending.pop() is some(position) {
    if not reached.add(position) { continue }
    if travels.is_present(position) { present.add(travels.closets[position]) }
    pending += travels.after(position).map(((later, _)) => later)
  }

  present
}
