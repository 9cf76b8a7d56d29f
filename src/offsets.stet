// Finds each sweep's offset from the sensor's own clock to the wheels', by when packets arrived.
// A packet's lead is its arrival time, less the fixed delay, less its last reading's time.
//
// A packet can be late but never early, so the smallest lead is the nearest to the truth. It has to
// hold for half a window to be believed, since a stalled port makes many packets late at once.

import ./readings { ClockOffset, Micros }
import ./settings { Settings }

// When a packet arrived, on the wheels' clock, and its last reading's time, on the sensor's.
pub data Arrival { time: Micros, last_reading: Micros } where last_reading > 0

pub type OffsetFinder {
  pub readonly settings: Settings,
  // The packets that count for the sweep that's under way, in the order that they arrived. Those in
  // `current` have a reading in it. One that straddles its start is in both lists.
  pub readonly earlier: List<Arrival> = [],
  pub readonly current: List<Arrival> = [],
  // Whether one of that sweep's own packets has no arrival time.
  pub readonly lacks_arrival: Bool = false,
  latest_reading: Micros = 0,
}

pub fn OffsetFinder.new(settings: Settings) -> OffsetFinder { OffsetFinder { settings } }

// Takes the time of the next reading in the sweep that's under way, and its packet's arrival.
pub fn OffsetFinder.hear(edit self, time: Micros, arrival: Arrival?) {
  if time < @latest_reading { @forget_earlier() }
  @latest_reading = time

  if arrival is none { @lacks_arrival = true }
  if arrival is some(packet) and @current.last() != packet {
    @current.push(packet)
    oldest = packet.time - @settings.clock_window
    @earlier.remove_range(0, @earlier.partition_point(earlier => earlier.time < oldest))
  }
}

// Once either clock has restarted, the packets from before say nothing about the offset.
pub fn OffsetFinder.forget_earlier(edit self) { @earlier.clear() }

// Returns the offset so far of the sweep that's under way, whether or not it's confirmed.
pub fn OffsetFinder.estimate(self) -> ClockOffset? { smallest_lead(@earlier + @current, @settings) }

// Ends the sweep that's under way, and returns its offset if that's confirmed.
pub fn OffsetFinder.end_sweep(edit self) -> ClockOffset? {
  spec counted = old @earlier + old @current
  claim if result is some(offset) {
    not old @lacks_arrival
      and is_agreed_by(offset, counted, @settings)
      and every packet in counted { offset <= lead_of(packet, @settings) }
  }

  claim @current.is_empty() and not @lacks_arrival
  claim every packet in @earlier { counted.has(packet) }

  @earlier.append(replace(edit @current, []))
  offset = if @lacks_arrival { none } else { confirmed_offset(@earlier, @settings) }
  @lacks_arrival = false

  // The newest packet counts wherever an older one does, so one whose lead is too far above its
  // can never agree again. Dropping those keeps the list short even if arrival times stand still.
  if @earlier.last() is some(newest) {
    bound = lead(newest, @settings)
    @earlier.retain(packet => agrees(packet, bound, @settings))
  }

  offset
}

fn confirmed_offset(packets: [Arrival], settings: Settings) -> ClockOffset? {
  offset = try smallest_lead(packets, settings)
  earliest = try packets.first_where(packet => agrees(packet, offset, settings))
  latest = try packets.last_where(packet => agrees(packet, offset, settings))
  if latest.last_reading - earliest.last_reading < settings.clock_window.ceil_div(2) { return none }
  offset
}

fn smallest_lead(packets: [Arrival], settings: Settings) -> ClockOffset? {
  lead(try packets.min_by(packet => lead(packet, settings)), settings)
}

fn agrees(packet: Arrival, offset: ClockOffset, settings: Settings) -> Bool {
  lead(packet, settings) <= offset + settings.clock_tolerance
}

fn lead(packet: Arrival, settings: Settings) -> ClockOffset {
  packet.time - settings.fixed_delay - packet.last_reading
}

// The offset is one packet's lead, and two whose leads are at most the tolerance above it have
// their last readings at least half a window apart.
pub spec fn is_agreed_by(offset: Int, packets: [Arrival], settings: Settings) -> Bool {
  (any packet in packets { lead_of(packet, settings) == offset })
    and any earliest in packets, latest in packets {
      0 <= lead_of(earliest, settings) - offset <= settings.clock_tolerance
        and 0 <= lead_of(latest, settings) - offset <= settings.clock_tolerance
        and 2 * (latest.last_reading - earliest.last_reading) >= settings.clock_window
    }
}

spec fn lead_of(packet: Arrival, settings: Settings) -> Int {
  packet.time - settings.fixed_delay - packet.last_reading
}
