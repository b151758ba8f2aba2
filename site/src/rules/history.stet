// What follows for a whole run, from the rules that each of its ticks keeps. It's said in terms of
// `flights`, which is what the ladder draws and the report counts.
import ./link { Flight, are_in_order }
import ./run { Run }
import ./step

// At every tick, the link holds just those of the run's flights that have left and not yet ended.
pub proof fn flights_match_the_link(run: Run, tick: Int, flight: Flight) {
  require 0 <= tick < run.frames.size
  claim run.frames[tick].in_flight.has(flight)
    == (run.flights.has(flight) and flight.departs <= tick < flight.ends())

  if tick > 0 { flights_match_the_link(run, tick - 1, flight) }
}

spec fn copies_by(flights: [Flight], tick: Int, number: Int) -> Int {
  flights.count(flight => flight.is_copy_of(number) and flight.departs <= tick)
}

// The flights have as many copies of a packet as the sender has sent, so none is left out or
// doubled.
pub proof fn flights_match_the_sender(run: Run, tick: Int, number: Int) {
  require 0 <= tick < run.frames.size and 0 <= number < run.frames[tick].letters.size
  claim copies_by(run.flights, tick, number) == run.frames[tick].sender.slots[number].attempts

  if tick > 0 { flights_match_the_sender(run, tick - 1, number) }
  count_grows_by_one_at_most(run.flights, tick, number)
  prove step.sends(run.frames[tick], number)
    == any flight in run.flights { flight.is_copy_of(number) and flight.departs == tick }
}

proof fn count_grows_by_one_at_most(flights: [Flight], tick: Int, number: Int) {
  require are_in_order(flights)

  spec is_sent = any flight in flights { flight.is_copy_of(number) and flight.departs == tick }
  claim copies_by(flights, tick, number)
    == copies_by(flights, tick - 1, number) + if is_sent { 1 } else { 0 }

  if flights.size > 0 {
    count_grows_by_one_at_most(flights[..flights.size - 1], tick, number)
  }
}
