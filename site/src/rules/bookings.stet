// The evenings that the captain has booked, by their dates.
import json { Json }
import time { Date }
import ./evening { Evening }

pub const max_bookings = 20

pub data Booking { key date: Date, evening: Evening }

// An evening whose day has passed stays here, out of sight, until the next one is booked.
pub type Bookings { pub readonly evenings: Map<Date, Evening> = Map() }
  where evenings.size <= max_bookings and every _, evening in evenings { evening.minutes % 5 == 0 }

pub Bookings is Json

pub fn Bookings.new() -> Bookings { Bookings {} }

pub fn Bookings.has(self, booking: Booking) -> Bool {
  @evenings.get(booking.date) == booking.evening
}

// Those from today on, in date order.
pub fn Bookings.upcoming(self, today: Date) -> List<Booking> {
  claim every booking in result { booking.date >= today and @has(booking) }
  claim every date, _ in @evenings {
    date < today or any booking in result { booking.date == date }
  }

  claim every later in 0..result.size {
    every earlier in 0..later { result[earlier].date < result[later].date }
  }

  dates = @evenings.keys().filter(date => date >= today).sorted_by(date => date.day_number())
  prove dates.all_distinct(it => it)
  dates.map(date => Booking { date, evening: @evenings[date] })
}

// Books an evening, and forgets those that have passed.
pub fn Bookings.add(edit self, booking: Booking, today: Date) {
  claim @has(booking)
  claim every date: Date {
    date < today or date == booking.date or @evenings.get(date) == (old @evenings).get(date)
  }

  @evenings.retain((date, _) => date >= today)
  @evenings[booking.date] = booking.evening
}

// Changes the evening on this date, unless it has been removed.
pub fn Bookings.change(edit self, date: Date, make_change: pure fn(edit Evening)) {
  if edit @evenings.get(date) is some(evening) { make_change(edit evening) }
}

pub fn Bookings.free(edit self, date: Date) {
  claim not @evenings.has(date)
  claim every other: Date {
    other == date or @evenings.get(other) == (old @evenings).get(other)
  }

  _ = @evenings.swap_remove(date)
}

// Removes a booking, unless it has changed.
pub fn Bookings.cancel(edit self, booking: Booking) {
  claim not @has(booking)
  claim every other: Booking { other == booking or @has(other) == (old self).has(other) }

  if @has(booking) { @free(booking.date) }
}
