// Tables that are cut short, with and without a restart after every call.

import alarms { Zone }
import tzdata
import ../helpers { last_instant, london, utc }
import ./phones { Phone, daily, january }

fn real(name: Str, through: Moment? = none) -> Zone {
  Zone.from_tz(tzdata.load(name) else panic("a test names an unknown zone"), through)
}

fn cut() -> Moment { utc("2028-01-06 00:00") }
fn in_cut_berlin() -> Phone { daily([7], home: real("Europe/Berlin", cut())) }
fn first_guess(phone: Phone, from: Moment) -> Moment? { phone.alarm.zone.first_guess(from) }

fn first_ring_after(edit phone: Phone, after: Moment) -> Moment {
  loop {
    at = phone.ring()?.at else panic("it recurs")
    if at > after { return at }
  }
}

test "each offset after a table's cut is a guess, and the alarm still goes by it" {
  var phone = in_cut_berlin()
  july = utc("2028-07-01 00:00")
  expect first_guess(phone, january(6, "00:00")) == cut() + 1us
  expect first_guess(phone, cut()) == cut() + 1us
  expect first_guess(phone, july) == july
  expect first_ring_after(edit phone, july) == july + 6h
}

test "a table that wasn't cut has no guess" {
  phone = daily([7], home: if each(false, true) { real("Europe/Berlin") } else { london() })
  expect first_guess(phone, january(6, "00:00")) is none
}

test "a move after the cut ends the guesses, and keeps the earlier ones" {
  var phone = in_cut_berlin()
  move = utc("2028-09-01 00:00")
  phone.report(real("America/New_York"), move)
  expect first_guess(phone, january(6, "00:00")) == cut() + 1us
  expect first_guess(phone, move - 1us) == move - 1us
  expect first_guess(phone, move) is none
}

test "a move before the cut leaves no guess" {
  var phone = in_cut_berlin()
  phone.report(real("America/New_York"), utc("2027-12-01 00:00"))
  expect first_guess(phone, january(6, "00:00")) is none
}

test "a table that's renewed has no guess until its new cut" {
  var phone = in_cut_berlin()
  (renewed_at, new_cut) = (utc("2028-02-01 00:00"), utc("2029-01-06 00:00"))
  phone.report(real("Europe/Berlin", new_cut), renewed_at)
  expect first_guess(phone, renewed_at) == new_cut + 1us
  expect first_ring_after(edit phone, utc("2028-07-01 00:00")) == utc("2028-07-01 05:00")
}

test "a table that's cut at the last instant of all has no guess" {
  expect real("Asia/Tokyo", last_instant).first_guess(last_instant) is none
  expect real("Asia/Tokyo", last_instant - 1us).first_guess(january(6, "00:00")) == last_instant
}
