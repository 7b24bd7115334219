// When a field is safe for pickers. Both of a label's intervals run from the end of the spray.
import json { Json }
import ./applications { Application, Period, Source }

// The claims state the rule with this. It's written apart from the code, so that a slip there
// fails the proof.
pub spec fn has_worn_off(application: Application, at: Moment) -> Bool {
  label = application.label else return false
  waited = at.micros() - application.period.ends_at.micros()
  waited >= label.reentry_hours * 3_600_000_000 and waited >= label.preharvest_days * 86_400_000_000
}

pub type Cause = reentry | preharvest | label_missing | not_logged
pub Cause is Json

// One reason to keep a crew out. With no label or no log entry, nobody can say until when.
pub data Hold { spray: Text?, booking: Text?, product: Text, cause: Cause, until: Moment? }
pub Hold is Json { writes_null = true }

spec fn names_source(hold: Hold, source: Source) -> Bool {
  match source {
    :plan => hold.spray is none and hold.booking is none
    :spray(id) => hold.spray == id and hold.booking is none
    :booking(id) => hold.spray is none and hold.booking == id
  }
}

// Whether the hold tells the truth about this application, to a crew that would go in at `at`.
pub spec fn explains(hold: Hold, application: Application, at: Moment) -> Bool {
  if not names_source(hold, application.source) or hold.product != application.portion.name {
    return false
  }

  label = application.label else return hold.cause is :label_missing and hold.until is none
  until = hold.until else return false
  wait = until.micros() - application.period.ends_at.micros()
  at < until and match hold.cause {
    :reentry => wait == label.reentry_hours * 3_600_000_000
    :preharvest => wait == label.preharvest_days * 86_400_000_000
    :label_missing | :not_logged => false
  }
}

pub spec fn are_over(found: [Hold], at: Moment) -> Bool {
  every hold in found { hold.until is some(until) and until <= at }
}

fn hold_by(application: Application, cause: Cause, until: Moment?) -> Hold {
  (spray, booking) = (application.source.spray_id(), application.source.booking_id())
  Hold { spray, booking, product: application.portion.name, cause, until }
}

fn holds_from(application: Application, at: Moment) -> List<Hold> {
  claim result.is_empty() == has_worn_off(application, at)
  claim every hold: Hold { result.has(hold) == explains(hold, application, at) }
  claim every later: Moment {
    if later >= at and are_over(result, later) { has_worn_off(application, later) }
  }

  label = application.label else return [hold_by(application, :label_missing, none)]
  reentry = application.period.ends_at + label.reentry()
  harvest = application.period.ends_at + label.preharvest()
  var found = List<Hold>()
  if at < reentry { found.push(hold_by(application, :reentry, reentry)) }

  if at < harvest { found.push(hold_by(application, :preharvest, harvest)) }

  found
}

// Returns all that stands in the way of a crew that would go in at `at`.
pub fn holds(applications: [Application], at: Moment) -> List<Hold> {
  claim result.is_empty() == every application in applications { has_worn_off(application, at) }
  claim every hold: Hold {
    result.has(hold) == any application in applications { explains(hold, application, at) }
  }

  claim every later: Moment {
    if later >= at and are_over(result, later) {
      every application in applications { has_worn_off(application, later) }
    }
  }

  var found = List<Hold>()
  for application in applications { found.append(holds_from(application, at)) }
  found
}

fn wears_off_at(application: Application) -> Moment? {
  label = try application.label
  application.period.ends_at + max(label.reentry(), label.preharvest())
}

// Returns the first time, from `from` on, at which nothing holds a crew back. That's none while a
// label is missing.
pub fn earliest_safe_time(applications: [Application], from: Moment) -> Moment? {
  claim (result is none) == any application in applications { application.label is none }
  claim if result is some(safe) {
    safe >= from and every application in applications { has_worn_off(application, safe) }
  }

  claim if result is some(safe) and safe > from {
    any application in applications { not has_worn_off(application, safe - 1us) }
  }

  var safe = from
  for application in applications { safe = max(safe, try wears_off_at(application)) }
  safe
}

// Once the clock is past an open booking's end, nobody knows what was sprayed or when.
pub spec fn is_unaccounted_for(application: Application, now: Moment) -> Bool {
  application.source is :booking(_) and application.period.ends_at < now
}

fn is_overdue(application: Application, now: Moment) -> Bool {
  claim result == is_unaccounted_for(application, now)

  application.source is :booking(_) and now > application.period.ends_at
}

// A spray that starts once the crew has left can't touch them or their fruit.
pub spec fn exposes(application: Application, visit: Period, now: Moment) -> Bool {
  application.period.starts_at < visit.ends_at
    and (is_unaccounted_for(application, now) or not has_worn_off(application, visit.starts_at))
}

// Whether the flag tells the truth about this application, to the crew of this visit.
pub spec fn is_flag_for(flag: Hold, application: Application, visit: Period, now: Moment) -> Bool {
  if not exposes(application, visit, now) { return false }
  if not is_unaccounted_for(application, now) {
    return explains(flag, application, visit.starts_at)
  }

  names_source(flag, application.source)
    and flag.product == application.portion.name
    and flag.cause is :not_logged
    and flag.until is none
}

fn flags_from(application: Application, visit: Period, now: Moment) -> List<Hold> {
  claim result.is_empty() == not exposes(application, visit, now)
  claim every flag: Hold {
    result.has(flag) == is_flag_for(flag, application, visit, now)
  }

  if application.period.starts_at >= visit.ends_at { return [] }
  if is_overdue(application, now) { return [hold_by(application, :not_logged, none)] }
  holds_from(application, visit.starts_at)
}

// Returns what makes a crew's visit unsafe. A booking holds a new crew by the same rule.
pub fn flags(applications: [Application], visit: Period, now: Moment) -> List<Hold> {
  claim result.is_empty()
    == every application in applications { not exposes(application, visit, now) }
  claim every flag: Hold {
    result.has(flag)
      == any application in applications { is_flag_for(flag, application, visit, now) }
  }

  // The harm: a crew with no flag is in the field while a spray is going on or hasn't worn off, or
  // after one that nobody has logged.
  claim if result.is_empty() {
    every application in applications {
      every instant: Moment {
        if visit.starts_at <= instant < visit.ends_at and instant >= application.period.starts_at {
          instant >= application.period.ends_at
            and has_worn_off(application, instant)
            and not is_unaccounted_for(application, now)
        }
      }
    }
  }

  var found = List<Hold>()
  for application in applications { found.append(flags_from(application, visit, now)) }
  found
}

// This is `exposes` for a visit that's moved to `at`, where it may end too late to be a Period.
pub spec fn blocks(application: Application, at: Moment, length: Duration, now: Moment) -> Bool {
  application.period.starts_at.micros() < at.micros() + length.micros()
    and (is_unaccounted_for(application, now) or not has_worn_off(application, at))
}

// Returns the first start, from `from` on, of a visit this long that no booking holds. That's none
// if the visit can't be over before a booking that holds crews indefinitely.
pub fn first_gap(booked: [Application], from: Moment, length: Duration, now: Moment) -> Moment? {
  claim if result is some(start) {
    start >= from and every application in booked { not blocks(application, start, length, now) }
  }

  claim every sooner: Moment {
    if from <= sooner and not (result is some(start) and start <= sooner) {
      any application in booked { blocks(application, sooner, length, now) }
    }
  }

  var start = from
  for application in booked.sorted_by(one => one.period.starts_at) {
    if application.period.starts_at - start >= length { return start }
    if is_overdue(application, now) { return none }
    start = max(start, try wears_off_at(application))
  }

  start
}
