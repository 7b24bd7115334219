// When a field is safe for pickers. Both of a label's intervals run from the end of the spray.
import json { Json }
import ./applications { Application, Period, Source }

// The claims state the rule with this. It's written apart from the code, so that a slip there
// fails the proof.
pub spec fn has_worn_off(application: Application, at: Moment) -> Bool {
  label = application.label else return false
  waited = at.micros() - application.period.ends_at.micros()
  waited >= label.reentry_hours * 3_600_000_000 and waited >= label.preharvest_days * 86_400_000_000
}

pub type Cause = reentry | preharvest | label_missing
pub Cause is Json

// One reason to keep a crew out. With no label, nobody can say until when.
pub data Hold { spray: Text?, booking: Text?, product: Text, cause: Cause, until: Moment? }
pub Hold is Json { writes_null = true }

spec fn names_source(hold: Hold, source: Source) -> Bool {
  match source {
    :plan => hold.spray is none and hold.booking is none
    :spray(id) => hold.spray == id and hold.booking is none
    :booking(id) => hold.spray is none and hold.booking == id
  }
}

// Whether the hold tells the truth about this application, to a crew that would go in at `at`.
pub spec fn explains(hold: Hold, application: Application, at: Moment) -> Bool {
  if not names_source(hold, application.source) or hold.product != application.portion.name {
    return false
  }

  label = application.label else return hold.cause is :label_missing and hold.until is none
  until = hold.until else return false
  wait = until.micros() - application.period.ends_at.micros()
  at < until and match hold.cause {
    :reentry => wait == label.reentry_hours * 3_600_000_000
    :preharvest => wait == label.preharvest_days * 86_400_000_000
    :label_missing => false
  }
}

pub spec fn are_over(found: [Hold], at: Moment) -> Bool {
  every hold in found { hold.until is some(until) and until <= at }
}

fn holds_from(application: Application, at: Moment) -> List<Hold> {
  claim result.is_empty() == has_worn_off(application, at)
  claim every hold: Hold { result.has(hold) == explains(hold, application, at) }
  claim every later: Moment {
    if later >= at and are_over(result, later) { has_worn_off(application, later) }
  }

  (spray, booking) = (application.source.spray_id(), application.source.booking_id())
  product = application.portion.name
  label = application.label
    else return [Hold { spray, booking, product, cause: :label_missing, until: none }]
  reentry = application.period.ends_at + label.reentry()
  harvest = application.period.ends_at + label.preharvest()
  var found = List<Hold>()
  if at < reentry {
    found.push(Hold { spray, booking, product, cause: :reentry, until: reentry })
  }

  if at < harvest {
    found.push(Hold { spray, booking, product, cause: :preharvest, until: harvest })
  }

  found
}

// Returns all that stands in the way of a crew that would go in at `at`.
pub fn holds(applications: [Application], at: Moment) -> List<Hold> {
  claim result.is_empty() == every application in applications { has_worn_off(application, at) }
  claim every hold: Hold {
    result.has(hold) == any application in applications { explains(hold, application, at) }
  }

  claim every later: Moment {
    if later >= at and are_over(result, later) {
      every application in applications { has_worn_off(application, later) }
    }
  }

  var found = List<Hold>()
  for application in applications { found.append(holds_from(application, at)) }
  found
}

// Returns the first time, from `from` on, at which nothing holds a crew back. That's none while a
// label is missing.
pub fn earliest_safe_time(applications: [Application], from: Moment) -> Moment? {
  claim (result is none) == any application in applications { application.label is none }
  claim if result is some(safe) {
    safe >= from and every application in applications { has_worn_off(application, safe) }
  }

  claim if result is some(safe) and safe > from {
    any application in applications { not has_worn_off(application, safe - 1us) }
  }

  var safe = from
  for application in applications {
    label = try application.label
    safe = max(safe, application.period.ends_at + max(label.reentry(), label.preharvest()))
  }

  safe
}

// A spray that starts once the crew has left can't touch them or their fruit.
pub spec fn exposes(application: Application, visit: Period) -> Bool {
  application.period.starts_at < visit.ends_at and not has_worn_off(application, visit.starts_at)
}

// Whether the flag tells the truth about this application, to the crew of this visit.
pub spec fn is_flag_for(flag: Hold, application: Application, visit: Period) -> Bool {
  exposes(application, visit) and explains(flag, application, visit.starts_at)
}

// Returns what makes a crew's visit unsafe, now that it has been cleared.
pub fn flags(applications: [Application], visit: Period) -> List<Hold> {
  claim result.is_empty() == every application in applications { not exposes(application, visit) }
  claim every flag: Hold {
    result.has(flag) == any application in applications { is_flag_for(flag, application, visit) }
  }

  // The harm: a crew with no flag is in the field while a spray is going on or hasn't worn off.
  claim if result.is_empty() {
    every application in applications {
      every instant: Moment {
        if visit.starts_at <= instant < visit.ends_at and instant >= application.period.starts_at {
          instant >= application.period.ends_at and has_worn_off(application, instant)
        }
      }
    }
  }

  var found = List<Hold>()
  for application in applications {
    if application.period.starts_at < visit.ends_at {
      found.append(holds_from(application, visit.starts_at))
    }
  }

  found
}
