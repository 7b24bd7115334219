// Scenes about where a season turns, and keeping its first month from one start to the next.
import server/scenarios { Reply, anonymous, kill, power_loss, run_command, set_disk_fault }
import ./bodies { captan, captan_on, new_times, portion, spray_between }
import ./booking_farm { pounds_at, with_farm }
import ./farm {
  add_field, has_bad_field, ids_in, is_refused, log_captan, owner, post_plan, restart, set_clock,
  set_up_captan, with_server, with_settings,
}

with scenarios

fn season_in(reply: Reply) -> (Int, Int) { (reply.int_at("season"), reply.int_at("first_month")) }

// The season starts in July, and the field had 30 of its 32 lb in December.
fn with_december_spray(scene: fn(Text)) {
  with_settings(["SEASON_START_MONTH=7"], () => {
    set_clock("01-06T09:00")
    north = set_up_captan("North Block")
    expect owner().post("{north}/sprays", captan_on("2026-12-01", "37.5")).status() == 201
    scene(north)
  })
}

test "a restart without the setting still refuses a plan that's over the season's limit" {
  with_december_spray(north => {
    restart(none)
    refused = post_plan(north, captan_on("03-01"))
    expect refused.status() == 409 and refused.text_at("error") == "over_limit"
    expect season_in(refused) == (2026, 7)
    expect refused.json_at("ingredients.0.so_far.used_lb_per_acre") == "30.000000"
    expect post_plan(north, captan_on("03-01", "2.5")).status() == 200
    expect post_plan(north, captan_on("07-01")).status() == 200
  })
}

test "a start's month is kept before any call is answered, and a bad one changes nothing" {
  with_december_spray(north => {
    restart(1)
    approved = post_plan(north, captan_on("03-01"))
    expect approved.status() == 200 and season_in(approved) == (2027, 1)

    restart(7)
    expect anonymous().get("/healthz").status() == 200
    kill()

    ended = run_command("SEASON_START_MONTH={each("13", "0", "July")}")
    expect ended.exit_code == 2 and ended.stderr.contains("SEASON_START_MONTH")

    restart(none)
    refused = post_plan(north, captan_on("03-01"))
    expect refused.status() == 409 and season_in(refused) == (2026, 7)
  })
}

test "a new farm's season starts in January until a start is given a month" {
  with_server(() => {
    north = add_field("North")
    expect season_in(owner().get("{north}/usage")) == (2027, 1)

    restart(7)
    restart(none)
    expect season_in(owner().get("{north}/usage")) == (2026, 7)
    expect owner().post("{north}/sprays", captan_on("03-01")).int_at("usage.first_month") == 7
  })
}

test "whatever fails during a start, a server that answers has kept its month" {
  set_time_limit(5m)
  given = each(none, some(1), some(7))
  with_december_spray(north => {
    before = simulate(() => {
      restart(given)
      post_plan(north, captan_on("03-01"))
    })

    status = if given == 1 { 200 } else { 409 }
    if before.end is :status(answered) { expect answered == status }

    power_loss()
    restart(none)
    expect post_plan(north, captan_on("03-01")).status() == status
  })
}

test "a full disk doesn't stop a start that's given the month that is kept" {
  with_december_spray(north => {
    set_disk_fault(:full, optional: true)
    restart(7)
    expect season_in(post_plan(north, captan_on("03-01"))) == (2026, 7)
  })
}

test "a start with no room to save a new month fails, and changes nothing" {
  with_december_spray(north => {
    kill()
    set_disk_fault(:full)
    expect run_command("SEASON_START_MONTH=1").exit_code == 1

    set_disk_fault(:ok)
    restart(none)
    expect season_in(post_plan(north, captan_on("03-01"))) == (2026, 7)
  })
}

test "a new first month regroups the open bookings" {
  with_farm(farm => {
    _ = farm.book(captan_on("08-10", "25"))
    _ = farm.book(captan_on("2028-01-10", "25"))
    restart(7)
    expect pounds_at(farm.al.get("{farm.field}/usage?season=2027"), "ingredients.0") == (0, 40, 0)
    expect farm.book(captan_on("01-10", "40")).status() == 201
  })
}

test "no plan, booking or move may reach into the next season, though a logged spray may" {
  with_farm(farm => {
    _ = log_captan(farm.field, "01-02T06:00", "01-02T08:00", pounds: "40")
    expect is_refused(farm.plan(captan_on("12-30")), "over_limit")
    for body in [
      captan("01-10T06:00", "2028-01-10T08:00"),
      captan("12-31T22:00", "2028-01-01T00:00"),
    ] {
      expect has_bad_field(farm.plan(body), "ends_at")
      expect has_bad_field(farm.book(body), "ends_at")
    }

    id = farm.book(captan("2028-01-01T00:00", "2028-01-01T02:00")).text_at("booking.id")
    earlier = new_times("12-31T23:00", "2028-01-01T02:00")
    expect has_bad_field(farm.move(farm.al, id, earlier), "ends_at")
    expect ids_in("{farm.field}/bookings") == [id] and farm.booking(id).moves == []

    overnight = captan("2026-12-31T23:00", "01-01T01:00")
    receipt = farm.al.post("{farm.field}/sprays", overnight)
    expect receipt.status() == 201 and receipt.int_at("usage.season") == 2027
  })
}

test "it's the farm's own seasons that a plan may not span, and not the years" {
  with_farm(farm => {
    restart(7)
    expect farm.plan(captan("12-31T23:00", "2028-01-01T01:00")).status() == 200
    expect has_bad_field(farm.plan(captan("06-30T23:00", "07-01T01:00")), "ends_at")
  })
}

test "a season turns at midnight UTC, whatever offset a time is sent with" {
  with_farm(farm => {
    mix = [portion("Captan 80 WDG", "5", "lb")]
    seasons = ["15:59", "17:00"].map(end => {
      body = spray_between("2026-12-31T15:00:00-08:00", "2026-12-31T{end}:00-08:00", mix)
      farm.al.post("{farm.field}/sprays", body).int_at("usage.season")
    })

    expect seasons == [2026, 2027]

    past_9999 = spray_between("9999-12-31T06:00:00Z", "9999-12-31T23:00:00-05:00", mix)
    expect has_bad_field(farm.plan(past_9999), "ends_at")
  })
}
