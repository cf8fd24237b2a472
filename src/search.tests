// Sends the server thousands of generated requests, most of them variations on the set-up's.
import calls { CallError, Edit }
import server/access_test { Customer }
import server/request_search
import server/scenarios { TestClient }
import ./account { joined, signed_in }
import ./answers
import ./bench { HoursLeft }
import ./capacity
import ./main { march }
import ./parts { PartDetails }
import ./people { id_of }
import ./queue
import ./shop { agree, ask, block, closing, lift, order, play_with_jobs, set_need_by }

with scenarios

// Each seed spends some ten seconds looking for requests before it sends any. So this has a quarter
// of the usual 128 seeds, and each sends four times the usual 750 requests.
type Seed = request_search.Seed where it < 32

test "no request, however odd, breaks a rule or causes a panic" (seed: Seed) {
  set_time_limit(5m)
  request_search.run(play_with_jobs, seed, set_up, except: never_saving, requests: 3000)
}

// These are sent too, but joining takes an invitation, and a password takes a code from a mail.
const never_saving: [Str] = ["POST /_calls/account/join", "POST /_calls/reset/set_password"]

// A request is replayed with the job numbers and the values that it had here, and is refused if
// those are stale. So this undoes what it does, and each of its writes then works a second time.
fn set_up(name: Str) -> Customer {
  (lead, user) = (signed_in("admin"), joined(name))
  next = lead.send(Server.queue.list())[0].number
  lead.send(Server.bench.start(next))
  lead.send(Server.bench.finish(next))

  part = PartDetails { name: "Part {name}", hours: 8 }
  part_id = lead.send(Server.parts.add(part))
  (leads_job, users_job) = (order(lead, part.name, 1), order(user, part.name, 1))
  agree(lead, ask(user, users_job, ahead_of: leads_job))
  agree(user, ask(lead, leads_job, ahead_of: users_job))
  user.send(Server.answers.withdraw(ask(user, users_job, ahead_of: leads_job)))
  lead.send(
    Server.answers.withhold_consent(ask(user, users_job, ahead_of: leads_job), "Not this time.")
  )

  for day in [2, 1] { set_need_by(user, users_job, day) }
  there_and_back(
    part,
    PartDetails { ..part, hours: 16 },
    change => _ = lead.send(Server.parts.change(part_id, change)),
  )
  there_and_back<HoursLeft>(
    8,
    16,
    change => _ = lead.send(Server.bench.estimate(users_job, change)),
  )
  block(lead, users_job, 8)
  lift(lead, users_job)
  there_and_back<Text?>(
    "UTC",
    "Asia/Tokyo",
    change => _ = lead.send(Server.capacity.set_zone(change)),
  )
  _ = lead.send(closing(march(2), march(2)))
  lead.send(Server.capacity.reset_days(march(2), march(2)))
  manage_people(lead, "guest-{name}")
  Customer { people: [user], staff: [lead] }
}

fn there_and_back<T: Copy + Owned>(was: T, other: T, send: fn(Edit<T>) fails CallError) {
  send(Edit.of(was, other))
  send(Edit.of(other, was))
}

fn manage_people(admin: TestClient, guest: Str) {
  admin.send(Server.people.invite(guest, "{guest}@example.com", :designer))
  admin.send(Server.people.withdraw(id_of(admin, guest)))
  admin.send(Server.people.invite(guest, "{guest}@example.com", :designer))
  admin.send(Server.people.set_role(id_of(admin, guest), :lead))
}
