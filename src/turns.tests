// Starting jobs while one is blocked.
import tasks
import server/scenarios { TestClient, wait }
import ./bench
import ./jobs
import ./main { march, play }
import ./queue
import ./shop {
  Shop, ask, block, block_change, finishes, idle_shop, lift, numbers, open_shop, order, set_zone,
  stuck_grille, stuck_housing, summary,
}

with scenarios

// The jobs that the lead is offered a Start for.
fn startable(lead: TestClient) -> List<Int> {
  lead.send(Server.queue.list()).filter(job => job.may_start).map(job => job.number)
}

test "only the job whose stretch comes first is started, and it goes to the front" {
  play(() => {
    Shop { lead, .. } = stuck_housing()
    expect startable(lead) == [2]
    expect lead.send(Server.bench.start(1)) fails e and e.message.contains("is blocked")
    expect lead.send(Server.bench.start(3)) fails e and e.message.contains("isn't next")
    lead.send(Server.bench.start(2))
    expect numbers(lead) == [2, 1, 3, 4] and finishes(lead) == [1, 9, 2, 3]

    lift(lead, 1)
    expect numbers(lead) == [2, 1, 3, 4] and finishes(lead) == [1, 3, 4, 5]
    expect startable(lead) == [1]
  })
}

test "a started job goes behind those that were started before it" {
  play(() => {
    Shop { lead, .. } = stuck_housing()
    for number in [2, 3, 4] { lead.send(Server.bench.start(number)) }
    expect numbers(lead) == [2, 3, 4, 1] and finishes(lead) == [1, 2, 3, 9]
    expect startable(lead).is_empty()
  })
}

test "the last job is started first if it's the only one that fits the wait" {
  play(() => {
    Shop { lead, .. } = stuck_grille()
    expect lead.send(Server.bench.start(2)) fails e and e.message.contains("isn't next")
    lead.send(Server.bench.start(4))
    expect numbers(lead) == [4, 1, 2, 3] and finishes(lead) == [1, 2, 4, 8]
  })
}

test "nothing is started while the next job is blocked, until another passes it" {
  play(() => {
    Shop { lead, bo, .. } = idle_shop()
    expect finishes(bo) == [2, 4] and startable(lead).is_empty()
    for number in [1, 2] {
      expect lead.send(Server.bench.start(number)) fails e and e.kind is :forbidden
    }

    _ = ask(bo, 2, ahead_of: 1, reason: "")
    expect numbers(bo) == [2, 1] and finishes(bo) == [2, 3]
    lead.send(Server.bench.start(2))
  })
}

test "if a start races with a block, the job is either started or blocked, and never both" {
  play(() => {
    Shop { lead, ann, .. } = open_shop()
    blocking = block_change(lead, order(ann, "Grille", 9), march(8))
    statuses = simulate(only: [], () => tasks.map_index(2, i => {
      if i == 0 {
        lead.post_call(blocking).status()
      } else {
        lead.post_call(Server.bench.start(1)).status()
      }
    }))

    job = ann.send(Server.queue.list())[0]
    outcome = (statuses, job.is_started, job.blocked_until)
    expect outcome == ([200, 403], false, some(march(8))) or outcome == ([403, 200], true, none)
  })
}

test "a block ends by itself when its day begins in the shop's zone" {
  play(() => {
    // A scene begins at 09:00 in UTC.
    (zone, until_midnight) = each(("UTC", 15h), ("Asia/Tokyo", 6h), ("America/Los_Angeles", 23h))
    Shop { lead, .. } = idle_shop()
    set_zone(lead, zone)
    wait(until_midnight - 1m)
    expect lead.send(Server.bench.start(1)) fails e and e.message.contains("is blocked")

    wait(2m)
    expect lead.send(Server.jobs.show(1)).block is none and finishes(lead) == [2, 4]
    lead.send(Server.bench.start(1))
    expect finishes(lead) == [2, 4]
  })
}

test "a slip in the time zone doesn't release a job for good, or block one that's started" {
  play(() => {
    Shop { lead, .. } = idle_shop()
    block(lead, 2, 2)
    wait(7h)
    set_zone(lead, "Asia/Tokyo")
    lead.send(Server.bench.start(1))
    set_zone(lead, "UTC")
    expect lead.send(Server.jobs.show(1)).block is none and finishes(lead) == [2, 4]
    expect lead.send(Server.bench.start(2)) fails e and e.message.contains("is blocked")
  })
}

test "starting a job whose block has run out lets a request through, and doesn't hold it" {
  play(() => {
    Shop { lead, ann, bo, cy } = open_shop()
    _ = (order(ann, "Grille", 2), order(bo, "Grille", 31), order(cy, "Grille", 2))
    block(lead, 1, 2)
    wait(24h)
    _ = ask(cy, 3, ahead_of: 1)
    lead.send(Server.bench.start(1))
    expect numbers(cy) == [1, 3, 2]
  })
}

test "a start from the back of the queue can let a request through in the same change" {
  play(() => {
    Shop { lead, ann, bo, cy } = open_shop()
    _ = (order(ann, "Grille", 31), order(bo, "Housing", 31), order(cy, "Grille", 1))
    block(lead, 1, 2)
    id = ask(bo, 2, ahead_of: 1)
    expect summary(bo, id).waiting_for == ["cy"]
    lead.send(Server.bench.start(3))
    expect numbers(bo) == [3, 2, 1] and finishes(bo) == [1, 3, 4]
  })
}

test "a request ends if its own job is started" {
  play(() => {
    Shop { lead, ann, bo, .. } = open_shop()
    _ = (order(ann, "Grille", 1), order(ann, "Grille", 2), order(bo, "Grille", 1))
    id = ask(bo, 3, ahead_of: 1)
    for number in [1, 2] { block(lead, number, 8) }
    lead.send(Server.bench.start(3))
    expect numbers(bo) == [3, 1, 2] and summary(bo, id).outcome is :overtaken
  })
}
