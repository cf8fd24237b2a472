import random
import sim
import test_tabs { css }
import server/scenarios { wait }
import ./main { march, play }
import ./queue
import ./shop {
  Shop, ask, cancel, closing, estimate, finishes, numbers, open_shop, order, set_daily_hours,
  set_hours_on, summary,
}

with scenarios

test "the lead starts the next job, and marks it done" with test_tabs {
  play(() => {
    Shop { lead, ann, bo, .. } = open_shop()
    _ = (order(ann, "Grille", 3), order(bo, "Housing", 3))
    tab = lead.open_tab("/")
    expect not tab.is_visible("Start job 2") and not tab.is_visible("Job 1 is done")
    tab.click("Start job 1")
    tab.click("Start it")
    expect tab.texts(css(".job small")) == ["Job 1 · ann · started, 8 h left", "Job 2 · bo · 16 h"]
    tab.click("Job 1 is done")
    tab.click("Mark done")
    expect tab.texts(css(".job-title")) == ["Housing"]
    expect not ann.open_tab("/").is_visible("Start job 2")
  })
}

test "only the lead starts and finishes jobs, in order, and once" {
  play(() => {
    Shop { lead, ann, bo, .. } = open_shop()
    _ = (order(ann, "Grille", 3), order(bo, "Housing", 3))
    expect ann.send(Server.bench.start(1)) fails e
      and e.message == "Only the shop lead can do that."
    expect lead.send(Server.bench.start(2)) fails e and e.message.contains("isn't next")
    expect lead.send(Server.bench.finish(2)) fails e and e.message.contains("hasn't been started")
    expect lead.send(Server.bench.start(3)) fails e and e.kind is :not_found

    lead.send(Server.bench.start(1))
    expect lead.send(Server.bench.start(1)) fails e and e.message.contains("already been started")
    expect ann.send(Server.bench.finish(1)) fails e and e.kind is :forbidden

    // With two benches, the second job may be done first.
    lead.send(Server.bench.start(2))
    lead.send(Server.bench.finish(2))
    expect lead.send(Server.bench.finish(2)) fails e and e.message == "That job is already done."
    expect numbers(ann) == [1]
  })
}

test "dates hold while a started job is on schedule, and slip once it overruns" {
  play(() => {
    Shop { lead, ann, bo, .. } = open_shop()
    _ = (order(ann, "Grille", 9, quantity: 3), order(bo, "Grille", 9))
    lead.send(Server.bench.start(1))
    for left in [16, 8, 0] {
      expect finishes(ann) == [3, 4]
      wait(24h)
      expect ann.send(Server.queue.list())[0].hours_left.units == left * 100
    }

    wait(24h)
    expect finishes(ann) == [5, 5]
  })
}

test "dates slip while nothing is started, and idle days aren't credited later" {
  play(() => {
    Shop { lead, ann, .. } = open_shop()
    _ = order(ann, "Housing", 9)
    wait(48h)
    expect finishes(ann) == [4]
    lead.send(Server.bench.start(1))
    expect finishes(ann) == [4]
  })
}

test "a job that's done has used its share of today" {
  play(() => {
    Shop { lead, ann, bo, .. } = open_shop()
    _ = (order(ann, "Bracket", 9), order(bo, "Grille", 9))
    lead.send(Server.bench.start(1))
    lead.send(Server.bench.finish(1))
    lead.send(Server.bench.start(2))
    expect finishes(ann) == [2]
    wait(24h)
    expect ann.send(Server.queue.list())[0].hours_left == 4
  })
}

test "the hours that went into a job that's done out of turn aren't counted for another too" {
  play(() => {
    Shop { lead, ann, bo, cy } = open_shop()
    _ = (order(ann, "Grille", 31, quantity: 5), order(ann, "Grille", 31, quantity: 5))
    _ = (order(bo, "Grille", 15), order(cy, "Grille", 15))
    for number in [1, 2] { lead.send(Server.bench.start(number)) }
    id = ask(cy, 4, ahead_of: 3)

    // The shop spends the week on job 2, so all of job 1 is left for the next.
    wait(96h)
    expect finishes(ann) == [5, 12, 15, 16]
    lead.send(Server.bench.finish(2))
    expect finishes(ann) == [12, 15, 16] and summary(cy, id).waiting_for == ["bo"]
  })
}

test "the lead's own figure for a started job stands when another is done out of turn" {
  play(() => {
    Shop { lead, ann, .. } = open_shop()
    for _ in 0..2 {
      lead.send(Server.bench.start(order(ann, "Grille", 31, quantity: 5)))
    }

    wait(48h)
    estimate(lead, 1, 30)
    wait(24h)
    expect ann.send(Server.queue.list())[0].hours_left == 22
    lead.send(Server.bench.finish(2))
    expect ann.send(Server.queue.list())[0].hours_left == 30
  })
}

// Ann's 32 hours are started on Monday the 1st, and Bo's 32 are waiting.
fn anns_job_is_started() -> Shop {
  shop = open_shop()
  _ = (order(shop.ann, "Grille", 5, quantity: 4), order(shop.bo, "Housing", 31, quantity: 2))
  shop.lead.send(Server.bench.start(1))
  shop
}

test "a job that's done on the day it's started takes no hours from the one ahead" {
  play(() => {
    Shop { lead, ann, .. } = anns_job_is_started()
    wait(72h)
    lead.send(Server.bench.start(2))
    wait(4h)
    lead.send(Server.bench.finish(2))
    anns = ann.send(Server.queue.list())[0]
    expect (anns.hours_left, anns.finish, anns.days_late) == (8, march(5), 0)
  })
}

test "a job goes back at most to what it had when the done one was started, or was given since" {
  play(() => {
    (started_on, given, left, finish): (Int, HoursLeft?, Hours, Int) =
      each((3, none, 16, 8), (3, some(24), 24, 9), (1, none, 32, 10))
    Shop { lead, ann, .. } = anns_job_is_started()
    wait(24h * (started_on - 1))
    lead.send(Server.bench.start(2))
    if given is some(hours) { estimate(lead, 1, hours) }
    wait(24h * (4 - started_on))
    lead.send(Server.bench.finish(2))
    expect ann.send(Server.queue.list())[0].hours_left == left and finishes(ann) == [finish]
  })
}

test "a job that an earlier Done has put back goes no further, unless the lead gives it new hours" {
  play(() => {
    Shop { lead, ann, cy, .. } = anns_job_is_started()
    lead.send(Server.bench.start(2))
    wait(48h)
    lead.send(Server.bench.start(order(cy, "Housing", 31, quantity: 2)))
    lead.send(Server.bench.finish(2))
    expect ann.send(Server.queue.list())[0].hours_left == 32

    // It had 16 left when job 3 was started.
    is_given_hours = each(false, true)
    if is_given_hours { estimate(lead, 1, 32) }
    wait(48h)
    lead.send(Server.bench.finish(3))
    expect ann.send(Server.queue.list())[0].hours_left == if is_given_hours { 32 } else { 24 }
  })
}

test "a started job gets none of the hours that went to one that's cancelled" {
  play(() => {
    Shop { lead, ann, bo, .. } = open_shop()
    _ = (order(ann, "Grille", 31, quantity: 4), order(bo, "Housing", 31))
    for number in [1, 2] { lead.send(Server.bench.start(number)) }
    wait(48h)
    expect finishes(bo) == [4, 8]
    cancel(lead, 1)
    expect bo.send(Server.queue.list())[0].hours_left == 16 and finishes(bo) == [4]
    wait(24h)
    expect bo.send(Server.queue.list())[0].hours_left == 8 and finishes(bo) == [4]
  })
}

test "overtime that's added after a job is done is all free" {
  play(() => {
    Shop { lead, ann, bo, .. } = open_shop()
    _ = (order(ann, "Housing", 31), order(bo, "Grille", 31))
    lead.send(Server.bench.start(1))
    lead.send(Server.bench.finish(1))
    expect finishes(bo) == [2]
    set_hours_on(lead, 1, 16)
    expect finishes(bo) == [1]
  })
}

test "a holiday that has passed isn't counted as work" {
  play(() => {
    Shop { lead, ann, .. } = open_shop()
    _ = (order(ann, "Housing", 9, quantity: 2), order(ann, "Grille", 9))
    _ = lead.send(closing(march(2), march(2)))
    lead.send(Server.bench.start(1))
    wait(72h)
    expect ann.send(Server.queue.list())[0].hours_left == 16
    lead.send(Server.bench.start(2))
    expect ann.send(Server.queue.list())[0].hours_left == 16
  })
}

test "new capacity doesn't change what was done on earlier days" {
  play(() => {
    Shop { lead, ann, .. } = open_shop()
    _ = order(ann, "Housing", 9, quantity: 2)
    lead.send(Server.bench.start(1))
    wait(48h)
    set_daily_hours(lead, 4)
    expect ann.send(Server.queue.list())[0].hours_left == 16 and finishes(ann) == [8]
  })
}

type Load = Int where 1 <= it <= 6  // in brackets, of 4 hours each
type Loads = List<Load> where it.size <= 4

// This knows nothing of how the server counts progress, only what a real shop can get through.
test "if every estimate is right, a waiting job's date holds whichever started jobs are worked on" (
  loads: Loads,
  seed: sim.Seed,
) {
  set_time_limit(120s)
  play(() => {
    Shop { lead, ann, bo, .. } = open_shop()
    var rng = random.new(seed), left = Map<Int, Int>()
    for load in loads + [3, 5] { left[order(ann, "Bracket", 31, quantity: load)] = load }
    for number, _ in left { lead.send(Server.bench.start(number)) }
    _ = order(bo, "Grille", 31)
    promised = finishes(bo).last()

    for half_day in 0..60 {
      if left.size == 0 { break }
      if half_day > 0 and half_day % 2 == 0 { wait(24h) }
      if half_day % 14 >= 10 { continue }  // the weekend
      number = left.keys()[rng.below(left.size)]
      left[number] -= 1
      if left[number] == 0 {
        _ = left.swap_remove(number)
        lead.send(Server.bench.finish(number))
      }

      expect finishes(bo).last() == promised
    }

    expect left.size == 0
  })
}
