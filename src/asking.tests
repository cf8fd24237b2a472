import server/scenarios { anonymous }
import ./bench
import ./main { play }
import ./shop { Shop, ask, finishes, numbers, open_shop, order, proposal, set_need_by }

with scenarios

test "a move that makes nobody late happens at once" {
  play(() => {
    Shop { ann, bo, cy, .. } = open_shop()
    _ = (order(ann, "Grille", 1), order(bo, "Grille", 3), order(cy, "Grille", 2))
    _ = ask(cy, 3, ahead_of: 2, reason: "")
    expect numbers(cy) == [1, 3, 2] and finishes(cy) == [1, 2, 3]
  })
}

test "a move that only makes the asker's own part late happens at once" {
  play(() => {
    Shop { ann, .. } = open_shop()
    _ = (order(ann, "Grille", 1), order(ann, "Grille", 1))
    _ = ask(ann, 2, ahead_of: 1)
    expect numbers(ann) == [2, 1]
  })
}

test "a move that would make a colleague late waits, and needs a reason" {
  play(() => {
    Shop { ann, bo, .. } = open_shop()
    _ = (order(ann, "Grille", 1), order(bo, "Grille", 1))
    expect ask(bo, 2, ahead_of: 1, reason: " ") fails e and e.message.contains("why it can't wait")
    _ = ask(bo, 2, ahead_of: 1)
    expect numbers(bo) == [1, 2]
    expect ask(bo, 2, ahead_of: 1) fails e and e.message.contains("already asked")
  })
}

test "a waiting request goes through once it would no longer make anyone late" {
  play(() => {
    Shop { ann, bo, .. } = open_shop()
    _ = (order(ann, "Grille", 1), order(bo, "Grille", 1))
    _ = ask(bo, 2, ahead_of: 1)
    set_need_by(ann, 1, 2)
    expect numbers(bo) == [2, 1]
  })
}

test "nothing goes ahead of a started job, even from a screen that's out of date" {
  play(() => {
    Shop { lead, ann, bo, .. } = open_shop()
    _ = (order(ann, "Grille", 31), order(ann, "Grille", 31), order(bo, "Grille", 1))
    to_front = proposal(bo, 3, ahead_of: 1)
    lead.send(Server.bench.start(1))
    expect bo.send(Server.asking.ask(Seen.of(to_front), "Rush")) fails e
      and e.message == "That job has been started, so nothing can go ahead of it."
    expect bo.send(Server.asking.plan(3)).places.map(place => place.passed.number) == [2]
  })
}

test "a request that was made on dates that have since changed is refused" {
  play(() => {
    Shop { ann, bo, .. } = open_shop()
    _ = (order(ann, "Grille", 9), order(bo, "Grille", 1))
    harmless = proposal(bo, 2, ahead_of: 1)
    set_need_by(ann, 1, 1)
    expect bo.send(Server.asking.ask(Seen.of(harmless), "Rush")) fails e
      and e.message.contains("The queue has changed")
    expect numbers(bo) == [1, 2]
  })
}

test "only its owner asks for a job to move, and only upward" {
  play(() => {
    Shop { lead, ann, bo, .. } = open_shop()
    _ = (order(ann, "Grille", 9), order(bo, "Grille", 9), order(ann, "Grille", 9))
    upward = proposal(bo, 2, ahead_of: 1)
    for other in [ann, lead] {
      expect other.send(Server.asking.ask(Seen.of(upward), "Rush")) fails e
        and e.message == "That isn't your order."
    }

    expect anonymous().send(Server.asking.ask(Seen.of(upward), "Rush")) fails e
      and e.kind is :signed_out
    for ahead_of in [2, 3] {
      expect bo.send(Server.asking.ask(Seen.of(Proposal { ..upward, ahead_of }), "Rush")) fails e
        and e.message == "That job isn't ahead of yours."
    }
  })
}
