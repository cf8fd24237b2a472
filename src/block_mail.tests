import server/scenarios { Checkpoint, checkpoint }
import ./main { play }
import ./shop {
  Shop, block, checkpoint_after_mail, finishes, lift, news, open_shop, order, stuck_grille,
  stuck_housing,
}

with scenarios

// For a checkpoint from before the shop opened, when everyone's first mail is their invitation.
fn shop_news(name: Str, since: Checkpoint) -> List<Text> { news(name, since)[1..] }

test "the owner is mailed when a block is set, changed or lifted, and nobody who stays on time" {
  play(() => {
    since = checkpoint()
    Shop { lead, .. } = stuck_housing()
    for _ in 0..2 { block(lead, 1, 9, reason: "Still\nno resin") }
    expect shop_news("ann", since) == [
      "Your Housing is blocked until Mon 8 Mar 2027: “No resin”. It now finishes on Tue 9 Mar 2027.",
      "Your Housing is blocked until Tue 9 Mar 2027: “Still no resin”. It now finishes on Wed 10 Mar 2027.",
    ]

    lift(lead, 1)
    expect shop_news("ann", since)[2..]
      == ["Your Housing is no longer blocked. It now finishes on Tue 2 Mar 2027."]
    expect shop_news("bo", since).is_empty() and shop_news("cy", since).is_empty()
    mail = since.outgoing_calls("MAIL ann@example.com")[1]
    expect mail.header("subject") == "Your Housing is blocked until Mon 8 Mar 2027"
    expect mail.body.contains("https://app.example/jobs/1")
  })
}

test "someone whose late part a block makes later is mailed, but nobody of their own doing" {
  play(() => {
    since = checkpoint()
    Shop { lead, .. } = stuck_grille()
    expect shop_news("ann", since).size == 1 and shop_news("bo", since).is_empty()
    expect shop_news("cy", since) == [
      "Job 1 is blocked until Tue 2 Mar 2027, which sets you back. Your Housing (job 3) now finishes on Mon 8 Mar 2027.",
    ]

    // This makes the lead's own job 4 late, and leaves Cy's late but sooner.
    lift(lead, 1)
    block(lead, 4, 31)
    expect finishes(lead) == [1, 3, 5, 31]
    expect news("admin", since).is_empty() and shop_news("cy", since).size == 1
  })
}

test "each person gets one mail, with all the parts of theirs that a lift sets back" {
  play(() => {
    Shop { lead, ann, bo, .. } = open_shop()
    block(lead, order(ann, "Grille", 31), 15)
    _ = (order(bo, "Grille", 1), order(ann, "Grille", 2), order(bo, "Bracket", 31))
    _ = order(bo, "Bracket", 1, quantity: 3)
    since = checkpoint_after_mail()
    lift(lead, 1)
    expect news("bo", since) == [
      "Job 1 is no longer blocked, which sets you back. Your Grille (job 2) now finishes on Tue 2 Mar 2027. Your Bracket × 3 (job 5) now finishes on Fri 5 Mar 2027.",
    ]
    expect news("ann", since) == [
      "Your Grille is no longer blocked. It now finishes on Mon 1 Mar 2027. Your Grille (job 3) now finishes on Wed 3 Mar 2027.",
    ]
  })
}

test "a mail has room for the longest reason, and for a whole queue of parts" {
  play(() => {
    Shop { lead, ann, bo, .. } = open_shop()
    _ = order(ann, "Grille", 31)
    for _ in 0..299 { _ = order(bo, "Bracket", 1, quantity: 3) }
    since = checkpoint_after_mail()
    block(lead, 1, 2, reason: "é".repeat(500))
    expect news("ann", since).map(mail => mail.contains("é".repeat(500))) == [true]
    expect news("bo", since).map(mail => mail.split_text(" now finishes on ").size - 1) == [299]
  })
}
