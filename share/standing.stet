// Where someone stands with a request. `access.standing` works it out, and both the server's
// refusals and the screens go by it.
pub type Standing =
  // The asker
  | asking      // is waiting for colleagues
  | held        // has to say yes, as new figures have left nobody else to ask
  | costs_more  // has to say yes, as the move would now cost their other parts more

  // Anyone else
  | asked              // has to answer
  | agreed             // has a yes saved, and the move would hurt them
  | agreed_but_unhurt  // has a yes saved, which would count if the move came to hurt them again
  | unaffected

  // Everyone, once it's no longer open
  | ended

pub fn Standing.needs_answer(self) -> Bool { self is :held | :costs_more | :asked }
