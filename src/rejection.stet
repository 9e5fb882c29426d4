import time

// Why a request was refused. The client gets "ERR" and the case's name.
pub type Rejection =
  | unknown  // It isn't a command that this party may send.
  | token    // The token is wrong.
  | busy     // There are too many of something at the moment.
  | bad      // An argument is malformed or out of range, or the lesson would be too long.
  | missing  // There's no such remote party, or this party has no such lesson that hasn't ended.
             // A lesson that's to be extended must also have begun.
  | exists   // The school already has a lesson of that name.
  | past     // The lesson would be over already.
  | empty    // The course would have no meetings.
  | far      // The lesson is more than 366 days away.
  | split    // The lesson would run into another month.
  | many     // The school has too many lessons booked in that month.
  | funds    // The school doesn't have that much free in that month.

// A month can't hold a course's meetings. The client gets the month after the reason.
pub data FullMonth { reason: Rejection, month: time.YearMonth }
