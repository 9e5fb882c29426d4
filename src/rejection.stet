// Why a request was refused. The client gets "ERR" and the case's name.
pub type Rejection =
  | unknown  // It isn't a command that this party may send.
  | token    // The token is wrong.
  | busy     // There are too many of something at the moment.
