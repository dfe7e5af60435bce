// Why a request was rejected. The client gets "ERR" and the case's name.
pub type Rejection =
  | unknown  // It isn't a command, or it has the wrong number of words.
  | bad      // An argument is malformed or out of range.
  | noroute  // No route is loaded from the first site to the second.
  | full     // The server holds as many routes as it may.
