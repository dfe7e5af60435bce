// Why a request was rejected. The client gets "ERR" and the case's name.
pub type Rejection =
  | unknown     // It isn't a command that this client may send, with the right number of words.
  | denied      // The token is wrong.
  | later       // Too many wrong tokens have come from this address.
  | bad         // An argument is malformed or out of range.
  | renamed     // The route has a link whose name RELINK has taken away.
  | noroute     // No route is loaded from the first site to the second.
  | used        // A test or a series still needs the route.
  | missing     // There's no such test or series, or no route has the link.
  | conflict    // The label or the name is taken, or the site has made another report.
  | complete    // The test is complete or abandoned, so only an archive can remove it.
  | unfinished  // The test has no result yet.
  | foreign     // The agent's site isn't one of the test's.
  | stale       // That attempt was requeued or abandoned, or never began.
  | early       // The slot hasn't started, or the report is of over a second more than has passed.
  | full        // There's no room for a route, test or series, or too many routes have the link.
  | doubt       // The clock is in doubt, so the server can't tell when a series would begin.
