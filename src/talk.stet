// Handles one connection: it signs the client in, and then answers the commands of its role.
import error
import net
import tasks
import server/config
import server/listener
import ./agent
import ./archive
import ./callers
import ./engineer
import ./names { Site }
import ./presence { Presence }
import ./rejection { Rejection }
import ./state { database }
import ./uptime { Uptime }

const max_line_size = 4_096  // The longest route fits in this.

pub const options: listener.Options = listener.Options {
  idle_timeout: 2m,
  request_read_timeout: 30s,
  shutdown_timeout: 4s,
  files_per_connection: 0,
}

type Respond = fn([Str]) -> Text fails Rejection | error.Error

pub fn handle_connection(edit connection: listener.Connection, tokens: config.Tokens) {
  // A client only reaches the commands of the role that it signed in with.
  claim before engineer.respond(_) {
    last callers.sign_in returned client and client.role is :engineer
  }

  claim before archive.respond(_) {
    last callers.sign_in returned client and client.role is :archive
  }

  claim before agent.respond(_, _) {
    last callers.sign_in returned client and client.role is :agent
  }

  // An agent's session is for the site that it signed in as.
  claim before Presence.join(site) { last callers.sign_in returned client and site == client.name }

  connection.mark_idle()
  hello = connection.read_line(max_line_size).utf8_lossy()
  caller = callers.sign_in(connection.socket, hello, tokens) catch reason {
    return connection.send("ERR {reason.name}\n")
  }

  connection.send("OK {caller.role.name} {caller.name}\n")
  match caller.role {
    :engineer => answer_all(edit connection, words => engineer.respond(words))
    :agent => serve_agent(edit connection, caller.name)
    :archive => answer_all(edit connection, words => archive.respond(words))
  }
}

fn answer_all(edit connection: listener.Connection, respond: Respond) {
  loop {
    connection.mark_idle()  // A shutdown doesn't wait for a connection that is between requests.
    line = connection.read_line(max_line_size)
    if not answer(edit connection, line, respond) { return }
  }
}

// An agent is also sent its slots, in between the replies.
fn serve_agent(edit connection: listener.Connection, site: Site) {
  session = Presence.join(site)
  var last_sent = ""
  loop {
    if not Presence.is_current(site, session.id) { return connection.send("BYE replaced\n") }
    if agent.new_assignment(site, last_sent) is some(assignment) {
      connection.send(assignment)
      connection.flush()  // It mustn't be held back behind commands that wait for the disk.
      last_sent = assignment
    }

    connection.mark_idle()
    line = connection.read_line_or(max_line_size, presence.news, () => {
      not Presence.is_current(site, session.id) or agent.new_assignment(site, last_sent) is not none
    }) else continue

    session.note_line(database.state().calendar)
    if not answer(edit connection, line, words => agent.respond(session, words)) { return }
  }
}

// Sends the reply to one line, and returns whether the connection stays open.
fn answer(edit connection: listener.Connection, line: [u8], respond: Respond) -> Bool {
  text = line.utf8_lossy()
  words = text.words().list()
  reply = (if words is ["PING"] { "OK" } else { respond(words) }) catch e {
    match e {
      // The client may be speaking another protocol, so its later lines mustn't run as commands.
      Rejection(:unknown) => {
        connection.send("ERR unknown\n")
        return false
      }
      Rejection(reason) => "ERR {reason.name}"
      error.Error(failure) => {
        Log.line("can't save a change: {failure}")
        Uptime.reset(Clock.monotonic())
        "ERR down"
      }
    }
  }

  connection.send("{reply}\n")
  true
}

// The listener calls this whenever a connection ends, unless handle_connection returned normally.
pub fn send_goodbye(socket: net.Conn, reason: listener.EndReason) {
  match reason {
    :full => _ = Net.write(socket, "BYE full\n")
    :idle => _ = Net.write(socket, "BYE idle\n")
    :draining => _ = Net.write(socket, "BYE shutdown\n")
    :too_long => _ = Net.write(socket, "BYE long\n")
    :stopped(_) | :closed | :aborted => {}
  }
}
