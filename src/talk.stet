// One connection's loop: it takes the client's lines in turn, and keeps its head in step with real
// time between them.
import tasks
import server/listener { Connection, EndReason }
import ./answer { Canceled, Reply }
import ./command
import ./link { Ending, HungUp }
import ./names { Operator }
import ./simulator { Simulator }

// At a high speed, events are gathered for this long rather than sent one at a time.
const shortest_wait = 5ms

// A replaced connection hands its head over at once, unless it's stuck in a send. That gets this
// long, so that a client which is still reading has whole lines and its goodbye.
const time_to_finish_sending = 100ms

// The operator is only borrowed, since a second task watches for it to be replaced.
type Conversation { operator: read Operator, simulator: Simulator }

// A newer connection has attached to this one's head.
type Replaced {}

type Next = carry_on | close

pub fn handle_connection(edit connection: Connection) fails EndReason {
  operator = Operator()
  var conversation = Conversation { operator, simulator: Simulator(Clock.monotonic()) }
  ending: Ending = {
    tasks.cancel_when(
      () => conversation.run(edit connection),
      () => if operator.wait_until_replaced(forever) { _ = tasks.sleep(time_to_finish_sending) },
    )
    :done
  } catch failure {
    match failure {
      Replaced(_) => :replaced
      // A send that was aborted may have left half a line, which nothing can follow.
      EndReason(:aborted) => :failed(:aborted)
      EndReason(_) if operator.is_replaced() => :replaced
      EndReason(reason) => :failed(reason)
    }
  }

  operator.hand_over(take conversation.simulator)
  link.end(edit connection, ending)
}

fn Conversation.run(edit self, edit connection: Connection) {
  loop {
    line = @wait_for_line(edit connection) catch HungUp(_) {
      return @run_last_lines(edit connection)
    }

    if @take_turn(edit connection, line) is :close { return }
  }
}

// Runs the whole lines that a client sent before it hung up.
fn Conversation.run_last_lines(edit self, edit connection: Connection) {
  var last_lines = link.LastLines(connection)
  while last_lines.next() is some(line) {
    if not tasks.yield_now() { @cut_off() }
    if @take_turn(edit connection, line) is :close { return }
  }
}

// Returns none if the head's next step, more of a line or a newer connection comes before a whole
// line does.
fn Conversation.wait_for_line(edit self, edit connection: Connection) -> Text? {
  next_step_at = @simulator.next_step_at()
  connection.mark_idle()  // A shutdown doesn't wait for a connection that is between requests.

  // `read_line` would miss a step or an attach, and time half a line anew. It does any other
  // waiting, since only that lets a full server drop a client that has never spoken.
  needs_own_wait =
    next_step_at is not none or @operator.has_name() or connection.buffered_size() > 0
  if needs_own_wait and not link.has_line(connection) {
    // A slow client makes this take a while, so the clock is read after it.
    @keep_ready_for_takeover(() => link.flush(edit connection))
    wait = if next_step_at is some(due) {
      due - Clock.monotonic()
    } else {
      link.options.idle_timeout
    }

    outcome = link.wait_for_input_or(
      edit connection,
      @operator.news(),
      max(wait, shortest_wait),
      () => @operator.is_replaced(),
    )
    if outcome is :timed_out and next_step_at is none { fail EndReason.idle }
    if not link.has_line(connection) { return none }
  }

  link.read_line(edit connection)
}

// Brings the head up to date, and then answers the line if one has come.
fn Conversation.take_turn(edit self, edit connection: Connection, line: Text?) -> Next {
  // A command acts at the moment it's read, so whatever was due by then happens first.
  @simulator.sync(Clock.monotonic())
  @send_events(edit connection)

  // Nothing waits between this test and the command, so no attach can come between them.
  if @operator.is_replaced() { fail Replaced {} }
  text = line else return :carry_on
  if text.is_blank() { return :carry_on }

  reply = @run_line(edit connection, text)
  @send(edit connection, reply.lines)
  if reply.ends_connection { :close } else { :carry_on }
}

// Sends the events that the line causes, which have to come before its reply.
fn Conversation.run_line(edit self, edit connection: Connection, line: Str) -> Reply {
  request = command.parse(line) catch error { return answer.to_bad_line(error) }
  reply = answer.to_request(request, @operator, edit @simulator) catch Canceled(_) { @cut_off() }
  @send_events(edit connection)
  reply
}

fn Conversation.send_events(edit self, edit connection: Connection) {
  while @simulator.session.next_events() is some(lines) {
    @send(edit connection, lines)
    if not tasks.yield_now() or @operator.is_replaced() { @cut_off() }
  }
}

// Sends nothing to a client that has hung up, whose last commands still have to be run.
fn Conversation.send(edit self, edit connection: Connection, lines: Str) {
  @keep_ready_for_takeover(() => link.send(edit connection, lines)) catch HungUp(_) {}
}

// Only a named head can be taken over, so no other needs a stand-in while `write` is held up.
fn Conversation.keep_ready_for_takeover(edit self, write: fn() fails EndReason | HungUp) {
  if @operator.has_name() { @simulator.wait_with_stand_in(write) } else { write() }
}

// Ends the connection before its reply is complete, for an attach or a shutdown.
fn Conversation.cut_off(self) -> never {
  if @operator.is_replaced() { fail Replaced {} }
  fail EndReason.aborted
}
