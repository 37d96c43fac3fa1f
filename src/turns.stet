// A study can take seconds, and all that are running share the processors. So each member's are
// made one at a time, and however many one member asks for, they leave room for everyone else's.
//
// This doesn't use server/slots, since a write that holds one of those is stopped after 10 s of
// computing, and holds up a shutdown.
import error
import tasks
import server/http { Request, SignedIn }
import ./state { database, State }

// This leaves a study 10 s of the 30 that a request has.
const max_wait = 20s

// Waits for the caller's turn, and then gives `work` the state and the time.
pub fn read<T: Copy + Owned>(
  request: Request,
  caller: SignedIn<Text>,
  work: pure fn(State, Moment) -> T fails error.Error,
) -> T {
  in_turn(caller.id, () => {
    // Otherwise a shutdown would wait for each study in the line to start, and be stopped.
    if http.is_draining() { fail error.unavailable("the server is stopping") }

    now = Clock.now()
    database.read(request, state => work(state, now))
  })
}

fn in_turn<T: Owned>(member: Str, work: fn() -> T fails error.Error) -> T {
  ticket = Ticket { member, number: Random.below(Int.max_value()) }
  if not turn_ended(member).wait_until(max_wait, () => Turns.begin(member, ticket.number)) {
    fail error.new(429, "Your other studies are still being made.", code: "too_many_studies")
  }

  work()
}

// Dropping this ends its turn, if it got one, however the request ends.
unique type Ticket { member: Text, number: Int } cleanup Turns.end(member, number)

type Holders { tickets: Map<Text, Int> = Map() }  // by member

pub locked port Turns = Holders { begin, end }
default Turns = Holders {}

// Returns whether it's this ticket's turn.
fn Holders.begin(edit self, member: Str, number: Int) -> Bool {
  @tickets.get_or_insert(member, number) == number
}

fn Holders.end(edit self, member: Str, number: Int) {
  if @tickets.get(member) != number { return }
  _ = @tickets.swap_remove(member)
  turn_ended(member).wake_all()
}

const any_turn_ended = tasks.Notify.new()

fn turn_ended(member: Str) -> tasks.Notify { any_turn_ended.derive_from_text(member) }
