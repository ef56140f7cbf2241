// Gives each reader and reviewer a turn, while others hold every lock again and again.
//
// Locks aren't taken in turn. A thread that lets go of them all can have them back before a waiting
// one has woken, and a reader needs a lock for each node that it reads. So each of these calls
// stands in a line while it uses the nodes. Those that hold every lock add up their work, and the
// one that brings it to `patience` gives way to the calls that are under way before it returns.
// Merges and prohibitions don't stand in line, since that would slow each of them down.

import ../families { Families, Nodes }

// There are many lines so that readers seldom want the same one's lock.
const line_count = 64

// The calls that hold every lock run one at a time anyway, so they can all stand in one line.
const every_lock_line = 0

// Work is counted in the documents and pairs that a call goes through, and this much takes about
// 25 ms to rebuild. With much less, each quick correction would wait out a slow reader.
const patience = 250_000

// Taking every lock counts as this much.
const locking_work = 32

// Looking at a line this often takes about as long as one unit of work.
const looks_per_work = 4

pub type Ticket = u64

// The tickets of the calls that are under way, oldest first.
type Line { next_ticket: Ticket = 0, tickets: List<Ticket> = [] }

// The work that has been done with every lock held, since a call last gave way.
type Tally { work: Int = 0 }

// Only a Collection calls these two, for Families. If a public function did, every importer would
// have to add them to their `uses` lists.
pub locked port Lines = Line { join, leave, is_first }
pub locked port Work = Tally { add }

pub fn empty_lines() -> List<Line> { List.filled_by(line_count, _ => Line {}) }

pub fn no_work() -> Tally { Tally {} }

fn Line.join(edit self, _line: Int) -> Ticket {
  ticket = @next_ticket
  @next_ticket +%= 1
  @tickets.push(ticket)
  ticket
}

fn Line.leave(edit self, _line: Int, ticket: Ticket) { @tickets.retain(other => other != ticket) }

fn Line.is_first(self, _line: Int, ticket: Ticket) -> Bool { @tickets.first() == ticket }

// Returns true, and counts afresh, if it's time to give way.
fn Tally.add(edit self, work: Size) -> Bool {
  @work += work
  if @work < patience { return false }
  @work = 0
  true
}

// A place in a line. It's given up even if its task is stopped.
pub unique type Turn { line: Int, ticket: Ticket } cleanup Families.leave_line(line, ticket)

// Any number picks a line, such as a document's.
pub fn Turn.new(line: Int) -> Turn { Turn { line, ticket: Families.join_line(line) } }

// Runs `step` with every lock held. It has to add the work that it does to its argument.
pub fn with_every_lock<T: Owned>(step: fn(edit Size) -> T) -> T {
  var work: Size = locking_work
  turn = Turn(every_lock_line)
  answer = atomic Nodes { step(edit work) }

  // The turn has to end before giving way, or this thread would wait behind its own place in line.
  _ = take turn
  if Families.add_work(work) { give_way(looks_per_work * max(work, patience)) }
  answer
}

// Goes through each line from the back. It has one place at a time, and only waits for those ahead
// of it there, so two threads never wait for each other.
//
// The looks have to be limited. A task that's stopped keeps its place until its thread is free to
// run the cleanup, and that may be this thread. A call that needs longer has still had its share of
// the time, and gets another at the next giving way.
fn give_way(max_looks: Int) {
  var looks = 0
  for line in 0..line_count {
    turn = Turn(line)
    while not Families.is_first_in_line(line, turn.ticket) {
      if looks == max_looks { return }
      looks += 1

      // Nobody in line can go on while another thread holds every lock, so that uses up no looks.
      wait_for_locks()
    }
  }
}

// Sleeps while another thread holds every lock. Reading any node does that, and every collection
// has a node 0.
internal fn wait_for_locks() {
  claim never uses Nodes except [Nodes.version]

  _ = Nodes.version(0)
}
