// A made-up credit union, in which people and jobs do things at random. It writes the logs, and it
// knows who could really type into each shell. It shares no code with the program.
import random

const hosts = ["gate", "app", "db"]

// How keystrokes reach a shell. A number is the position of another shell.
type Feed = owner(Text) | switched_from(Size) | hop(Size, route: Text) | terminal(List<Size>)

data Shell { host: Size, id: Int, feed: Feed, is_open: Bool = true }

// Someone who signed in to the shared account with its password.
pub const stranger = "stranger"

// Stands for a way in that had nobody at the other end.
pub const nobody = "nobody"

// What a world does besides the usual.
pub data Habits {
  is_untidy: Bool = false,  // A client may hang up with no detach, and a host may crash.
  attaches_twice: Bool = false,  // A client may open a terminal that it already has open.
  detaches_late: Bool = false,  // A detach that an end causes is logged at the close of its minute.
}

pub type World {
  rng: random.Rng,
  steps_per_minute: Int,
  habits: Habits,
  step_count: Int = 0,
  shells: List<Shell> = [],
  late_line_count: Size = 0,  // how many lines at the log's end are such detaches
  pub readonly log: List<Text> = [],
  pub readonly drivers: List<Set<Text>> = [],     // for each action, who could have run it
  attach_lines: Map<(Size, Size), Size> = Map(),  // by client and terminal
  pub readonly lone_attaches: Set<Size> = Set(),  // the lines of those with no logged detach
}

pub fn World.after(
  seed: u64,
  steps: Int,
  steps_per_minute: Int,
  habits: Habits = Habits {},
) -> World {
  var world = World { rng: random.new(seed), steps_per_minute, habits }
  for _ in 0..steps { world.step() }

  world.step_count += steps_per_minute
  for index in 0..world.shells.size { world.close(index, hangs_up: false) }
  world
}

// The logs just stop, with whatever is running left open. After each busy minute comes a quiet one,
// in which nothing changes and each terminal runs a command.
pub fn World.in_bursts(seed: u64, bursts: Int, steps_per_minute: Int, habits: Habits) -> World {
  var world = World { rng: random.new(seed), steps_per_minute, habits }
  for _ in 0..bursts {
    for _ in 0..steps_per_minute - 1 { world.step() }

    world.step_count += 1
    world.act_in_each_terminal()
    world.step_count += steps_per_minute
  }

  world
}

fn World.step(edit self) {
  @step_count += 1
  host = @rng.below(hosts.size)
  open = @open_where(_ => true)
  if open.size < 2 { return @arrive(host) }

  // Favoring the newest shell makes long chains.
  chosen = open[if @rng.below(3) == 0 { open.size - 1 } else { @rng.below(open.size) }]
  here = @shells[chosen].host
  match @rng.below(24) {
    0 | 1 => @arrive(host)
    2..=4 => @hop(chosen, host)
    5 => @open(here, :switched_from(chosen), "switch parent={@shells[chosen].id} account=admin")
    6..=13 => @toggle_attachment(chosen)
    14..=16 => @close(chosen, hangs_up: @rng.below(4) > 0)
    17..=19 => @act(chosen)
    20 if @rng.below(4) == 0 => @open(here, :terminal([]), "terminal")
    21 if @habits.is_untidy and @rng.below(4) == 0 => @crash(host)
    else => @act_in_each_terminal()
  }
}

fn World.act_in_each_terminal(edit self) {
  for terminal in @open_where(shell => shell.feed is :terminal(_)) { @act(terminal) }
}

fn World.act(edit self, index: Size) {
  @write(@shells[index].host, "action session={@shells[index].id} account=admin command=x")
  @drivers.push(@drivers_of(index))
}

fn World.open_where(self, is_wanted: fn(Shell) -> Bool) -> List<Size> {
  var found = List<Size>()
  for index, shell in @shells {
    if shell.is_open and is_wanted(shell) { found.push(index) }
  }

  found
}

fn World.write(edit self, host: Size, record: Str) {
  minute = "{@step_count / @steps_per_minute}"
  if @log.last() is some(last) and last.cut(' ').0 != minute { @late_line_count = 0 }
  @log.insert(@log.size - @late_line_count, "{minute} {hosts[host]} {record}")
}

// Ids and ports are reused as soon as they're free.
fn World.open(edit self, host: Size, take feed: Feed, record: Str) {
  var id = 0
  while @shells.any(shell => shell.is_open and shell.host == host and shell.id == id) { id += 1 }
  @shells.push(Shell { host, id, feed })
  @write(host, "{record} session={id}")
}

// Ann and Cy have fixed addresses, from which the shared password is enough to know them.
fn World.arrive(edit self, host: Size) {
  to = "to=10.0.0.{host + 1}:22"
  outside = "from=192.0.2.1:5000 {to}"
  match @rng.below(8) {
    0 => @open(host, :owner("Ann"), "login account=ann {outside}")
    1 => @open(host, :owner("Ann"), "login account=admin from=198.51.100.1:5000 {to}")
    2 | 3 => @open(host, :owner("Bob"), "login account=admin key=key-bob {outside}")
    4 => @open(host, :owner("Cy"), "console account=cy")
    5 => @open(host, :owner("Cy"), "login account=root from=[::ffff:198.51.100.3]:6000 {to}")
    6 => @open(host, :owner("job:backup"), "scheduled job=backup")
    else => @open(host, :owner(stranger), "login account=admin {outside}")
  }
}

fn World.hop(edit self, from: Size, host: Size) {
  here = @shells[from].host
  for port in 4000..65536 {
    route = if here == host {
      "from=127.0.0.1:{port} to=127.0.0.1:22"
    } else {
      "from=10.0.0.{here + 1}:{port} to=10.0.0.{host + 1}:22"
    }

    users =
      @open_where(shell => shell.host == host and shell.feed is :hop(_, used) and used == route)
    if not users.is_empty() { continue }

    @write(here, "connect session={@shells[from].id} {route}")
    account = ["admin", "ann"][@rng.below(2)]
    return @open(host, :hop(from, route), "login account={account} {route}")
  }
}

fn World.toggle_attachment(edit self, client: Size) {
  here = @shells[client].host
  terminals = @open_where(shell => shell.host == here and shell.feed is :terminal(_))
  if terminals.is_empty() { return @open(here, :terminal([]), "terminal") }

  terminal = terminals[@rng.below(terminals.size)]
  attaches =
    not @clients_of(terminal).has(client) or (@habits.attaches_twice and @rng.below(2) == 0)
  @set_attached(client, terminal, attaches, is_logged: true)
}

fn World.clients_of(self, index: Size) -> List<Size> {
  if @shells[index].feed is :terminal(clients) { clients } else { [] }
}

fn World.set_attached(edit self, client: Size, terminal: Size, is_attached: Bool, is_logged: Bool) {
  var clients = @clients_of(terminal)
  if is_attached {
    clients.push(client)
  } else {
    _ = clients.remove(clients.find(client) else panic("only a client can detach"))
  }

  @shells[terminal].feed = :terminal(clients)

  if is_attached { @attach_lines[(client, terminal)] = @log.size }
  if not is_logged { return @lone_attaches.add(@attach_lines[(client, terminal)]) }

  kind = if is_attached { "attach" } else { "detach" }
  @write(
    @shells[client].host,
    "{kind} session={@shells[client].id} terminal={@shells[terminal].id}",
  )
}

// Unless it hangs up, whatever the shell opened is left running.
fn World.close(edit self, index: Size, hangs_up: Bool) {
  if not @shells[index].is_open { return }
  @shut(index, logs_detaches: not @habits.is_untidy or @rng.below(2) == 0)
  @write(@shells[index].host, "end session={@shells[index].id}")
  if @shells[index].feed is :hop(from, route) { @write(@shells[from].host, "disconnect {route}") }

  if not hangs_up { return }
  children =
    @open_where(shell => shell.feed is :switched_from(from) | :hop(from, _) and from == index)
  for child in children { @close(child, hangs_up) }
}

fn World.shut(edit self, index: Size, logs_detaches: Bool) {
  line_count = @log.size
  for client in @clients_of(index) { @set_attached(client, index, false, logs_detaches) }
  for other in 0..@shells.size {
    while @clients_of(other).has(index) { @set_attached(index, other, false, logs_detaches) }
  }

  if @habits.detaches_late { @late_line_count += @log.size - line_count }
  @shells[index].is_open = false
}

// The host logs no ends, and takes a minute to come back. The other hosts see their hops close.
fn World.crash(edit self, host: Size) {
  @step_count += @steps_per_minute
  for index in @open_where(shell => shell.host == host) {
    @shut(index, logs_detaches: false)
    if @shells[index].feed is :hop(from, route) and @shells[from].host != host {
      @write(@shells[from].host, "disconnect {route}")
    }
  }

  for index in @open_where(shell => shell.feed is :hop(from, _) and @shells[from].host == host) {
    @close(index, hangs_up: true)
  }

  @write(host, "boot")
  @step_count += @steps_per_minute
}

// The shell, and all those that keystrokes could reach it from.
fn World.feeders_of(self, index: Size) -> List<Size> {
  var reached: List<Size> = [index], next = 0
  while next < reached.size {
    shell = @shells[reached[next]]
    next += 1
    if not shell.is_open { continue }
    match shell.feed {
      :owner(_) => {}
      :switched_from(from) | :hop(from, _) => reached.push_unique(from)
      :terminal(clients) => for client in clients { reached.push_unique(client) }
    }
  }

  reached
}

fn World.owner_of(self, index: Size) -> Text? {
  if @shells[index].is_open and @shells[index].feed is :owner(name) { name } else { none }
}

fn World.drivers_of(self, index: Size) -> Set<Text> {
  feeders = @feeders_of(index)
  var found = Set.of(feeders.filter_map(feeder => @owner_of(feeder)))
  if feeders.any(feeder => @feeders_of(feeder).all(behind => @owner_of(behind) is none)) {
    found.add(nobody)
  }

  found
}
