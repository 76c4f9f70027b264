// Reads the file that describes a utility's own site.
import cli
import ./cluster { ReplicaId, replica_named }
import ./deadlines { Deadlines, no_deadlines }
import ./links { LinkEntry, LinkState, pair_of }
import ./orders { Action, Station }
import ./simulation { ListedOrder, Span }

pub data Site {
  links: List<LinkEntry> = [],
  orders: List<ListedOrder> = [],
  deadlines: Deadlines = no_deadlines,
}

pub table Problem | reason: LogLine {
  not_utf8        | "the text isn't UTF-8"
  unknown_kind    | "expected link, order or deadline"
  link_form       | "expected link X Y DELAY [from TIME]"
  order_form      | "expected order TIME STATION start|stop [urgent]"
  deadline_form   | "expected deadline STATION TIME"
  bad_replica     | "a replica must be A, B, C or D"
  bad_station     | "a station has to be one of intake, reservoir, hilltop, harbor"
  bad_action      | "an action has to be start or stop"
  bad_delay       | "a delay has to be down, or a length of time such as 40ms"
  bad_time        | "expected a length of time, such as 250ms, 30s or 1h30m"
  link_to_itself  | "a replica can't have a link to itself"
  second_link     | "this pair already has an entry for this time"
  second_deadline | "this station already has a deadline"
  zero_deadline   | "a deadline has to be more than zero"
}

pub data WrongLine { number: Int, problem: Problem }

const blanks = ascii_set(" \t")
const byte_order_mark = "\u{feff}"

pub fn parse_site(contents: [u8]) -> Site {
  var draft = Draft {}, number = 0
  for line in (contents.strip_prefix(byte_order_mark) else contents).split('\n') {
    number += 1
    draft.add_line(line) catch problem { fail WrongLine { number, problem } }
  }

  draft.site
}

type Draft { site: Site = Site {}, link_times: Set<(Size, Duration)> = Set() }

fn Draft.add_line(edit self, line: [u8]) {
  (statement, _) = (line.strip_suffix("\r") else line).cut('#')
  text = statement.utf8() else fail Problem.not_utf8
  words = text.split_in(blanks).filter(word => not word.is_empty())
  match words {
    [] => {}
    ["link", one, other, delay] => @add_link(one, other, delay, from: "0s")
    ["link", one, other, delay, "from", from] => @add_link(one, other, delay, from)
    ["link", ..] => fail Problem.link_form
    ["order", at, station, action] => @add_order(at, station, action, is_urgent: false)
    ["order", at, station, action, "urgent"] => @add_order(at, station, action, is_urgent: true)
    ["order", ..] => fail Problem.order_form
    ["deadline", station, time] => @add_deadline(parse_station(station), parse_time(time))
    ["deadline", ..] => fail Problem.deadline_form
    else => fail Problem.unknown_kind
  }
}

fn Draft.add_link(edit self, one: Str, other: Str, delay: Str, from: Str) {
  entry = LinkEntry {
    one: parse_replica(one),
    other: parse_replica(other),
    state: parse_link_state(delay),
    from: parse_time(from),
  }

  if entry.one == entry.other { fail Problem.link_to_itself }
  if not @link_times.add((pair_of(entry.one, entry.other), entry.from)) { fail Problem.second_link }
  @site.links.push(entry)
}

fn Draft.add_order(edit self, at: Str, station: Str, action: Str, is_urgent: Bool) {
  @site.orders.push(ListedOrder {
    at: parse_time(at),
    station: parse_station(station),
    action: Action.from_name(action) else fail Problem.bad_action,
    is_urgent,
  })
}

fn Draft.add_deadline(edit self, station: Station, deadline: Duration) {
  if deadline == 0s { fail Problem.zero_deadline }
  if @site.deadlines[Int(station)] is not none { fail Problem.second_deadline }
  @site.deadlines[Int(station)] = deadline
}

fn parse_station(word: Str) -> Station { Station.from_name(word) else fail Problem.bad_station }

fn parse_replica(word: Str) -> ReplicaId { replica_named(word) else fail Problem.bad_replica }

fn parse_link_state(word: Str) -> LinkState {
  if word == "down" { return :down }
  :up(parse_time(word) catch _ { fail Problem.bad_delay })
}

data TimeOption { time: Span }

TimeOption is cli.Cli

// This uses the options' own parser, since time.parse_duration would also take 1ns, as zero.
fn parse_time(word: Str) -> Span {
  option = cli.parse<TimeOption>("stallwatch", ["--time={word}"]) catch _ { fail Problem.bad_time }
  option.time
}
