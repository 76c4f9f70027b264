test "blanks, comments and line endings are ignored" {
  text = each(
    "link a C 40ms\nlink C A down from 1m30s",
    "\u{feff}link a C 40ms\r\n\r\nlink C A down from 90s\r\n",
    "# Two rooms.\n \t\n\tlink  a\tC 40ms# from 1s\nlink C A down from 1.5m  # # link\n",
  )

  expect parse_site(text).links == [
    LinkEntry { one: 0, other: 2, state: :up(40ms) },
    LinkEntry { one: 2, other: 0, state: :down, from: 90s },
  ]
}

test "a bare CR doesn't end a line, even a comment" {
  expect parse_site("# a\rorder 1s harbor stop\r").orders.is_empty()
}

test "orders may repeat, and stay in the file's order" {
  late = ListedOrder { at: 2s, station: :harbor, action: :stop }
  expect parse_site("order 2s harbor stop\norder 0 intake start\norder 2s harbor stop").orders
    == [late, ListedOrder { at: 0s, station: :intake, action: :start }, late]
}

test "an order may be marked urgent, but not from a comment" {
  text = "order 1s harbor stop\turgent\r\norder 1s harbor stop urgent# full\norder 1s harbor stop #urgent"
  expect parse_site(text).orders.map(order => order.is_urgent) == [true, true, false]
}

test "an empty file is a site like any other" { expect parse_site("") == Site {} }

test "only a comment may be in another encoding" {
  latin_1 = [u8(0xe9)]
  expect parse_site(concat(["# caf", latin_1])) == Site {}
  expect parse_site(concat(["\nlink A B ", latin_1])) fails WrongLine {
    number: 2,
    problem: :not_utf8,
  }
}

// The lines before it are right, and the one after it is wrong too.
fn problem_with(line: Str) -> Problem? {
  _ = parse_site(
    "link A C 40ms\r\n\ndeadline intake 1s\nlink A C 9ms from 1s\n{line}\nwrong"
  ) catch wrong {
    return if wrong.number == 5 { wrong.problem } else { none }
  }

  none
}

test problem_with {
  "link A B 0s from 1s"       => none
  "Link A B 1ms"              => :unknown_kind
  "link A B"                  => :link_form
  "link A B 1ms from"         => :link_form
  "link A B 1ms until 2s"     => :link_form
  "link A B 1ms from 1s 2s"   => :link_form
  "link A\rB 1ms"             => :link_form
  "link A E 1ms"              => :bad_replica
  "link A B 40"               => :bad_delay
  "link A B -1ms"             => :bad_delay
  "link A B 1ns"              => :bad_delay
  "link A B --help"           => :bad_delay
  "link A B 1ms from down"    => :bad_time
  "link A B 1ms from -1s"     => :bad_time
  "link b B 1ms"              => :link_to_itself
  "link A C 40ms"             => :second_link
  "link C A 1ms from 0s"      => :second_link
  "link c a down from 1000ms" => :second_link
  "order 1s harbor"           => :order_form
  "order 1s harbor stop pump" => :order_form
  "order harbor 1s stop"      => :bad_time
  "order 1s Harbor stop"      => :bad_station
  "order 1s harbor pause"     => :bad_action
  "deadline harbor"           => :deadline_form
  "deadline harbor 1 s"       => :deadline_form
  "deadline pier 1s"          => :bad_station
  "deadline harbor -1s"       => :bad_time
  "deadline harbor 0ms"       => :zero_deadline
  "deadline intake 1s"        => :second_deadline
}

test "the mark is one word, in lower case, at the end of an order" {
  expect problem_with(
    "order 1s harbor stop {each("URGENT", "Urgent", "urgent urgent", "urgent now")}"
  ) == :order_form
  expect problem_with(each("order 1s harbor urgent stop", "order urgent 1s harbor stop"))
    == :order_form
  expect problem_with("order 1s harbor urgent") == :bad_action
  expect problem_with("urgent order 1s harbor stop") == :unknown_kind
  expect problem_with("link A B 1ms urgent") == :link_form
  expect problem_with("deadline harbor 1s urgent") == :deadline_form
}
