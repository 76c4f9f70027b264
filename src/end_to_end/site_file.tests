// How --site reads its file, and what it refuses.
import server/scenarios { CommandResult }
import ./command { output_of, run, run_at_site, short_run }

test "a site with nothing in it changes nothing" with scenarios {
  expect run_at_site("favor --loss 5 {short_run}", "# To do\n")
    == CommandResult { stdout: output_of("favor --loss 5 {short_run}") }
}

test "a site's orders are numbered in time order, with ties in the file's order" with scenarios {
  site = "order 2s harbor stop\norder 1s harbor stop\norder 1s harbor start\n"
  listing = ["1. harbor #0 (stop pump)", "2. harbor #1 (start pump)", "3. harbor #2 (stop pump)"]
  expect run_at_site("honest --duration 1s --log", site).stdout
    .ends_with("Committed orders\n  {listing.join("\n  ")}\n")
}

test "a wrong file is refused at its first wrong line" with scenarios {
  site = """
    # The radio link.
    link A C 40ms

    link A C 90ms from 1s
    link C A down from 1000ms
    deadline hilltop 0s

    """

  stderr = "stallwatch: site.txt: line 5: this pair already has an entry for this time\n"
  expect run_at_site("honest", site) == CommandResult { exit_code: 2, stderr }
}

test "a file that can't be read is named" with scenarios {
  stderr = "stallwatch: \"nowhere.txt\": no such file or folder\n"
  expect run("honest --site nowhere.txt") == CommandResult { exit_code: 2, stderr }
}

const second_site = "stallwatch: --site can only be given once (see --help)\n"
const two_sites = [("deadlines.txt", "deadline hilltop 1ms\n"), ("links.txt", "link A C 40ms\n")]

test "a second site is refused, even the same one" with scenarios {
  arguments = each(
    "stall --site deadlines.txt --site links.txt",
    "honest --site=links.txt --log --site links.txt",
  )

  expect run(arguments, two_sites) == CommandResult { exit_code: 2, stderr: second_site }
}

type SiteOption { file: Int where 0 <= it <= 2, is_joined: Bool, is_before_command: Bool }
type SiteOptions = List<SiteOption> where it.size <= 4

test "no site that's named is ever ignored" (sites: SiteOptions) with scenarios {
  var arguments = "honest --duration 1s"
  for site in sites {
    name = ["deadlines.txt", "links.txt", "nowhere.txt"][site.file]
    option = if site.is_joined { "--site={name}" } else { "--site {name}" }
    arguments = if site.is_before_command { "{option} {arguments}" } else { "{arguments} {option}" }
  }

  result = run(arguments, two_sites)
  match sites {
    [] => expect result.exit_code == 0
    [site] => expect result.exit_code == [4, 0, 2][site.file]
    else => expect result == CommandResult { exit_code: 2, stderr: second_site }
  }
}
