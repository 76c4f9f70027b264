import ./orders { Issuer, Station }

// A letter stands for a station's next order, and a capital for an urgent one.
fn sequence_of(letters: Str) -> Text {
  var issuer = Issuer.new()
  batch = letters.bytes.map(letter => {
    station = Station.all[letter.lower_ascii() - 'a']
    issuer.issue(station, is_urgent: letter != letter.lower_ascii())
  })

  urgent_first(batch)
    .map(order => (if order.is_urgent { "ABCD" } else { "abcd" })[Int(order.station)])
    .utf8_lossy()
}

test sequence_of {
  ""        => ""
  "aabcd"   => "aabcd"
  "ABBD"    => "ABBD"
  "abcD"    => "Dabc"
  "aaBcDD"  => "BDDaac"
  "aDd"     => "Dad"
  "abdD"    => "dDab"
  "adDdDd"  => "dDdDad"
  "aAabcD"  => "aADabc"
  "AbccCdD" => "AccCdDb"
}
