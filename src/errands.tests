expect read("go to the post office")?.place == "Post Office"
expect read("- call the dentist")?.place == "Call Dentist"
expect read("write to the council about the bins")?.place == "Write to Council"
expect read("renew TV licence")?.place == "Renew TV Licence"
expect read("go to")?.place == "Go"
expect read("épicerie")?.place == "Épicerie"
expect read("supercalifragilisticexpialidocious")?.place == "Supercalifragilisti…"
expect read("bank\u{0}\u{ffff}run")?.place == "Bank Run"
expect read(" \t ") is none
expect read("den\u{ad}tist")?.place == "Dentist"  // It has a soft hyphen.
expect read("\u{200d}") is none
expect read("\u{f8ff}")?.place == "\u{f8ff}"  // Some fonts have a logo here.

// Case and spacing don't change the weed.
expect read("  Post   OFFICE ")?.words == "post office"

test "a place name is never blank or too long" (line: Text) {
  if read(line) is some(errand) {
    expect 1 <= unicode.grapheme_count(errand.place) <= longest_place
  }
}
