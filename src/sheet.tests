import ./notation { cells_from }

fn song_of(notation: Str) -> Song { Song { cells: cells_from(notation) } }

test "a sheet has the title, the key and the capo, and then the chords above the words" {
  grace = Song {
    ..song_of("A[G]mazing grace, how [C]sweet the [G]sound\n\n"),
    title: "Grace",
    capo: 3,
  }

  expect lines(grace, 30) == [
    "Grace",
    "Key of Bb, capo 3 (play in G)",
    "",
    " G                 C",
    "Amazing grace, how sweet the",
    "  G",
    "  sound",
  ]
}

test "a song with no title and no chords is just its words" {
  expect text(song_of("one\n\ntwo"), 72) == "one\n\ntwo\n" and text(song_of(""), 72) == ""
}

test "spaces that wrap don't make an empty line" {
  expect lines(song_of("four     \nfive"), 4) == ["four", "five"]
}

fn pages(notation: Str) -> List<List<Text>> {
  lines(song_of(notation), 72).split_where(line => line == page_break).map(page => copy page)
}

test "a page never ends between chords and their words" {
  found = pages("intro\n".repeat(each(0..2)) + "[G]la\n".repeat(100))
  expect found.sum(page => page.count(line => line == "la")) == 100
  for page in found { expect page.size <= 60 and page.last() == "la" }
}

test "a verse that would cross the end of a page starts the next one" {
  found = pages("{"[G]la\n".repeat(4)}\n".repeat(7))
  expect found.map(page => page.count(line => line == "la")) == [24, 4]
}
