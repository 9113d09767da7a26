// These tests run the real main on a simulated machine, so waiting takes no time.
import tasks
import extra/tui
import server/scenarios {
  HostProcess, becomes_true, read_file, run_command, start_command, write_file,
}
import ./typist { ctrl, down, paste, shift_by, up }

const leave_full_screen = "\x1b[?1049l"

fn on_machine(scene: fn()) {
  scenarios.run(
    main,
    autostart: false,
    settings: ["HOME=/home/ann"],
    files: [("song.cho", "[G]la\n")],
    scene,
  )
}

fn screen(process: HostProcess) -> Text {
  var pane = tui.Pane.new(80, 24, 0)
  _ = pane.push(process.terminal_output().bytes)
  pane.frame(0).text()
}

// Types the keys, and waits for the screen to show the text.
fn press(process: HostProcess, keys: Str, expected: Str) {
  process.type_text(keys)
  expect becomes_true(3s, () => screen(process).contains(expected))
}

fn open(arguments: Str = "song.cho") -> HostProcess {
  process = start_command(arguments, has_terminal: true)
  press(process, "", "^Q")
  process
}

fn quit(process: HostProcess) -> Int? {
  process.type_text(ctrl('q'))
  process.wait_for_exit(5s)
}

test "a new song is saved on the way out, and is there the next time" with scenarios {
  on_machine(() => {
    process = open("new.cho")
    process.type_text("oh {ctrl('k')}Am\rsay")
    expect quit(process) == 0 and read_file("new.cho") == "oh [Am]say\n"
    expect process.terminal_output().contains(leave_full_screen)
    press(open("new.cho"), "", "oh say")
  })
}

test "a change to just the title, the key or the capo is there the next time" with scenarios {
  (keys, shown) = each(
    ("{ctrl('e')}Lullaby\r", "Lullaby"),
    ("{ctrl('e')}\tEm\r", "Key of Em"),
    (shift_by(1), "Key of Ab"),
    ("{ctrl('o')}{down}{down}\r", "Key of G, capo 2 (play in F)"),
  )

  on_machine(() => {
    process = open()
    press(process, keys, shown)
    expect quit(process) == 0
    press(open(), "", shown)
  })
}

test "a pasted sheet is saved as it is, and has the same hint until it's pinned" with scenarios {
  on_machine(() => {
    hint = "Ctrl-R pins chord lines to the words."
    first = open("new.cho")
    press(first, paste("[Verse 1]\r G      G7\rAmazing grace"), hint)
    expect quit(first) == 0 and read_file("new.cho") == "[Verse 1]\n G      G7\nAmazing grace\n"

    second = open("new.cho")
    _ = tasks.sleep(2s)
    expect screen(second).contains(hint)
    press(second, ctrl('r'), "Pinned 2 chords.")
    expect quit(second) == 0 and read_file("new.cho") == "[Verse 1]\nA[G]mazing [G7]grace\n"
    expect not screen(open("new.cho")).contains(hint)
  })
}

test "looking at a song changes no file" with scenarios {
  on_machine(() => {
    write_file("song.cho", "\{title:Hey}\r\nla")
    expect quit(open()) == 0 and read_file("song.cho") == "\{title:Hey}\r\nla"
    expect quit(open("new.cho")) == 0 and read_file("new.cho") is none
  })
}

test "the song is saved as it's typed, so a kill loses at most a moment" with scenarios {
  on_machine(() => {
    process = open()
    press(process, "oh ", "oh la")
    _ = tasks.sleep(2s)
    process.signal(:kill)
    expect read_file("song.cho") == "oh [G]la\n"
  })
}

test "at a signal, the last keys are saved and the terminal is put back" with scenarios {
  on_machine(() => {
    process = open()
    press(process, "oh ", "oh la")
    process.signal(each(:term, :hup))
    expect process.wait_for_exit(5s) is not none and read_file("song.cho") == "oh [G]la\n"
    expect process.terminal_output().contains(leave_full_screen)
  })
}

test "of two editors on one song, the later one overwrites only when it's told to" with scenarios {
  on_machine(() => {
    (first, second) = (open(), open())
    first.type_text("one ")
    _ = tasks.sleep(300ms)
    press(second, "two ", "another program changed")
    expect quit(first) == 0 and read_file("song.cho") == "one [G]la\n"
    press(second, ctrl('s'), "Saved in song.cho")
    expect quit(second) == 0 and read_file("song.cho") == "two [G]la\n"
  })
}

test "Ctrl-S doesn't overwrite another program's change while the preview hides the warning"
    with scenarios {
  on_machine(() => {
    process = open()
    press(process, ctrl('p'), "columns wide")
    write_file("song.cho", "theirs\n")
    process.type_text(ctrl('s').repeat(2))
    _ = tasks.sleep(2s)
    expect read_file("song.cho") == "theirs\n"
  })
}

test "on any screen, Ctrl-S overwrites another program's change just if she's told that it will"
    with scenarios {
  opening = each("", ctrl('k'), ctrl('t'), ctrl('o'), ctrl('e'), ctrl('p'), ctrl('g'))
  typed = each("", "oh ")
  on_machine(() => {
    process = open()
    write_file("song.cho", "theirs\n")
    process.type_text("{typed}{opening}")
    _ = tasks.sleep(2s)
    var was_told = false
    for _ in 0..2 {
      was_told = was_told or screen(process).contains("Ctrl-S overwrites it")
      process.type_text(ctrl('s'))
      _ = tasks.sleep(2s)
      expect (read_file("song.cho") != "theirs\n") == was_told
    }
  })
}

test "if two editors quit at once, one song is saved and the other is printed" with scenarios {
  on_machine(() => {
    (first, second) = (open(), open())
    first.type_text("one {ctrl('q')}")
    second.type_text("two {ctrl('q')}")
    codes = (first.wait_for_exit(5s), second.wait_for_exit(5s))
    expect codes is (some(0), some(1)) | (some(1), some(0))
    (saved, printed, loser) = if codes.0 == 0 {
      ("one", "two", second)
    } else {
      ("two", "one", first)
    }

    expect read_file("song.cho") == "{saved} [G]la\n"
    expect loser.terminal_output().contains("{printed} [G]la")
  })
}

fn set_free_bytes(count: Int) {
  scenarios.main_host().edit_disk(disk => { disk.free_bytes = count })
}

test "a full disk is reported, and the song is saved once there's room" with scenarios {
  on_machine(() => {
    process = open()
    set_free_bytes(0)
    press(process, "oh ", "Not saved")
    expect read_file("song.cho") == "[G]la\n"
    set_free_bytes(1_000_000)
    expect becomes_true(3s, () => not screen(process).contains("Not saved"))
    expect read_file("song.cho") == "oh [G]la\n"
  })
}

test "the chords that she knows are remembered for other songs" with scenarios {
  on_machine(() => {
    process = open()
    process.type_text("{ctrl('o')}{ctrl('u')}E A{each("\r", "")}")
    expect quit(process) == 0 and read_file("/home/ann/.config/chords/known.txt") == "E A\n"
    write_file("other.cho", "[F]one [Bb]two\n")
    press(open("other.cho"), ctrl('o'), "1 2 of 2 best")
  })
}

test "she's told if they can't be remembered" with scenarios {
  on_machine(() => {
    process = open()
    set_free_bytes(0)
    press(process, "{ctrl('o')} F\r", "Your chords won't be remembered")
  })
}

test "that doesn't hide what the capo left behind" with scenarios {
  on_machine(() => {
    write_file("song.cho", "[G]la [G*]di\n")
    process = open()
    set_free_bytes(0)
    press(process, "{ctrl('o')} F{up.repeat(11)}{down}\r", "Your chords won't be remembered")
    expect screen(process).contains("Not shifted: [G*]")
  })
}

test "--print writes the sheet, and needs no terminal" with scenarios {
  on_machine(() => {
    write_file("song.cho", "[G]one two [C]three [G]four\n")
    outcome = run_command("song.cho --print --width 12")
    expect outcome.exit_code == 0
    expect outcome.stdout == "Key of G\n\nG\none two\n  C     G\n  three four\n"
    expect run_command("missing.cho --print").exit_code == 1
    expect run_command("song.cho --print --width 0").exit_code == 2
  })
}

test "README.md's example goes from a song's file to its sheet, in a new key and with a capo"
    with scenarios {
  on_machine(() => {
    words = "Amazing grace, how sweet the sound\n"
    write_file(
      "grace.cho",
      "\{title: Amazing Grace}\n\nA[G]mazing [G7]grace, how [C]sweet the [G]sound\n",
    )
    expect run_command("grace.cho --print").stdout
      == "Amazing Grace\nKey of G\n\n G      G7         C         G\n{words}"

    process = open("grace.cho")
    press(process, shift_by(3), "Bb     Bb7        Eb        Bb")
    press(process, "{ctrl('o')}\r", "capo 1")
    expect quit(process) == 0
    expect run_command("grace.cho --print").stdout
      == "Amazing Grace\nKey of Bb, capo 1 (play in A)\n\n A      A7         D         A\n{words}"
  })
}

test "Ctrl-P writes the sheet to a text file, or says why it can't" with scenarios {
  on_machine(() => {
    process = open("song.cho --width 40")
    press(process, ctrl('p'), "40 columns wide")
    press(process, "\r", "Wrote song.sheet.txt")
    expect read_file("song.sheet.txt") == "Key of G\n\nG\nla\n"
    set_free_bytes(0)
    press(process, "{ctrl('p')}\r", "The sheet wasn't written")
  })
}

// Types the song's name as its words, and returns the name of the sheet that it says it wrote.
fn write_sheet_of(file_name: Str) -> Text {
  process = open(file_name)
  press(process, "{file_name}{ctrl('p')}\r", "Wrote")
  notice = copy (screen(process).cut_text("Wrote ").1 else panic("it was just seen"))
  expect quit(process) == 0
  notice.cut_text(". Print").0
}

test "a full stop in a song's name doesn't cut its sheet's name short" with scenarios {
  on_machine(() => {
    expect write_sheet_of("St.James") == "St.James.sheet.txt"
    expect read_file("St.James.sheet.txt") == "St.James\n"
  })
}

test "songs with like names keep their own sheets, and no sheet replaces a song" with scenarios {
  on_machine(() => {
    names = "a.cho a.txt a.1 a.2 a.1.txt a.3.cho a.4.cho .a .b b.sheet.txt".words().list()
    sheets = names.map(name => write_sheet_of(name))
    for i, name in names {
      expect read_file(sheets[i]) == "{name}\n" and read_file(name) == "{name}\n"
    }
  })
}

test "a file that isn't text is refused" with scenarios {
  on_machine(() => {
    write_file("song.cho", [0xff, 0xfe])
    process = start_command("song.cho", has_terminal: true)
    expect process.wait_for_exit(5s) == 1
    expect "{process.stderr()}{process.terminal_output()}".contains("UTF-8")
  })
}

test "Ctrl-C copies, but in a dialog it interrupts, which isn't a success" with scenarios {
  on_machine(() => {
    process = open()
    press(process, ctrl('c'), "Copied")
    process.type_text("{ctrl('t')}{ctrl('c')}")
    expect process.wait_for_exit(5s) == 130
  })
}

test "it says so if there's no terminal" with scenarios {
  on_machine(() => {
    outcome = run_command("song.cho")
    expect outcome.exit_code == 1 and outcome.stderr.contains("can't use the terminal")
  })
}
