// These tests run several copies of the real main on one simulated machine.
import file_details
import io
import server/scenarios {
  HostProcess, main_host, read_file, run_command, set_disk_fault, start_command, write_file,
}
import sim
import tasks
import ./main
import ./save_format
import ./testing/keystrokes { end, two_star_win, up }
import ./testing/machine { complaint, kill, press, quit_from_chapter, screen_of, start_game }

const home_setting = "HOME=/home/ann"
const folder_at_home = "/home/ann/.local/state/two-sleepers"
const short_save = "Two Sleepers, One Dream: save format 1\n- Tuning Up: take the bow\n."

fn on_machine<R>(action: fn() -> R fails io.Error) -> R {
  main_host().run_function(() => action() catch e { panic("{e}") })
}

fn remove(path: Path) { on_machine(() => io.remove_tree(path)) }

fn is_folder(path: Str) -> Bool { main_host().edit_disk(disk => disk.is_folder(path)) }

test "after a kill, the stars, the count and the whole history come back" with scenarios {
  scenarios.run(main.main, autostart: false, () => {
    first = start_game()
    _ = press(first, "\r{two_star_win}xtc\rsb\r")
    kill(first)

    game = start_game()
    expect press(game, "").contains("★★ perfect peace  12 of 13")
    chapter = press(game, "\r")
    expect chapter.contains("“strike the bow.”") and chapter.contains("●●○")
    journal = press(game, "\t")
    expect journal.contains("2. strike the bow") and not journal.contains("3. ")
    expect press(game, "\tuuu").contains("just like applause")
    expect press(game, "\t").contains("6. take the bow")
    expect press(game, "\tuuuuu").contains("“take the bow.”")
    expect press(game, "u").contains("Mara is alone on a small ship.")
  })
}

test "the next run is as the last was left, unless it has another save" with scenarios {
  (setting, place) = each(
    (home_setting, "/home/ann/.local/state/two-sleepers/save"),
    ("XDG_STATE_HOME=", "/home/ann/.local/state/two-sleepers/save"),
    ("XDG_STATE_HOME=/state", "/state/two-sleepers/save"),
  )
  scenarios.run(main.main, autostart: false, settings: [home_setting, setting], () => {
    first = start_game("")
    expect press(first, "{end}{up}\rrw\rsp\rdw\r").contains("spills in")
    left = screen_of(first).runs()
    _ = press(first, "take")
    quit_from_chapter(first)
    expect read_file(place) is not none

    game = start_game("")
    expect press(game, "").contains("dreaming   5 of 19")
    _ = press(game, "\r")
    expect screen_of(game).runs() == left
    expect press(game, "udw").contains("Last time: both obeyed.")

    other = start_game("--save other")
    expect not press(other, "").contains("5 of 19")
    expect press(other, "\r").contains("Tuning Up ·")
  })
}

test "the usual save is under the first variable that's set, and nothing is under the others"
    with scenarios {
  (state_home, chosen) = each(("XDG_STATE_HOME=/state", "/state"), ("XDG_STATE_HOME=", "/local"))
  variables = [state_home, "LOCALAPPDATA=/local", home_setting]
  scenarios.run(main.main, autostart: false, settings: variables, () => {
    game = start_game("")
    _ = press(game, "\rtb\r")
    quit_from_chapter(game)
    expect read_file("{chosen}/two-sleepers/save") == short_save
    for folder in ["/state", "/local", "/home/ann"] {
      expect is_folder(folder) == (folder == chosen)
    }
  })
}

test "with none of the variables, it asks for --save" with scenarios {
  scenarios.run(main.main, autostart: false, () => {
    refused = run_command("")
    expect refused.stderr == "two-sleepers: HOME: it isn't set, so name a file with --save\n"
    expect refused.exit_code == 1
  })
}

test "the usual folder can be a link to another" with scenarios {
  scenarios.run(main.main, autostart: false, settings: [home_setting], () => {
    on_machine(() => {
      io.make_folders("/synced")
      io.make_folders("/home/ann/.local/state")
      file_details.make_symlink("/synced", folder_at_home)
    })

    game = start_game("")
    expect not press(game, "\rtb\r").contains("Not saved")
    quit_from_chapter(game)
    expect complaint(game) is none and read_file("/synced/save") == short_save
    expect on_machine(() => file_details.link_target(folder_at_home)) == "/synced"
    expect press(start_game(""), "").contains(" 2 of 13")
  })
}

test "asking for a story hint leaves the save as it was" with scenarios {
  scenarios.run(main.main, autostart: false, () => {
    game = start_game()
    (keys, prompt, tally) = each(
      ("", "> take the bow   Try this. Press Enter to say it.", " 0 of 13"),
      ("{two_star_win}u", "> strike the bow   Try this.", "11 of 13"),
      ("tb\rsb\rtc\rsp\rtp\rsc\rtb\rx", "You have found every story here.", "13 of 13"),
    )
    _ = press(game, "\r{keys}")
    before = read_file("night")
    expect press(game, "!").contains(prompt) and read_file("night") == before
    expect press(game, "\t").contains(tally)
    _ = press(game, "\t")
    quit_from_chapter(game)
    expect read_file("night") == before
  })
}

test "story hints know what was found in an earlier run" with scenarios {
  scenarios.run(main.main, autostart: false, () => {
    first = start_game()
    _ = press(first, "{end}{up}\rrw\rrs\rsp\rrk\rts\rtb\rss\rds\rtk\rdw\rx")
    quit_from_chapter(first)

    game = start_game()
    expect press(game, "\r").contains("The Home Key ·")
    for command in ["raise the wind", "sound the pipe", "raise the key", "drop the key"] {
      expect press(game, "\t").contains("18 of 19")
      expect press(game, "\t!\r").contains("You whisper, “{command}.”")
    }

    expect press(game, "\t").contains("19 of 19")
  })
}

test "a file that's refused is named, with the reason, and left as it was" with scenarios {
  (contents, reason): (Text, Str) = each(
    ("hello", "it isn't a save"),
    ("{short_save}\nhello", "it isn't a save"),
    ("{short_save[..short_save.size / 2]}", "it's cut short"),
    (short_save.replace("Tuning Up", "Encore"), "it has a chapter that the game lacks, Encore"),
    (
      short_save.replace("take", "eat"),
      `it has a command that the game lacks, "Tuning Up: eat the bow"`,
    ),
  )
  scenarios.run(main.main, autostart: false, () => {
    write_file("night", contents)
    refused = run_command("--save night")
    expect refused.exit_code == 1 and refused.stderr == "two-sleepers: night: {reason}\n"
    expect read_file("night") == contents
  })
}

test "a file that can't be read is refused, and so is a folder" with scenarios {
  scenarios.run(main.main, autostart: false, () => {
    write_file("saves/night", short_save)
    main_host().edit_disk(disk => disk.denied = ["saves/night"])
    (name, reason) = each(("saves", "folder"), ("saves/night", "denied"))
    refused = run_command("--save {name}")
    expect refused.exit_code == 1
      and refused.stderr.contains(name)
      and refused.stderr.contains(reason)
    expect read_file("saves/night") == short_save
  })
}

test "a second copy is refused until the first has been killed" with scenarios {
  scenarios.run(main.main, autostart: false, () => {
    first = start_game()
    _ = press(first, "\rtb\r")
    second = run_command("--save night")
    expect second.exit_code == 1 and second.stderr.contains("night: it's in use by another copy")
    expect read_file("night") == short_save
    expect press(first, "tc\r").contains("“take the chord.”")

    kill(first)
    expect press(start_game(), "\r").contains("“take the chord.”")
  })
}

test "Not saved shows until a later save works, which has all that was missed" with scenarios {
  scenarios.run(main.main, autostart: false, () => {
    game = start_game()
    _ = press(game, "\rtb\r")
    main_host().edit_disk(disk => disk.denied = ["night"])
    failed = press(game, "tc\r")
    expect failed.contains("“take the chord.”") and failed.contains("Not saved")

    main_host().edit_disk(disk => disk.denied = [])
    expect not press(game, "sp\r").contains("Not saved")
    kill(game)
    expect press(start_game(), "\r\t").contains("3. strike the pitch")
  })
}

test "quitting tries once more, and says how much is lost if that fails" with scenarios {
  scenarios.run(main.main, autostart: false, () => {
    (earlier, whole, lost): (Text, Text, Str) = each(
      ("", short_save, "the game wasn't saved: "),
      (save_format.no_moves, short_save, "the game wasn't saved: "),
      (
        short_save,
        short_save.replace(".", "- Tuning Up: take the bow\n."),
        "the last turns weren't saved: ",
      ),
    )
    write_file("night", earlier)
    game = start_game()
    set_disk_fault(:full)
    expect press(game, "\rtb\r").contains("Not saved")

    has_room = each(false, true)
    if has_room { set_disk_fault(:ok) }
    quit_from_chapter(game)
    if has_room {
      expect read_file("night") == whole and complaint(game) is none
    } else {
      expect read_file("night") == earlier
      expect complaint(game) is some(said) and said.starts_with(lost)
    }
  })
}

test "quitting with nothing to lose is silent, even where nothing can be written" with scenarios {
  scenarios.run(main.main, autostart: false, () => {
    write_file("night", short_save)
    on_machine(() => file_details.chmod("night", 0o444))
    game = start_game("--save {each("night", "nowhere/night")}")
    game.type_text("q")
    expect game.wait_for_exit(1s) == 0 and complaint(game) is none
  })
}

test "a save that's removed or emptied is put back at quitting, even with no turn made"
    with scenarios {
  scenarios.run(main.main, autostart: false, () => {
    is_emptied = each(false, true)
    for keys in ["\r{two_star_win}\x1b", ""] {
      game = start_game()
      expect press(game, keys).contains("★★ perfect peace  11 of 13")
      if is_emptied { write_file("night", "") } else { remove("night") }
      game.type_text("q")
      expect game.wait_for_exit(1s) == 0 and complaint(game) is none
    }

    expect press(start_game(), "").contains("★★ perfect peace  11 of 13")
  })
}

test "the usual save's folder is made again at the next turn" with scenarios {
  scenarios.run(main.main, autostart: false, settings: [home_setting], () => {
    first = start_game("")
    _ = press(first, "\r{two_star_win}")
    remove(folder_at_home)
    expect not press(first, "xtb\r").contains("Not saved")
    kill(first)

    game = start_game("")
    expect press(game, "").contains("★★ perfect peace  11 of 13")
    expect press(game, "\ruu").contains("just like applause")
  })
}

test "if the save can't be put back, quitting says that the game wasn't saved, and why"
    with scenarios {
  scenarios.run(main.main, autostart: false, () => {
    write_file("saves/night", "")
    game = start_game("--save saves/night")
    _ = press(game, "\r{two_star_win}")
    remove("saves")
    is_replaced = each(false, true)
    if is_replaced { write_file("saves/night", "hello") }
    quit_from_chapter(game)

    why = if is_replaced {
      "saves/night: it isn't a save"
    } else {
      `"saves/night": no such file or folder`
    }

    expect complaint(game) == "the game wasn't saved: {why}"
    expect is_folder("saves") == is_replaced
    if is_replaced { expect read_file("saves/night") == "hello" }
  })
}

type Mishap = untouched | removed | emptied | rolled_back | folder_removed | cut_short | replaced
type Leaving = quit | ctrl_c | sigterm | sigint | sighup | sigquit

fn leave(game: HostProcess, how: Leaving) {
  match how {
    :quit => quit_from_chapter(game)
    :ctrl_c => game.type_text("\x03")
    :sigterm => game.signal(:term)
    :sigint => game.signal(:int)
    :sighup => game.signal(:hup)
    :sigquit => game.signal(:quit)
  }

  expect game.wait_for_exit(1s) is not none
}

test "however I leave, my whole game is in the save, or I'm told that it isn't" with scenarios {
  set_time_limit(120s)
  scenarios.run(main.main, autostart: false, settings: [home_setting], () => {
    is_usual = each(false, true)
    folder: Path = if is_usual { folder_at_home } else { "saves" }
    file = "{folder.display()}/save"
    write_file(file, short_save)
    game = start_game(if is_usual { "" } else { "--save {file}" })

    (before, after) = each(("", ""), ("tc\r", ""), ("", "tc\r"))
    _ = press(game, "\r{before}")
    mishap = each(Mishap.all)
    match mishap {
      :untouched => {}
      :removed => remove("{folder}/save")
      :emptied => write_file(file, "")
      :rolled_back => write_file(file, save_format.no_moves)
      :folder_removed => remove(folder)
      :cut_short => write_file(file, short_save[..50])
      :replaced => write_file(file, "hello")
    }

    left = read_file(file)
    _ = press(game, after)
    leave(game, each(Leaving.all))

    if mishap is :cut_short | :replaced or (mishap is :folder_removed and not is_usual) {
      expect complaint(game) is some(said) and said.starts_with("the game wasn't saved: ")
      expect read_file(file) == left
    } else {
      longer = short_save.replace(".", "- Tuning Up: take the chord\n.")
      expect read_file(file) == if "{before}{after}".is_empty() { short_save } else { longer }
      expect complaint(game) is none
    }
  })
}

test "a signal doesn't stop a slow save from being put back" with scenarios {
  scenarios.run(main.main, autostart: false, () => {
    write_file("night", short_save)
    game = start_game()
    remove("night")
    set_disk_fault(:slow(1s))
    _ = press(game, "\x03")
    game.signal(each(:int, :term, :hup, :quit))
    expect game.wait_for_exit(60s) == 130 and read_file("night") == short_save
  })
}

test "if a second copy has begun a game in a removed save's place, the first says so"
    with scenarios {
  scenarios.run(main.main, autostart: false, () => {
    write_file("night", short_save)
    first = start_game()
    remove("night")
    _ = start_game()
    first.type_text("q")
    expect first.wait_for_exit(1s) == 0 and read_file("night") == ""
    expect complaint(first) is some(said) and said.starts_with("the game wasn't saved: ")
  })
}

test "a save with line ends added opens, and goes on saving" with scenarios {
  scenarios.run(main.main, autostart: false, () => {
    first = start_game()
    _ = press(first, "\r{two_star_win}")
    quit_from_chapter(first)
    saved = read_file("night") else panic("the win was saved")
    write_file("night", "{saved}{each("\n", "\r\n", "\n\n")}")

    game = start_game()
    expect press(game, "").contains("11 of 13")
    expect not press(game, "\rxsb\r").contains("Not saved")
    kill(game)
    expect press(start_game(), "").contains("★★ perfect peace  12 of 13")
  })
}

test "of two copies that start at once, just one plays" with scenarios {
  scenarios.run(main.main, autostart: false, () => {
    if each(false, true) { write_file("night", short_save) }
    codes = simulate(only: [], () => {
      // Otherwise a copy may be paused for longer than this test waits.
      sim.set_max_delay(50ms)
      copies = tasks.map_index(2, _ => start_command("--save night", has_terminal: true))
      copies.map(one => one.wait_for_exit(1s))
    })

    expect codes.count(code => code == 1) == 1 and codes.count(code => code is none) == 1
  })
}

const route: List<Text> = ["take the bow", "take the chord", "strike the pitch"]

// Says the route under faults. Returns how many turns were shown as saved, and how many came back.
fn shown_and_kept(except: [sim.FaultKind]) -> (Int, Int) {
  game = start_game()
  _ = press(game, "\r")
  var shown = 0
  simulate(
    except: except,
    () => for at, command in route {
      screen = press(game, "{command}\r")
      if screen.contains("“{command}.”") and not screen.contains("Not saved") { shown = at + 1 }
    },
  )
  kill(game)

  rows = press(start_game(), "\r\t").lines()
  kept = rows.filter(row => row.trim().bytes.first() is some('1'..='9'))
  for at, row in kept { expect row.contains("{at + 1}. {route[at]}") }
  (shown, kept.size)
}

test "through kills and a failing disk, the save opens with each turn that was shown"
    with scenarios {
  set_time_limit(120s)
  scenarios.run(main.main, autostart: false, () => {
    (shown, kept) = shown_and_kept(except: [:power_loss])
    expect kept >= shown
  })
}

test "once there's a save, the same holds through power cuts" with scenarios {
  set_time_limit(120s)
  scenarios.run(main.main, autostart: false, () => {
    write_file("night", "{save_format.no_moves}{each("", "\r\n")}")
    (shown, kept) = shown_and_kept(except: [])
    expect kept >= shown
  })
}
