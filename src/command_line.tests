// The program's options, and how it exits.
import server/scenarios { main_host, run_command }
import ./main
import ./testing/machine { press, start_game }
import ./testing/player { prompt_of }

test "--help and a wrong option need no terminal, and make no save" with scenarios {
  scenarios.run(main.main, autostart: false, settings: ["HOME=/home/ann"], () => {
    help = run_command("--help")
    expect help.exit_code == 0 and help.stdout.contains("--save PATH  keep the game in this file")

    unknown = run_command("--nope")
    expect unknown.exit_code == 2 and unknown.stderr.contains("unknown option --nope")

    bare = run_command("--save")
    expect bare.exit_code == 2 and bare.stderr.contains("--save needs a value")

    expect main_host().edit_disk(disk => disk.files.is_empty() and not disk.is_folder("/home/ann"))
  })
}

test "a capital Q is a letter in a chapter, and quits from the list" with scenarios {
  scenarios.run(main.main, autostart: false, () => {
    game = start_game()
    expect prompt_of(press(game, "\rQ")).starts_with("> Q ") and game.exit_code() is none
    game.type_text("\x1bQ")
    expect game.wait_for_exit(1s) == 0
  })
}
