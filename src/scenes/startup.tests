// Starting the server, and its settings.
import server/scenarios { anonymous, main_host, run_command, start }
import ../main
import ./steps { with_server }

test "anyone can ask whether the server is up" with scenarios {
  with_server(() => { expect anonymous().get("/healthz").status() == 200 })
}

// A scene starts with an empty folder named data, so the test below sets DATA to another.
fn has_data_folder() -> Bool { main_host().edit_disk(disk => disk.folders.has("fresh")) }

test "a missing or bad setting stops the server before it makes a data folder" with scenarios {
  scenarios.run(main.main, autostart: false, settings: ["SMTP=log"], () => {
    (site, sender) = ("PUBLIC_URL=https://planner.example.com", "MAIL_FROM=planner@example.com")
    for (variables, problem) in [
      ("{sender}", "PUBLIC_URL: is required"),
      ("{site}", "MAIL_FROM: is required"),
      ("{site} MAIL_FROM=planner", "MAIL_FROM: has to be an email address"),
    ] {
      ended = run_command("DATA=fresh {variables}")
      expect ended.exit_code == 2 and ended.stderr.contains(problem)
      expect not has_data_folder()
    }

    start(["DATA=fresh", site, sender])
    expect has_data_folder()
  })
}
