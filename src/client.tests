// Tests the `attach` command's own output and exit code.
import exec { Script }
import net
import server/scenarios { start_command, wait }
import ./scenes { start_supervisor, with_config }
import ./viewer_scenes { start_flood, web_and_db }

with scenarios

test "a program's control characters don't reach a terminal" {
  with_config(web_and_db, () => {
    Exec.register("httpd", Script { steps: [:stdout("a\tb\rdb out: fake\n"), :sleep(24h)] })
    _ = start_supervisor()
    viewer = start_command("-s control attach web", has_terminal: true)
    wait(1s)
    expect viewer.stdout().contains("web out: a\tb\u{fffd}db out: fake")
  })
}

test "a program can't end a viewer's reply, and a pipe gets its bytes as they are" {
  with_config(web_and_db, () => {
    Exec.register("httpd", Script { steps: [:sleep(1s), :stdout(".ok\n\r.ok\r\n\n"), :sleep(24h)] })
    _ = start_supervisor()
    viewer = start_command("-s control attach web")
    expect viewer.wait_for_exit(5s) is none
    expect viewer.stdout().ends_with("\nweb out: .ok\nweb out: \r.ok\r\nweb out: \n")
  })
}

test "a viewer whose own output is closed ends quietly" {
  with_config(web_and_db, () => {
    _ = start_flood()
    viewer = start_command("-s control attach web")
    viewer.close_output()
    expect viewer.wait_for_exit(5s) == 141 and viewer.stderr() == ""
  })
}

test "a viewer prints no part of a line when the supervisor dies" {
  with_config(web_and_db, () => {
    listener = net.listen_at("control")
    viewer = start_command("-s control attach web")
    :ok(connection) = Net.accept(listener) else panic("the viewer didn't connect")
    expect connection.next()?.utf8_lossy() == "attach web\n"
    connection.add("web out: whole\nweb out: ha")
    Net.close(connection)

    expect viewer.wait_for_exit(5s) == 1 and viewer.stdout() == "web out: whole\n"
    expect viewer.stderr() == "supervisor: the connection ended before the reply did\n"
  })
}

test "a viewer that's cut off prints its lines, says what it missed, and fails" {
  with_config(web_and_db, () => {
    listener = net.listen_at("control")
    viewer = start_command("-s control attach web")
    :ok(connection) = Net.accept(listener) else panic("the viewer didn't connect")
    note = "cut off for falling too far behind, and missed 1 line (11 bytes)"
    connection.add("web out: a\n.error {note}\n")

    expect viewer.wait_for_exit(5s) == 1 and viewer.stdout() == "web out: a\n"
    expect viewer.stderr() == "supervisor: {note}\n"
  })
}
