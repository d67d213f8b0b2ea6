// Starting the server, and talking to it. The scenes about cells are in scenes/.
import server/scenarios { write_bytes }
import ./samples { coin_cell }
import ./scenes/client { ask, column, send, with_server }

with scenarios

test "a mistake gets an error, and the connection stays open" {
  with_server(() => {
    expect ask("SETUP") == "ERR usage SETUP cell"
    expect ask("SETUP a") == "ERR no_such_cell"
    expect ask("CELL a/b {coin_cell}") == "ERR invalid name"
    expect ask("CELL a") == "ERR missing mass_mg"
  })
}

test "a line that isn't a command closes the connection, and the lines after it aren't run" {
  with_server(() => {
    reply = write_bytes("stranger", "HELLO\nCELL a {coin_cell}\n", 1s)
    expect reply.bytes() == "ERR unknown_command\n"
    expect reply.is_closed()
    expect ask("SETUP a") == "ERR no_such_cell"
    expect send("rambler", "CELL {"a".repeat(2_000)}") == "ERR too_long"
  })
}

test "lines that arrive together are answered in order, and a bad reading doesn't spoil the rest" {
  with_server(() => {
    _ = ask("CELL a {coin_cell}\nMOUNT a ch1 0")
    replies = send(
      "ch1",
      """
        READING ch1 0 2 3.5
        READING ch1 1
        READING ch1 0 9 3.5
        READING ch1 900 2 3.6
        UNMOUNT a 901
        READING ch1 902 2 3.6
        """,
    )
    expect replies == """
      OK
      ERR usage READING channel time milliamps volts
      ERR old
      OK
      OK 1970-01-01T00:15:01.000Z
      ERR vacant
      """
    expect column(ask("CYCLES a"), "charge_mah_g") == ["50.000"]
  })
}

test "with TOKENS set, nothing can be read or changed without one" {
  token = "0123456789abcdef0123456789abcdef"
  scenarios.run(main, settings: ["--listen", "127.0.0.1:8090", "TOKENS=lab:{token}"], () => {
    first_line = each("CELLS", "AUTH", "AUTH ", "AUTH lab", "READING ch1 0 2 3.5")
    reply = write_bytes("stranger", "{first_line}\nCELL a {coin_cell}\n", 1s)
    expect reply.bytes() == "ERR denied\n" and reply.is_closed()
    expect ask("AUTH {token}\nCELLS") == "OK\nOK 0"
  })
}

test "with an empty or malformed TOKENS, the server exits before it listens" {
  scenarios.run(main, autostart: false, () => {
    tokens = each("", " ", ",", "lab", "lab:")
    server = scenarios.start_command("TOKENS='{tokens}' --listen 127.0.0.1:8090")
    expect server.wait_for_exit(10s) == 2
    expect server.stderr().contains("TOKENS") and server.stdout() == ""
  })
}
