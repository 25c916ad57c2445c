// Starts the real server and the real client on simulated machines.
import server/scenarios { CommandResult, host, main_host }
import ./fetch/main as fetch
import ./main as server

const usual_size = 100_000

// What the server's "file" holds.
pub fn contents(size: Size = usual_size) -> List<u8> { List.filled_by(size, at => u8(at % 251)) }

pub fn with_server(size: Size = usual_size, address: Str = "0.0.0.0:8090", scenario: fn()) {
  scenarios.run(
    server.main,
    settings: ["--listen", address, "--root", "files"],
    files: [
      ("files/file", contents(size)),
      ("files/small", "hello"),
      ("files/inner/empty", ""),
      ("secret", "x"),
    ],
    other_programs: _ => fetch.main(),
    scenario,
  )
}

// Runs the client on the machine "desk", and gives it the server's numeric address.
pub fn run_fetch(arguments: Str) -> CommandResult {
  host("desk").run_command("--server {main_host().address()}:8090 {arguments}", program: "fetch")
}

pub fn run_fetch_by_name(arguments: Str, machine: Str = "desk") -> CommandResult {
  host(machine).run_command("--server server:8090 {arguments}", program: "fetch")
}
