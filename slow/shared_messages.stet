// Deletes the largest catalog while 200 others have its messages in another language. After
// `stet build`, with an empty folder in DATA:
//
//     PROGRAM=tmp/main PORT=8099 URL=http://127.0.0.1:8099 stet run slow/shared_messages.stet
import exec
import ../test/run { send, set_up, start }

fn catalog_in(language: Str) -> Text {
  messages = List.filled_by(20_000, i => "\"k{i}\":\{\"text\":\"shared {i}\"}").join(",")
  "\{\"languages\":[\"{language}\"],\"messages\":\{{messages}}}"
}

fn main() {
  server = start()
  api = set_up(["fr", "pl"])
  french = catalog_in("fr")
  for i in 0..200 {
    _ = send(api, "PUT", "/teams/tax/catalogs/french-{i}", french)
  }

  _ = send(api, "PUT", "/teams/tax/catalogs/polish", catalog_in("pl"))
  _ = send(api, "DELETE", "/teams/tax/catalogs/polish", "")
  if exec.stop(server, :term, 30s) is not :exited(0) { panic("the server didn't stop cleanly") }
}
